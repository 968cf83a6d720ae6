import ./desks { Action, Desk, down }
import ./notebooks { Notebook, running }

// Returns the rows of each ring that's on the screen, with single spaces between their words.
fn shown_rows(screen: Str) -> List<List<Text>> {
  var rings = List<List<Text>>()
  for line in screen.lines()[1..] {
    inside = line.strip_prefix("│") else break
    for index, cell in inside.trim_suffix("│").split_text("││").list() {
      rings.grow_to(index + 1, [])
      if not cell.is_blank() { rings[index].push(cell.words().list().join(" ")) }
    }
  }

  rings
}

// Returns the rows that the notebook calls for.
fn Notebook.rows(self, trial: Trial, ring: Size, gaps: Map<Text, Int>) -> List<Text> {
  runs = trial.rings[ring].runs
  var rows = List<Text>()
  for place, run in runs {
    is_finished = @is_finished(runs, place)
    is_current = @marked.has(run.dog) and not is_finished
    if runs.find_where(other => other.class == run.class) == place {
      first = running(runs).first_where(other => other.class == run.class)
      rows.push(
        if first is some(dog) and not runs[place..].any(other => @marked.has(other.dog)) {
          "{run.class} · walk {clock_text(@start(trial, ring, dog) - trial.timing.course_walk)}"
        } else {
          run.class
        }
      )
    }

    height = runs.filter(other => other.class == run.class and other.height == run.height)
    if height[0] == run {
      rows.push("{run.height.title} · {running(height).size.with_noun("dog", "dogs")}")
    }

    time = if run.is_withdrawn {
      "out"
    } else if is_finished {
      "done"
    } else {
      "{if is_current { "▶" } else { "" }}{clock_text(@start(trial, ring, run))}"
    }

    own_gaps = gaps.filter_map((dogs, gap) => if dogs.words().has(run.dog) { gap } else { none })
    flag = match own_gaps.sorted().first() {
      none => ""
      some(gap) if gap < 0 => " !same"
      some(gap) => " !{times.length_text(gap)}"
    }

    rows.push("{time} {run.number} {run.dog} {run.handler}{flag}")
  }

  rows
}

fn Desk.expected_rows(self) -> List<List<Text>> {
  gaps = @notebook.short_gaps(@app.trial)
  List.filled_by(@app.trial.rings.size, ring => @notebook.rows(@app.trial, ring, gaps))
}

test "a run in two clashes is flagged with the shorter gap, even once it's finished" {
  var desk = Desk.new(["A/S: Anna Bo Cia Anna Anna"])
  expect shown_rows(desk.press(down + "m0810\r"))[0][2..] == [
    "done 1 Dog1 Anna !1:40",
    "▶08:10 2 Dog2 Bo",
    "08:10 3 Dog3 Cia",
    "08:11 4 Dog4 Anna !0:00",
    "08:12 5 Dog5 Anna !0:00",
  ]
}

test "whatever is pressed, the board has every run with its time and its shortest gap" (
  seed: u64,
  actions: [Action; 20],
) {
  var desk = Desk.seeded(seed, (120, 100))
  for action in actions { expect shown_rows(desk.act(action)) == desk.expected_rows() }
}

test "on a small screen, the cursor's ring shows an unbroken stretch of its rows around the cursor" (
  seed: u64,
  actions: [Action; 20],
) {
  var desk = Desk.seeded(seed, (40, 16))
  for action in actions {
    shown = shown_rows(desk.act(action))[0].filter(row => not row.starts_with("↑"))
    expected = desk.expected_rows()[desk.app.cursor.ring]
    expect expected.join("\n").contains(shown.join("\n"))
    expect shown.size >= min(expected.size, 5) and shown.has(desk.selected(""))
    if desk.app.selected_entry() is some(entry) { expect desk.selected("").words().has(entry.dog) }
  }
}
