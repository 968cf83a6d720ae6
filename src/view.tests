// The screen as a whole: getting around, the lists of clashes and keys, and what holds whatever is
// pressed. What each key changes is tested in the file for that job.
import ./desks { Action, Desk, down, escape, left, page_down, right, up }
import ./entries { Entry }
import ./trials { Trial }
import ./samples { Draw, drawn_trial, runs_of, two_rings }

test "the board has each ring's classes, heights and times, and flags a clash at both ends" {
  var desk = Desk.new(two_rings)
  screen = desk.press("")
  for text in [
    "Ring 1 · ends 08:33",
    "A · walk 08:00",
    "Large · 2 dogs",
    "B · walk 08:24",
    "08:32   6 Dog6",
  ] {
    expect screen.contains(text)
  }

  expect screen.count("!same") == 2
}

test "the arrows visit dogs and headings, and stop at the ends" {
  var desk = Desk.new(two_rings)
  expect desk.selected(down) == "08:08 2 Dog2 Bo"
  expect desk.selected(page_down) == "Large · 2 dogs"
  expect desk.selected(up.repeat(9)) == "A · walk 08:00"
  expect desk.selected(down.repeat(20)) == "08:32 6 Dog6 Fia"
}

test "the next ring is entered at the same time of day" {
  var desk = Desk.new(two_rings)
  expect desk.selected(down + right + right) == "08:08 8 Dog8 Gun"
  expect desk.selected(down + left) == "08:09 3 Dog3 Cia"
}

test "a small screen scrolls to the cursor, down and sideways" {
  var desk = Desk.new(["A/S: Anna", "B/S: {"Bo ".repeat(40)}Cia"], (40, 14))
  expect desk.press("").contains("›") and not desk.press("").contains("Ring 2 · ends")
  expect desk.selected(right + down.repeat(40)) == "08:41 42 Dog42 Cia"
  expect desk.press("").contains("↑ B · Small")
}

test "any size of screen can be drawn" {
  var desk = Desk.new(two_rings, (each(0, 1, 5, 13, 39, 300), each(0, 1, 3, 7, 90)))
  _ = desk.press(down + right)
  expect desk.app.cursor == cursors.on_dog(1, 1)
}

test "a clash is listed with both runs, and the selected handler's day is shown" {
  var desk = Desk.new(two_rings)
  screen = desk.press("")
  expect screen.contains("Clash 1 of 1 · minimum gap 5:00")
  expect screen.contains("› same time  Anna: Dog1 08:08 Ring 1 → Dog7 08:08 Ring 2")
  expect desk.press(down).contains("Bo: Dog2 08:08 Ring 1")
}

test "n and p reach every clash, however many there are" {
  var desk = Desk.new(["A/S: A B C D E F G", "B/S: A B C D E F G"])
  for handler in ["B", "C", "D", "E", "F", "G", "A"] {
    expect desk.press("n").contains("› same time  {handler}:")
  }

  expect desk.selected("p") == "08:13 14 Dog14 G !same"
  expect desk.press(up + up).contains("Clash 5 of 7")
}

test "it says so when there are no clashes" {
  var desk = Desk.new(["A/S: Anna Bo"])
  expect desk.press("").contains("No clashes") and desk.press("n").contains("There are no clashes.")
}

test "a run in a clash is red, even while it's in the ring" {
  var desk = Desk.new(two_rings)
  _ = desk.press("m0808\r")
  flagged = desk.render().runs().flat_map(row => row.filter(run => run.text.contains("!same")))
  expect flagged.size == 2 and flagged.all(run => run.style.color == :red)
}

test "whatever is pressed, a move, a change of entry, a mark or a wait says how many clashes are new" (
  seed: u64,
  actions: [Action; 20],
) {
  var desk = Desk.seeded(seed)
  for action in actions {
    before = copy desk.app.trial
    had = desk.notebook.short_gaps(before)
    screen = desk.act(action)
    count = desk.notebook.short_gaps(desk.app.trial).count((dogs, _) => not had.has(dogs))
    made = count.with_noun("new clash", "new clashes")
    if action.can_be_undone() {
      expect screen.contains("That made") == (count > 0)
      expect count == 0 or screen.contains("That made {made}.")
    } else if action.marks_at is not none and desk.app.trial != before {
      expect screen.contains("Marked, with {made}.")
    } else if action.waits_until is not none and desk.app.trial != before {
      expect screen.contains(", with {made}.")
    }
  }
}

test "whatever is pressed, it says to press g once a fix, a mark or a wait changes anything" (
  seed: u64,
  actions: [Action; 8],
) {
  var desk = Desk.seeded(seed)
  for action in [Action.fix][..] + actions + [Action.fix_all] {
    before = copy desk.app.trial
    says_so = desk.act(action).contains("Press g for fresh gate lists.")
    if action is :fix | :fix_all {
      expect says_so == (desk.app.trial != before)
    } else if action is :take_back_last
        or action.marks_at is not none
        or action.waits_until is not none {
      expect says_so or desk.app.trial == before
    }
  }
}

test "? lists the keys" {
  var desk = Desk.new(two_rings)
  expect desk.press("").contains("q quit")
  expect desk.press("?").contains("Undo the last move")
  expect desk.press("").contains("w          Finish the current dog, and make the ring wait")
  for line in ["x          Withdraw the run", "h          Give the run", "a          Add a late"] {
    expect desk.press("").contains(line)
  }

  expect not desk.press(escape).contains("Undo the last move")
}

test "the list of keys has F, and all of it fits in 80 columns and 24 rows" {
  var desk = Desk.new(two_rings, (80, 24))
  lines = desk.press("?").lines().map(line => "{line}")
  top = lines.find_where(line => line.contains("╭ Keys")) else panic("the list has a title")
  for index, key in "↑ PgUp ← Home - < x h a u n f F m w M g s q".words().list() {
    expect lines[top + 1 + index].contains("│ {key} ") and not lines[top + 1 + index].contains("…")
  }

  expect lines[top + 13].contains("F          Take every clash's first fix, if it moves only dogs")
  expect lines[top + 21].contains("close") and lines[top + 22].contains("╰──")
}

test "a name can't reach the terminal as a command, or push a gap off its row" {
  var trial = Trial.new()
  for ring in ["1", "2"] {
    trial.enter(ring, Entry {
      class: ring,
      height: :small,
      number: "1",
      handler: "犬\x1b[2J".repeat(20),
      dog: "🐕\x07\t",
    })
  }

  var desk = Desk.of(trial)
  screen = desk.press("")
  expect screen.count("!same│") == 2 and not screen.contains("\x1b") and not screen.contains("\x07")
}

fn sorted_dogs(trial: Trial) -> List<Text> {
  trial.rings.flat_map(ring => ring.runs.map(run => "{run.dog} {run.class} {run.height}")).sorted()
}

test "whatever is pressed, each entry is there once, started runs stay and clashes are counted" (
  draws: List<Draw>,
  actions: List<Action>,
) {
  if draws.is_empty() { return }
  var desk = Desk.of(drawn_trial(draws), (80, 16))
  first = sorted_dogs(desk.app.trial)
  for action in actions.first_items(25) {
    before = copy desk.app.trial
    screen = desk.act(action)
    after = desk.app.trial
    gained = sorted_dogs(after).filter(dog => not sorted_dogs(before).has(dog))
    lost = sorted_dogs(before).filter(dog => not sorted_dogs(after).has(dog))
    expect (sorted_dogs(after) + lost).sorted() == (sorted_dogs(before) + gained).sorted()
    expect gained.size <= Int(action is :enter_late | :enter_large)
    expect lost.size <= Int(action is :undo) and not lost.any(dog => first.has(dog))
    for index, ring in before.rings {
      expect after.rings[index].runs.first_items(ring.started_count())
        == ring.runs[..ring.started_count()]
    }

    count = clashes.find(after).size
    expect screen.contains(if count == 0 { "No clashes" } else { " of {count} · minimum" })
  }
}

// True if these orders have every run that has started where it is now.
fn keeps_started(trial: Trial, rings: [List<Entry>]) -> Bool {
  every index, ring in trial.rings {
    rings[index].first_items(ring.started_count()) == ring.runs[..ring.started_count()]
  }
}

test "u goes back through every order, whatever came between, until a run has started" (
  seed: u64,
  actions: [Action; 30],
) {
  var desk = Desk.seeded(seed), earlier = List<List<List<Entry>>>()
  for action in actions[..] + [Action.undo; 10] {
    before = runs_of(desk.app.trial)
    screen = desk.act(action)
    after = runs_of(desk.app.trial)
    if action.can_be_undone() {
      if after != before { earlier.push(before) }
    } else if action is :undo
        and earlier.last() is some(last)
        and keeps_started(desk.app.trial, last) {
      expect screen.contains("Undone.") and earlier.pop() == after
    } else {
      expect after == before and not screen.contains("Undone.")
    }
  }
}

// Returns the rows of the list of clashes, with single spaces between their words.
fn listed_clashes(screen: Str) -> List<Text> {
  screen.lines()
    .filter(line => line.contains(" → "))
    .map(line => line.replace("│", "").words().list().join(" "))
}

test "whatever was pressed, n goes through every short gap, and the list has no others" (
  seed: u64,
  actions: [Action; 12],
) {
  var desk = Desk.seeded(seed)
  for action in actions { _ = desk.act(action) }
  trial = copy desk.app.trial
  expected = desk.notebook.squeezes(trial).map(each => {
    runs = "{each.first.describe(trial)} → {each.second.describe(trial)}"
    "{each.gap_text()} {each.first.entry.handler}: {runs}"
  })

  var visited = List<Text>()
  for _ in expected {
    rows = listed_clashes(desk.press("n"))
    expect rows.size == min(expected.size, 4)
    expect rows.all(row => expected.has(row.trim_prefix("› ")))
    for row in rows {
      if row.strip_prefix("› ") is some(selected) { visited.push(selected) }
    }
  }

  expect visited.sorted() == expected.sorted()
}

test "the selected handler's day has the runs that are left, in order of time" {
  var desk = Desk.new(["A/S: Anna Bo Cia Anna", "B/S: Anna"])
  _ = desk.press(down + "m\r")
  expect desk.press(up).contains("\nAnna: Dog5 08:08 Ring 2 · Dog4 08:21 Ring 1\n")
}

test "n goes on from a clash that has no fix, wherever the cursor was" {
  var desk = Desk.new(["A/S: Anna Bo Cia", "B/S: Anna Bo"])
  expect desk.press(down + down + up + up + up + "f").contains("No small move fixes that")
  expect desk.press("n").contains("Clash 2 of 2")
}
