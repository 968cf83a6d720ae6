import ./desks { Action, Desk, down, escape, left, page_down, right, shows_only, up }
import ./times { Timing }
import ./entries { Entry }
import ./trials { Trial }
import ./samples {
  Draw, annas_two_dogs, drawn_trial, nine_runs, orders, runs_of, trial_of, two_rings,
}

test "the board has each ring's classes, heights and times, and flags a clash at both ends" {
  var desk = Desk.new(two_rings)
  screen = desk.press("")
  for text in [
    "Ring 1 · ends 08:33",
    "A · walk 08:00",
    "Large · 2 dogs",
    "B · walk 08:24",
    "08:32   6 Dog6",
  ] {
    expect screen.contains(text)
  }

  expect screen.count("!same") == 2
}

test "the arrows visit dogs and headings, and stop at the ends" {
  var desk = Desk.new(two_rings)
  expect desk.selected(down) == "08:08 2 Dog2 Bo"
  expect desk.selected(page_down) == "Large · 2 dogs"
  expect desk.selected(up.repeat(9)) == "A · walk 08:00"
  expect desk.selected(down.repeat(20)) == "08:32 6 Dog6 Fia"
}

test "the next ring is entered at the same time of day" {
  var desk = Desk.new(two_rings)
  expect desk.selected(down + right + right) == "08:08 8 Dog8 Gun"
  expect desk.selected(down + left) == "08:09 3 Dog3 Cia"
}

test "a small screen scrolls to the cursor, down and sideways" {
  var desk = Desk.new(["A/S: Anna", "B/S: {"Bo ".repeat(40)}Cia"], (40, 14))
  expect desk.press("").contains("›") and not desk.press("").contains("Ring 2 · ends")
  expect desk.selected(right + down.repeat(40)) == "08:41 42 Dog42 Cia"
  expect desk.press("").contains("↑ B · Small")
}

test "any size of screen can be drawn" {
  var desk = Desk.new(two_rings, (each(0, 1, 5, 13, 39, 300), each(0, 1, 3, 7, 90)))
  _ = desk.press(down + right)
  expect desk.app.cursor == cursors.on_dog(1, 1)
}

test "a clash is listed with both runs, and the selected handler's day is shown" {
  var desk = Desk.new(two_rings)
  screen = desk.press("")
  expect screen.contains("Clash 1 of 1 · minimum gap 5:00")
  expect screen.contains("› same time  Anna: Dog1 08:08 Ring 1 → Dog7 08:08 Ring 2")
  expect desk.press(down).contains("Bo: Dog2 08:08 Ring 1")
}

test "n and p reach every clash, however many there are" {
  var desk = Desk.new(["A/S: A B C D E F G", "B/S: A B C D E F G"])
  for handler in ["B", "C", "D", "E", "F", "G", "A"] {
    expect desk.press("n").contains("› same time  {handler}:")
  }

  expect desk.selected("p") == "08:13 14 Dog14 G !same"
  expect desk.press(up + up).contains("Clash 5 of 7")
}

test "it says so when there are no clashes" {
  var desk = Desk.new(["A/S: Anna Bo"])
  expect desk.press("").contains("No clashes") and desk.press("n").contains("There are no clashes.")
}

test "+ and - move whatever the cursor is on, and the cursor follows" {
  var desk = Desk.new(two_rings)
  expect desk.selected(down + "+") == "08:09 2 Dog2 Bo"
  expect desk.selected(page_down + "-") == "Large · 2 dogs"
  expect desk.selected(up + "+") == "A · walk 08:18"
  expect orders(desk.app.trial)[0] == "B/L: Fia, A/L: Dan Eva, A/S: Anna Cia Bo"

  expect desk.selected("uuu") == "08:08 2 Dog2 Bo"
  expect orders(desk.app.trial) == orders(trial_of(two_rings))
  expect desk.press("u").contains("There's no move to undo.")
}

test "it says why a dog can't leave its height or its ring" {
  var desk = Desk.new(two_rings)
  expect desk.press("-").contains("A dog stays in its own height.")
  expect desk.press(">").contains("Only a whole class changes rings.")
  expect orders(desk.app.trial) == orders(trial_of(two_rings))
}

test "on a heading, it says why there's nothing to move past, or to mark" {
  var desk = Desk.with_gap_of_a_minute(nine_runs)
  before = copy desk.app.trial
  expect desk.press(up + "-").contains("A height stays in its own class.")
  expect desk.press("m").contains("Go to the dog that's in the ring first.")
  expect desk.press(up + "-").contains("There's no class to move past.")
  expect desk.app.trial == before
}

test "a class goes to the next ring that can take it" {
  var desk = Desk.new(["A/S: Anna", "A/L: Bo", "B/S: Cia"])
  expect desk.press(up + up + "<").contains("No ring on that side")
  _ = desk.press(">")
  expect orders(desk.app.trial) == ["", "A/L: Bo", "B/S: Cia, A/S: Anna"]
  expect desk.selected(left + left) == "08:08 2 Dog2 Bo"
  _ = desk.press("u")
  expect orders(desk.app.trial) == ["A/S: Anna", "A/L: Bo", "B/S: Cia"]
}

test "a class skips a ring that has its name on the way left too" {
  var desk = Desk.new(["B/S: Cia", "A/L: Bo", "A/S: Anna"])
  _ = desk.press(right + right + up + up + "<")
  expect orders(desk.app.trial) == ["B/S: Cia, A/S: Anna", "A/L: Bo", ""]
}

test "a run in a clash is red, even while it's in the ring" {
  var desk = Desk.new(two_rings)
  _ = desk.press("m0808\r")
  flagged = desk.render().runs().flat_map(row => row.filter(run => run.text.contains("!same")))
  expect flagged.size == 2 and flagged.all(run => run.style.color == :red)
}

test "a move by hand may make a clash, and it says so" {
  var desk = Desk.new(["A/S: Anna B C D E F G Anna"])
  expect desk.press("+").contains("That made 1 new clash.")
  expect desk.press("u").contains("No clashes")
}

test "a move that ends one clash and makes another says so" {
  var desk = Desk.new(["A/S: Anna Bo C D E F G Anna", "B/S: H I J K L M N Bo"])
  expect shows_only(desk.press(""), "gap 4:10   Bo:")
  screen = desk.press("+")
  expect shows_only(screen, "gap 4:10   Anna:") and screen.contains("That made 1 new clash.")
}

test "whatever is pressed, a move, a change of entry, a mark or a wait says how many clashes are new" (
  seed: u64,
  actions: [Action; 20],
) {
  var desk = Desk.seeded(seed)
  for action in actions {
    before = copy desk.app.trial
    had = desk.notebook.short_gaps(before)
    screen = desk.act(action)
    count = desk.notebook.short_gaps(desk.app.trial).count((dogs, _) => not had.has(dogs))
    made = count.with_noun("new clash", "new clashes")
    if action.can_be_undone() {
      expect screen.contains("That made") == (count > 0)
      expect count == 0 or screen.contains("That made {made}.")
    } else if action.marks_at is not none and desk.app.trial != before {
      expect screen.contains("Marked, with {made}.")
    } else if action.waits_until is not none and desk.app.trial != before {
      expect screen.contains(", with {made}.")
    }
  }
}

test "whatever is pressed, it says to press g once a fix, a mark or a wait changes anything" (
  seed: u64,
  actions: [Action; 8],
) {
  var desk = Desk.seeded(seed)
  for action in [Action.fix][..] + actions + [Action.fix_all] {
    before = copy desk.app.trial
    says_so = desk.act(action).contains("Press g for fresh gate lists.")
    if action is :fix | :fix_all {
      expect says_so == (desk.app.trial != before)
    } else if action is :take_back_last
        or action.marks_at is not none
        or action.waits_until is not none {
      expect says_so or desk.app.trial == before
    }
  }
}

const long_rings: [Str] = ["A/S: Anna B C D E F G H, A/L: I", "C/S: Anna J"]

test "f proposes fixes, and nothing changes until one is taken" {
  var desk = Desk.new(long_rings)
  screen = desk.press("f")
  expect screen.contains("1  Ring 1: run Dog1 7 places later")
  expect screen.contains("2  Ring 1: swap Dog1 with 8 Dog8 (H)")
  expect screen.contains("gap 5:00 · leaves 0 clashes")

  _ = desk.press("+9" + escape)
  expect desk.app.dialog is none and orders(desk.app.trial) == orders(trial_of(long_rings))
}

test "Enter takes the first fix, a number takes another, and either can be undone" {
  var desk = Desk.new(long_rings)
  expect desk.selected("f\r") == "08:13 1 Dog1 Anna"
  expect orders(desk.app.trial)[0] == "A/S: B C D E F G H Anna, A/L: I"
  expect desk.press("uf2").contains("No clashes")
  expect orders(desk.app.trial)[0] == "A/S: H B C D E F G Anna, A/L: I"
}

test "a clash that has no fix stays on the screen" {
  var desk = Desk.new(["A/S: Anna", "B/S: Anna"])
  screen = desk.press("f")
  expect screen.contains("No small move fixes that") and screen.contains("Clash 1 of 1")
}

test "no key moves a run that has started, not even undo" {
  var desk = Desk.new(two_rings)
  _ = desk.press("+m\r")
  marked = orders(desk.app.trial)
  expect desk.press("u").contains("Can't undo. Runs that have started stay where they are.")
  for keys in ["+", "-", down + "-", page_down + "-", up.repeat(9) + "+", ">"] {
    expect desk.press(keys).contains("Runs that have started stay where they are.")
  }

  expect orders(desk.app.trial) == marked
}

test "each setting is adjusted by its own step" {
  var desk = Desk.new(two_rings)
  screen = desk.press("s-" + [down + "+"; 6].join(""))
  expect desk.app.trial.timing
    == Timing { minimum_gap: 270, run: 51, height_change: 150, course_build: 660, course_walk: 540 }
  expect screen.contains("4:30 min") and screen.count("at 08:05") == 2
}

test "a later ring or a lower minimum ends a clash, and no setting goes below nothing" {
  var desk = Desk.new(two_rings)
  expect desk.press("s" + down.repeat(6) + "+").contains("With these settings: 1 clash")
  expect desk.press(up.repeat(6) + "--").contains("With these settings: 0 clashes")
  expect desk.press("-".repeat(20) + escape).contains("No clashes · minimum gap 0:00")
}

test "? lists the keys" {
  var desk = Desk.new(two_rings)
  expect desk.press("").contains("q quit")
  expect desk.press("?").contains("Undo the last move")
  expect desk.press("").contains("w          Finish the current dog, and make the ring wait")
  for line in ["x          Withdraw the run", "h          Give the run", "a          Add a late"] {
    expect desk.press("").contains(line)
  }

  expect not desk.press(escape).contains("Undo the last move")
}

test "the list of keys has F, and all of it fits in 80 columns and 24 rows" {
  var desk = Desk.new(two_rings, (80, 24))
  lines = desk.press("?").lines().map(line => "{line}")
  top = lines.find_where(line => line.contains("╭ Keys")) else panic("the list has a title")
  for index, key in "↑ PgUp ← Home - < x h a u n f F m w M g s q".words().list() {
    expect lines[top + 1 + index].contains("│ {key} ") and not lines[top + 1 + index].contains("…")
  }

  expect lines[top + 13].contains("F          Take every clash's first fix, if it moves only dogs")
  expect lines[top + 21].contains("close") and lines[top + 22].contains("╰──")
}

test "a fix that moves both dogs is taken and undone as one" {
  rings: [Str] = ["A/S: B C D E Anna", "C/S: F G H I Anna J K L M"]
  var desk = Desk.new(rings)
  screen = desk.press("f")
  expect screen.contains("1  Ring 1: run Dog5 3 places earlier")
  expect screen.contains("and Ring 2: run Dog10 4 places later")
  expect desk.press("\r").contains("No clashes")
  _ = desk.press("u")
  expect orders(desk.app.trial) == orders(trial_of(rings))
}

test "a name can't reach the terminal as a command, or push a gap off its row" {
  var trial = Trial.new()
  for ring in ["1", "2"] {
    trial.enter(ring, Entry {
      class: ring,
      height: :small,
      number: "1",
      handler: "犬\x1b[2J".repeat(20),
      dog: "🐕\x07\t",
    })
  }

  var desk = Desk.of(trial)
  screen = desk.press("")
  expect screen.count("!same│") == 2 and not screen.contains("\x1b") and not screen.contains("\x07")
}

fn sorted_dogs(trial: Trial) -> List<Text> {
  trial.rings.flat_map(ring => ring.runs.map(run => "{run.dog} {run.class} {run.height}")).sorted()
}

test "whatever is pressed, each entry is there once, started runs stay and clashes are counted" (
  draws: List<Draw>,
  actions: List<Action>,
) {
  if draws.is_empty() { return }
  var desk = Desk.of(drawn_trial(draws), (80, 16))
  first = sorted_dogs(desk.app.trial)
  for action in actions.first_items(25) {
    before = copy desk.app.trial
    screen = desk.act(action)
    after = desk.app.trial
    gained = sorted_dogs(after).filter(dog => not sorted_dogs(before).has(dog))
    lost = sorted_dogs(before).filter(dog => not sorted_dogs(after).has(dog))
    expect (sorted_dogs(after) + lost).sorted() == (sorted_dogs(before) + gained).sorted()
    expect gained.size <= Int(action is :enter_late | :enter_large)
    expect lost.size <= Int(action is :undo) and not lost.any(dog => first.has(dog))
    for index, ring in before.rings {
      expect after.rings[index].runs.first_items(ring.started_count())
        == ring.runs[..ring.started_count()]
    }

    count = clashes.find(after).size
    expect screen.contains(if count == 0 { "No clashes" } else { " of {count} · minimum" })
  }
}

// True if these orders have every run that has started where it is now.
fn keeps_started(trial: Trial, rings: [List<Entry>]) -> Bool {
  every index, ring in trial.rings {
    rings[index].first_items(ring.started_count()) == ring.runs[..ring.started_count()]
  }
}

test "u goes back through every order, whatever came between, until a run has started" (
  seed: u64,
  actions: [Action; 30],
) {
  var desk = Desk.seeded(seed), earlier = List<List<List<Entry>>>()
  for action in actions[..] + [Action.undo; 10] {
    before = runs_of(desk.app.trial)
    screen = desk.act(action)
    after = runs_of(desk.app.trial)
    if action.can_be_undone() {
      if after != before { earlier.push(before) }
    } else if action is :undo
        and earlier.last() is some(last)
        and keeps_started(desk.app.trial, last) {
      expect screen.contains("Undone.") and earlier.pop() == after
    } else {
      expect after == before and not screen.contains("Undone.")
    }
  }
}

// Returns the rows of the list of clashes, with single spaces between their words.
fn listed_clashes(screen: Str) -> List<Text> {
  screen.lines()
    .filter(line => line.contains(" → "))
    .map(line => line.replace("│", "").words().list().join(" "))
}

test "whatever was pressed, n goes through every short gap, and the list has no others" (
  seed: u64,
  actions: [Action; 12],
) {
  var desk = Desk.seeded(seed)
  for action in actions { _ = desk.act(action) }
  trial = copy desk.app.trial
  expected = desk.notebook.squeezes(trial).map(each => {
    runs = "{each.first.describe(trial)} → {each.second.describe(trial)}"
    "{each.gap_text()} {each.first.entry.handler}: {runs}"
  })

  var visited = List<Text>()
  for _ in expected {
    rows = listed_clashes(desk.press("n"))
    expect rows.size == min(expected.size, 4)
    expect rows.all(row => expected.has(row.trim_prefix("› ")))
    for row in rows {
      if row.strip_prefix("› ") is some(selected) { visited.push(selected) }
    }
  }

  expect visited.sorted() == expected.sorted()
}

test "the selected handler's day has the runs that are left, in order of time" {
  var desk = Desk.new(["A/S: Anna Bo Cia Anna", "B/S: Anna"])
  _ = desk.press(down + "m\r")
  expect desk.press(up).contains("\nAnna: Dog5 08:08 Ring 2 · Dog4 08:21 Ring 1\n")
}

test "n goes on from a clash that has no fix, wherever the cursor was" {
  var desk = Desk.new(["A/S: Anna Bo Cia", "B/S: Anna Bo"])
  expect desk.press(down + down + up + up + up + "f").contains("No small move fixes that")
  expect desk.press("n").contains("Clash 2 of 2")
}

test "no fix brings a dog too close to its handler's finished run" {
  var desk = Desk.from_list(annas_two_dogs + "\n3,A2,S,7,Eva,Tuva")
  expect desk.press("s+" + escape).contains("minimum gap 5:30")
  expect shows_only(desk.mark("Pixel 0900, Tuva 0900, Kex 0901, Nova 0905"), "gap 5:00   Eva:")
  expect desk.press("f").contains("No small move fixes that")
}
