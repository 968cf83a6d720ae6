// What the keys make of runs that are due before the latest mark.
import ./app { App }
import ./clashes
import ./cursors { Cursor }
import ./desks { Action, Desk, down, shows_only, up }
import ./entries { Entry }
import ./samples { Few, annas_last_dog, at, nine_runs, two_easy_clashes, withdraw_some }

test "no fix puts a dog before the latest mark, but a move by hand may" {
  var desk = Desk.with_gap_of_a_minute(annas_last_dog)
  _ = desk.mark("Kex 0900, Pixel 0904")
  before = copy desk.app.trial
  for (key, answer) in [("F", "There's nothing to take"), ("f", "No small move fixes that")] {
    screen = desk.press(key)
    expect screen.contains(answer) and desk.app.trial == before
    expect shows_only(screen, "same time  Anna:") and not screen.contains("fresh mark")
  }

  expect desk.row_of("Loke") == "09:04 7 Loke Anna !same"
  _ = desk.press("-")
  expect desk.dogs()[1] == "Kex Ior Nova Saga Loke Zack"
}

test "no fix moves a dog that's due before the latest mark, until its ring has a fresh one" {
  var desk = Desk.with_gap_of_a_minute(annas_last_dog + "\n2,H1,L,8,Gun,Bus\n2,H1,L,9,Hans,Rex")
  _ = desk.mark("Zack 0903, Pixel 0904")
  before = copy desk.app.trial
  screen = desk.press(each("f", "F"))
  expect screen.contains("Ring 2 needs a fresh mark.") and shows_only(screen, "same time  Anna:")
  expect desk.app.trial == before and desk.row_of("Loke") == "09:03 7 Loke Anna !same"

  _ = desk.mark("Zack 0904")
  fixed = desk.press("F")
  expect fixed.contains("1 clash has gone, and none is left.") and not fixed.contains("fresh mark")
  expect fixed.contains("Press g for fresh gate lists.")
  expect desk.dogs()[1].ends_with("Rex Loke") and desk.row_of("Loke") == "09:06 7 Loke Anna"
}

test "in a ring with no mark too, a dog can be moved until the latest mark is after its time" {
  var desk = Desk.with_gap_of_a_minute(annas_last_dog)
  _ = desk.press_on("Loke", "-----")
  _ = desk.mark("Pixel 0808")
  screen = desk.press("f\r")
  expect screen.contains("No clashes") and screen.contains("Press g for fresh gate lists.")
  expect desk.row_of("Loke") == "08:10 7 Loke Anna"

  _ = desk.press("u")
  expect shows_only(desk.mark("Pixel 0809"), "gap 0:10   Anna:")
  expect desk.press("f").contains("Ring 2 needs a fresh mark.") and desk.app.dialog is none
}

test "F tells both what it fixed and which ring holds it back, however long that ring's name is" {
  name = each("Stora ringen", "Ringen på stora gräsplanen bakom klubbstugan, mot sjön och bastun")
  var desk = Desk.with_gap_of_a_minute(two_easy_clashes.replace("\n2,", "\n\"{name}\","))
  _ = desk.mark("Pixel 0900")
  words = desk.press("F").words().list().join(" ")
  expect words.contains("1 clash has gone, and 1 is left. Press g for fresh gate lists.")
  expect words.contains("{name} needs a fresh mark.") and desk.press("n").contains("? help")
}

test "a wait isn't a mark, and nor does a slip count as the latest one" {
  var desk = Desk.with_gap_of_a_minute(two_easy_clashes)
  _ = desk.press_on("Pixel", "m0800\r" + each("w0930\r", "m0930\r{down}m0800\ry"))
  _ = desk.press("F")
  expect desk.dogs()[1] == "Nova Saga Zack Tuva"
}

const with_second_class = annas_last_dog + "\n2,H2,L,8,Gun,Bus"

test "a class that's sent to a ring which finished hours ago goes there, with a warning" {
  var desk = Desk.with_gap_of_a_minute(with_second_class)
  _ = desk.press_on("Pixel", "m0900\rw\r")
  _ = desk.mark("Loke 1300")
  expect desk.press_on("Bus", up + up + "<").contains("Those times in Ring 1 have passed.")
  expect desk.dogs()[0] == "Pixel Bus" and desk.row_of("Bus") == "09:18 8 Bus Gun"
  expect desk.selected("w1330\r") == "13:30 8 Bus Gun"
}

test "there's no warning if the class's first run is due at the latest mark or after it" {
  (pixel, bus) = each(("1250", "13:08"), ("", "13:00"))
  var desk = Desk.with_gap_of_a_minute(with_second_class)
  desk.clock = at(12, 41, 10)
  _ = desk.press_on("Pixel", "m{pixel}\rw\r")
  _ = desk.mark("Loke 1300")
  expect not desk.press_on("Bus", up + up + "<").contains("passed")
  expect desk.row_of("Bus").starts_with(bus) and desk.dogs()[0] == "Pixel Bus"
}

test "the warning of new clashes shows as well" {
  var desk = Desk.new(["A/S: Anna, B/S: Bo", "C/S: Cia", "D/S: Bo"])
  _ = desk.press("m1300\r")
  _ = desk.press_on("Dog4", "m0827\r")
  screen = desk.press_on("Dog2", up + up + ">")
  expect screen.contains("That made 1 new clash. Press u to undo it.")
  expect screen.contains("Those times in Ring 2 have passed.")
}

// Ring 1 finished with Nova at 09:00, and Saga is in ring 2 at 13:00.
fn Desk.after_lunch() -> Desk {
  var desk = Desk.with_gap_of_a_minute(nine_runs)
  _ = desk.mark("Nova 0900")
  expect desk.press("w\r").contains("Finished, with 0 new clashes.")
  _ = desk.mark("Saga 1300")
  desk
}

test "a, x and u give no warning of times that have passed" {
  var desk = Desk.after_lunch()
  entered = desk.add_beside("Nova", "L,9,Eva,Bus")
  expect entered.contains("Bus is entered.") and not entered.contains("passed")
  expect desk.selected("") == "09:00 9 Bus Eva"
  for keys in ["xx", "uu"] {
    expect not desk.press(keys).contains("passed") and desk.selected("") == "09:00 9 Bus Eva"
  }
}

test "the warning goes by a class's first run that isn't withdrawn, and only if the class went" {
  var desk = Desk.after_lunch()
  before = copy desk.app.trial
  refused = desk.press_on("Loke", up + up + "<")
  expect refused.contains("Runs that have started stay where they are.")
  expect not refused.contains("passed") and desk.app.trial == before

  _ = desk.press_on("Kex in H2", "x")
  expect desk.press(up + up + "<").contains("Those times in Ring 1 have passed.")
  expect desk.row_of("Zack") == "09:18 8 Zack Fia"

  _ = desk.press("u")
  _ = desk.press_on("Zack", "x")
  expect not desk.press_on("Kex in H2", up + up + "<").contains("passed")
  expect desk.dogs() == ["Pixel Kex Ior Tuva Nova Kex Zack", "Loke Saga"]
}

// The rings in which any of these runs is still to come, though it's due before the latest mark.
fn Desk.rings_behind(self, wanted: [Entry]) -> List<Text> {
  @notebook.the_past(@app.trial)
    .filter(run => wanted.has(run.entry))
    .filter(run => not run.is_finished and not @notebook.marked.has(run.entry.dog))
    .map(run => "Ring {@app.trial.rings[run.ring].name}")
}

fn asks_for_mark_in_one_of(screen: Str, rings: [Text]) -> Bool {
  if rings.is_empty() { return not screen.contains("fresh mark") }
  rings.any(ring => screen.contains("{ring} needs a fresh mark."))
}

test "whatever came before, f and F leave the past alone, and name a ring that it holds back" (
  seed: u64,
  actions: [Action; 6],
) {
  var desk = Desk.seeded(seed)
  for action in [Action.mark_soon][..] + actions { _ = desk.act(action) }
  past = desk.notebook.the_past(desk.app.trial)
  for index, clash in clashes.find(desk.app.trial).first_items(4) {
    desk.app.clash = index
    screen = desk.press("f")
    if desk.app.dialog is none {
      behind = desk.rings_behind([clash.earlier.entry, clash.later.entry])
      expect asks_for_mark_in_one_of(screen, behind)
    } else {
      expect not desk.press("\r").contains("fresh mark")
      expect desk.notebook.the_past(desk.app.trial) == past
      _ = desk.press("u")
    }
  }

  screen = desk.press("F")
  left = desk.notebook.squeezes(desk.app.trial)
  expect desk.notebook.the_past(desk.app.trial) == past
  expect asks_for_mark_in_one_of(
    screen,
    desk.rings_behind(left.map(each => each.first.entry) + left.map(each => each.second.entry)),
  )
}

test "whatever came before, sending any class warns just if it gets times that have passed" (
  seed: u64,
  withdrawn: [Few; 13],
  actions: [Action; 6],
) {
  var desk = Desk.seeded(seed)
  withdraw_some(edit desk.app.trial, withdrawn)
  for action in [Action.mark][..] + actions { _ = desk.act(action) }
  before = copy desk.app
  had = desk.notebook.short_gaps(before.trial)
  for index, ring in before.trial.rings {
    for row in cursors.rows(ring).filter(row => row.level is :class) {
      for key in ["<", ">"] {
        desk.app = App { ..before, cursor: Cursor { ring: index, row } }
        screen = desk.press(key)
        after = desk.app.trial
        passed = desk.notebook.the_past(after)
          .first_where(run => { ring.runs.has(run.entry) and run.ring != index })

        expect match passed {
          some(run) => screen.contains("times in Ring {after.rings[run.ring].name} have passed.")
          none => not screen.contains("passed")
        }

        is_new = desk.notebook.short_gaps(after).any((dogs, _) => not had.has(dogs))
        expect screen.contains("That made") == is_new
      }
    }
  }
}
