// What pressing F does.
import extra/term_ui as ui
import ./all_fixes { safe_fixes }
import ./desks { Action, Desk, down, escape, right, shows_only, up }
import ./samples { brisk_trial, orders, runs_of, trial_of, two_easy_clashes }

const as_entered: List<Text> = ["Pixel Loke Kex Ior", "Nova Saga Tuva Zack"]
const as_fixed: List<Text> = ["Pixel Kex Ior Loke", "Nova Saga Zack Tuva"]

test "F fixes the clashes in every ring, and the cursor stays on its dog" {
  var desk = Desk.with_gap_of_a_minute(two_easy_clashes)
  screen = desk.press_on("Loke", "F")
  expect screen.contains("2 clashes have gone, and none is left.") and screen.contains("No clashes")
  expect desk.dogs() == as_fixed and desk.selected("") == "08:10 2 Loke Anna"
}

test "after a fix, by F or by f, the screen says to press g, however long the handler's name is" {
  handler = each("Anna", "Anna-Karin Elisabeth Lindström-Nyström (Lunds brukshundklubb)")
  (keys, done) =
    each(("F", "2 clashes have gone, and none is left."), ("f\r", "Fixed for {handler}."))
  var desk = Desk.with_gap_of_a_minute(two_easy_clashes.replace("Anna", handler))
  screen = desk.press(keys)
  expect screen.contains(done) and screen.contains("Press g for fresh gate lists.")
}

test "the cursor stays on a heading, or on a dog that's passed, even a withdrawn one" {
  (keys, row) = each(
    (up, "Large · 4 dogs"),
    (up + up, "A1 · walk 08:00"),
    (down + down, "08:08 3 Kex Bo"),
    (down + down + "xs-" + escape, "out 3 Kex Bo"),  // Without Kex, Anna can only get 0:50.
    (right + down + down + down + down, "08:09 8 Zack Fia"),
  )

  var desk = Desk.with_gap_of_a_minute(two_easy_clashes)
  _ = desk.press(keys)
  expect desk.press("F").contains(" gone, and ") and desk.selected("") == row
}

test "a second F finds nothing to take, and one u undoes all of the first" {
  var desk = Desk.with_gap_of_a_minute(two_easy_clashes)
  expect desk.press_on("Loke", "FF").contains("There's nothing to take") and desk.dogs() == as_fixed
  screen = desk.press("u")
  expect screen.contains("gap 0:00   Anna:") and screen.contains("gap 0:50   Dan:")
  expect desk.dogs() == as_entered and desk.selected("") == "08:08 2 Loke Anna !0:00"
}

test "F moves both dogs if it has to, and u goes on to the moves before it" {
  var desk = Desk.with_gap_of_a_minute(two_easy_clashes)
  _ = desk.press_on("Kex", "--F")
  expect desk.dogs() == as_fixed
  for order in ["Kex Pixel Loke Ior", "Pixel Kex Loke Ior"] {
    expect desk.press("u").contains("Undone.") and desk.dogs() == [order, as_entered[1]]
  }
}

test "F leaves a clash whose first fix moves a height" {
  more = "\n3,A2,S,9,Gun,Bus\n3,A2,L,10,Hans,Rex\n4,H2,S,11,Gun,Moa"
  var desk = Desk.with_gap_of_a_minute(two_easy_clashes + more)
  screen = desk.press("F")
  expect screen.contains("2 clashes have gone, and 1 is left.")
  expect shows_only(screen, "same time  Gun:") and desk.dogs() == as_fixed + ["Bus Rex", "Moa"]
  expect desk.press("f").contains("1  Ring 3: run Small in A2 1 place later")
}

test "F leaves a clash whose first fix moves a class" {
  var desk = Desk.new(["A/S: Anna, B/S: Bo", "C/S: Anna"])
  expect desk.press("F").contains("There's nothing to take")
  expect orders(desk.app.trial) == ["A/S: Anna, B/S: Bo", "C/S: Anna"]
  expect desk.press("f").contains("1  Ring 1: run all of A 1 place later")
}

test "F leaves a clash that a withdrawal has left with no fix" {
  var desk = Desk.with_gap_of_a_minute(two_easy_clashes)
  screen = desk.press_on("Zack", "xF")
  expect screen.contains("1 clash has gone, and 1 is left.")
  expect shows_only(screen, "gap 0:50   Dan:") and desk.dogs() == [as_fixed[0], as_entered[1]]
}

test "F moves no run that has started, and none in a ring whose times have passed" {
  var desk = Desk.with_gap_of_a_minute(two_easy_clashes)
  _ = desk.mark("Loke 0900")
  expect desk.press("F").contains("Ring 2 needs a fresh mark.") and desk.dogs() == as_entered

  _ = desk.mark("Nova 0900")
  expect shows_only(desk.press("F"), "gap 0:00   Anna:")
  expect desk.dogs() == [as_entered[0], as_fixed[1]]
}

test "once a run that F moved has started, u undoes none of it" {
  var desk = Desk.with_gap_of_a_minute(two_easy_clashes)
  _ = desk.press("F")
  _ = desk.mark(each("Zack 0900", "Kex 0900"))
  expect desk.press("u").contains("Can't undo.") and desk.dogs() == as_fixed
}

test "with nothing to take, F changes nothing, and u undoes what came before" {
  var desk = Desk.from_list(two_easy_clashes)
  _ = desk.press_on("Kex", "+")
  expect desk.press("F").contains("There's nothing to take")
  expect desk.dogs() == ["Pixel Loke Ior Kex", as_entered[1]]
  expect desk.selected("") == "08:10 3 Kex Bo"
  expect desk.press("u").contains("Undone.") and desk.dogs() == as_entered
}

test "F counts every clash that a fix ends, and every one that's left" {
  var desk = Desk.new(["A/S: Anna B C D E F G H", "B/S: Anna", "C/S: Anna Ida Ida"])
  expect desk.press("F").contains("2 clashes have gone, and 2 are left.")
}

test "F goes back to a clash once a later fix has made room for it" {
  var desk = Desk.of(brisk_trial(["A/S: Cia Anna Bo Bo Dan Anna", "B/S: Anna", "C/S: Bo"]))
  expect desk.press("f").contains("No small move fixes that")
  expect desk.press("F").contains("2 clashes have gone, and none is left.")
  expect orders(desk.app.trial)[0] == "A/S: Cia Dan Bo Anna Bo Anna"
}

test "a run that F moved and then moved back can start, and u still undoes the rest" {
  rings: [Str] = ["A/S: Anna Bo Cia Anna", "B/S: Dan Cia Cia Anna Eva"]
  var desk = Desk.of(brisk_trial(rings))
  _ = desk.press("f\r")
  expect orders(desk.app.trial)[0] == "A/S: Anna Bo Anna Cia"

  _ = desk.press("uF")
  expect orders(desk.app.trial) == [rings[0], "B/S: Cia Dan Anna Eva Cia"]
  _ = desk.mark("Dog4 0900")
  expect desk.press("u").contains("Undone.") and orders(desk.app.trial) == orders(trial_of(rings))
}

// What she did before there was F: f on each clash, and Enter if the first fix moves only dogs.
fn Desk.fix_one_by_one(edit self) {
  listed = clashes.find(@app.trial)
  for clash in listed {
    @app.clash =
      clashes.find(@app.trial).find_where(each => each.has_same_runs(clash)) else continue
    first =
      @press("f").lines().first_where(line => line.contains("│ 1  Ring"))?.trim() else continue
    moves_dog = first.contains(": run Dog") or first.contains(": swap Dog")
    _ = @press(if moves_dog { "\r" } else { escape })
  }

  if clashes.find(@app.trial).size < listed.size { @fix_one_by_one() }
}

test "F gives the order that f and Enter would, clash by clash" (seed: u64, actions: [Action; 6]) {
  var desk = Desk.seeded(seed)
  for action in actions { _ = desk.act(action) }
  var by_hand = Desk { app: desk.app, session: ui.Session.new((80, 24)) }
  by_hand.fix_one_by_one()
  _ = desk.press("F")
  expect desk.app.trial == by_hand.app.trial
}

fn Desk.heights(self) -> List<List<Text>> {
  runs_of(@app.trial).map(runs => runs.map(run => "{run.class} {run.height}"))
}

test "whatever came before, F harms nobody, leaves no easy fix, and is undone by one u" (
  seed: u64,
  actions: [Action; 6],
) {
  var desk = Desk.seeded(seed)
  for action in actions { _ = desk.act(action) }
  before = copy desk.app
  heights = desk.heights()
  had = desk.notebook.short_gaps(before.trial)

  screen = desk.press("F")
  after = copy desk.app
  left = desk.notebook.squeezes(after.trial)
  expect desk.heights() == heights
  expect desk.notebook.short_gaps(after.trial)
    .all((dogs, gap) => had.get(dogs) is some(was) and was <= gap)
  expect after.selected_entry() == before.selected_entry()
  expect after.selected_entry() is not none or after.cursor == before.cursor
  for clash in left.last_items(3) {
    safe = safe_fixes(desk.notebook, after.trial, clash.first.entry, clash.second.entry)
    expect safe.all(outcome => outcome.kind is :height | :class)
  }

  expect desk.press("F").contains("There's nothing to take")
  expect desk.app.trial == after.trial and desk.app.history == after.history
  if left.size == had.size {
    expect screen.contains("There's nothing to take")
    expect after.trial == before.trial and after.history == before.history
    return
  }

  expect screen.contains("\n{had.size - left.size} clash")
  expect screen.contains(" gone, and {if left.is_empty() { "none" } else { "{left.size}" }} ")
  expect desk.press("u").contains("Undone.")
  expect desk.app.trial == before.trial and desk.app.history == before.history
}
