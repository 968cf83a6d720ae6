// Moves as values, and then by the keys - + < and >.
import ./desks { Desk, down, left, page_down, right, shows_only, up }
import ./rings { Mark }
import ./samples { at, nine_runs, orders, trial_of, two_rings }
import ./trials { Trial }

const order = "A/S: Anna Bo Cia, A/L: Dan Eva, B/L: Fia"

fn step(trial: Trial, place: Size, level: Level, direction: Direction) -> Move? {
  span = span_at(trial.rings[0], place, level)
  past(0, span, try neighbor(trial.rings[0], span, level, direction))
}

fn after_step(place: Size, level: Level, direction: Direction) -> Text? {
  var trial = trial_of([order])
  trial.apply(try step(trial, place, level, direction))
  orders(trial)[0]
}

test "a dog, a height and a class each move past their neighbor" {
  expect after_step(1, :dog, :earlier) == "A/S: Bo Anna Cia, A/L: Dan Eva, B/L: Fia"
  expect after_step(1, :height, :later) == "A/L: Dan Eva, A/S: Anna Bo Cia, B/L: Fia"
  expect after_step(5, :class, :earlier) == "B/L: Fia, A/S: Anna Bo Cia, A/L: Dan Eva"
}

test "a dog has no neighbor outside its height, and a height has none outside its class" {
  expect after_step(2, :dog, :later) is none and after_step(3, :dog, :earlier) is none
  expect after_step(4, :height, :later) is none and after_step(0, :class, :earlier) is none
}

test "a move that would split a height or a class is refused" {
  var trial = trial_of([order])
  expect trial.apply(:swap(0, 2, 3, 4)) fails :splits_a_group
  expect trial.apply(:swap(0, 3, 5, 6)) fails :splits_a_group
  expect trial.apply(:exchange(0, 4, 5)) fails :splits_a_group
}

test "nothing moves past the current dog, but the rest of its height can change" {
  var trial = trial_of([order])
  trial.mark_current(0, Mark { place: 0, time: at(8, 10) })
  expect trial.apply(:swap(0, 0, 1, 2)) fails :already_started
  expect trial.apply(:swap(0, 0, 3, 5)) fails :already_started
  expect trial.apply(:exchange(0, 2, 0)) fails :already_started
  expect trial.apply(:swap(0, 1, 3, 5)) fails :splits_a_group

  trial.apply(:exchange(0, 1, 2))
  expect orders(trial) == ["A/S: Anna Cia Bo, A/L: Dan Eva, B/L: Fia"]
}

test "every step is allowed before the ring starts, and its opposite undoes it" {
  var trial = trial_of([order])
  move = step(trial, each(0..6), each(Level.all), each(Direction.all)) else return
  trial.apply(move)
  expect orders(trial) != [order]
  trial.apply(move.opposite())
  expect orders(trial) == [order]
}

test "a class goes to another ring and back, even if that leaves its ring empty" {
  var trial = trial_of([order, "C/S: Gun, C/M: Hans"])
  move = Move.send_class(1, 0, 0, 5)
  trial.apply(move)
  expect orders(trial) == ["A/S: Anna Bo Cia, A/L: Dan Eva, C/S: Gun, C/M: Hans, B/L: Fia", ""]
  trial.apply(move.opposite())
  expect orders(trial) == [order, "C/S: Gun, C/M: Hans"]
}

test "a class isn't sent once it has started, into a class, or to a ring with one of its name" {
  var trial = trial_of([order, "C/S: Gun Hans, B/S: Ida"])
  expect trial.apply(:send_class(0, 0, 1, 1)) fails :splits_a_group
  expect trial.apply(:send_class(0, 3, 1, 3)) fails :splits_a_group
  expect trial.apply(:send_class(0, 5, 1, 3)) fails :class_is_there

  trial.mark_current(1, Mark { place: 0, time: at(8, 10) })
  expect trial.apply(:send_class(1, 0, 0, 6)) fails :already_started
  expect trial.apply(:send_class(0, 0, 1, 0)) fails :already_started
}

test "+ and - move whatever the cursor is on, and the cursor follows" {
  var desk = Desk.new(two_rings)
  expect desk.selected(down + "+") == "08:09 2 Dog2 Bo"
  expect desk.selected(page_down + "-") == "Large · 2 dogs"
  expect desk.selected(up + "+") == "A · walk 08:18"
  expect orders(desk.app.trial)[0] == "B/L: Fia, A/L: Dan Eva, A/S: Anna Cia Bo"

  expect desk.selected("uuu") == "08:08 2 Dog2 Bo"
  expect orders(desk.app.trial) == orders(trial_of(two_rings))
  expect desk.press("u").contains("There's no move to undo.")
}

test "it says why a dog can't leave its height or its ring" {
  var desk = Desk.new(two_rings)
  expect desk.press("-").contains("A dog stays in its own height.")
  expect desk.press(">").contains("Only a whole class changes rings.")
  expect orders(desk.app.trial) == orders(trial_of(two_rings))
}

test "on a heading, it says why there's nothing to move past, or to mark" {
  var desk = Desk.with_gap_of_a_minute(nine_runs)
  before = copy desk.app.trial
  expect desk.press(up + "-").contains("A height stays in its own class.")
  expect desk.press("m").contains("Go to the dog that's in the ring first.")
  expect desk.press(up + "-").contains("There's no class to move past.")
  expect desk.app.trial == before
}

test "a class goes to the next ring that can take it" {
  var desk = Desk.new(["A/S: Anna", "A/L: Bo", "B/S: Cia"])
  expect desk.press(up + up + "<").contains("No ring on that side")
  _ = desk.press(">")
  expect orders(desk.app.trial) == ["", "A/L: Bo", "B/S: Cia, A/S: Anna"]
  expect desk.selected(left + left) == "08:08 2 Dog2 Bo"
  _ = desk.press("u")
  expect orders(desk.app.trial) == ["A/S: Anna", "A/L: Bo", "B/S: Cia"]
}

test "a class skips a ring that has its name on the way left too" {
  var desk = Desk.new(["B/S: Cia", "A/L: Bo", "A/S: Anna"])
  _ = desk.press(right + right + up + up + "<")
  expect orders(desk.app.trial) == ["B/S: Cia, A/S: Anna", "A/L: Bo", ""]
}

test "a move by hand may make a clash, and it says so" {
  var desk = Desk.new(["A/S: Anna B C D E F G Anna"])
  expect desk.press("+").contains("That made 1 new clash.")
  expect desk.press("u").contains("No clashes")
}

test "a move that ends one clash and makes another says so" {
  var desk = Desk.new(["A/S: Anna Bo C D E F G Anna", "B/S: H I J K L M N Bo"])
  expect shows_only(desk.press(""), "gap 4:10   Bo:")
  screen = desk.press("+")
  expect shows_only(screen, "gap 4:10   Anna:") and screen.contains("That made 1 new clash.")
}

test "no key moves a run that has started, not even undo" {
  var desk = Desk.new(two_rings)
  _ = desk.press("+m\r")
  marked = orders(desk.app.trial)
  expect desk.press("u").contains("Can't undo. Runs that have started stay where they are.")
  for keys in ["+", "-", down + "-", page_down + "-", up.repeat(9) + "+", ">"] {
    expect desk.press(keys).contains("Runs that have started stay where they are.")
  }

  expect orders(desk.app.trial) == marked
}
