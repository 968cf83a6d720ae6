import ./rings { Mark }
import ./samples { at, orders, trial_of }
import ./trials { Trial }

const order = "A/S: Anna Bo Cia, A/L: Dan Eva, B/L: Fia"

fn step(trial: Trial, place: Size, level: Level, direction: Direction) -> Move? {
  span = span_at(trial.rings[0], place, level)
  past(0, span, try neighbor(trial.rings[0], span, level, direction))
}

fn after_step(place: Size, level: Level, direction: Direction) -> Text? {
  var trial = trial_of([order])
  trial.apply(try step(trial, place, level, direction))
  orders(trial)[0]
}

test "a dog, a height and a class each move past their neighbor" {
  expect after_step(1, :dog, :earlier) == "A/S: Bo Anna Cia, A/L: Dan Eva, B/L: Fia"
  expect after_step(1, :height, :later) == "A/L: Dan Eva, A/S: Anna Bo Cia, B/L: Fia"
  expect after_step(5, :class, :earlier) == "B/L: Fia, A/S: Anna Bo Cia, A/L: Dan Eva"
}

test "a dog has no neighbor outside its height, and a height has none outside its class" {
  expect after_step(2, :dog, :later) is none and after_step(3, :dog, :earlier) is none
  expect after_step(4, :height, :later) is none and after_step(0, :class, :earlier) is none
}

test "a move that would split a height or a class is refused" {
  var trial = trial_of([order])
  expect trial.apply(:swap(0, 2, 3, 4)) fails :splits_a_group
  expect trial.apply(:swap(0, 3, 5, 6)) fails :splits_a_group
  expect trial.apply(:exchange(0, 4, 5)) fails :splits_a_group
}

test "nothing moves past the current dog, but the rest of its height can change" {
  var trial = trial_of([order])
  trial.mark_current(0, Mark { place: 0, time: at(8, 10) })
  expect trial.apply(:swap(0, 0, 1, 2)) fails :already_started
  expect trial.apply(:swap(0, 0, 3, 5)) fails :already_started
  expect trial.apply(:exchange(0, 2, 0)) fails :already_started
  expect trial.apply(:swap(0, 1, 3, 5)) fails :splits_a_group

  trial.apply(:exchange(0, 1, 2))
  expect orders(trial) == ["A/S: Anna Cia Bo, A/L: Dan Eva, B/L: Fia"]
}

test "every step is allowed before the ring starts, and its opposite undoes it" {
  var trial = trial_of([order])
  move = step(trial, each(0..6), each(Level.all), each(Direction.all)) else return
  trial.apply(move)
  expect orders(trial) != [order]
  trial.apply(move.opposite())
  expect orders(trial) == [order]
}

test "a class goes to another ring and back, even if that leaves its ring empty" {
  var trial = trial_of([order, "C/S: Gun, C/M: Hans"])
  move = Move.send_class(1, 0, 0, 5)
  trial.apply(move)
  expect orders(trial) == ["A/S: Anna Bo Cia, A/L: Dan Eva, C/S: Gun, C/M: Hans, B/L: Fia", ""]
  trial.apply(move.opposite())
  expect orders(trial) == [order, "C/S: Gun, C/M: Hans"]
}

test "a class isn't sent once it has started, into a class, or to a ring with one of its name" {
  var trial = trial_of([order, "C/S: Gun Hans, B/S: Ida"])
  expect trial.apply(:send_class(0, 0, 1, 1)) fails :splits_a_group
  expect trial.apply(:send_class(0, 3, 1, 3)) fails :splits_a_group
  expect trial.apply(:send_class(0, 5, 1, 3)) fails :class_is_there

  trial.mark_current(1, Mark { place: 0, time: at(8, 10) })
  expect trial.apply(:send_class(1, 0, 0, 6)) fails :already_started
  expect trial.apply(:send_class(0, 0, 1, 0)) fails :already_started
}
