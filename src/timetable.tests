import ./samples { at, trial_of }

const order = "A/S: Anna Bo, A/L: Cia, B/L: Dan"

test "the day has a walk, runs, a change of height, and a new course with its walk" {
  trial = trial_of([order])
  expect starts(trial.rings[0], trial.timing)
    == [at(8, 8), at(8, 8, 50), at(8, 11, 40), at(8, 30, 30)]
}

test "a ring can open later" {
  var trial = trial_of([order])
  trial.open_at(0, at(9, 30))
  expect starts(trial.rings[0], trial.timing)[0] == at(9, 38)
}

test "a mark shifts its own ring, and no other" {
  var trial = trial_of([order, "C/S: Eva"])
  trial.mark_current(0, Mark { place: 1, time: at(8, 20) })
  expect starts(trial.rings[0], trial.timing)
    == [at(8, 19, 10), at(8, 20), at(8, 22, 50), at(8, 41, 40)]
  expect starts(trial.rings[1], trial.timing) == [at(8, 8)]
}

test "a finished dog is marked again only after the mark is taken back" {
  var trial = trial_of([order])
  trial.mark_current(0, Mark { place: 2, time: at(8, 20) })
  trial.mark_current(0, Mark { place: 2, time: at(8, 25) })
  expect trial.mark_current(0, Mark { place: 1, time: at(8, 30) }) fails :already_started

  trial.clear_mark(0)
  trial.mark_current(0, Mark { place: 1, time: at(8, 30) })
  expect starts(trial.rings[0], trial.timing)[1] == at(8, 30)
}

// Returns the starts of six dogs in one height, after these marks.
fn starts_after(marks: [(Size, Int)]) -> List<Int> {
  var trial = trial_of(["A/S: A B C D E F"])
  for (place, time) in marks {
    trial.mark_current(0, Mark { place, time }) catch _ { panic("the marks are in order") }
  }

  starts(trial.rings[0], trial.timing)
}

test "each unmarked run counts back from its own next mark" {
  expect starts_after([(1, at(9, 0)), (4, at(9, 30))])
    == [at(8, 59, 10), at(9, 0), at(9, 28, 20), at(9, 29, 10), at(9, 30), at(9, 30, 50)]
}

test "two marks with the same time are no slip" {
  expect starts_after([(0, at(9, 0)), (3, at(9, 0))]).first_items(4) == [at(9, 0); 4]
}

test "nothing counts back from a slip, or stops at one" {
  // The second and third marks agree with each other, but not with the last.
  expect starts_after([(0, at(9, 0)), (2, at(19, 2)), (3, at(19, 3)), (5, at(9, 3))])
    == [at(9, 0), at(9, 0), at(9, 0, 30), at(9, 1, 20), at(9, 2, 10), at(9, 3)]
}
