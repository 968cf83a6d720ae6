import ./rings { Mark }
import ./samples { at, trial_of }

const order = "A/S: Anna Bo, A/L: Cia, B/L: Dan"

test "the day has a walk, runs, a change of height, and a new course with its walk" {
  trial = trial_of([order])
  expect starts(trial.rings[0], trial.timing)
    == [at(8, 8), at(8, 8, 50), at(8, 11, 40), at(8, 30, 30)]
}

test "a ring can open later" {
  var trial = trial_of([order])
  trial.open_at(0, at(9, 30))
  expect starts(trial.rings[0], trial.timing)[0] == at(9, 38)
}

test "a mark shifts its own ring, and no other" {
  var trial = trial_of([order, "C/S: Eva"])
  trial.mark_current(0, Mark { place: 1, time: at(8, 20) })
  expect starts(trial.rings[0], trial.timing)
    == [at(8, 19, 10), at(8, 20), at(8, 22, 50), at(8, 41, 40)]
  expect starts(trial.rings[1], trial.timing) == [at(8, 8)]
}

test "a finished dog is marked again only after the mark is taken back" {
  var trial = trial_of([order])
  trial.mark_current(0, Mark { place: 2, time: at(8, 20) })
  trial.mark_current(0, Mark { place: 2, time: at(8, 25) })
  expect trial.mark_current(0, Mark { place: 1, time: at(8, 30) }) fails :already_started

  trial.clear_mark(0)
  trial.mark_current(0, Mark { place: 1, time: at(8, 30) })
  expect starts(trial.rings[0], trial.timing)[1] == at(8, 30)
}
