import ./clashes
import ./rings { Wait }
import ./samples { Few, at, orders, seeded_trial, trial_of, withdrawal }

const order = "A/S: Anna Bo, A/L: Cia, B/L: Dan"

test "the day has a walk, runs, a change of height, and a new course with its walk" {
  trial = trial_of([order])
  expect starts(trial.rings[0], trial.timing)
    == [at(8, 8), at(8, 8, 50), at(8, 11, 40), at(8, 30, 30)]
}

test "a ring can open later" {
  var trial = trial_of([order])
  trial.open_at(0, at(9, 30))
  expect starts(trial.rings[0], trial.timing)[0] == at(9, 38)
}

test "a mark shifts its own ring, and no other" {
  var trial = trial_of([order, "C/S: Eva"])
  trial.mark_current(0, Mark { place: 1, time: at(8, 20) })
  expect starts(trial.rings[0], trial.timing)
    == [at(8, 19, 10), at(8, 20), at(8, 22, 50), at(8, 41, 40)]
  expect starts(trial.rings[1], trial.timing) == [at(8, 8)]
}

test "a finished dog is marked again only after the mark is taken back" {
  var trial = trial_of([order])
  trial.mark_current(0, Mark { place: 2, time: at(8, 20) })
  trial.mark_current(0, Mark { place: 2, time: at(8, 25) })
  expect trial.mark_current(0, Mark { place: 1, time: at(8, 30) }) fails :already_started

  trial.take_back_all_marks(0)
  trial.mark_current(0, Mark { place: 1, time: at(8, 30) })
  expect starts(trial.rings[0], trial.timing)[1] == at(8, 30)
}

// Returns the starts of six dogs in one height, after these marks.
fn starts_after(marks: [(Size, Int)]) -> List<Int> {
  var trial = trial_of(["A/S: A B C D E F"])
  for (place, time) in marks {
    trial.mark_current(0, Mark { place, time }) catch _ { panic("the marks are in order") }
  }

  starts(trial.rings[0], trial.timing)
}

test "each unmarked run counts back from its own next mark" {
  expect starts_after([(1, at(9, 0)), (4, at(9, 30))])
    == [at(8, 59, 10), at(9, 0), at(9, 28, 20), at(9, 29, 10), at(9, 30), at(9, 30, 50)]
}

test "two marks with the same time are no slip" {
  expect starts_after([(0, at(9, 0)), (3, at(9, 0))]).first_items(4) == [at(9, 0); 4]
}

test "nothing counts back from a slip, or stops at one" {
  // The second and third marks agree with each other, but not with the last.
  expect starts_after([(0, at(9, 0)), (2, at(19, 2)), (3, at(19, 3)), (5, at(9, 3))])
    == [at(9, 0), at(9, 0), at(9, 0, 30), at(9, 1, 20), at(9, 2, 10), at(9, 3)]
}

fn running_starts(trial: Trial) -> List<Int> { running_slots(trial).map(slot => slot.start) }

test "a withdrawn run takes no time, and nor does a height or a class with nobody left" {
  trial = trial_of(["A/S: (X), B/S: (X) Anna (X) Bo, B/M: (X), C/M: (X), D/L: (X) Cia (X)"])
  expect running_starts(trial) == [at(8, 8), at(8, 8, 50), at(8, 27, 40)]
}

test "a withdrawn run isn't marked, and a run isn't withdrawn once its turn has come" {
  var trial = trial_of(["A/S: Anna (Bo) Cia Dan"])
  expect trial.mark_current(0, Mark { place: 1, time: at(9, 0) }) fails :withdrawn
  trial.mark_current(0, Mark { place: 2, time: at(9, 0) })
  expect trial.amend(withdrawal(trial, 0, each(0, 2))) fails :already_started
  _ = trial.amend(withdrawal(trial, 0, 3))
  expect orders(trial) == ["A/S: Anna (Bo) Cia (Dan)"]
}

// The times and the clashes after these marks, which only count the runs that aren't withdrawn.
fn day_after(take trial: Trial, marks: [(Few, Few)], wait: Few?) -> Text {
  runs = ring_slots(trial, 0).filter(slot => not slot.entry.is_withdrawn)
  var reached = 0
  for (ahead, minute) in marks {
    reached += ahead
    place = runs.get(reached)?.place else break
    trial.mark_current(0, Mark { place, time: at(8, 2 * minute) }) catch _ { panic("it's next") }
  }

  if wait is some(minute) and not trial.rings[0].marks.is_empty() {
    trial.start_wait(0, Wait { until: at(8, 4 * minute) })
  }

  found = clashes.find(trial).map(each => (each.earlier.entry.dog, each.later.entry.dog, each.gap))
  "{running_starts(trial)} {found}"
}

test "the times and the clashes are those of a trial that never had the withdrawn runs" (
  seed: u64,
  withdrawn: [Bool; 13],
  marks: List<(Few, Few)>,
  wait: Few?,
) {
  var trial = seeded_trial(seed), without = Trial.new()
  without.set_timing(trial.timing)
  for at, slot in slots(trial) {
    name = copy trial.rings[slot.ring].name
    _ = without.find_or_add_ring(name)
    if withdrawn[at % withdrawn.size] {
      _ = trial.amend(withdrawal(trial, slot.ring, slot.place))
    } else {
      without.enter(name, slot.entry)
    }
  }

  expect day_after(trial, marks, wait) == day_after(without, marks, wait)
}
