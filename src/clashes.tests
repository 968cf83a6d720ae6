import ./rings { Mark }
import ./samples { Draw, at, drawn_trial, trial_of }

fn described(trial: Trial) -> List<Text> {
  find(trial).map(clash => "{clash.earlier.entry.dog} {clash.later.entry.dog} {clash.gap}")
}

test "a handler who is due in two rings at once has one clash" {
  expect described(trial_of(["A/S: Anna Bo", "B/S: Anna Cia"])) == ["Dog1 Dog3 -50"]
}

test "a handler needs time between two dogs in one ring too" {
  expect described(trial_of(["A/S: Anna Bo Anna"])) == ["Dog1 Dog3 50"]
}

test "a gap of exactly the minimum is enough, and a second less isn't" {
  var trial = trial_of(["A/S: Anna", "B/S: Anna"])
  trial.open_at(1, at(8, 5, 50))
  expect described(trial) == []
  trial.open_at(1, at(8, 5, 49))
  expect described(trial) == ["Dog1 Dog2 299"]
}

test "three runs close together are three clashes, the earliest first" {
  expect described(trial_of(["A/S: Bo Cia Anna", "B/S: Dan Anna", "C/S: Anna"]))
    == ["Dog6 Dog5 0", "Dog6 Dog3 50", "Dog5 Dog3 0"]
}

test "a clash stays until both runs are finished" {
  var trial = trial_of(["A/S: Anna Bo", "B/S: Cia Anna Dan"])
  trial.mark_current(0, Mark { place: 1, time: at(8, 8, 50) })
  trial.mark_current(1, Mark { place: 1, time: at(8, 8, 50) })
  expect described(trial) == ["Dog1 Dog4 0"]
  trial.mark_current(1, Mark { place: 2, time: at(8, 9, 40) })
  expect described(trial) == []
}

test "a ring that falls behind makes a clash" {
  var trial = trial_of(["A/S: Bo Anna", "B/S: Cia, C/S: Anna"])
  expect described(trial) == []
  trial.mark_current(0, Mark { place: 0, time: at(8, 23) })
  expect described(trial) == ["Dog2 Dog4 130"]
}

test "each pair that's too close is listed just once" (draws: List<Draw>, marked: u8) {
  trial = drawn_trial(draws, marked)
  all = timetable.slots(trial)
  var pairs = 0
  for i, a in all {
    for b in all[..i] {
      is_close = (a.start - b.start).abs() < trial.timing.run + trial.timing.minimum_gap
      is_over = a.is_finished and b.is_finished
      if a.entry.handler == b.entry.handler and is_close and not is_over { pairs += 1 }
    }
  }

  expect find(trial).size == pairs
}
