import ./samples { Draw, at, drawn_trial, trial_of }

test "a trial reads back as it was saved" (
  draws: List<Draw>,
  marked: u8,
  timing: Timing,
  opens: TimeOfDay,
) {
  if draws.is_empty() { return }
  var trial = drawn_trial(draws, marked)
  trial.set_timing(timing)
  trial.open_at(0, opens)
  expect decode(encode(trial)) == trial
}

test "a moved class and an empty ring are kept" {
  var trial = trial_of(["A/S: Anna", "B/S: Bo"])
  trial.apply(:send_class(0, 0, 1, 0))
  expect decode(encode(trial)) == trial
}

fn problem_after_edit(from: Str, to: Str) -> Text {
  var trial = trial_of(["A/S: Anna, A/M: Bo, A/L: Cia", "B/S: Dan"])
  trial.mark_current(0, Mark { place: 1, time: at(9, 0) }) catch _ { panic("nothing has run") }
  _ = decode(encode(trial).replace(from, to)) catch e { return "{e.message}" }
  "none"
}

test "a file that breaks a rule is refused" {
  expect problem_after_edit(`"large"`, `"small"`) == "ring 1 has a split class or height"
  expect problem_after_edit(`"Bo","dog":"Dog2"`, `"Anna","dog":"Dog1"`) == `"Dog1" is in A twice`
  expect problem_after_edit(`"place":1`, `"place":3`) == "ring 1 has a mark past its end"
  expect problem_after_edit(`"name":"2"`, `"name":"1"`) == "two rings are named 1"
  expect problem_after_edit(`"run":50`, `"run":-1`).contains("timing.run")
  expect decode(encode(Trial.new())) fails Damaged { .. }
}
