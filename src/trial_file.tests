import ./desks { Action, Desk }
import ./samples { Draw, at, drawn_trial, trial_of }

test "a trial reads back as it was saved" (
  draws: List<Draw>,
  marked: u8,
  timing: Timing,
  opens: TimeOfDay,
) {
  if draws.is_empty() { return }
  var trial = drawn_trial(draws, marked)
  trial.set_timing(timing)
  trial.open_at(0, opens)
  expect decode(encode(trial)) == trial
}

test "whatever is pressed, the trial reads back as it was saved" (
  seed: u64,
  openings: [TimeOfDay; 3],
  actions: [Action; 20],
) {
  var desk = Desk.seeded(seed)
  for ring in 0..desk.app.trial.rings.size { desk.app.trial.open_at(ring, openings[ring]) }
  for action in actions {
    _ = desk.act(action)
    expect decode(encode(desk.app.trial)) == desk.app.trial
  }
}

test "a moved class and an empty ring are kept" {
  var trial = trial_of(["A/S: Anna", "B/S: Bo"])
  trial.apply(:send_class(0, 0, 1, 0))
  expect decode(encode(trial)) == trial
}

test "a withdrawn run is kept, even after its turn has passed" {
  var trial = trial_of(["A/S: (Anna) Bo (Cia)"])
  trial.mark_current(0, Mark { place: 1, time: at(9, 0) })
  expect decode(encode(trial)) == trial
}

test "every mark is kept, even one that's taken for a slip" {
  var trial = trial_of(["A/S: Anna Bo Cia Dan"])
  for (place, time) in [(0, at(9, 0)), (2, at(9, 5)), (3, at(8, 6))] {
    trial.mark_current(0, Mark { place, time })
  }

  expect trial.rings[0].marks.size == 3 and decode(encode(trial)) == trial
}

test "a saved trial keeps its names, even two that an entry list would take for one" {
  saved = encode(trial_of(["A/S: Anna-Karin AnnaKarin"])).replace("Dog2", "Dog1")
  expect decode(saved).rings[0].runs.map(run => run.handler) == ["Anna-Karin", "AnnaKarin"]
}

test "a saved trial that has both 1 and 01 in a height opens, and those runs can be changed" {
  saved = encode(trial_of(["A/S: Anna Bo"])).replace(`"number":"2"`, `"number":"01"`)
  var desk = Desk.of(decode(saved))
  expect desk.row_of("Dog2") == "08:08 01 Dog2 Bo"
  expect desk.selected("hCia\rx") == "out 01 Dog2 Cia"
  expect desk.press("uu").contains("Undone.") and encode(desk.app.trial) == saved
}

fn problem_after_edit(from: Str, to: Str) -> Text {
  var trial = trial_of(["A/S: Anna, A/M: Bo, A/L: Cia", "B/S: Dan"])
  trial.mark_current(0, Mark { place: 1, time: at(9, 0) }) catch _ { panic("nothing has run") }
  _ = decode(encode(trial).replace(from, to)) catch e { return "{e.message}" }
  "none"
}

test "a file that breaks a rule is refused" {
  expect problem_after_edit(`"large"`, `"small"`) == "ring 1 has a split class or height"
  expect problem_after_edit(`"Bo","dog":"Dog2"`, `"Anna","dog":"Dog1"`) == `"Dog1" is in A twice`
  expect problem_after_edit(`"place":1`, `"place":3`) == "ring 1 has a mark past its end"
  expect problem_after_edit("false", "true") == "ring 1 has a mark for a withdrawn run"
  expect problem_after_edit(`"name":"2"`, `"name":"1"`) == "two rings are named 1"
  expect problem_after_edit(`"runs"`, `"wait":{"until":0},"runs"`) == "ring 2 waits but has no mark"
  expect problem_after_edit(`"run":50`, `"run":-1`).contains("timing.run")
  expect decode(encode(Trial.new())) fails Damaged { .. }
}

fn problem_with_earlier_mark(place: Size) -> Text {
  problem_after_edit(`"earlier_marks":[]`, `"earlier_marks":[{"place":` + "{place}" + `,"time":0}]`)
}

test "an earlier mark has to be for a finished run" {
  expect problem_with_earlier_mark(each(1, 2)) == "ring 1 has marks out of order"
  expect problem_with_earlier_mark(3) == "ring 1 has a mark past its end"

  // That suits ring 1, but ring 2 hasn't started.
  expect problem_with_earlier_mark(0) == "ring 2 has finished runs but no current dog"
}
