import ./all_fixes { Kind, Outcome, running_of, safe_fixes }
import ./desks { Action, Desk, escape, shows_only }
import ./entries { Grouping }
import ./rings { Mark, Span }
import ./samples {
  Draw, Few, annas_two_dogs, at, brisk_trial, drawn_trial, orders, trial_of, withdraw_some,
}
import ./times { Timing }
import ./moves

// Returns the orders that each fix for the handler's first clash would give.
fn outcomes(trial: Trial, handler: Str) -> List<List<Text>> {
  clash = clashes.find(trial).first_where(each => each.later.entry.handler == handler)
    else panic("the handler has a clash")
  propose(trial, clash).map(fix => orders(moved(trial, fix.steps) else panic("it's allowed")))
}

test "the smallest move comes first, and a delay before an earlier start" {
  expect outcomes(brisk_trial(["A/S: Bo Anna Anna Cia"]), "Anna").first_items(2)
    == [["A/S: Bo Anna Cia Anna"], ["A/S: Anna Bo Anna Cia"]]
}

test "a move that would give another handler a clash isn't proposed" {
  // Sliding Anna down would bring Cia up next to her other run.
  trial = brisk_trial(["A/S: Anna Bo Cia Dan", "B/S: Anna", "C/S: Cia"])
  expect outcomes(trial, "Anna") == [["A/S: Dan Bo Cia Anna", "B/S: Anna", "C/S: Cia"]]
}

test "a move that would tighten another handler's clash isn't proposed" {
  trial = brisk_trial(["A/S: Anna Bo Cia", "B/S: Anna", "C/S: Bo"])
  expect outcomes(trial, "Anna") == [["A/S: Cia Bo Anna", "B/S: Anna", "C/S: Bo"]]
}

test "a height or a class moves when no dog can" {
  expect outcomes(brisk_trial(["A/S: Anna, A/L: Bo, B/S: Cia", "C/S: Anna"]), "Anna") == [
    ["A/L: Bo, A/S: Anna, B/S: Cia", "C/S: Anna"],
    ["B/S: Cia, A/S: Anna, A/L: Bo", "C/S: Anna"],
  ]
}

test "a height or a class goes past several others, if one isn't enough" {
  var heights = brisk_trial(["A/S: Anna, A/M: Bo, A/L: Cia", "B/S: Anna"])
  heights.set_timing(Timing { minimum_gap: 200 })
  expect outcomes(heights, "Anna") == [["A/M: Bo, A/L: Cia, A/S: Anna", "B/S: Anna"]]

  var classes = brisk_trial(["A/S: Anna, B/S: Bo, C/S: Cia", "D/S: Anna"])
  classes.set_timing(Timing { minimum_gap: 20 * 60 })
  expect outcomes(classes, "Anna") == [["B/S: Bo, C/S: Cia, A/S: Anna", "D/S: Anna"]]
}

test "two neighboring heights that trade places are one fix, though each has a run of the clash" {
  var trial = brisk_trial(["A/S: Bo Anna, A/L: Anna Cia"])
  trial.set_timing(Timing { minimum_gap: 200 })
  expect outcomes(trial, "Anna")
    == [["A/S: Anna Bo, A/L: Cia Anna"], ["A/L: Anna Cia, A/S: Bo Anna"]]
}

test "both dogs move when neither can go far enough" {
  expect outcomes(brisk_trial(["A/S: Bo Anna", "B/S: Cia Anna Dan"]), "Anna")
    == [["A/S: Anna Bo", "B/S: Cia Dan Anna"]]
}

test "both dogs move whichever ring comes first, even if they have to pass each other" {
  expect outcomes(brisk_trial(["A/S: Cia Anna Dan", "B/S: Bo Anna"]), "Anna")
    == [["A/S: Cia Dan Anna", "B/S: Anna Bo"]]
}

test "when one of the runs has started, only the other moves" {
  var trial = brisk_trial(["A/S: Anna Bo Cia", "B/S: Anna Dan Eva"])
  trial.mark_current(0, Mark { place: 0, time: at(8, 8) })
  expect outcomes(trial, "Anna")
    == [["A/S: Anna Bo Cia", "B/S: Dan Eva Anna"], ["A/S: Anna Bo Cia", "B/S: Eva Dan Anna"]]
}

test "a fix goes past withdrawn runs, which add nothing to the gap, and never swaps with one" {
  expect outcomes(brisk_trial(["A/S: Anna (X) Anna (Y) Bo (Z)"]), "Anna")
    == [["A/S: Anna (X) (Y) Bo Anna (Z)"], ["A/S: (X) Anna (Y) Bo Anna (Z)"]]
}

test "two heights that trade places are one fix, even with an empty one between them" {
  var trial = brisk_trial(["A/S: Bo Anna, A/M: (X), A/L: Anna Cia"])
  trial.set_timing(Timing { minimum_gap: 200 })
  expect outcomes(trial, "Anna")
    == [["A/S: Anna Bo, A/M: (X), A/L: Cia Anna"], ["A/M: (X), A/L: Anna Cia, A/S: Bo Anna"]]
}

test "some clashes have no fix" {
  expect outcomes(brisk_trial(["A/S: Anna", "B/S: Anna"]), "Anna") == []
}

const long_rings: [Str] = ["A/S: Anna B C D E F G H, A/L: I", "C/S: Anna J"]

test "f proposes fixes, and nothing changes until one is taken" {
  var desk = Desk.new(long_rings)
  screen = desk.press("f")
  expect screen.contains("1  Ring 1: run Dog1 7 places later")
  expect screen.contains("2  Ring 1: swap Dog1 with 8 Dog8 (H)")
  expect screen.contains("gap 5:00 · leaves 0 clashes")

  _ = desk.press("+9" + escape)
  expect desk.app.dialog is none and orders(desk.app.trial) == orders(trial_of(long_rings))
}

test "Enter takes the first fix, a number takes another, and either can be undone" {
  var desk = Desk.new(long_rings)
  expect desk.selected("f\r") == "08:13 1 Dog1 Anna"
  expect orders(desk.app.trial)[0] == "A/S: B C D E F G H Anna, A/L: I"
  expect desk.press("uf2").contains("No clashes")
  expect orders(desk.app.trial)[0] == "A/S: H B C D E F G Anna, A/L: I"
}

test "a fix that moves both dogs is taken and undone as one" {
  rings: [Str] = ["A/S: B C D E Anna", "C/S: F G H I Anna J K L M"]
  var desk = Desk.new(rings)
  screen = desk.press("f")
  expect screen.contains("1  Ring 1: run Dog5 3 places earlier")
  expect screen.contains("and Ring 2: run Dog10 4 places later")
  expect desk.press("\r").contains("No clashes")
  _ = desk.press("u")
  expect orders(desk.app.trial) == orders(trial_of(rings))
}

test "a clash that has no fix stays on the screen" {
  var desk = Desk.new(["A/S: Anna", "B/S: Anna"])
  screen = desk.press("f")
  expect screen.contains("No small move fixes that") and screen.contains("Clash 1 of 1")
}

test "no fix brings a dog too close to its handler's finished run" {
  var desk = Desk.from_list(annas_two_dogs + "\n3,A2,S,7,Eva,Tuva")
  expect desk.press("s+" + escape).contains("minimum gap 5:30")
  expect shows_only(desk.mark("Pixel 0900, Tuva 0900, Kex 0901, Nova 0905"), "gap 5:00   Eva:")
  expect desk.press("f").contains("No small move fixes that")
}

// How far apart each two runs of a handler start, by their dogs, leaving out what's finished.
fn distances(trial: Trial) -> Map<(Text, Text), Int> {
  var found = Map<(Text, Text), Int>()
  all = timetable.slots(trial)
  for a in all {
    for b in all {
      if a != b and a.entry.handler == b.entry.handler and not (a.is_finished and b.is_finished) {
        found[(a.entry.dog, b.entry.dog)] = (a.start - b.start).abs()
      }
    }
  }

  found
}

fn jump_settings(trial: Trial) -> Int {
  trial.rings.sum(ring => ring.runs.chunks_by(run => "{run.class} {run.height}").size)
}

test "a fix does what it says, and harms nobody" (draws: List<Draw>, marked: u8, choice: u8) {
  trial = drawn_trial(draws, marked)
  all = clashes.find(trial)
  if all.is_empty() { return }

  clash = all[choice % all.size]
  enough = trial.timing.run + trial.timing.minimum_gap
  before = distances(trial)
  for fix in propose(trial, clash) {
    after = moved(trial, fix.steps) else panic("it's allowed")
    now = distances(after)
    expect now.get((clash.earlier.entry.dog, clash.later.entry.dog))
      == fix.new_gap + trial.timing.run
    expect fix.new_gap >= trial.timing.minimum_gap and fix.clashes_left < all.size
    expect now.all(
      (dogs, distance) => distance >= min(enough, before.get(dogs) else panic("no run finished"))
    )
    expect fix.steps.all(step => after.rings[step.from.ring].runs[step.to] == step.from.entry)
    expect jump_settings(after) == jump_settings(trial)
  }
}

test "the search finds just the moves of a dog that the check accepts" (
  draws: List<Draw>,
  marked: u8,
) {
  trial = drawn_trial(draws, marked)
  before = clashes.find(trial)
  clash = before.last() else return
  searched = search.plans(trial, clash)
    .filter_map(plan => if plan is [step] and step.level is :dog { step.move } else { none })
  for from in [clash.earlier, clash.later] {
    for to in 0..trial.rings[from.ring].runs.size {
      is_in_height = Grouping.height.joins(from.entry, trial.rings[from.ring].runs[to])
      if to == from.place or not is_in_height { continue }

      slide = moves.past(
        from.ring,
        Span { first: from.place, end: from.place + 1 },
        Span { first: to, end: to + 1 },
      )
      exchange = if (to - from.place).abs() > 1 {
        moves.Move.exchange(from.ring, from.place, to)
      } else {
        slide
      }

      for move in [slide, exchange] {
        step = Step { move, level: :dog, from, to, disturbance: 0 }
        expect searched.has(move) == (check(trial, before, clash, [step]) is not none)
      }
    }
  }
}

fn outcome_of(trial: Trial, steps: [Step]) -> Outcome {
  kind: Kind = match steps[0].level {
    :dog => if steps.size == 1 { :one_dog } else { :both_dogs }
    :height => :height
    :class => :class
  }

  Outcome { kind, rings: running_of(moved(trial, steps) else panic("it's allowed")) }
}

fn as_texts(all: [Outcome]) -> List<Text> {
  all
    .map(outcome => "{outcome.kind} {outcome.rings.map(runs => runs.map(run => run.number))}")
    .sorted()
}

fn expect_just_the_safe_moves(desk: Desk) {
  trial = desk.app.trial
  before = clashes.find(trial)
  for clash in before.last_items(3) {
    found = search.plans(trial, clash)
      .filter(steps => check(trial, before, clash, steps) is not none)
      .map(steps => outcome_of(trial, steps))
    safe = safe_fixes(desk.notebook, trial, clash.earlier.entry, clash.later.entry)
    expect as_texts(found) == as_texts(safe)
  }
}

test "every safe move of one dog, both dogs, a height or a class is found" (
  seed: u64,
  actions: [Action; 6],
) {
  var desk = Desk.seeded(seed)
  for action in actions { _ = desk.act(action) }
  expect_just_the_safe_moves(desk)
}

test "while a ring waits, every safe move is found, and no other" (
  seed: u64,
  actions: [Action; 6],
) {
  var desk = Desk.seeded(seed)
  for action in actions[..] + [Action.go_current, :mark_soon, :wait_soon] { _ = desk.act(action) }
  expect_just_the_safe_moves(desk)
}

// The kind of move, and then the number of places that all the dogs move.
fn size_of(trial: Trial, outcome: Outcome) -> (Int, Int) {
  var places = 0
  for index, runs in running_of(trial) {
    for from, run in runs {
      to = outcome.rings[index].find(run) else panic("a fix keeps each run in its ring")
      places += (to - from).abs()
    }
  }

  (Int(outcome.kind), places)
}

test "the five smallest safe fixes are offered, in order" (seed: u64, actions: [Action; 6]) {
  var desk = Desk.seeded(seed)
  for action in actions { _ = desk.act(action) }
  expect_the_smallest_fixes(desk)
}

test "the fixes are those of a trial that never had the withdrawn runs, and none names one" (
  seed: u64,
  withdrawn: [Few; 13],
  actions: [Action; 3],
) {
  var desk = Desk.seeded(seed)
  withdraw_some(edit desk.app.trial, withdrawn)
  for action in actions { _ = desk.act(action) }
  expect_just_the_safe_moves(desk)
  expect_the_smallest_fixes(desk)
}

fn expect_the_smallest_fixes(desk: Desk) {
  trial = desk.app.trial
  for clash in clashes.find(trial).first_items(3) {
    proposed = propose(trial, clash)
    expect easy_fix(trial, clashes.find(trial), clash)
      == proposed.first_items(1).first_where(fix => fix.steps[0].level is :dog)

    for step in proposed.flat_map(fix => fix.steps) {
      partner = trial.rings[step.from.ring].runs[step.to]
      expect not step.from.entry.is_withdrawn
      expect not (step.move is :exchange(..) and partner.is_withdrawn)
    }

    offered = proposed.map(fix => outcome_of(trial, fix.steps))
    safe = safe_fixes(desk.notebook, trial, clash.earlier.entry, clash.later.entry)
    expect offered.all(outcome => safe.has(outcome))
    expect offered.map(outcome => size_of(trial, outcome))
      == safe.map(outcome => size_of(trial, outcome)).sorted().first_items(5)
  }
}
