// A slow model of the day: what the secretary's own notes would tell her.
import ./entries { Entry }
import ./times
import ./trials { Trial }

// Nothing here reads the program's marks, its waits or its times.
pub data Notebook {
  // Each dog's marked time, by its name.
  marked: Map<Text, Int> = Map(),
  // The dogs that were in the ring when it stopped.
  seen_out: Set<Text> = Set(),
  // The time that each ring waits until, by its position.
  waits: Map<Size, Int> = Map(),
}

pub data Run { ring: Size, entry: Entry, start: Int, is_finished: Bool }

// The times go by a list that never had the withdrawn runs.
pub fn running(runs: [Entry]) -> List<Entry> { runs.filter(run => not run.is_withdrawn) }

pub fn Notebook.mark(edit self, ring: Size, dog: Str, time: Int) {
  @marked[dog] = time
  _ = @waits.swap_remove(ring)
}

pub fn Notebook.wait(edit self, ring: Size, runs: [Entry], time: Int) {
  place = runs.find_last_where(run => @marked.has(run.dog)) else return
  @seen_out.add(runs[place].dog)
  if not running(runs[place + 1..]).is_empty() { @waits[ring] = time }
}

pub fn Notebook.forget_all(edit self, ring: Size, runs: [Entry]) {
  _ = @waits.swap_remove(ring)
  for run in runs {
    _ = @marked.swap_remove(run.dog)
    _ = @seen_out.swap_remove(run.dog)
  }
}

// The dog that was marked before the last one is in the ring again.
pub fn Notebook.forget_last(edit self, ring: Size, runs: [Entry]) {
  last = runs.last_where(run => @marked.has(run.dog)) else return
  _ = @marked.swap_remove(last.dog)
  _ = @waits.swap_remove(ring)
  for run in runs { _ = @seen_out.swap_remove(run.dog) }
}

pub fn Notebook.is_finished(self, runs: [Entry], place: Size) -> Bool {
  @seen_out.has(runs[place].dog) or runs[place + 1..].any(run => @marked.has(run.dog))
}

// The marked time of the run at this place, unless it has none or that's a slip.
fn Notebook.trusted(self, runs: [Entry], place: Size) -> Int? {
  time = try @marked.get(runs[place].dog)
  is_slip = runs[place + 1..].any(run => @marked.get(run.dog) is some(later) and later < time)
  if is_slip { none } else { time }
}

// The runs whose marked times count now, and wouldn't after this mark.
pub fn Notebook.set_aside(self, runs: [Entry], place: Size, time: Int) -> List<Entry> {
  var after = copy self, found = List<Entry>()
  after.marked[runs[place].dog] = time
  for other, run in runs {
    if @trusted(runs, other) is not none and after.trusted(runs, other) is none { found.push(run) }
  }

  found
}

// The time that a mark for this place takes when its minute is typed.
pub fn Notebook.typed(self, runs: [Entry], place: Size, minute: Size) -> Int {
  for time in reverse minute..minute + 60 {
    if runs[..place].any(run => @marked.get(run.dog) == time) { return time }
  }

  minute
}

// How long the timings allow from the start of one run to the start of a later one.
fn allowed(trial: Trial, runs: [Entry], from: Size, to: Size) -> Int {
  var total = 0
  for place in from..to {
    total += trial.timing.run
    if runs[place].class != runs[place + 1].class {
      total += trial.timing.course_build + trial.timing.course_walk
    } else if runs[place].height != runs[place + 1].height {
      total += trial.timing.height_change
    }
  }

  total
}

pub fn Notebook.start(self, trial: Trial, ring: Size, entry: Entry) -> Int {
  runs = running(trial.rings[ring].runs)
  place = runs.find(entry) else panic("a withdrawn run has no time")
  @start_among(trial, ring, runs, place)
}

fn Notebook.start_among(self, trial: Trial, ring: Size, runs: [Entry], place: Size) -> Int {
  if @trusted(runs, place) is some(time) { return time }

  var before: (Size, Int)? = none
  for other in 0..runs.size {
    time = @trusted(runs, other) else continue
    if other > place {
      counted_back = time - allowed(trial, runs, place, other)
      return if before is some((_, floor)) { max(counted_back, floor) } else { counted_back }
    }

    before = (other, time)
  }

  (from, time) = before else (0, trial.rings[ring].opens + trial.timing.course_walk)
  by_timings = time + allowed(trial, runs, from, place)
  until = @waits.get(ring) else return by_timings
  max(by_timings, until + allowed(trial, runs, from + 1, place))
}

pub fn Notebook.runs(self, trial: Trial) -> List<Run> {
  var all = List<Run>()
  for index, ring in trial.rings {
    runs = running(ring.runs)
    for place, entry in runs {
      is_finished = @is_finished(runs, place)
      all.push(Run {
        ring: index,
        entry,
        start: @start_among(trial, index, runs, place),
        is_finished,
      })
    }
  }

  all
}

// The runs that are due before the latest of the rings' last marks, in running order.
pub fn Notebook.the_past(self, trial: Trial) -> List<Run> {
  last_marks =
    trial.rings.filter_map(ring => ring.runs.filter_map(run => @marked.get(run.dog)).last())
  @runs(trial).filter(run => last_marks.any(time => run.start < time))
}

pub fn pair(a: Entry, b: Entry) -> Text { [a.dog, b.dog].sorted().join(" ") }

// Two runs of one handler that are too close.
pub data Squeeze { first: Run, second: Run, gap: Int }

pub fn Notebook.squeezes(self, trial: Trial) -> List<Squeeze> {
  var found = List<Squeeze>()
  all = @runs(trial).sorted_by(run => run.start)
  for index, second in all {
    for first in all[..index] {
      if first.entry.handler != second.entry.handler { continue }
      if first.is_finished and second.is_finished { continue }
      gap = second.start - first.start - trial.timing.run
      if gap < trial.timing.minimum_gap { found.push(Squeeze { first, second, gap }) }
    }
  }

  found
}

// Each gap that's too short, by its two dogs.
pub fn Notebook.short_gaps(self, trial: Trial) -> Map<Text, Int> {
  Map.of(@squeezes(trial), each => (pair(each.first.entry, each.second.entry), each.gap))
}

// These say how a run and a gap should read, without calling wording.stet.
pub fn Run.time_text(self) -> Text {
  if @is_finished { "done" } else { times.clock_text(@start) }
}

pub fn Run.describe(self, trial: Trial) -> Text {
  "{@entry.dog} {@time_text()} Ring {trial.rings[@ring].name}"
}

pub fn Squeeze.gap_text(self) -> Text {
  if @gap >= 0 { "gap {@gap / 60}:{(@gap % 60).zero_pad(2)}" } else { "same time" }
}
