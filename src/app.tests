// Plays a secretary's day, and compares the program with what her own notes would tell her.
import ./club_settings { Figure, Setting }
import ./samples { Draw, Few, at, drawn_trial }
import ./timetable
import ./trial_file

// Each dog's marked time, by its name. Nothing here reads the program's marks or its times.
type Notebook { marked: Map<Text, Int> = Map() }

data Run { entry: Entry, start: Int, is_finished: Bool }

// The marked time of the run at this place, unless it has none or that's a slip.
fn Notebook.trusted(self, runs: [Entry], place: Size) -> Int? {
  time = try @marked.get(runs[place].dog)
  is_slip = runs[place + 1..].any(run => @marked.get(run.dog) is some(later) and later < time)
  if is_slip { none } else { time }
}

// How long the timings allow from the start of one run to the start of a later one.
fn allowed(trial: Trial, runs: [Entry], from: Size, to: Size) -> Int {
  var total = 0
  for place in from..to {
    total += trial.timing.run
    if runs[place].class != runs[place + 1].class {
      total += trial.timing.course_build + trial.timing.course_walk
    } else if runs[place].height != runs[place + 1].height {
      total += trial.timing.height_change
    }
  }

  total
}

fn Notebook.start(self, trial: Trial, ring: Size, place: Size) -> Int {
  runs = trial.rings[ring].runs
  if @trusted(runs, place) is some(time) { return time }

  var before: (Size, Int)? = none
  for other in 0..runs.size {
    time = @trusted(runs, other) else continue
    if other > place {
      counted_back = time - allowed(trial, runs, place, other)
      return if before is some((_, floor)) { max(counted_back, floor) } else { counted_back }
    }

    before = (other, time)
  }

  (from, time) = before else (0, trial.rings[ring].opens + trial.timing.course_walk)
  time + allowed(trial, runs, from, place)
}

fn Notebook.runs(self, trial: Trial) -> List<Run> {
  var all = List<Run>()
  for index, ring in trial.rings {
    for place, entry in ring.runs {
      is_finished = ring.runs[place + 1..].any(run => @marked.has(run.dog))
      all.push(Run { entry, start: @start(trial, index, place), is_finished })
    }
  }

  all
}

fn pair(a: Entry, b: Entry) -> Text { [a.dog, b.dog].sorted().join(" ") }

// Each gap that's too short, by its two dogs.
fn Notebook.short_gaps(self, trial: Trial) -> Map<Text, Int> {
  var found = Map<Text, Int>()
  all = @runs(trial)
  for index, a in all {
    for b in all[..index] {
      if a.entry.handler != b.entry.handler or (a.is_finished and b.is_finished) { continue }
      gap = (a.start - b.start).abs() - trial.timing.run
      if gap < trial.timing.minimum_gap { found[pair(a.entry, b.entry)] = gap }
    }
  }

  found
}

// Few minutes and a few seconds, so that marks often tie, and slip by a lot or a little.
type Minute = Int where 0 <= it <= 9

type Event =
  | mark(ring: Few, ahead: Few, minute: Minute, second: Few)
  | mark_next(ring: Few, minute: Minute)
  | take_back(ring: Few)
  | adjust(Figure, steps: Few)
  | delay_last_but_one(ring: Few)
  | take_fix(clash: u8)
  | undo
  | reopen

fn App.mark_ahead(edit self, edit notebook: Notebook, ring: Size, ahead: Size, time: TimeOfDay) {
  runs = @trial.rings.get(ring)?.runs else return
  place = (runs.find_last_where(run => notebook.marked.has(run.dog)) else 0) + ahead
  dog = runs.get(place)?.dog else return
  notebook.marked[dog] = time
  @go_to(cursors.on_dog(ring, place))
  @mark(time)
}

// Checks every fix that's offered for the clash, and takes the first.
fn App.take_checked_fix(edit self, notebook: Notebook, clash: Clash) {
  before = notebook.short_gaps(@trial)
  offered = fixes.propose(@trial, clash)
  for fix in offered {
    var fixed = copy @trial
    fixed.apply_all(fix.steps.map(step => step.move)) catch _ { panic("it's allowed") }
    after = notebook.short_gaps(fixed)
    expect not after.has(pair(clash.earlier.entry, clash.later.entry))
    expect after.all((dogs, gap) => before.get(dogs) is some(was) and was <= gap)
  }

  if offered.first() is some(fix) { @accept(fix) }
}

fn App.play(edit self, edit notebook: Notebook, event: Event) {
  match event {
    :mark(ring, ahead, minute, second) => {
      @mark_ahead(edit notebook, ring, ahead, at(8, minute, second))
    }
    :mark_next(ring, minute) => @mark_ahead(edit notebook, ring, 1, at(8, minute))
    :take_back(ring) => {
      if ring >= @trial.rings.size { return }
      for run in @trial.rings[ring].runs { _ = notebook.marked.swap_remove(run.dog) }
      @go_to(cursors.on_dog(ring, 0))
      @clear_mark()
    }
    :adjust(figure, steps) => Setting.figure(figure).adjust(edit @trial, steps - 1)
    :delay_last_but_one(ring) => {
      size = @trial.rings.get(ring)?.runs.size else return
      @go_to(cursors.on_dog(ring, Size.of(size - 2) else return))
      @shift(:later)
    }
    :take_fix(choice) => {
      found = clashes.find(@trial)
      if not found.is_empty() { @take_checked_fix(notebook, found[choice % found.size]) }
    }
    :undo => @undo()
    :reopen => self = App.new(trial_file.decode(trial_file.encode(@trial)))
  }
}

test "all day, the times, the clashes and the fixes go by what was marked" (
  draws: [Draw; 15],
  events: [Event; 20],
) {
  var app = App.new(drawn_trial(draws, 255)), notebook = Notebook {}
  for event in events {
    app.play(edit notebook, event)
    runs = timetable.slots(app.trial)
      .map(slot => Run { entry: slot.entry, start: slot.start, is_finished: slot.is_finished })
    expect runs == notebook.runs(app.trial)

    shown = Map.of(
      clashes.find(app.trial),
      clash => (pair(clash.earlier.entry, clash.later.entry), clash.gap),
    )
    expect shown == notebook.short_gaps(app.trial)
  }
}
