// Plays a secretary's day, and compares the program with what her own notes would tell her.
import ./club_settings { Figure, Setting }
import ./notebooks { Notebook, Run, pair }
import ./samples { Draw, Few, at, drawn_trial }
import ./trial_file

// Few minutes and a few seconds, so that marks often tie, and slip by a lot or a little.
type Minute = Int where 0 <= it <= 9

type Event =
  | mark(ring: Few, ahead: Few, minute: Minute, second: Few)
  | mark_next(ring: Few, minute: Minute)
  | wait(ring: Few, minute: Minute)
  | take_back_all(ring: Few)
  | adjust(Figure, steps: Few)
  | delay_last_but_one(ring: Few)
  | take_fix(clash: u8)
  | undo
  | reopen

fn App.mark_ahead(edit self, edit notebook: Notebook, ring: Size, ahead: Size, time: TimeOfDay) {
  runs = @trial.rings.get(ring)?.runs else return
  place = (runs.find_last_where(run => notebook.marked.has(run.dog)) else 0) + ahead
  dog = runs.get(place)?.dog else return
  if notebook.is_finished(runs, place) { return }
  makes_slips = not notebook.set_aside(runs, place, time).is_empty()
  notebook.mark(ring, dog, time)
  @go_to(cursors.on_dog(ring, place))
  @mark(time)
  expect (@dialog is some(:slips(_))) == makes_slips
  if makes_slips { @mark_without_asking(time) }
}

// Checks every fix that's offered for the clash, and takes the first.
fn App.take_checked_fix(edit self, notebook: Notebook, clash: Clash) {
  before = notebook.short_gaps(@trial)
  offered = fixes.propose(@trial, clash)
  for fix in offered {
    var fixed = copy @trial
    _ = fixed.apply_all(fix.steps.map(step => step.move)) catch _ { panic("it's allowed") }
    after = notebook.short_gaps(fixed)
    expect not after.has(pair(clash.earlier.entry, clash.later.entry))
    expect after.all((dogs, gap) => before.get(dogs) is some(was) and was <= gap)
    expect notebook.the_past(fixed) == notebook.the_past(@trial)
  }

  if offered.first() is some(fix) { @accept(fix) }
}

fn App.play(edit self, edit notebook: Notebook, event: Event) {
  match event {
    :mark(ring, ahead, minute, second) => {
      @mark_ahead(edit notebook, ring, ahead, at(8, minute, second))
    }
    :mark_next(ring, minute) => @mark_ahead(edit notebook, ring, 1, at(8, minute))
    :wait(ring, minute) => {
      runs = @trial.rings.get(ring)?.runs else return
      place = runs.find_last_where(run => notebook.marked.has(run.dog)) else return
      notebook.wait(ring, runs, at(8, minute))
      @go_to(cursors.on_dog(ring, 0))
      @wait(if place < runs.size - 1 { at(8, minute) } else { none })
    }
    :take_back_all(ring) => {
      if ring >= @trial.rings.size { return }
      notebook.forget_all(ring, @trial.rings[ring].runs)
      @go_to(cursors.on_dog(ring, 0))
      @take_back_all_marks()
    }
    :adjust(figure, steps) => Setting.figure(figure).adjust(edit @trial, steps - 1)
    :delay_last_but_one(ring) => {
      size = @trial.rings.get(ring)?.runs.size else return
      @go_to(cursors.on_dog(ring, Size.of(size - 2) else return))
      @shift(:later)
    }
    :take_fix(choice) => {
      found = clashes.find(@trial)
      if not found.is_empty() { @take_checked_fix(notebook, found[choice % found.size]) }
    }
    :undo => @undo()
    :reopen => self = App.new(trial_file.decode(trial_file.encode(@trial)))
  }
}

test "all day, the times, the clashes and the fixes go by what was marked" (
  draws: [Draw; 15],
  events: [Event; 20],
) {
  var app = App.new(drawn_trial(draws)), notebook = Notebook {}
  for event in events {
    app.play(edit notebook, event)
    runs = timetable.slots(app.trial).map(slot => Run {
      ring: slot.ring,
      entry: slot.entry,
      start: slot.start,
      is_finished: slot.is_finished,
    })

    expect runs == notebook.runs(app.trial)

    shown = Map.of(
      clashes.find(app.trial),
      clash => (pair(clash.earlier.entry, clash.later.entry), clash.gap),
    )
    expect shown == notebook.short_gaps(app.trial)
  }
}
