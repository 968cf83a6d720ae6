// The figures that the secretary can adjust, a step at a time.
import ./times { Seconds, TimeOfDay, Timing }
import ./trials { Trial }

pub table Figure | title: Str                 | step: Int {
  minimum_gap    | "The club's minimum gap"   | 30
  run            | "One dog, start to start"  | 1
  height_change  | "Changing the jump height" | 30
  course_build   | "Building the next course" | 60
  course_walk    | "Course walk"              | 60
}

pub type Setting = figure(Figure) | opening(ring: Size)

const opening_step = 5 * 60

pub fn all(trial: Trial) -> List<Setting> {
  Figure.all.map(figure => Setting.figure(figure))
    + List.filled_by(trial.rings.size, ring => Setting.opening(ring))
}

pub fn Setting.title(self, trial: Trial) -> Text {
  match self {
    :figure(figure) => figure.title
    :opening(ring) => "First walk in {trial.rings[ring].title()}"
  }
}

pub fn Setting.value(self, trial: Trial) -> Text {
  match self {
    :figure(figure) => "{times.length_text(seconds_of(trial.timing, figure))} min"
    :opening(ring) => "at {times.clock_text(trial.rings[ring].opens)}"
  }
}

// A step that would leave the setting's range does nothing.
pub fn Setting.adjust(self, edit trial: Trial, steps: Int) {
  match self {
    :figure(figure) => {
      var timing = copy trial.timing
      edit seconds = seconds_of(edit timing, figure)
      seconds = Seconds.of(seconds + steps * figure.step) else return
      trial.set_timing(timing)
    }
    :opening(ring) => {
      trial.open_at(ring, TimeOfDay.of(trial.rings[ring].opens + steps * opening_step) else return)
    }
  }
}

fn seconds_of(timing: Timing, figure: Figure) -> edit Seconds {
  match figure {
    :minimum_gap => timing.minimum_gap
    :run => timing.run
    :height_change => timing.height_change
    :course_build => timing.course_build
    :course_walk => timing.course_walk
  }
}
