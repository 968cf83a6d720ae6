// A trial as it's saved. Reading one builds it again through Trial's own methods, so a file that
// someone has edited can't break their rules.
import json { Json }
import ./entries { Entry }
import ./rings { Mark, Wait }
import ./times { TimeOfDay, Timing }
import ./trials { Trial }

data SavedTrial { timing: Timing, rings: List<SavedRing> }

data SavedRing {
  name: Text,
  opens: TimeOfDay,
  // The last mark is apart from the others, since older files have only that.
  earlier_marks: List<Mark> = [],
  mark: Mark?,
  wait: Wait?,
  runs: List<Entry>,
}

SavedTrial is Json { is_saved = true }

pub data Damaged { message: LogLine }

fn snapshot(trial: Trial) -> SavedTrial {
  SavedTrial {
    timing: trial.timing,
    rings: trial.rings.map(ring => SavedRing {
      name: ring.name,
      opens: ring.opens,
      earlier_marks: ring.marks.filter(mark => mark != ring.last_mark()),
      mark: ring.last_mark(),
      wait: ring.wait,
      runs: ring.runs,
    }),
  }
}

pub fn encode(trial: Trial) -> Text { json.encode(snapshot(trial)) }

pub fn decode(bytes: [u8]) -> Trial {
  saved = json.decode_saved<SavedTrial>(bytes) catch e { fail Damaged { message: "{e}" } }
  if saved.rings.all(ring => ring.runs.is_empty()) { fail Damaged { message: "it has no entries" } }

  var trial = Trial.new()
  trial.set_timing(saved.timing)
  for index, ring in saved.rings {
    if trial.find_or_add_ring(ring.name) != index {
      fail Damaged { message: "two rings are named {ring.name}" }
    }

    trial.open_at(index, ring.opens)
    for entry in ring.runs {
      trial.restore(ring.name, entry) catch _ {
        fail Damaged { message: "{entry.dog} is in {entry.class} twice" }
      }
    }

    if trial.rings[index].runs != ring.runs {
      fail Damaged { message: "ring {ring.name} has a split class or height" }
    }

    var marks = copy ring.earlier_marks
    if ring.mark is some(mark) {
      marks.push(mark)
    } else if not marks.is_empty() {
      fail Damaged { message: "ring {ring.name} has finished runs but no current dog" }
    }

    for mark in marks {
      if mark.place >= ring.runs.size {
        fail Damaged { message: "ring {ring.name} has a mark past its end" }
      }

      if mark.place < trial.rings[index].started_count() {
        fail Damaged { message: "ring {ring.name} has marks out of order" }
      }

      if ring.runs[mark.place].is_withdrawn {
        fail Damaged { message: "ring {ring.name} has a mark for a withdrawn run" }
      }

      trial.mark_current(index, mark) catch _ { panic("that run hasn't started") }
    }

    if ring.wait is some(wait) {
      if marks.is_empty() {
        fail Damaged { message: "ring {ring.name} waits but has no mark" }
      }

      trial.start_wait(index, wait)
    }
  }

  trial
}
