// One ring's running order. Only this module can change an order, so its rules hold everywhere.
import ./entries { Entry, Grouping }
import ./times { TimeOfDay }

// The dog at this place went in at this time, and the runs before it are finished.
pub data Mark { place: Size, time: TimeOfDay }

pub type Ring {
  pub readonly name: Text,
  // When the first course walk begins.
  pub readonly opens: TimeOfDay = 8 * 3600,
  pub readonly runs: List<Entry> = [],
  pub readonly mark: Mark? = none,
}
  claim if @mark is some(mark) { mark.place < @runs.size }
  // A class runs without a break, and so does each height within it.
  claim is_grouped(@runs, :class), is_grouped(@runs, :height)
  // The runs that have started keep their places, and stay started.
  claim every method except [correct_mark] { keeps_started(old self, self) }

pub type Refusal = already_started

pub spec fn keeps_started(before: Ring, after: Ring) -> Bool {
  if before.mark is some(was) {
    after.mark is some(now)
      and was.place <= now.place
      and after.runs.size > was.place
      and before.runs.size > was.place
      and every place in 0..=was.place { after.runs[place] == before.runs[place] }
  } else {
    true
  }
}

// Whatever runs between two dogs of one group is in that group too.
spec fn is_grouped(runs: [Entry], grouping: Grouping) -> Bool {
  every first in 0..runs.size {
    every last in first..runs.size {
      every between in first..last {
        if grouping.joins(runs[first], runs[last]) { grouping.joins(runs[first], runs[between]) }
      }
    }
  }
}

pub fn Ring.new(name: Str) -> Ring { Ring { name } }

// Puts the entry last in its height. A new height goes last in its class, and a new class goes last
// in the ring.
pub fn Ring.add(edit self, take entry: Entry) {
  require @mark is none
  claim is_permutation(@runs, old @runs + [old entry])

  neighbor = @runs.find_last_where(run => Grouping.height.joins(run, entry))
    else @runs.find_last_where(run => Grouping.class.joins(run, entry))
  @runs.insert(if neighbor is some(place) { place + 1 } else { @runs.size }, entry)
}

// The number of runs that can't move: the finished ones, and the dog that's in the ring.
pub fn Ring.started_count(self) -> Size {
  if @mark is some(mark) { mark.place + 1 } else { 0 }
}

pub fn Ring.is_finished(self, place: Int) -> Bool { @mark is some(mark) and place < mark.place }

pub fn Ring.open_at(edit self, time: TimeOfDay) { @opens = time }

// The current dog can be marked again, as when the ring has stood still.
pub fn Ring.mark_current(edit self, mark: Mark) {
  require mark.place < @runs.size
  claim fails == (old self).is_finished(mark.place)
  claim if succeeds { @mark == mark }

  if @is_finished(mark.place) { fail Refusal.already_started }
  @mark = mark
}

// Takes back a mark that was made by mistake. This is the only way for a run to become unfinished.
pub fn Ring.correct_mark(edit self, mark: Mark?) {
  require if mark is some(given) { given.place < @runs.size }
  claim @runs == old @runs

  @mark = mark
}
