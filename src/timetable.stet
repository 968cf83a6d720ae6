// Estimates when each run starts.
import ./entries { Entry, Grouping }
import ./rings { Ring }
import ./times { Timing }

// How long the ring stands still between two runs.
fn pause(before: Entry, after: Entry, timing: Timing) -> Int {
  if Grouping.height.joins(before, after) { return 0 }
  if Grouping.class.joins(before, after) { return timing.height_change }
  timing.course_build + timing.course_walk
}

// Returns a start time for each run. Once a dog is marked, the later runs are counted forward from
// it, and the finished ones back from it, which can take them to before midnight.
pub fn starts(ring: Ring, timing: Timing) -> List<Int> {
  claim result.size == ring.runs.size
  claim if ring.mark is some(mark) { result[mark.place] == mark.time }
  claim if ring.mark is none and result.size > 0 { result[0] == ring.opens + timing.course_walk }
  claim every place in 1..result.size {
    result[place] - result[place - 1]
      == timing.run
        + if ring.runs[place - 1].class != ring.runs[place].class {
          timing.course_build + timing.course_walk
        } else if ring.runs[place - 1].height != ring.runs[place].height {
          timing.height_change
        } else {
          0
        }
  }

  var planned = List<Int>()
  for place, run in ring.runs {
    planned.push(
      if place == 0 {
        ring.opens + timing.course_walk
      } else {
        planned[place - 1] + timing.run + pause(ring.runs[place - 1], run, timing)
      }
    )
  }

  delay = if ring.mark is some(mark) { mark.time - planned[mark.place] } else { 0 }
  planned.map(start => start + delay)
}
