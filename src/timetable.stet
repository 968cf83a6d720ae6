// Estimates when each run starts.
import ./entries { Entry, Grouping }
import ./rings { Ring }
import ./times { Timing }
import ./trials { Trial }

// How long the ring stands still between two runs.
fn pause(before: Entry, after: Entry, timing: Timing) -> Int {
  if Grouping.height.joins(before, after) { return 0 }
  if Grouping.class.joins(before, after) { return timing.height_change }
  timing.course_build + timing.course_walk
}

// Returns a start time for each run. Once a dog is marked, the later runs are counted forward from
// it, and the finished ones back from it, which can take them to before midnight.
pub fn starts(ring: Ring, timing: Timing) -> List<Int> {
  claim result.size == ring.runs.size
  claim if ring.mark is some(mark) { result[mark.place] == mark.time }
  claim if ring.mark is none and result.size > 0 { result[0] == ring.opens + timing.course_walk }
  claim every place in 1..result.size {
    result[place] - result[place - 1]
      == timing.run
        + if ring.runs[place - 1].class != ring.runs[place].class {
          timing.course_build + timing.course_walk
        } else if ring.runs[place - 1].height != ring.runs[place].height {
          timing.height_change
        } else {
          0
        }
  }

  var planned = List<Int>()
  for place, run in ring.runs {
    planned.push(
      if place == 0 {
        ring.opens + timing.course_walk
      } else {
        planned[place - 1] + timing.run + pause(ring.runs[place - 1], run, timing)
      }
    )
  }

  delay = if ring.mark is some(mark) { mark.time - planned[mark.place] } else { 0 }
  planned.map(start => start + delay)
}

// An entry, with where and when it runs.
pub data Slot { ring: Size, place: Size, start: Int, is_finished: Bool, entry: Entry }

pub fn ring_slots(trial: Trial, index: Size) -> List<Slot> {
  require index < trial.rings.size
  claim result.size == trial.rings[index].runs.size
  claim every place, slot in result {
    slot.ring == index
      and slot.place == place
      and slot.entry == trial.rings[index].runs[place]
      and slot.start == starts(trial.rings[index], trial.timing)[place]
      and slot.is_finished == (trial.rings[index].mark is some(mark) and place < mark.place)
  }

  ring = trial.rings[index]
  times = starts(ring, trial.timing)
  List.filled_by(ring.runs.size, place => Slot {
    ring: index,
    place,
    start: times[place],
    is_finished: ring.is_finished(place),
    entry: ring.runs[place],
  })
}

// Returns every run of the day, a ring at a time.
pub fn slots(trial: Trial) -> List<Slot> {
  claim every ring in 0..trial.rings.size {
    every slot in ring_slots(trial, ring) { result.has(slot) }
  }

  claim every slot in result {
    slot.ring < trial.rings.size and ring_slots(trial, slot.ring).has(slot)
  }

  var all = List<Slot>()
  for ring in 0..trial.rings.size { all.append(ring_slots(trial, ring)) }
  all
}
