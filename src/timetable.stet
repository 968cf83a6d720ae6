// Estimates when each run starts.
part timetable_proofs

import ./entries { Entry, Grouping }
import ./rings { Mark, Ring }
import ./times { Timing }
import ./trials { Trial }

// How long the ring stands still between two runs.
fn pause(before: Entry, after: Entry, timing: Timing) -> Int {
  if Grouping.height.joins(before, after) { return 0 }
  if Grouping.class.joins(before, after) { return timing.height_change }
  timing.course_build + timing.course_walk
}

// What the timings allow from the start of one run to the start of the next.
spec fn start_to_start(before: Entry, after: Entry, timing: Timing) -> Int {
  timing.run
    + if before.class != after.class {
      timing.course_build + timing.course_walk
    } else if before.height != after.height {
      timing.height_change
    } else {
      0
    }
}

// The same, from the place before this one to this one. A withdrawn run shares its time with the
// next run that isn't withdrawn.
spec fn interval(ring: Ring, place: Int, timing: Timing) -> Int {
  if ring.runs[place - 1].is_withdrawn { return 0 }
  next = ring.next_running(place) else return 0
  start_to_start(ring.runs[place - 1], ring.runs[next], timing)
}

// A mark is a slip for as long as a run after it is marked with an earlier time.
spec fn is_slip(ring: Ring, mark: Mark) -> Bool {
  any later in ring.marks { later.place > mark.place and later.time < mark.time }
}

// Every slip after a change was one before it, in every ring.
pub spec fn has_no_new_slip(before: Trial, after: Trial) -> Bool {
  after.rings.size == before.rings.size and every index, ring in after.rings {
    every mark in ring.marks {
      if is_slip(ring, mark) { is_slip(before.rings[index], mark) }
    }
  }
}

// Returns a start time for each run. A marked run has its own, and the runs to come are counted
// forward from the last mark, or from the end of a wait if that's later. The other finished runs
// are counted back from the next mark, which can take them to before midnight. A withdrawn run's
// time is never shown, and only says where in the day its row is.
pub fn starts(ring: Ring, timing: Timing) -> List<Int> {
  claim result.size == ring.runs.size
  claim if ring.last_mark() is some(mark) { result[mark.place] == mark.time }
  claim every mark in ring.marks {
    if not is_slip(ring, mark) { result[mark.place] == mark.time }
  }

  claim if ring.marks.is_empty() and result.size > 0 {
    result[0] == ring.opens + timing.course_walk
  }

  claim every place in max(ring.started_count(), 1)..result.size {
    by_timings = result[place - 1] + interval(ring, place, timing)
    if place == ring.started_count() and ring.wait?.until is some(until) {
      result[place] == max(by_timings, until)
    } else {
      result[place] == by_timings
    }
  }

  // A finished run that has no mark to go by is counted back, unless an earlier mark stops it.
  claim every place in 1..ring.started_count() {
    result[place] - result[place - 1] == interval(ring, place, timing) or any mark in ring.marks {
      not is_slip(ring, mark)
        and mark.place < place
        and result[place - 1] == mark.time
        and (mark.place == place - 1 or result[place] - mark.time < interval(ring, place, timing))
    }
  }

  // Whatever was marked, no run seems to start before one that's ahead of it.
  claim every place in 1..result.size { result[place - 1] <= result[place] }

  planned = planned_starts(ring, timing)
  marks = trusted_marks(ring)
  next = ring.started_count()
  List.filled_by(planned.size, place => {
    start = start_at(place, planned, marks)
    if place >= next and ring.wait?.until is some(until) {
      max(start, until + planned[place] - planned[next])
    } else {
      start
    }
  })
}

// Whether a ring waits, and for how long, changes the time of no run that has started.
pub proof fn a_wait_keeps_started_times(a: Ring, b: Ring, timing: Timing) {
  require a.runs == b.runs, a.marks == b.marks, a.opens == b.opens
  claim every place in 0..a.started_count() { starts(a, timing)[place] == starts(b, timing)[place] }
}

// Nor does anything that happens to the runs to come: a move, a withdrawal, a late entry or an
// undo.
pub proof fn later_runs_keep_started_times(a: Ring, b: Ring, timing: Timing) {
  require rings.keeps_started(a, b), a.marks == b.marks, a.opens == b.opens
  claim every place in 0..a.started_count() { starts(a, timing)[place] == starts(b, timing)[place] }

  prove every place in 0..a.started_count() {
    planned_starts(a, timing)[place] == planned_starts(b, timing)[place]
  }
}

// The same ring, except that the withdrawn run at `gone` was never entered.
spec fn lacks_only(with_it: Ring, without: Ring, gone: Int) -> Bool {
  0 <= gone < with_it.runs.size
    and with_it.runs[gone].is_withdrawn
    and without.runs == with_it.runs[..gone] + with_it.runs[gone + 1..]
    and without.opens == with_it.opens
    and without.wait == with_it.wait
    and are_shifted(with_it.marks, without.marks, gone)
}

// Where the run that's at this place in the ring without `gone` is in the ring with it.
spec fn place_with(place: Int, gone: Int) -> Int {
  if place < gone { place } else { place + 1 }
}

spec fn are_shifted(with_it: [Mark], without: [Mark], gone: Int) -> Bool {
  with_it.size == without.size and every at, mark in without {
    with_it[at].time == mark.time and with_it[at].place == place_with(mark.place, gone)
  }
}

// Every time is what it would be if a withdrawn run had never been entered. That holds for any
// number of them, by leaving out one at a time.
pub proof fn a_withdrawn_run_changes_no_time(
  with_it: Ring,
  without: Ring,
  gone: Size,
  timing: Timing,
) {
  require lacks_only(with_it, without, gone)
  claim every place in 0..without.runs.size {
    starts(without, timing)[place] == starts(with_it, timing)[place_with(place, gone)]
  }

  prove every place in 0..without.runs.size {
    starts(without, timing)[place] == starts(with_it, timing)[place_with(place, gone)]
  } by {
    same_start(with_it, without, gone, timing, place)
  }
}

// When each run would start if the ring kept to its timings all day.
fn planned_starts(ring: Ring, timing: Timing) -> List<Int> {
  claim result.size == ring.runs.size
  claim if result.size > 0 { result[0] == ring.opens + timing.course_walk }
  claim every place in 1..result.size {
    result[place] - result[place - 1] == interval(ring, place, timing)
  }

  claim every later in 0..result.size {
    every earlier in 0..later { result[earlier] <= result[later] }
  }

  var planned = List<Int>()
  for place in 0..ring.runs.size {
    planned.push(
      if place == 0 {
        ring.opens + timing.course_walk
      } else if not ring.runs[place - 1].is_withdrawn and ring.next_running(place) is some(next) {
        planned[place - 1] + timing.run + pause(ring.runs[place - 1], ring.runs[next], timing)
      } else {
        planned[place - 1]
      }
    )
  }

  planned
}

// Returns the marks that aren't slips, in running order.
fn trusted_marks(ring: Ring) -> List<Mark> {
  claim result == without_slips(ring.marks)
  claim result.last() == ring.last_mark()
  claim every mark in ring.marks { is_slip(ring, mark) or result.has(mark) }
  claim every mark in result { ring.marks.has(mark) and not is_slip(ring, mark) }
  claim every later in 0..result.size {
    every earlier in 0..later {
      result[earlier].place < result[later].place and result[earlier].time <= result[later].time
    }
  }

  var trusted = List<Mark>()
  for at, mark in reverse ring.marks {
    invariant trusted.reversed() == without_slips(ring.marks[at..])
    invariant every each in ring.marks[at..] { is_slip(ring, each) or trusted.has(each) }
    invariant every each in trusted { ring.marks[at..].has(each) and not is_slip(ring, each) }
    invariant every each in ring.marks[at..] { trusted[trusted.size - 1].time <= each.time }
    invariant every j in 0..trusted.size {
      every i in 0..j {
        trusted[j].place < trusted[i].place and trusted[j].time <= trusted[i].time
      }
    }

    if trusted.last() is some(next) and mark.time > next.time { continue }
    trusted.push(mark)
  }

  trusted.reversed()
}

// Returns the marks that this one would turn into slips, in running order.
pub fn set_aside_by(ring: Ring, new: Mark) -> List<Mark> {
  claim every mark: Mark {
    result.has(mark)
      == (ring.marks.has(mark)
        and not is_slip(ring, mark)
        and mark.place < new.place
        and mark.time > new.time)
  }

  claim rings.is_in_running_order(result)

  trusted_marks(ring).filter(mark => mark.place < new.place and mark.time > new.time)
}

fn start_at(place: Size, planned: [Int], marks: [Mark]) -> Int {
  next = marks.partition_point(mark => mark.place < place)
  from = marks.get(next) else marks.last() else return planned[place]
  counted = from.time + planned[place] - planned[from.place]
  if next > 0 { max(counted, marks[next - 1].time) } else { counted }
}

// An entry, with where and when it runs.
pub data Slot { ring: Size, place: Size, start: Int, is_finished: Bool, entry: Entry }

pub fn ring_slots(trial: Trial, index: Size) -> List<Slot> {
  require index < trial.rings.size
  claim result.size == trial.rings[index].runs.size
  claim every place, slot in result {
    slot.ring == index
      and slot.place == place
      and slot.entry == trial.rings[index].runs[place]
      and slot.start == starts(trial.rings[index], trial.timing)[place]
      and slot.is_finished
        == (trial.rings[index].last_mark() is some(mark)
          and (place < mark.place or (place == mark.place and trial.rings[index].wait is not none)))
  }

  ring = trial.rings[index]
  times = starts(ring, trial.timing)
  List.filled_by(ring.runs.size, place => Slot {
    ring: index,
    place,
    start: times[place],
    is_finished: ring.is_finished(place),
    entry: ring.runs[place],
  })
}

// Returns every run of the day, a ring at a time.
pub fn slots(trial: Trial) -> List<Slot> {
  claim every ring in 0..trial.rings.size {
    every slot in ring_slots(trial, ring) { result.has(slot) }
  }

  claim every slot in result {
    slot.ring < trial.rings.size and ring_slots(trial, slot.ring).has(slot)
  }

  claim result.all_distinct(slot => (slot.ring, slot.place))

  var all = List<Slot>()
  for ring in 0..trial.rings.size {
    invariant every slot in all { slot.ring < ring }

    all.append(ring_slots(trial, ring))
  }

  all
}

// The same, without the withdrawn runs.
pub fn running_slots(trial: Trial) -> List<Slot> {
  claim every slot in slots(trial) { slot.entry.is_withdrawn or result.has(slot) }
  claim every slot in result { slots(trial).has(slot) and not slot.entry.is_withdrawn }
  claim result.all_distinct(slot => (slot.ring, slot.place))

  var all = slots(trial)
  all.retain(slot => not slot.entry.is_withdrawn)
  all
}

// The runs that are due before the latest mark, whether or not they have started.
pub fn passed_slots(trial: Trial) -> List<Slot> {
  claim every slot in running_slots(trial) {
    every ring in trial.rings {
      if ring.marks.last() is some(mark) and slot.start < mark.time { result.has(slot) }
    }
  }

  claim every slot in result { running_slots(trial).has(slot) }

  var all = running_slots(trial)
  all.retain(slot => trial.has_passed(slot.start))
  all
}
