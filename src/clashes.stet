// Finds the handlers who have too little time between two runs.
import ./entries { Entry }
import ./times { Timing }
import ./timetable { Slot }
import ./trials { Trial }

// The gap is from the end of the earlier run to the start of the later one. It's negative if they
// overlap.
pub data Clash { earlier: Slot, later: Slot, gap: Int }

// True if one handler has both runs, and too little time to get from either of them to the other.
pub spec fn are_too_close(a: Slot, b: Slot, timing: Timing) -> Bool {
  a.entry.handler == b.entry.handler
    and (a.ring != b.ring or a.place != b.place)
    and not (a.is_finished and b.is_finished)
    and b.start < a.start + timing.run + timing.minimum_gap
    and a.start < b.start + timing.run + timing.minimum_gap
}

pub spec fn Clash.is_of(self, a: Slot, b: Slot) -> Bool {
  (@earlier == a and @later == b) or (@earlier == b and @later == a)
}

pub spec fn Clash.is_real(self, timing: Timing) -> Bool {
  are_too_close(@earlier, @later, timing)
    and @earlier.start <= @later.start
    and @gap == @later.start - (@earlier.start + timing.run)
}

pub spec fn is_same_pair(a: Clash, b: Clash) -> Bool {
  (a.earlier.entry == b.earlier.entry and a.later.entry == b.later.entry)
    or (a.earlier.entry == b.later.entry and a.later.entry == b.earlier.entry)
}

// No two runs are listed twice, either way around.
pub spec fn has_no_repeats(all: [Clash]) -> Bool {
  every later in 0..all.size {
    every earlier in 0..later { not all[earlier].is_of(all[later].earlier, all[later].later) }
  }
}

// Returns every clash, the earliest first. A withdrawn run is in none.
pub fn find(trial: Trial) -> List<Clash> {
  claim every a in timetable.running_slots(trial) {
    every b in timetable.running_slots(trial) {
      if are_too_close(a, b, trial.timing) {
        any clash in result { clash.is_of(a, b) }
      }
    }
  }

  claim every clash in result {
    timetable.running_slots(trial).has(clash.earlier)
      and timetable.running_slots(trial).has(clash.later)
      and clash.is_real(trial.timing)
  }

  claim has_no_repeats(result)

  among(timetable.running_slots(trial), trial.timing)
    .sorted_by(clash => (clash.earlier.start, clash.earlier.ring, clash.later.start))
}

fn among(slots: [Slot], timing: Timing) -> List<Clash> {
  proved require slots.all_distinct(slot => (slot.ring, slot.place))
  claim has_no_repeats(result)
  claim every a in slots {
    every b in slots {
      if are_too_close(a, b, timing) {
        any clash in result { clash.is_of(a, b) }
      }
    }
  }

  claim every clash in result {
    slots.has(clash.earlier) and slots.has(clash.later) and clash.is_real(timing)
  }

  by_handler = slots.group_by(slot => slot.entry.handler)
  var found = List<Clash>()
  for _, own in by_handler {
    invariant every clash in found {
      not _rest.has(clash.earlier.entry.handler)
        and clash.later.entry.handler == clash.earlier.entry.handler
    }

    invariant every a in slots {
      every b in slots {
        if not _rest.has(a.entry.handler) and are_too_close(a, b, timing) {
          any clash in found { clash.is_of(a, b) }
        }
      }
    }

    found.append(of_one_handler(own, timing))
  }

  found
}

fn of_one_handler(own: [Slot], timing: Timing) -> List<Clash> {
  proved require every a in own {
    every b in own { a.entry.handler == b.entry.handler }
  }

  proved require own.all_distinct(slot => (slot.ring, slot.place))
  claim has_no_repeats(result)
  claim every a in own {
    every b in own {
      if are_too_close(a, b, timing) {
        any clash in result { clash.is_of(a, b) }
      }
    }
  }

  claim every clash in result {
    own.has(clash.earlier) and own.has(clash.later) and clash.is_real(timing)
  }

  var found = List<Clash>()
  for i, a in own {
    for j, b in own {
      // `found` has just the clashes of the pairs that come before (a, b), once each.
      invariant has_no_repeats(found)
      invariant every clash in found {
        (own[..i].has(clash.earlier) or (clash.earlier == a and own[..j].has(clash.later)))
          and own.has(clash.later)
          and clash_between(clash.earlier, clash.later, timing) == clash
      }

      invariant every x in own[..i] {
        every y in own {
          if clash_between(x, y, timing) is some(clash) { found.has(clash) }
        }
      }

      invariant every y in own[..j] {
        if clash_between(a, y, timing) is some(clash) { found.has(clash) }
      }

      if clash_between(a, b, timing) is some(clash) { found.push(clash) }
    }
  }

  found
}

// Takes two runs of one handler. Of the two orders that they can come in, only one gives a clash.
fn clash_between(earlier: Slot, later: Slot, timing: Timing) -> Clash? {
  if earlier.ring == later.ring and earlier.place == later.place { return none }
  is_in_order =
    (earlier.start, earlier.ring, earlier.place) < (later.start, later.ring, later.place)
  gap = later.start - earlier.start - timing.run
  if not is_in_order or gap >= timing.minimum_gap { return none }
  if earlier.is_finished and later.is_finished { return none }
  Clash { earlier, later, gap }
}

pub fn Clash.involves(self, entry: Entry) -> Bool {
  @earlier.entry == entry or @later.entry == entry
}

// True if it's the same two entries, wherever they have moved to.
pub fn Clash.has_same_runs(self, other: Clash) -> Bool {
  (@earlier.entry == other.earlier.entry and @later.entry == other.later.entry)
    or (@earlier.entry == other.later.entry and @later.entry == other.earlier.entry)
}
