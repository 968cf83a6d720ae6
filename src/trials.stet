// A day's rings.
import ./entries { Entry }
import ./rings { Ring }

pub type Trial { pub readonly rings: List<Ring> = [] }

pub data AlreadyEntered {}

// How often the entry appears, in all the rings together.
pub spec fn Trial.times_listed(self, entry: Entry) -> Int {
  @rings.sum(ring => ring.runs.count_of(entry))
}

pub fn Trial.new() -> Trial { Trial {} }

// Adds the entry to the ring with this name, which is opened if it's new.
pub fn Trial.enter(edit self, ring_name: Str, entry: Entry) {
  claim if succeeds {
    every other: Entry {
      @times_listed(other) == (old self).times_listed(other) + Int(other == entry)
    }
  }

  if @rings.any(ring => ring.runs.any(run => run.repeats(entry))) { fail AlreadyEntered {} }
  if @rings.find_where(ring => ring.name == ring_name) is some(index) {
    return @rings[index].add(entry)
  }

  var opened = Ring.new(ring_name)
  opened.add(entry)
  @rings.push(opened)
}
