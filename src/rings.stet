// One ring's running order. Only this module can change an order, so its rules hold everywhere.
import ./entries { Entry, Grouping }

pub type Ring { pub readonly name: Text, pub readonly runs: List<Entry> = [] }
  // A class runs without a break, and so does each height within it.
  claim is_grouped(@runs, :class), is_grouped(@runs, :height)

// Whatever runs between two dogs of one group is in that group too.
spec fn is_grouped(runs: [Entry], grouping: Grouping) -> Bool {
  every first in 0..runs.size {
    every last in first..runs.size {
      every between in first..last {
        if grouping.joins(runs[first], runs[last]) { grouping.joins(runs[first], runs[between]) }
      }
    }
  }
}

pub fn Ring.new(name: Str) -> Ring { Ring { name } }

// Puts the entry last in its height. A new height goes last in its class, and a new class goes last
// in the ring.
pub fn Ring.add(edit self, take entry: Entry) {
  claim is_permutation(@runs, old @runs + [old entry])

  neighbor = @runs.find_last_where(run => Grouping.height.joins(run, entry))
    else @runs.find_last_where(run => Grouping.class.joins(run, entry))
  @runs.insert(if neighbor is some(place) { place + 1 } else { @runs.size }, entry)
}
