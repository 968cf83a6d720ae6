// A day's rings.
import ./entries { Details, Entry }
import ./moves { Move, reordered, replayed }
import ./repeats
import ./rings { Mark, Ring, Wait }
import ./times { TimeOfDay, Timing }

pub type Trial { pub readonly timing: Timing = Timing {}, pub readonly rings: List<Ring> = [] }
  claim every entry: Entry { @times_listed(entry) <= 1 }
  // No number is in a height twice, and no dog and handler in a class, even if one is withdrawn.
  claim every a: Entry {
    every b: Entry {
      if @times_listed(a) > 0 and @times_listed(b) > 0 and repeats.are_repeats(a, b) { a == b }
    }
  }
  // Nothing but adding, amending or removing a run changes how often any entry appears.
  claim every method except [enter, restore, remove, amend, amend_all] {
    every entry: Entry { @times_listed(entry) == (old self).times_listed(entry) }
  }
  claim every method except [take_back_last_mark, take_back_all_marks] {
    @rings.size >= (old @rings).size
      and every index, ring in old @rings { rings.keeps_started(ring, @rings[index]) }
  }
  claim every method except [mark_current, take_back_last_mark, take_back_all_marks] {
    every index, ring in old @rings { @rings[index].marks == ring.marks }
  }
  claim every method except [start_wait, mark_current, take_back_last_mark, take_back_all_marks] {
    every index, ring in old @rings { @rings[index].wait == ring.wait }
  }
  // No move or mark changes a setting, so a fix can't end a clash by lowering the minimum.
  claim every method except [set_timing] { @timing == old @timing }
  claim every method except [open_at] {
    every index, ring in old @rings { @rings[index].opens == ring.opens }
  }
  // A mark, a wait or a setting moves nothing.
  claim every method except [
    enter,
    restore,
    remove,
    amend,
    amend_all,
    find_or_add_ring,
    apply,
    apply_all,
    reorder_dogs,
  ] { @orders() == (old self).orders() }

// New details for the run at this place.
pub data Amendment { ring: Size, place: Size, details: Details }

// What an amendment does to the rings' runs, if it's allowed.
pub spec fn amended(orders: [[Entry]], amendment: Amendment) -> [[Entry]] {
  runs = orders.get(amendment.ring) else return orders
  run = runs.get(amendment.place) else return orders
  orders.with_item_at(
    amendment.ring,
    runs.with_item_at(amendment.place, run.amended(amendment.details)),
  )
}

// The same, for several amendments in turn.
pub spec fn all_amended(orders: [[Entry]], all: [Amendment]) -> [[Entry]] {
  amendment = all.first() else return orders
  all_amended(amended(orders, amendment), all[1..])
}

// The rings' runs without this one.
pub spec fn removed(orders: [[Entry]], ring: Int, place: Int) -> [[Entry]] {
  runs = orders.get(ring) else return orders
  if not 0 <= place < runs.size { return orders }
  orders.with_item_at(ring, runs[..place] + runs[place + 1..])
}

// How often the entry appears, in all the rings together.
pub spec fn Trial.times_listed(self, entry: Entry) -> Int {
  @rings.sum(ring => ring.runs.count_of(entry))
}

// The entry appears once more, and every other as often as before.
pub spec fn has_gained(before: Trial, after: Trial, entry: Entry) -> Bool {
  every other: Entry {
    after.times_listed(other) == before.times_listed(other) + Int(other == entry)
  }
}

// Each ring's runs.
pub spec fn Trial.orders(self) -> [[Entry]] { @rings.map(ring => ring.runs[..]) }

// Each ring's marks.
pub spec fn Trial.marks(self) -> [[Mark]] { @rings.map(ring => ring.marks[..]) }

pub fn Trial.new() -> Trial { Trial {} }

// True if the time is before the latest mark, which is the latest of the rings' last marks.
pub fn Trial.has_passed(self, time: Int) -> Bool {
  @rings.any(ring => ring.last_mark() is some(mark) and time < mark.time)
}

// Adds a new entry, from the entry list or a late one, to the ring with this name.
pub fn Trial.enter(edit self, ring_name: Str, entry: Entry) {
  claim if succeeds {
    every ring in old @rings {
      every run in ring.runs { not repeats.have_one_number(run, entry) }
    }
  }

  claim if (old self).times_listed(entry) > 0 { fails }
  claim if fails { self == old self }
  claim if succeeds { has_gained(old self, self, entry) }

  repeats.check_new_entry(@rings, entry)
  @restore(ring_name, entry)
}

// Adds an entry that a trial has had before, so it only has to keep to what every trial does. The
// ring is added if it's new.
pub fn Trial.restore(edit self, ring_name: Str, entry: Entry) {
  claim if (old self).times_listed(entry) > 0 { fails }
  claim if fails { self == old self }
  claim if succeeds { has_gained(old self, self, entry) }

  repeats.check_for_any_trial(@rings, entry, none)
  index = @find_or_add_ring(ring_name)
  @rings[index].add(entry)
}

// This is only for undoing a late entry.
pub fn Trial.remove(edit self, ring: Size, place: Size) {
  claim if fails { self == old self }
  claim if succeeds { @orders() == removed((old self).orders(), ring, place) }

  @rings[ring].remove(place)
}

// Withdraws a run, puts it back or gives it another handler. Returns the amendment that undoes it.
pub fn Trial.amend(edit self, amendment: Amendment) -> Amendment {
  claim if fails { self == old self }
  claim if succeeds { @orders() == amended((old self).orders(), amendment) }
  claim if succeeds { amended(@orders(), result) == (old self).orders() }
  claim if succeeds {
    run = (old @rings)[amendment.ring].runs[amendment.place]
    every entry: Entry {
      @times_listed(entry) + Int(entry == run)
        == (old self).times_listed(entry) + Int(entry == run.amended(amendment.details))
    }
  }

  was = @rings[amendment.ring].runs[amendment.place]
  repeats.check_for_any_trial(@rings, was.amended(amendment.details), was)
  @rings[amendment.ring].amend(amendment.place, amendment.details)
  Amendment { ..amendment, details: was.details() }
}

pub fn Trial.allows(self, amendment: Amendment) -> Bool {
  var tried = copy self
  _ = tried.amend(amendment) catch _ { return false }
  true
}

// Makes all of the amendments, or none. Returns those that undo them.
pub fn Trial.amend_all(edit self, all: [Amendment]) -> List<Amendment> {
  claim if fails { self == old self }
  claim if succeeds { @orders() == all_amended((old self).orders(), all) }
  claim if succeeds { all_amended(@orders(), result) == (old self).orders() }

  var changed = self, back = List<Amendment>()
  for at, amendment in all {
    invariant all_amended(changed.orders(), all[at..]) == all_amended(@orders(), all)

    // `back` undoes the amendments so far, the latest first.
    invariant all_amended(changed.orders(), back) == @orders()

    back.insert(0, changed.amend(amendment))
  }

  self = changed
  back
}

pub fn Trial.find_or_add_ring(edit self, name: Str) -> Size {
  if @rings.find_where(ring => ring.name == name) is some(index) { return index }
  @rings.push(Ring.new(name))
  @rings.size - 1
}

pub fn Trial.set_timing(edit self, timing: Timing) { @timing = timing }

pub fn Trial.open_at(edit self, ring: Size, time: TimeOfDay) { @rings[ring].open_at(time) }

pub fn Trial.mark_current(edit self, ring: Size, mark: Mark) {
  claim fails
    == ((old @rings)[ring].is_finished(mark.place)
      or (old @rings)[ring].runs[mark.place].is_withdrawn)
  claim if succeeds {
    @rings[ring].last_mark() == mark and @rings[ring].wait is none
  }

  claim every index, was in old @rings { index == ring or @rings[index] == was }

  // Every other run's mark stays as it was, in every ring.
  claim every index, was in old @rings {
    every other: Mark {
      if index != ring or other.place != mark.place {
        @rings[index].marks.has(other) == was.marks.has(other)
      }
    }
  }

  @rings[ring].mark_current(mark)
}

pub fn Trial.start_wait(edit self, ring: Size, wait: Wait) {
  claim every index, was in old @rings {
    if index == ring { @rings[index].wait == wait } else { @rings[index] == was }
  }

  @rings[ring].start_wait(wait)
}

pub fn Trial.take_back_last_mark(edit self, ring: Size) {
  claim every index, was in old @rings {
    if index == ring {
      @rings[index].marks == was.marks[..was.marks.size - 1] and @rings[index].wait is none
    } else {
      @rings[index] == was
    }
  }

  @rings[ring].take_back_last_mark()
}

pub fn Trial.take_back_all_marks(edit self, ring: Size) {
  claim every index, was in old @rings {
    if index == ring { @rings[index].marks.is_empty() } else { @rings[index] == was }
  }

  @rings[ring].take_back_all_marks()
}

// Every change of order goes through here, whether it's by hand, a proposed fix or an undo.
pub fn Trial.apply(edit self, move: Move) {
  claim if fails { self == old self }
  claim if succeeds { @orders() == reordered((old self).orders(), move) }
  claim if succeeds { reordered(@orders(), move.opposite()) == (old self).orders() }
  claim if move is :exchange(..) { succeeds == (old self).allows_exchange(move) }
  claim if move is :exchange(..) {
    every other: Move { @allows_exchange(other) == (old self).allows_exchange(other) }
  }

  match move {
    :swap(ring, first, middle, end) => @rings[ring].swap(first, middle, end)
    :exchange(ring, a, b) => @rings[ring].exchange(a, b)
    :send_class(ring, first, to_ring, to) => @rings.edit_two(
      ring,
      to_ring,
      (edit from, edit other) => { from.send_class(first, edit other, to) },
    )
  }
}

// Straight after a move, its opposite is never refused, and gives back the same trial. This is here
// to be proved, as a claim can't make a move itself.
pub fn is_undone_by_opposite(trial: Trial, move: Move) -> Bool {
  claim result

  var changed = copy trial
  changed.apply(move) catch _ { return true }
  changed.apply(move.opposite()) catch _ { return false }
  changed == trial
}

// True if the move trades the places of two dogs to come in one height.
pub spec fn Trial.allows_exchange(self, move: Move) -> Bool {
  :exchange(index, a, b) = move else return false
  ring = @rings.get(index) else return false
  ring.started_count() <= min(a, b)
    and max(a, b) < ring.runs.size
    and ring.runs[a].class == ring.runs[b].class
    and ring.runs[a].height == ring.runs[b].height
}

// Makes all of the moves, or none. Returns the moves that undo them.
pub fn Trial.apply_all(edit self, all: [Move]) -> List<Move> {
  claim if fails { self == old self }
  claim if succeeds { @orders() == replayed((old self).orders(), all) }
  claim if succeeds { replayed(@orders(), result) == (old self).orders() }
  claim if all.all(move => (old self).allows_exchange(move)) { succeeds }

  var changed = self, back = List<Move>()
  for at, move in all {
    invariant replayed(changed.orders(), all[at..]) == replayed(@orders(), all)

    // `back` undoes the moves so far, the latest first.
    invariant replayed(changed.orders(), back) == @orders()
    invariant if all.all(move => @allows_exchange(move)) {
      all.all(move => changed.allows_exchange(move))
    }

    changed.apply(move)
    back.insert(0, move.opposite())
  }

  self = changed
  back
}

// Every place in every ring has the same class and height in both.
pub spec fn has_same_groups(a: Trial, b: Trial) -> Bool {
  a.rings.size == b.rings.size and every index, ring in a.rings {
    ring.runs.size == b.rings[index].runs.size and every place, run in ring.runs {
      run.class == b.rings[index].runs[place].class
        and run.height == b.rings[index].runs[place].height
    }
  }
}

// Takes on the order of `wanted`, which differs only in where the dogs to come are in their
// heights. Returns the moves that undo that. They leave alone each run that's in the same place in
// both, so they're still allowed once such a run has started.
pub fn Trial.reorder_dogs(edit self, wanted: Trial) -> List<Move> {
  claim self == wanted
  claim has_same_groups(old self, self)
  claim replayed(@orders(), result) == (old self).orders()
  claim every move in result { @allows_exchange(move) }

  var back = List<Move>()
  for index, ring in wanted.rings {
    for place, run in ring.runs {
      invariant has_same_groups(old self, self), replayed(@orders(), back) == (old self).orders()
      invariant every move in back { @allows_exchange(move) }

      if @rings[index].runs[place] == run { continue }
      from = @rings[index].runs.find(run) else panic("each run stays in its ring")
      move = Move.exchange(index, place, from)
      @apply(move) catch _ { panic("only the dogs to come move, each in its own height") }
      back.insert(0, move)
    }
  }

  if self != wanted { panic("only the order differs") }
  back
}
