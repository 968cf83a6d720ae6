// One ring's running order. Only this module can change an order, so its rules hold everywhere.
import ./entries { Details, Entry, Grouping }
import ./times { TimeOfDay }

// The dog at this place went in at this time, and the runs before it are finished.
pub data Mark { place: Size, time: TimeOfDay }

// A standstill after the ring's last mark, whose dog is finished. It has no time if no run was to
// come.
pub data Wait { until: TimeOfDay? }

pub type Ring {
  pub readonly name: Text,
  // When the first course walk begins.
  pub readonly opens: TimeOfDay = 8 * 3600,
  pub readonly runs: List<Entry> = [],
  // One for each run that was marked, in running order. The last is for the dog that's in the ring,
  // unless the ring waits.
  pub readonly marks: List<Mark> = [],
  pub readonly wait: Wait? = none,
}
  claim every mark in @marks {
    mark.place < @runs.size and not @runs[mark.place].is_withdrawn
  }
  claim is_in_running_order(@marks)
  claim if @marks.is_empty() { @wait is none }
  // A class runs without a break, and so does each height within it.
  claim is_grouped(@runs, :class), is_grouped(@runs, :height)
  // The runs that have started keep their places, and stay started or finished.
  claim every method except [take_back_last_mark, take_back_all_marks] {
    keeps_started(old self, self)
  }
  claim every method except [mark_current, take_back_last_mark, take_back_all_marks] {
    @marks == old @marks
  }
  claim every method except [start_wait, mark_current, take_back_last_mark, take_back_all_marks] {
    @wait == old @wait
  }
  claim every method except [open_at] { @opens == old @opens }

pub type Refusal =
  | already_started
  | splits_a_group
  | class_is_there
  | withdrawn
  // These hold the entry that's there already.
  | dog_is_there(Entry)
  | number_is_there(Entry)

pub spec fn keeps_started(before: Ring, after: Ring) -> Bool {
  if before.last_mark() is some(was) {
    after.last_mark() is some(now)
      and was.place <= now.place
      and before.finished_count() <= after.finished_count()
      and after.runs.size > was.place
      and before.runs.size > was.place
      and every place in 0..=was.place { after.runs[place] == before.runs[place] }
  } else {
    true
  }
}

pub spec fn is_in_running_order(marks: [Mark]) -> Bool {
  every later in 0..marks.size {
    every earlier in 0..later { marks[earlier].place < marks[later].place }
  }
}

// Whatever runs between two dogs of one group is in that group too.
spec fn is_grouped(runs: [Entry], grouping: Grouping) -> Bool {
  every first in 0..runs.size {
    every last in first..runs.size {
      every between in first..last {
        if grouping.joins(runs[first], runs[last]) { grouping.joins(runs[first], runs[between]) }
      }
    }
  }
}

// The place after the last run of the class that's at `first`.
pub spec fn class_end(runs: [Entry], first: Int) -> Int {
  require 0 <= first < runs.size
  claim first < result <= runs.size

  first + (runs[first..].find_where(run => run.class != runs[first].class) else runs.size - first)
}

// The place after the last run of the entry's height, or else of its class, or else of the ring.
pub spec fn place_for(runs: [Entry], entry: Entry) -> Int {
  claim 0 <= result <= runs.size

  in_height = runs.find_last_where(run => run.class == entry.class and run.height == entry.height)
  1 + (in_height else runs.find_last_where(run => run.class == entry.class) else runs.size - 1)
}

pub fn Ring.new(name: Str) -> Ring { Ring { name } }

// The entry list may call a ring "1" or "Ring 1".
pub fn Ring.title(self) -> Text {
  if @name.lower_ascii().contains("ring") { @name } else { "Ring {@name}" }
}

// Puts the entry last in its height. A new height goes last in its class, and a new class goes last
// in the ring. It's refused if that's before a run that has started.
pub fn Ring.add(edit self, take entry: Entry) {
  spec place = place_for(old @runs, old entry)
  claim fails == (place < (old self).started_count())
  claim if fails { self == old self }
  claim if succeeds {
    @runs == (old @runs)[..place] + [old entry] + (old @runs)[place..]
  }

  claim if succeeds { is_permutation(@runs, old @runs + [old entry]) }

  neighbor = @runs.find_last_where(run => Grouping.height.joins(run, entry))
    else @runs.find_last_where(run => Grouping.class.joins(run, entry))
  to = if neighbor is some(last) { last + 1 } else { @runs.size }
  if to < @started_count() { fail Refusal.already_started }
  @runs.insert(to, entry)
}

// Takes out the run at this place, unless it or a later one has started.
pub fn Ring.remove(edit self, place: Size) {
  require place < @runs.size
  claim fails == (place < (old self).started_count())
  claim if fails { self == old self }
  claim if succeeds { @runs == (old @runs)[..place] + (old @runs)[place + 1..] }

  if place < @started_count() { fail Refusal.already_started }
  _ = @runs.remove(place)
}

// Changes the run at this place, unless it or a later one has started.
pub fn Ring.amend(edit self, place: Size, details: Details) {
  require place < @runs.size
  claim fails == (place < (old self).started_count())
  claim if fails { self == old self }
  claim if succeeds {
    @runs == (old @runs).with_item_at(place, (old @runs)[place].amended(details))
  }

  if place < @started_count() { fail Refusal.already_started }
  @runs[place] = @runs[place].amended(details)
}

pub fn Ring.last_mark(self) -> Mark? { @marks.last() }

// The number of runs that can't move: the finished ones, and the dog that's in the ring.
pub fn Ring.started_count(self) -> Size {
  if @last_mark() is some(mark) { mark.place + 1 } else { 0 }
}

pub fn Ring.finished_count(self) -> Size {
  if @wait is none { @last_mark()?.place else 0 } else { @started_count() }
}

pub fn Ring.is_finished(self, place: Size) -> Bool { place < @finished_count() }

pub fn Ring.is_current(self, place: Size) -> Bool { @finished_count() <= place < @started_count() }

// The first place from this one on whose run isn't withdrawn.
pub fn Ring.next_running(self, from: Size) -> Size? {
  require from <= @runs.size
  claim if result is some(next) { from <= next < @runs.size and not @runs[next].is_withdrawn }
  claim every place in from..(result else @runs.size) { @runs[place].is_withdrawn }

  from + try @runs[from..].find_where(run => not run.is_withdrawn)
}

pub fn Ring.last_running(self) -> Size? { @runs.find_last_where(run => not run.is_withdrawn) }

pub fn Ring.open_at(edit self, time: TimeOfDay) { @opens = time }

// A typed time has no seconds, so it would seem to come before a mark that the clock gave in the
// same minute. It takes the latest time that a run before this place has in that minute.
pub fn Ring.typed_time(self, place: Size, minute: TimeOfDay) -> TimeOfDay {
  claim result / 60 == minute / 60
  claim result == minute or any mark in @marks { mark.place < place and mark.time == result }
  claim every mark in @marks {
    if mark.place < place and mark.time / 60 <= minute / 60 { mark.time <= result }
  }

  alike = @marks.filter(mark => mark.place < place and mark.time / 60 == minute / 60)
  alike.max_by(mark => mark.time)?.time else minute
}

// The current dog can be marked again, which replaces its time. Any mark ends a wait.
pub fn Ring.mark_current(edit self, mark: Mark) {
  require mark.place < @runs.size
  claim fails == ((old self).is_finished(mark.place) or (old @runs)[mark.place].is_withdrawn)
  claim if fails { self == old self }
  claim if succeeds { @last_mark() == mark and @wait is none }
  claim every other: Mark {
    if other.place != mark.place { @marks.has(other) == (old @marks).has(other) }
  }

  if @runs[mark.place].is_withdrawn { fail Refusal.withdrawn }
  if @is_finished(mark.place) { fail Refusal.already_started }
  if @last_mark()?.place == mark.place { _ = @marks.pop() }
  @marks.push(mark)
  @wait = none
}

// Finishes the current dog. If the ring waits already, this replaces that wait.
pub fn Ring.start_wait(edit self, wait: Wait) {
  require not @marks.is_empty()

  @wait = wait
}

// Takes back a mark that was made by mistake, and ends any wait. Only this and
// `take_back_all_marks` can make a run unfinished.
pub fn Ring.take_back_last_mark(edit self) {
  require not @marks.is_empty()
  claim @runs == old @runs, @marks == (old @marks)[..(old @marks).size - 1], @wait is none

  _ = @marks.pop()
  @wait = none
}

// Forgets all of the marks, and any wait.
pub fn Ring.take_back_all_marks(edit self) {
  claim @runs == old @runs, @marks.is_empty()

  @marks.clear()
  @wait = none
}

// The places from `first` up to, but not including, `end`.
pub data Span { first: Size, end: Size } where first < end

// How many of the runs from `first` up to `end` aren't withdrawn.
pub fn Ring.running_count(self, first: Size, end: Size) -> Size {
  @runs[first..end].count(run => not run.is_withdrawn)
}

// Returns the places of the whole class or height that this run is in.
pub fn Ring.group_at(self, place: Size, grouping: Grouping) -> Span {
  require place < @runs.size
  claim result.first <= place < result.end <= @runs.size
  claim @is_edge(result.first, grouping), @is_edge(result.end, grouping)
  claim every other in result.first..result.end { grouping.joins(@runs[other], @runs[place]) }

  var first = place, end = place + 1
  while not @is_edge(first, grouping) { first -= 1 }
  while not @is_edge(end, grouping) { end += 1 }
  Span { first, end }
}

// True if the class that's at this place hasn't started, and has anybody left.
pub fn Ring.has_walk_to_come(self, place: Size) -> Bool {
  class = @group_at(place, :class)
  class.first >= @started_count() and @running_count(class.first, class.end) > 0
}

// True if no group has runs on both sides of the line just before this place.
pub fn Ring.is_edge(self, place: Size, grouping: Grouping) -> Bool {
  place == 0 or place >= @runs.size or not grouping.joins(@runs[place - 1], @runs[place])
}

// The runs in `first..middle` trade places with those in `middle..end`. Moving a dog, a height or a
// class up or down is one such swap.
pub fn Ring.swap(edit self, first: Size, middle: Size, end: Size) {
  require first < middle < end <= @runs.size
  claim if fails { self == old self }
  claim if succeeds {
    @runs
      == (old @runs)[..first]
        + (old @runs)[middle..end]
        + (old @runs)[first..middle]
        + (old @runs)[end..]
  }

  claim is_permutation(@runs, old @runs)
  claim succeeds == (old self).allows_swap(first, middle, end)
  claim if succeeds { @allows_swap(first, first + end - middle, end) }  // They can trade back.

  if first < @started_count() { fail Refusal.already_started }
  if not (@can_swap(first, middle, end, :class) and @can_swap(first, middle, end, :height)) {
    fail Refusal.splits_a_group
  }

  @runs[first..end].rotate_left(middle - first)
}

pub spec fn Ring.allows_swap(self, first: Int, middle: Int, end: Int) -> Bool {
  @started_count() <= first < middle < end <= @runs.size
    and @can_swap(first, middle, end, :class)
    and @can_swap(first, middle, end, :height)
}

// A swap leaves the groups whole if it stays inside one, or if it only moves whole ones.
fn Ring.can_swap(self, first: Size, middle: Size, end: Size, grouping: Grouping) -> Bool {
  require first < middle < end <= @runs.size

  grouping.joins(@runs[first], @runs[end - 1])
    or (@is_edge(first, grouping) and @is_edge(middle, grouping) and @is_edge(end, grouping))
}

// Two dogs of one height trade places, and those between them stay where they are.
pub fn Ring.exchange(edit self, a: Size, b: Size) {
  require a < @runs.size, b < @runs.size
  claim if fails { self == old self }
  claim if succeeds {
    @runs == (old @runs).with_item_at(a, old @runs[b]).with_item_at(b, old @runs[a])
  }

  claim is_permutation(@runs, old @runs)

  if min(a, b) < @started_count() { fail Refusal.already_started }
  if not Grouping.height.joins(@runs[a], @runs[b]) { fail Refusal.splits_a_group }
  @runs.swap(a, b)
}

pub fn Ring.has_class(self, class: Str) -> Bool { @runs.any(run => run.class == class) }

pub spec fn Ring.allows_sending(self, first: Int, other: Ring, to: Int) -> Bool {
  @started_count() <= first < @runs.size
    and other.started_count() <= to <= other.runs.size
    and @is_edge(first, :class)
    and other.is_edge(to, :class)
    and every run in other.runs { run.class != @runs[first].class }
}

// Moves the whole class that begins at `first` to the place `to` in another ring.
pub fn Ring.send_class(edit self, first: Size, edit other: Ring, to: Size) {
  require first < @runs.size, to <= other.runs.size
  claim if fails { self == old self and other == old other }
  claim succeeds == (old self).allows_sending(first, old other, to)
  claim if succeeds { other.allows_sending(to, self, first) }  // It can be sent back.
  claim keeps_started(old other, other),
    other.marks == old other.marks,
    other.wait == old other.wait,
    other.opens == old other.opens
  claim if succeeds {
    end = class_end(old @runs, first)
    @runs == (old @runs)[..first] + (old @runs)[end..]
      and other.runs == (old other.runs)[..to] + (old @runs)[first..end] + (old other.runs)[to..]
      and class_end(other.runs, to) == to + end - first
  }

  claim every entry: Entry {
    @runs.count_of(entry) + other.runs.count_of(entry)
      == (old @runs).count_of(entry) + (old other.runs).count_of(entry)
  }

  span = @group_at(first, :class)
  if span.first < @started_count() or to < other.started_count() { fail Refusal.already_started }
  if span.first != first or not other.is_edge(to, :class) { fail Refusal.splits_a_group }
  if other.has_class(@runs[first].class) { fail Refusal.class_is_there }

  other.runs = other.runs[..to] + @runs[first..span.end] + other.runs[to..]
  @runs.remove_range(first, span.end)
}
