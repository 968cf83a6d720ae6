// Looks for moves that might fix a clash. A mistake here can only lose a fix, since fixes.stet
// checks each one before it's offered.
import ./clashes { Clash }
import ./entries { Entry }
import ./moves { Direction, Level, Move }
import ./rings { Ring }
import ./timetable { Slot }
import ./trials { Trial }

// A move, and the place that it takes one of the clash's runs to. Its disturbance is half the
// number of places that all the dogs move, added up, as if the withdrawn runs weren't there.
pub data Step { move: Move, level: Level, from: Slot, to: Size, disturbance: Int }

fn Step.is_delay(self) -> Bool { @to > @from.place }

// Checking a move means working out the whole day again, which is too slow to do for every place in
// a large height. But moving a dog leaves each turn's time as it was, so this can judge it alone. A
// run's turn is its position among the ring's runs that aren't withdrawn.
type Day {
  // Each ring's runs, by their turns.
  by_ring: List<List<Slot>>,
  // For each ring, the number of turns before each place, and before its end.
  turns: List<List<Size>>,
  by_handler: Map<Text, List<Slot>>,
  // How far apart a handler's runs have to start.
  enough: Int,
}

fn Day.new(trial: Trial) -> Day {
  Day {
    by_ring: List.filled_by(trial.rings.size, ring => {
      timetable.ring_slots(trial, ring).filter(slot => not slot.entry.is_withdrawn)
    }),
    turns: trial.rings.map(ring => turns_before(ring.runs)),
    by_handler: timetable.running_slots(trial).group_by(slot => slot.entry.handler),
    enough: trial.timing.run + trial.timing.minimum_gap,
  }
}

fn turns_before(runs: [Entry]) -> List<Size> {
  var turns: List<Size> = [0]
  for place, run in runs { turns.push(turns[place] + Int(not run.is_withdrawn)) }
  turns
}

// The turn that the step takes its run from, and the one that it takes it to.
fn Day.turns_of(self, step: Step) -> (Size, Size) {
  (@turns[step.from.ring][step.from.place], @turns[step.from.ring][step.to])
}

fn Day.start_after(self, plan: [Step], slot: Slot) -> Int {
  var turn = @turns[slot.ring][slot.place]
  for step in plan {
    if step.from.ring == slot.ring { turn = @turn_after(step, turn) }
  }

  @by_ring[slot.ring][turn].start
}

fn Day.turn_after(self, step: Step, turn: Size) -> Size {
  (from, to) = @turns_of(step)
  if turn == from { return to }
  if step.move is :exchange(..) {
    return if turn == to { from } else { turn }
  }

  if from < turn <= to { turn - 1 } else if to <= turn < from { turn + 1 } else { turn }
}

// Two swaps have the same effect if they differ only in where withdrawn runs end up.
fn Day.effect(self, move: Move) -> Move {
  :swap(ring, first, middle, end) = move else return move
  :swap(ring, @turns[ring][first], @turns[ring][middle], @turns[ring][end])
}

fn Day.is_harmless(self, plan: [Step]) -> Bool {
  plan.all(step => {
    (from, to) = @turns_of(step)
    affected = @by_ring[step.from.ring][min(from, to)..max(from, to) + 1]
    affected.all(slot => {
      own = @by_handler.get(slot.entry.handler) else panic("every run has a handler")
      own.all(other => {
        distance = (@start_after(plan, slot) - @start_after(plan, other)).abs()
        distance >= min(@enough, (slot.start - other.start).abs())
      })
    })
  })
}

fn Day.separates(self, plan: [Step], clash: Clash) -> Bool {
  (@start_after(plan, clash.later) - @start_after(plan, clash.earlier)).abs() >= @enough
}

// Returns plans of one or two steps. First come moves of one dog, then of both, then of a height,
// and last of a class.
pub fn plans(trial: Trial, clash: Clash) -> List<List<Step>> {
  day = Day.new(trial)
  of_dogs = day.dog_plans(steps_of_either(trial, clash, :dog), clash)

  // If the runs are in neighboring heights or classes, their swap is found from both sides.
  var groups = List<Step>()
  for step in steps_of_either(trial, clash, :height) + steps_of_either(trial, clash, :class) {
    if not groups.any(other => day.effect(other.move) == day.effect(step.move)) {
      groups.push(step)
    }
  }

  of_dogs + groups.map(step => List.filled(1, step))
}

// Returns the first of those plans if it moves only dogs, without looking for the rest.
pub fn first_dog_plan(trial: Trial, clash: Clash) -> List<Step>? {
  dogs = steps_of_either(trial, clash, :dog)
  if dogs.is_empty() { return none }  // F can meet many such clashes, in rings with old marks.

  Day.new(trial).dog_plans(dogs, clash, stop_after: 1).first()
}

// The plans that move only dogs, in the order that both f and F go by: each step that's enough
// alone and harms nobody, and then the pairs of those that are too small. It stops looking once it
// has `stop_after` plans.
fn Day.dog_plans(self, dogs: [Step], clash: Clash, stop_after: Size? = none) -> List<List<Step>> {
  var found = List<List<Step>>()
  for step in dogs {
    if @separates([step], clash) and @is_harmless([step]) { found.push([step]) }
    if found.size == stop_after { return found }
  }

  found + @pairs(dogs.filter(step => not @separates([step], clash)), clash)
}

// In short heights, neither dog may have room to go far enough. Then one goes earlier and the other
// later. In one ring they only move apart, so that neither step changes the places that the other
// one names. In two rings they may pass each other. The steps are judged together, since the first
// alone can make a gap shorter.
fn Day.pairs(self, too_small: [Step], clash: Clash) -> List<List<Step>> {
  of_later = too_small.filter(step => step.from == clash.later)
  var found = List<List<Step>>()
  for first in too_small.filter(step => step.from == clash.earlier) {
    if first.is_delay() and clash.earlier.ring == clash.later.ring { continue }
    for second in of_later {
      if first.is_delay() == second.is_delay() { continue }
      pair: List<Step> = [first, second]
      if @separates(pair, clash) and @is_harmless(pair) { found.push(pair) }
    }
  }

  // Of two that disturb as much, the one that keeps the handler's runs in their order comes first.
  found.sorted_by(pair => (pair.sum(step => step.disturbance), pair[0].is_delay()))
}

// The smallest comes first. Of two that disturb as much, that's the one that delays its run, since
// nobody misses a run that's later than they read.
fn steps_of_either(trial: Trial, clash: Clash, level: Level) -> List<Step> {
  var all = List<Step>()
  for slot in [clash.later, clash.earlier] {
    for direction in Direction.all { all.append(steps(trial, slot, level, direction)) }
  }

  all.sorted_by(step => (step.disturbance, not step.is_delay()))
}

// The first place whose run hasn't started, and isn't due before the latest mark.
fn first_free_place(trial: Trial, ring: Ring) -> Size {
  passed = timetable.starts(ring, trial.timing).partition_point(start => trial.has_passed(start))
  max(ring.started_count(), passed)
}

// Every way to move the dog, its height or its class in one direction, among the free places.
fn steps(trial: Trial, from: Slot, level: Level, direction: Direction) -> List<Step> {
  ring = trial.rings[from.ring]
  span = moves.span_at(ring, from.place, level)
  first_free = first_free_place(trial, ring)
  if span.first < first_free { return [] }

  size = ring.running_count(span.first, span.end)
  var found = List<Step>(), last_jumped = span, distance = 0, dogs_jumped = 0
  while moves.neighbor(ring, last_jumped, level, direction) is some(next)
      and next.first >= first_free {
    last_jumped = next
    distance += next.end - next.first
    dogs = ring.running_count(next.first, next.end)
    if dogs == 0 { continue }  // Stopping just past withdrawn runs would change no time.

    dogs_jumped += dogs
    to = match direction {
      :earlier => from.place - distance
      :later => from.place + distance
    }

    disturbance = dogs_jumped * size
    found.push(Step { move: moves.past(from.ring, span, next), level, from, to, disturbance })

    // An exchange often works where a slide doesn't, since the dogs between keep their times.
    if level is :dog and dogs_jumped > 1 {
      found.push(Step { move: :exchange(from.ring, from.place, to), level, from, to, disturbance })
    }
  }

  found
}
