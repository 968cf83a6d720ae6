// Looks for moves that might fix a clash. A mistake here can only lose a fix, since fixes.stet
// checks each one before it's offered.
import ./clashes { Clash }
import ./moves { Direction, Level, Move }
import ./timetable { Slot }
import ./trials { Trial }

// A move, and the place that it takes one of the clash's runs to. Its disturbance is half the
// number of places that all the dogs move, added up.
pub data Step { move: Move, level: Level, from: Slot, to: Size, disturbance: Int }

// Checking a move means working out the whole day again, which is too slow to do for every place in
// a large height. But moving a dog leaves each place's time as it was, so this can judge it alone.
type Day {
  by_ring: List<List<Slot>>,
  by_handler: Map<Text, List<Slot>>,
  // How far apart a handler's runs have to start.
  enough: Int,
}

fn Day.new(trial: Trial) -> Day {
  Day {
    by_ring: List.filled_by(trial.rings.size, ring => timetable.ring_slots(trial, ring)),
    by_handler: timetable.slots(trial).group_by(slot => slot.entry.handler),
    enough: trial.timing.run + trial.timing.minimum_gap,
  }
}

fn Day.start_after(self, step: Step, slot: Slot) -> Int {
  if slot.ring != step.from.ring { return slot.start }
  @by_ring[slot.ring][place_after(step, slot.place)].start
}

fn place_after(step: Step, place: Size) -> Size {
  from = step.from.place
  if place == from { return step.to }
  if step.move is :exchange(..) {
    return if place == step.to { from } else { place }
  }

  if from < place <= step.to {
    place - 1
  } else if step.to <= place < from {
    place + 1
  } else {
    place
  }
}

fn Day.is_harmless(self, step: Step) -> Bool {
  affected =
    @by_ring[step.from.ring][min(step.from.place, step.to)..max(step.from.place, step.to) + 1]
  affected.all(slot => {
    own = @by_handler.get(slot.entry.handler) else panic("every run has a handler")
    own.all(other => {
      distance = (@start_after(step, slot) - @start_after(step, other)).abs()
      distance >= min(@enough, (slot.start - other.start).abs())
    })
  })
}

fn Day.separates(self, step: Step, clash: Clash) -> Bool {
  (@start_after(step, clash.later) - @start_after(step, clash.earlier)).abs() >= @enough
}

// Returns plans of one or two steps. First come moves of one dog, then of both, then of a height,
// and last of a class.
pub fn plans(trial: Trial, clash: Clash) -> List<List<Step>> {
  day = Day.new(trial)
  dogs = steps_of_either(trial, clash, :dog).filter(step => day.is_harmless(step))
  one_dog = dogs.filter(step => day.separates(step, clash))
  both_dogs = day.pairs(dogs.filter(step => not day.separates(step, clash)), clash)
  groups = steps_of_either(trial, clash, :height) + steps_of_either(trial, clash, :class)
  one_dog.map(step => List.filled(1, step)) + both_dogs + groups.map(step => List.filled(1, step))
}

// In short heights, neither dog may have room to go far enough. Then one goes earlier and the other
// later. As they move apart, neither step changes the places that the other one names.
fn Day.pairs(self, too_small: [Step], clash: Clash) -> List<List<Step>> {
  var found = List<List<Step>>()
  for forward in too_small.filter(
    step => step.from == clash.earlier and step.to < step.from.place
  ) {
    for back in too_small.filter(step => step.from == clash.later and step.to > step.from.place) {
      distance = @start_after(back, clash.later) - @start_after(forward, clash.earlier)
      if distance >= @enough { found.push([forward, back]) }
    }
  }

  found.sorted_by(pair => pair.sum(step => step.disturbance))
}

// The smallest comes first. Of two that disturb as much, that's the one that delays its run, since
// nobody misses a run that's later than they read.
fn steps_of_either(trial: Trial, clash: Clash, level: Level) -> List<Step> {
  var all = List<Step>()
  for slot in [clash.later, clash.earlier] {
    for direction in Direction.all { all.append(steps(trial, slot, level, direction)) }
  }

  all.sorted_by(step => (step.disturbance, step.to < step.from.place))
}

// Every way to move the dog, its height or its class in one direction, among what hasn't started.
fn steps(trial: Trial, from: Slot, level: Level, direction: Direction) -> List<Step> {
  ring = trial.rings[from.ring]
  span = moves.span_at(ring, from.place, level)
  if span.first < ring.started_count() { return [] }

  var found = List<Step>(), passed = span, distance = 0
  while moves.neighbor(ring, passed, level, direction) is some(next)
      and next.first >= ring.started_count() {
    passed = next
    distance += next.end - next.first
    to = match direction {
      :earlier => from.place - distance
      :later => from.place + distance
    }

    disturbance = distance * (span.end - span.first)
    found.push(Step { move: moves.past(from.ring, span, next), level, from, to, disturbance })

    // An exchange often works where a slide doesn't, since the dogs between keep their times.
    if level is :dog and distance > 1 {
      found.push(Step { move: :exchange(from.ring, from.place, to), level, from, to, disturbance })
    }
  }

  found
}
