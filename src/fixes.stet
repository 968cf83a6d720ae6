// Proposes small moves that separate a handler's two runs. The search can suggest any move, and
// `check` decides whether it's safe to offer.
import ./clashes { Clash }
import ./moves { Direction, Level, Move }
import ./timetable { Slot }
import ./trials { Trial }

// A move, and what it does to the run that it's meant for.
pub data Candidate { move: Move, level: Level, from: Slot, to: Size, disturbance: Int }

pub data Fix { candidate: Candidate, new_gap: Int, clashes_left: Size }

const fixes_offered = 5

// The move can be made. After it, these two runs don't clash, and every clash that's left was there
// before, with a gap that was no longer.
spec fn is_safe_fix(trial: Trial, clash: Clash, move: Move) -> Bool {
  moved(trial, move) is some(after) and every left in clashes.find(after) {
    not is_same_pair(left, clash)
      and any was in clashes.find(trial) { is_same_pair(was, left) and was.gap <= left.gap }
  }
}

spec fn is_same_pair(a: Clash, b: Clash) -> Bool {
  (a.earlier.entry == b.earlier.entry and a.later.entry == b.later.entry)
    or (a.earlier.entry == b.later.entry and a.later.entry == b.earlier.entry)
}

// Returns the safe fixes that disturb the order least.
pub fn propose(trial: Trial, clash: Clash) -> List<Fix> {
  claim every fix in result { is_safe_fix(trial, clash, fix.candidate.move) }

  before = clashes.find(trial)
  var found = List<Fix>()
  for candidate in candidates(trial, clash) {
    if check(trial, before, clash, candidate) is some(fix) { found.push(fix) }
    if found.size == fixes_offered { break }
  }

  found
}

fn check(trial: Trial, before: [Clash], clash: Clash, candidate: Candidate) -> Fix? {
  proved require before == clashes.find(trial)
  claim if result is some(fix) { is_safe_fix(trial, clash, fix.candidate.move) }

  after = try moved(trial, candidate.move)
  new_gap = (start_of(after, clash.later) - start_of(after, clash.earlier)).abs() - trial.timing.run
  if new_gap < trial.timing.minimum_gap { return none }

  remaining = clashes.find(after)
  for left in remaining {
    if left.has_same_runs(clash) { return none }
    if not before.any(was => was.gap <= left.gap and was.has_same_runs(left)) { return none }
  }

  Fix { candidate, new_gap, clashes_left: remaining.size }
}

fn moved(take trial: Trial, move: Move) -> Trial? {
  trial.apply(move) catch _ { return none }
  trial
}

// When the entry starts after a move.
fn start_of(after: Trial, was: Slot) -> Int {
  ring = after.rings[was.ring]
  place = ring.runs.find(was.entry) else panic("a fix keeps each run in its ring")
  timetable.starts(ring, after.timing)[place]
}

// Every way to move either dog, its height or its class within the ring. Of two that disturb as
// much, a delay comes first, since nobody misses a run that's later than the old list said.
fn candidates(trial: Trial, clash: Clash) -> List<Candidate> {
  var all = List<Candidate>()
  for slot in [clash.later, clash.earlier] {
    for level in Level.all {
      for direction in Direction.all { all.append(candidates_for(trial, slot, level, direction)) }
    }
  }

  all.sort_by(
    candidate => (Int(candidate.level), candidate.disturbance, candidate.to < candidate.from.place)
  )
  all
}

// A move's disturbance is half the number of places that all the dogs move, added up.
fn candidates_for(trial: Trial, from: Slot, level: Level, direction: Direction) -> List<Candidate> {
  ring = trial.rings[from.ring]
  span = moves.span_at(ring, from.place, level)
  var found = List<Candidate>(), passed = span, distance = 0
  while moves.neighbor(ring, passed, level, direction) is some(next) {
    passed = next
    distance += next.end - next.first
    to = match direction {
      :earlier => from.place - distance
      :later => from.place + distance
    }

    disturbance = distance * (span.end - span.first)
    found.push(Candidate { move: moves.past(from.ring, span, next), level, from, to, disturbance })

    // An exchange often works where a slide doesn't, since the dogs between keep their times.
    if level is :dog and distance > 1 {
      found.push(Candidate {
        move: :exchange(from.ring, from.place, to),
        level,
        from,
        to,
        disturbance,
      })
    }
  }

  found
}
