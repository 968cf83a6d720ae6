// Proposes small moves that separate a handler's two runs. The search can suggest any move, and
// `check` decides whether it's safe to offer.
import ./clashes { Clash, is_same_pair }
import ./moves { replayed }
import ./search { Step }
import ./timetable { Slot }
import ./trials { Trial }

pub data Fix { steps: List<Step>, new_gap: Int, clashes_left: Size }

const fixes_offered = 5

// The same runs are due before the latest mark in both, in the same places and at the same times.
pub fn keeps_the_past(before: Trial, after: Trial) -> Bool {
  timetable.passed_slots(after) == timetable.passed_slots(before)
}

// The steps can be taken, and leave the past alone. After them, these two runs don't clash, and
// every clash that's left was there before, with a gap that was no longer.
pub spec fn is_safe_fix(trial: Trial, clash: Clash, steps: [Step]) -> Bool {
  moved(trial, steps) is some(after)
    and keeps_the_past(trial, after)
    and every left in clashes.find(after) {
      not is_same_pair(left, clash)
        and any was in clashes.find(trial) { is_same_pair(was, left) and was.gap <= left.gap }
    }
}

// The fix's figures are those of the day after its steps: the number of clashes on the list, and
// the gap between the clash's two runs, which are still in their rings.
spec fn has_true_figures(trial: Trial, clash: Clash, fix: Fix) -> Bool {
  after = moved(trial, fix.steps) else return false
  a = start_in_same_ring(after, clash.earlier) else return false
  b = start_in_same_ring(after, clash.later) else return false
  fix.clashes_left == clashes.find(after).size
    and fix.new_gap == max(a, b) - (min(a, b) + trial.timing.run)
    and fix.new_gap >= trial.timing.minimum_gap
}

spec fn start_in_same_ring(after: Trial, was: Slot) -> Int? {
  ring = try after.rings.get(was.ring)
  timetable.starts(ring, after.timing).get(try ring.runs.find(was.entry))
}

// Returns the safe fixes that disturb the order least.
pub fn propose(trial: Trial, clash: Clash) -> List<Fix> {
  claim every fix in result { is_safe_fix(trial, clash, fix.steps) }
  claim every fix in result { has_true_figures(trial, clash, fix) }

  before = clashes.find(trial)
  var found = List<Fix>()
  for steps in search.plans(trial, clash) {
    if check(trial, before, clash, steps) is some(fix) { found.push(fix) }
    if found.size == fixes_offered { break }
  }

  found
}

// Returns the fix that `propose` would put first, unless that moves a height or a class.
pub fn easy_fix(trial: Trial, before: [Clash], clash: Clash) -> Fix? {
  proved require before == clashes.find(trial)
  claim if result is some(fix) { is_safe_fix(trial, clash, fix.steps) }

  check(trial, before, clash, try search.first_dog_plan(trial, clash))
}

fn check(trial: Trial, before: [Clash], clash: Clash, steps: [Step]) -> Fix? {
  proved require before == clashes.find(trial)
  claim if result is some(fix) { is_safe_fix(trial, clash, fix.steps) }
  claim if result is some(fix) { has_true_figures(trial, clash, fix) }

  after = try moved(trial, steps)
  new_gap = (start_of(after, clash.later) - start_of(after, clash.earlier)).abs() - trial.timing.run
  if new_gap < trial.timing.minimum_gap or not keeps_the_past(trial, after) { return none }

  remaining = clashes.find(after)
  for left in remaining {
    if left.has_same_runs(clash) { return none }
    if not before.any(was => was.gap <= left.gap and was.has_same_runs(left)) { return none }
  }

  Fix { steps, new_gap, clashes_left: remaining.size }
}

// The claims above share this with the code, so it has claims of its own.
pub fn moved(take trial: Trial, steps: [Step]) -> Trial? {
  claim if result is some(after) {
    after.orders() == replayed((old trial).orders(), steps.map(step => step.move))
      and after.timing == (old trial).timing
      and every index, ring in (old trial).rings {
        after.rings[index].marks == ring.marks
          and after.rings[index].wait == ring.wait
          and after.rings[index].opens == ring.opens
      }
  }

  _ = trial.apply_all(steps.map(step => step.move)) catch _ { return none }
  trial
}

// When the entry starts after the steps.
fn start_of(after: Trial, was: Slot) -> Int {
  ring = after.rings[was.ring]
  place = ring.runs.find(was.entry) else panic("a fix keeps each run in its ring")
  timetable.starts(ring, after.timing)[place]
}
