// Takes every fix that the secretary would take without looking.
import ./clashes { is_same_pair }
import ./fixes
import ./trials { Trial }

pub spec fn has_nothing_to_take(trial: Trial) -> Bool {
  every clash in clashes.find(trial) { fixes.easy_fix(trial, clashes.find(trial), clash) is none }
}

// The past is left alone, and every clash that's left was there before, with a gap that was no
// longer.
pub spec fn harms_nobody(before: Trial, after: Trial) -> Bool {
  fixes.keeps_the_past(before, after) and every left in clashes.find(after) {
    any was in clashes.find(before) { is_same_pair(was, left) and was.gap <= left.gap }
  }
}

// Goes down the list of clashes, and takes each one's easy fix as it is by then. One fix can make
// room for another, so it goes through the list again until it takes none. That comes, since every
// fix ends a clash and makes none.
pub fn all_taken(trial: Trial) -> Trial {
  claim harms_nobody(trial, result)
  claim has_nothing_to_take(result)
  claim if has_nothing_to_take(trial) { result == trial }

  var fixed = trial, left = clashes.find(trial)
  loop {
    invariant left == clashes.find(fixed), harms_nobody(trial, fixed)
    invariant if has_nothing_to_take(trial) { fixed == trial }

    listed = copy left
    var has_taken = false
    for at, was in listed {
      invariant left == clashes.find(fixed), harms_nobody(trial, fixed)
      invariant if has_nothing_to_take(trial) { fixed == trial }
      invariant has_taken
        or (left == listed
          and every clash in listed[..at] { fixes.easy_fix(fixed, left, clash) is none })

      // A fix changes the places and the times in the clashes that it leaves.
      clash = if has_taken {
        left.first_where(each => each.has_same_runs(was)) else continue
      } else {
        was
      }

      fix = fixes.easy_fix(fixed, left, clash) else continue
      fixed = fixes.moved(fixed, fix.steps) else panic("the fix was tried")
      left = clashes.find(fixed)
      has_taken = true
    }

    if not has_taken { return fixed }
  }
}
