// Takes every fix that the secretary would take without looking.
import ./clashes
import ./fixes
import ./trials { Trial }

// Goes down the list of clashes, and takes each one's easy fix as it is by then. One fix can make
// room for another, so it goes through the list again until it takes none. That comes, since every
// fix ends a clash and makes none.
pub fn all_taken(take trial: Trial) -> Trial {
  var left = clashes.find(trial)
  loop {
    listed = copy left
    for was in listed {
      clash = left.first_where(each => each.has_same_runs(was)) else continue
      fix = fixes.easy_fix(trial, left, clash) else continue
      _ = trial.apply_all(fix.steps.map(step => step.move)) catch _ { panic("the fix was tried") }
      left = clashes.find(trial)
    }

    if left.size == listed.size { return trial }
  }
}
