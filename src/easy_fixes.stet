// Takes every fix that the secretary would take without looking.
import ./clashes { Clash }
import ./fixes { Fix }
import ./trials { Trial }

// The clash's first fix, unless that moves a height or a class.
fn easy_fix(trial: Trial, clash: Clash) -> Fix? {
  fix = try fixes.propose(trial, clash).first()
  if fix.steps.all(step => step.level is :dog) { fix } else { none }
}

// Goes down the list of clashes, and takes each one's easy fix as it is by then. One fix can make
// room for another, so it goes through the list again until it takes none. That comes, since every
// fix ends a clash and makes none.
pub fn all_taken(take trial: Trial) -> Trial {
  var left = clashes.find(trial)
  loop {
    listed = copy left
    for was in listed {
      clash = left.first_where(each => each.has_same_runs(was)) else continue
      fix = easy_fix(trial, clash) else continue
      _ = trial.apply_all(fix.steps.map(step => step.move)) catch _ { panic("the fix was tried") }
      left = clashes.find(trial)
    }

    if left.size == listed.size { return trial }
  }
}
