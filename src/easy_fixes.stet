// Takes every fix that the secretary would take without looking.
import ./clashes { Clash }
import ./fixes { Fix }
import ./moves { Move }
import ./trials { Trial }

// The clash's first fix, unless that moves a height or a class.
fn easy_fix(trial: Trial, clash: Clash) -> Fix? {
  fix = try fixes.propose(trial, clash).first()
  if fix.steps.all(step => step.level is :dog) { fix } else { none }
}

// Goes down the list of clashes, and takes each one's easy fix as it is by then. One fix can make
// room for another, so it goes through the list again until it takes none. That comes, since every
// fix ends a clash and makes none.
pub fn moves_for_all(take trial: Trial) -> List<Move> {
  var all = List<Move>(), left = clashes.find(trial)
  loop {
    listed = copy left
    for was in listed {
      clash = left.first_where(each => each.has_same_runs(was)) else continue
      fix = easy_fix(trial, clash) else continue
      taken = fix.steps.map(step => step.move)
      _ = trial.apply_all(taken) catch _ { panic("the fix was tried") }
      all.append(taken)
      left = clashes.find(trial)
    }

    if left.size == listed.size { return all }
  }
}
