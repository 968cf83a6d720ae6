// Records each change that can be undone, warns of the clashes that it makes, and undoes it.
part of app

// An undo is a change like any other, so it can't disturb a run that has started since.
pub data Undo { way: WayBack, cursor: Cursor }

pub type WayBack =
  | moves(List<Move>)
  | amendments(List<Amendment>)
  | removal(ring: Size, place: Size)

// The rings' runs once the way back is taken.
spec fn undone(orders: [[Entry]], way: WayBack) -> [[Entry]] {
  match way {
    :moves(all) => replayed(orders, all)
    :amendments(all) => all_amended(orders, all)
    :removal(ring, place) => removed(orders, ring, place)
  }
}

// The history has gained a way back to the runs as they were.
spec fn has_way_back(before: App, after: App) -> Bool {
  after.history.last() is some(undo)
    and after.history == before.history + [undo]
    and undone(after.trial.orders(), undo.way) == before.trial.orders()
}

// The clashes whose two runs didn't clash before, however many others have ended.
spec fn clashes_made(before: Trial, after: Trial) -> Int {
  clashes.find(after)
    .count(clash => every was in clashes.find(before) { not is_same_pair(was, clash) })
}

// Follows each change that can be undone.
fn App.record(edit self, take way: WayBack, cursor_after: Cursor, before: [Clash]) {
  @history.push(Undo { way, cursor: @cursor })
  @go_to(cursor_after)

  made = @new_clash_count(before)
  if made > 0 { @say(notices.new_clashes(made)) }
}

fn App.new_clash_count(self, before: [Clash]) -> Size {
  clashes.find(@trial).count(clash => not before.any(was => was.has_same_runs(clash)))
}

pub fn App.undo(edit self) {
  // Either nothing moves, or the latest way back is taken and leaves the history.
  claim (@trial == old @trial and @history == old @history)
    or ((old @history).last() is some(undo)
      and old @history == @history + [undo]
      and @trial.orders() == undone((old @trial).orders(), undo.way))

  last = @history.last() else return @say("There's no move to undo.")
  match last.way {
    :moves(all) => _ = @trial.apply_all(all) catch refusal {
      return @say("Can't undo. {notices.refused(:move, refusal)}")
    }
    :amendments(all) => _ = @trial.amend_all(all) catch refusal {
      return @say("Can't undo. {notices.refused(:change_of_run, refusal)}")
    }
    :removal(ring, place) => @trial.remove(ring, place) catch refusal {
      return @say("Can't undo. {notices.refused(:change_of_run, refusal)}")
    }
  }

  @go_to(last.cursor)
  _ = @history.pop()
  @say("Undone.")
}
