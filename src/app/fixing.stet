// Proposes fixes and takes them, one at a time with f or all the easy ones with F.
part of app

pub fn App.propose_fixes(edit self) {
  found = clashes.find(@trial)
  clash = found[@selected_clash(found) else return @say("There are no clashes.")]
  proposed = fixes.propose(@trial, clash)
  if proposed.is_empty() {
    @go_to(cursors.on_dog(clash.later.ring, clash.later.place))
    @remind_of_old_mark([clash])
    return @say("No small move fixes that without harming someone. Press n for the next clash.")
  }

  @dialog = :fixes(FixChoice { clash, fixes: proposed })
}

// No fix moves a run that's due before the latest mark. If one of these clashes has such a run
// still to come, its ring's times are out of date.
fn App.remind_of_old_mark(edit self, unfixed: [Clash]) {
  for clash in unfixed {
    for slot in [clash.earlier, clash.later] {
      if slot.place >= @trial.rings[slot.ring].started_count() and @trial.has_passed(slot.start) {
        @reminder = :old_mark(slot.ring)
        return
      }
    }
  }
}

pub fn App.accept(edit self, fix: Fix) {
  claim @trial.marks() == (old @trial).marks()

  last = fix.steps.last() else panic("a fix has a step")
  @dialog = none
  @say("Fixed for {last.from.entry.handler}.")
  @reminder = :gate_lists  // A long name would cut it off the notice.
  @make(fix.steps.map(step => step.move), cursors.on_dog(last.from.ring, last.to)) catch refusal {
    @say(notices.refused(:move, refusal))
  }
}

// Takes every first fix that moves only dogs, as one change.
pub fn App.take_easy_fixes(edit self) {
  claim @trial.marks() == (old @trial).marks()
  claim trials.has_same_groups(old @trial, @trial), easy_fixes.harms_nobody(old @trial, @trial)
  claim (@trial == old @trial and @history == old @history) or has_way_back(old self, self)

  // So a second F changes nothing.
  claim easy_fixes.has_nothing_to_take(@trial)
  claim if easy_fixes.has_nothing_to_take(old @trial) {
    @trial == old @trial and @history == old @history and @cursor == old @cursor
  }

  // The cursor stays on its dog or its heading.
  claim @selected_entry() == (old self).selected_entry()
  claim @cursor.row.level is :dog or @cursor == old @cursor

  before = clashes.find(@trial)
  fixed = easy_fixes.all_taken(@trial)
  if fixed == @trial {
    @remind_of_old_mark(before)
    return @say("There's nothing to take: no clash has a fix that moves only dogs.")
  }

  dog = @selected_entry()
  back = @trial.reorder_dogs(fixed)

  // The heights and the classes stay where they are, and so do their headings.
  var cursor = copy @cursor
  if dog is some(entry) {
    cursor.row.place =
      @trial.rings[cursor.ring].runs.find(entry) else panic("a fix keeps each run in its ring")
  }

  left = clashes.find(@trial)
  @say(notices.clashes_gone(before.size - left.size, left.size))
  @remind_of_old_mark(left)
  @record(:moves(back), cursor, before)
}

// Straight after an F that moved anything, u isn't refused, and gives back the order and the
// history. This is here to be proved, as a claim can't press a key itself.
pub fn are_easy_fixes_undone(app: App) -> ProofOnly<Bool> {
  claim result

  var changed = copy app
  changed.take_easy_fixes()
  if changed.trial != app.trial { changed.undo() }
  proof_only(changed.trial.orders() == app.trial.orders() and changed.history == app.history)
}
