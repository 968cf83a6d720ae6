// Marks the current dog, makes a ring wait, and takes marks back.
part of app

pub fn App.ask_to_mark(edit self, now: TimeOfDay) {
  entry = @selected_entry() else return @say("Go to the dog that's in the ring first.")
  if entry.is_withdrawn { return @say(notices.refused(:mark, :withdrawn)) }
  if @trial.rings[@cursor.ring].is_finished(@cursor.row.place) {
    return @say(notices.refused(:mark, :already_started))
  }

  @dialog = :mark(TimeForm { opened: now })
}

// Marks the dog under the cursor, or asks first if that would make a slip.
pub fn App.mark(edit self, time: TimeOfDay) {
  claim timetable.has_no_new_slip(old @trial, @trial)

  mark = Mark { place: @cursor.row.place, time }
  set_aside = timetable.set_aside_by(@trial.rings[@cursor.ring], mark)
  if set_aside.is_empty() { return @mark_without_asking(time) }
  @dialog = :slips(SlipQuestion { time, set_aside })
}

pub fn App.mark_without_asking(edit self, time: TimeOfDay) {
  before = clashes.find(@trial)
  @dialog = none
  @trial.mark_current(@cursor.ring, Mark { place: @cursor.row.place, time }) catch refusal {
    return @say(notices.refused(:mark, refusal))
  }

  @report_new_times("Marked", before)
}

fn App.report_new_times(edit self, cause: Str, before: [Clash]) {
  @go_to(@cursor)  // The list of clashes has changed, so this dog's is looked for again.
  @say(notices.new_times(cause, @new_clash_count(before)))
}

pub fn App.ask_to_wait(edit self, now: TimeOfDay) {
  ring = @trial.rings[@cursor.ring]
  if ring.marks.is_empty() {
    return @say("This ring hasn't started. Mark a dog with m, or set its opening time with s.")
  }

  if ring.next_running(ring.finished_count()) is none { return @say("This ring has no runs left.") }
  @dialog = if ring.next_running(ring.started_count()) is not none {
    :wait(TimeForm { opened: now })
  } else {
    :finish
  }
}

// With no time, this just finishes the current dog.
pub fn App.wait(edit self, until: TimeOfDay?) {
  before = clashes.find(@trial)
  @dialog = none
  @trial.start_wait(@cursor.ring, Wait { until })
  @report_new_times(if until is none { "Finished" } else { "Waiting" }, before)
}

pub fn App.ask_to_take_back(edit self) {
  if @trial.rings[@cursor.ring].last_mark() is none { return @say("This ring has no mark.") }
  @dialog = :take_back
}

pub fn App.take_back_last_mark(edit self) {
  before = clashes.find(@trial)
  @dialog = none
  @trial.take_back_last_mark(@cursor.ring)
  @report_new_times("Taken back", before)
}

pub fn App.take_back_all_marks(edit self) {
  @dialog = none
  @trial.take_back_all_marks(@cursor.ring)
  @say("The mark is gone. If the ring has started, mark the right dog now.")
}
