// The state of the interface, and what the secretary can do to it. There are no ports here.
part app/history, app/moving, app/fixing

import ./clashes { Clash, is_same_pair }
import ./cursors { Cursor, Row, Side }
import ./easy_fixes
import ./entries { Details, Entry }
import ./entry_changes { Typed }
import ./fixes { Fix }
import ./forms { Dialog, EntryForm, FixChoice, HandlerForm, RunsQuestion, SlipQuestion, TimeForm }
import ./moves { Direction, Move, replayed }
import ./notices
import ./rings { Mark, Wait }
import ./times { TimeOfDay }
import ./timetable
import ./trials { Amendment, Trial, all_amended, removed }

pub data App {
  trial: Trial,
  cursor: Cursor,
  // A position in the list of clashes. When a clash is fixed, the next one takes its position.
  clash: Size = 0,
  // What the last key did, or why it did nothing.
  notice: Text = "",
  // What the last key leaves her to see to. It has a line of its own, so no notice can hide it.
  reminder: Reminder? = none,
  history: List<Undo> = [],
  dialog: Dialog? = none,
  // The caller saves them, since it has the files.
  wants_gate_lists: Bool = false,
  // Why the last save failed, until one succeeds.
  save_error: Text? = none,
}

pub type Reminder =
  // A handler that's new to the trial may be a typing slip.
  | new_handler(name: Text)
  | old_mark(ring: Size)
  | passed_times(ring: Size)
  | gate_lists

pub fn App.new(trial: Trial) -> App { App { trial, cursor: cursors.first(trial) } }

// The dog that the cursor is on, unless it's on a heading.
pub fn App.selected_entry(self) -> Entry? {
  if @cursor.row.level is :dog { @trial.rings[@cursor.ring].runs[@cursor.row.place] } else { none }
}

pub fn App.selected_clash(self, found: [Clash]) -> Size? {
  if found.is_empty() { none } else { min(@clash, found.size - 1) }
}

// Landing on a dog that's in a clash selects that clash.
pub fn App.go_to(edit self, cursor: Cursor) {
  @cursor = cursor
  entry = @selected_entry() else return
  found = clashes.find(@trial)
  if @selected_clash(found) is some(index) and not found[index].involves(entry) {
    @clash = found.find_where(clash => clash.involves(entry)) else index
  }
}

// Goes to the selected clash, or if the cursor is there already, to the one before or after it.
pub fn App.visit_clash(edit self, direction: Direction) {
  found = clashes.find(@trial)
  @clash = @selected_clash(found) else return @say("There are no clashes.")
  if @selected_entry() is some(entry) and found[@clash].involves(entry) {
    @clash = (@clash + if direction is :later { 1 } else { -1 }).floor_mod(found.size)
  }

  @cursor = cursors.on_dog(found[@clash].later.ring, found[@clash].later.place)
}

pub fn App.say(edit self, notice: Str) { @notice = notice }

pub fn App.ask_to_mark(edit self, now: TimeOfDay) {
  entry = @selected_entry() else return @say("Go to the dog that's in the ring first.")
  if entry.is_withdrawn { return @say(notices.refused(:mark, :withdrawn)) }
  if @trial.rings[@cursor.ring].is_finished(@cursor.row.place) {
    return @say(notices.refused(:mark, :already_started))
  }

  @dialog = :mark(TimeForm { opened: now })
}

// Marks the dog under the cursor, or asks first if that would make a slip.
pub fn App.mark(edit self, time: TimeOfDay) {
  claim timetable.has_no_new_slip(old @trial, @trial)

  mark = Mark { place: @cursor.row.place, time }
  set_aside = timetable.set_aside_by(@trial.rings[@cursor.ring], mark)
  if set_aside.is_empty() { return @mark_without_asking(time) }
  @dialog = :slips(SlipQuestion { time, set_aside })
}

pub fn App.mark_without_asking(edit self, time: TimeOfDay) {
  before = clashes.find(@trial)
  @dialog = none
  @trial.mark_current(@cursor.ring, Mark { place: @cursor.row.place, time }) catch refusal {
    return @say(notices.refused(:mark, refusal))
  }

  @report_new_times("Marked", before)
}

fn App.report_new_times(edit self, cause: Str, before: [Clash]) {
  @go_to(@cursor)  // The list of clashes has changed, so this dog's is looked for again.
  @say(notices.new_times(cause, @new_clash_count(before)))
}

pub fn App.ask_to_wait(edit self, now: TimeOfDay) {
  ring = @trial.rings[@cursor.ring]
  if ring.marks.is_empty() {
    return @say("This ring hasn't started. Mark a dog with m, or set its opening time with s.")
  }

  if ring.next_running(ring.finished_count()) is none { return @say("This ring has no runs left.") }
  @dialog = if ring.next_running(ring.started_count()) is not none {
    :wait(TimeForm { opened: now })
  } else {
    :finish
  }
}

// With no time, this just finishes the current dog.
pub fn App.wait(edit self, until: TimeOfDay?) {
  before = clashes.find(@trial)
  @dialog = none
  @trial.start_wait(@cursor.ring, Wait { until })
  @report_new_times(if until is none { "Finished" } else { "Waiting" }, before)
}

pub fn App.ask_to_clear_mark(edit self) {
  if @trial.rings[@cursor.ring].last_mark() is none { return @say("This ring has no mark.") }
  @dialog = :clear_mark
}

pub fn App.take_back_last_mark(edit self) {
  before = clashes.find(@trial)
  @dialog = none
  @trial.take_back_last_mark(@cursor.ring)
  @report_new_times("Taken back", before)
}

pub fn App.clear_mark(edit self) {
  @dialog = none
  @trial.clear_mark(@cursor.ring)
  @say("The mark is gone. If the ring has started, mark the right dog now.")
}

// Returns the run under the cursor, or else says why it can't be changed.
fn App.run_to_change(edit self) -> Entry? {
  if @cursor.row.level is not :dog {
    @say("Go to a dog first.")
  } else if @cursor.row.place < @trial.rings[@cursor.ring].started_count() {
    @say(notices.refused(:change_of_run, :already_started))
  } else {
    return @selected_entry()
  }

  none
}

// Withdraws the run under the cursor, or puts it back.
pub fn App.toggle_withdrawal(edit self) {
  entry = @run_to_change() else return
  if entry.is_withdrawn {
    details = Details { ..entry.details(), is_withdrawn: false }
    amendment = Amendment { ring: @cursor.ring, place: @cursor.row.place, details }
    @amend([amendment], "{entry.dog} is back.") catch refusal {
      @say(notices.refused(:change_of_run, refusal))
    }

    return
  }

  @ask_which_runs(RunsQuestion {
    change: :withdrawal,
    all: entry_changes.withdrawals(@trial, @cursor),
  })
}

pub fn App.ask_for_handler(edit self) {
  if @run_to_change() is not none { @dialog = :handler(HandlerForm {}) }
}

// Gives the run under the cursor to the handler whose name was typed.
pub fn App.change_handler(edit self, typed: Str) {
  claim @trial.marks() == (old @trial).marks()

  handler = entry_changes.read_handler(@trial, typed) catch mistake {
    return @refuse_handler(typed, mistake.message)
  }

  if @selected_entry()?.handler == handler {
    return @refuse_handler(typed, "{handler} has this run already.")
  }

  @ask_which_runs(RunsQuestion {
    change: :handover(typed),
    all: entry_changes.handovers(@trial, @cursor, handler),
  })
}

fn App.refuse_handler(edit self, name: Str, problem: Str) {
  @dialog = :handler(HandlerForm { name, problem })
}

// There's nothing to ask if the dog has no other run, or if either answer would be refused.
fn App.ask_which_runs(edit self, question: RunsQuestion) {
  if question.all.size > 1 and @trial.allows(question.all[0]) {
    @dialog = :which_runs(question)
  } else {
    @change_runs(question, 1)
  }
}

// Makes the first `count` of the question's amendments.
pub fn App.change_runs(edit self, question: RunsQuestion, count: Size) {
  claim @trial.marks() == (old @trial).marks()

  Details { handler, dog, .. } = question.all[0].details
  is_new = entry_changes.known_handler(@trial, handler) is none
  runs = count.with_noun("run", "runs")
  notice = match question.change {
    :withdrawal => "{dog} is withdrawn from {runs}."
    :handover(_) => "{handler} has {dog} for {runs}."
  }

  @dialog = none
  @amend(question.all[..count], notice) catch refusal {
    problem = notices.refused(:change_of_run, refusal)
    return match question.change {
      :withdrawal => @say(problem)
      :handover(typed) => @refuse_handler(typed, problem)
    }
  }

  if is_new { @reminder = :new_handler(handler) }
}

fn App.amend(edit self, all: [Amendment], notice: Str) {
  claim if fails { self == old self }
  claim if succeeds {
    @trial.orders() == all_amended((old @trial).orders(), all) and has_way_back(old self, self)
  }

  claim if clashes_made(old @trial, @trial) > 0 {
    @notice == notices.new_clashes(clashes_made(old @trial, @trial))
  }

  before = clashes.find(@trial)
  back = @trial.amend_all(all)
  @say(notice)
  @record(:amendments(back), @cursor, before)
}

pub fn App.ask_for_late_entry(edit self) {
  height = @trial.rings[@cursor.ring].runs[@cursor.row.place].height
  @dialog = :late_entry(EntryForm { typed: Typed { height: height.short } })
}

// Adds the entry to the cursor's class, in the cursor's ring.
pub fn App.add_late_entry(edit self, typed: Typed) {
  claim @trial.marks() == (old @trial).marks()

  class = @trial.rings[@cursor.ring].runs[@cursor.row.place].class
  entry = entry_changes.late_entry(@trial, class, typed) catch mistake {
    @dialog = :late_entry(EntryForm { typed, problem: mistake.message })
    return
  }

  is_new = entry_changes.known_handler(@trial, entry.handler) is none
  @dialog = none
  @enter(entry) catch refusal {
    @dialog = :late_entry(EntryForm { typed, problem: notices.refused(:late_entry, refusal) })
    return
  }

  if is_new { @reminder = :new_handler(entry.handler) }
}

fn App.enter(edit self, entry: Entry) {
  claim if fails { self == old self }
  claim if succeeds { has_way_back(old self, self) }
  claim if clashes_made(old @trial, @trial) > 0 {
    @notice == notices.new_clashes(clashes_made(old @trial, @trial))
  }

  before = clashes.find(@trial)
  ring = @cursor.ring
  @trial.enter(@trial.rings[ring].name, entry)
  place = @trial.rings[ring].runs.find(entry) else panic("no two rings have one name")
  @say("{entry.dog} is entered.")
  @record(:removal(ring, place), cursors.on_dog(ring, place), before)
}
