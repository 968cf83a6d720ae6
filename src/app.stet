// The state of the interface, and what the secretary can do to it. There are no ports here.
import ./clashes { Clash, is_same_pair }
import ./cursors { Cursor, Row, Side }
import ./easy_fixes
import ./entries { Details, Entry }
import ./entry_changes { Typed }
import ./fixes { Fix }
import ./forms { Dialog, EntryForm, FixChoice, HandlerForm, RunsQuestion, SlipQuestion, TimeForm }
import ./moves { Direction, Move, replayed }
import ./notices
import ./rings { Mark, Wait }
import ./times { TimeOfDay }
import ./timetable
import ./trials { Amendment, Trial, all_amended, removed }

pub data App {
  trial: Trial,
  cursor: Cursor,
  // A position in the list of clashes. When a clash is fixed, the next one takes its position.
  clash: Size = 0,
  // What the last key did, or why it did nothing.
  notice: Text = "",
  // What the last key leaves her to see to. It has a line of its own, so no notice can hide it.
  reminder: Reminder? = none,
  history: List<Undo> = [],
  dialog: Dialog? = none,
  // The caller saves them, since it has the files.
  wants_gate_lists: Bool = false,
  // Why the last save failed, until one succeeds.
  save_error: Text? = none,
}

pub type Reminder =
  // A handler that's new to the trial may be a typing slip.
  | new_handler(name: Text)
  | old_mark(ring: Size)
  | passed_times(ring: Size)
  | gate_lists

// An undo is a change like any other, so it can't disturb a run that has started since.
pub data Undo { way: WayBack, cursor: Cursor }

pub type WayBack =
  | moves(List<Move>)
  | amendments(List<Amendment>)
  | removal(ring: Size, place: Size)

// The rings' runs once the way back is taken.
spec fn undone(orders: [[Entry]], way: WayBack) -> [[Entry]] {
  match way {
    :moves(all) => replayed(orders, all)
    :amendments(all) => all_amended(orders, all)
    :removal(ring, place) => removed(orders, ring, place)
  }
}

pub fn App.new(trial: Trial) -> App { App { trial, cursor: cursors.first(trial) } }

// The dog that the cursor is on, unless it's on a heading.
pub fn App.selected_entry(self) -> Entry? {
  if @cursor.row.level is :dog { @trial.rings[@cursor.ring].runs[@cursor.row.place] } else { none }
}

pub fn App.selected_clash(self, found: [Clash]) -> Size? {
  if found.is_empty() { none } else { min(@clash, found.size - 1) }
}

// Landing on a dog that's in a clash selects that clash.
pub fn App.go_to(edit self, cursor: Cursor) {
  @cursor = cursor
  entry = @selected_entry() else return
  found = clashes.find(@trial)
  if @selected_clash(found) is some(index) and not found[index].involves(entry) {
    @clash = found.find_where(clash => clash.involves(entry)) else index
  }
}

// Goes to the selected clash, or if the cursor is there already, to the one before or after it.
pub fn App.visit_clash(edit self, direction: Direction) {
  found = clashes.find(@trial)
  @clash = @selected_clash(found) else return @say("There are no clashes.")
  if @selected_entry() is some(entry) and found[@clash].involves(entry) {
    @clash = (@clash + if direction is :later { 1 } else { -1 }).floor_mod(found.size)
  }

  @cursor = cursors.on_dog(found[@clash].later.ring, found[@clash].later.place)
}

pub fn App.say(edit self, notice: Str) { @notice = notice }

// Moves the dog, the height or the class under the cursor past its neighbor.
pub fn App.shift(edit self, direction: Direction) {
  ring = @trial.rings[@cursor.ring]
  level = @cursor.row.level
  span = moves.span_at(ring, @cursor.row.place, level)
  next = moves.neighbor(ring, span, level, direction) else return @say(notices.no_neighbor(level))
  place = match direction {
    :earlier => next.first
    :later => span.first + next.end - next.first
  }

  cursor = Cursor { ring: @cursor.ring, row: Row { place, level } }
  @make([moves.past(@cursor.ring, span, next)], cursor) catch refusal {
    @say(notices.refused(:move, refusal))
  }
}

// Sends the class under the cursor to the end of the next ring that has no class of its name.
pub fn App.send_class(edit self, side: Side) {
  if @cursor.row.level is not :class {
    return @say("Only a whole class changes rings. Go to its heading.")
  }

  class = @trial.rings[@cursor.ring].runs[@cursor.row.place].class
  var ring = @cursor.ring + side.offset
  while @trial.rings.get(ring) is some(other) and other.has_class(class) { ring += side.offset }
  to = @trial.rings.get(ring)?.runs.size
    else return @say("No ring on that side can take this class.")
  cursor = Cursor { ring, row: Row { place: to, level: :class } }
  @make([Move.send_class(@cursor.ring, @cursor.row.place, ring, to)], cursor) catch refusal {
    return @say(notices.refused(:move, refusal))
  }

  // A class with nobody left has no times to warn of.
  first = @trial.rings[ring].next_running(to) else return
  if @trial.has_passed(timetable.starts(@trial.rings[ring], @trial.timing)[first]) {
    @reminder = :passed_times(ring)
  }
}

// The clashes whose two runs didn't clash before, however many others have ended.
spec fn clashes_made(before: Trial, after: Trial) -> Int {
  clashes.find(after)
    .count(clash => every was in clashes.find(before) { not is_same_pair(was, clash) })
}

// The history has gained a way back to the runs as they were.
spec fn has_way_back(before: App, after: App) -> Bool {
  after.history.last() is some(undo)
    and after.history == before.history + [undo]
    and undone(after.trial.orders(), undo.way) == before.trial.orders()
}

// Makes all of the moves as one change, or fails with the refusal.
fn App.make(edit self, all: [Move], cursor_after: Cursor) {
  claim if fails { self == old self }
  claim if succeeds {
    @trial.orders() == replayed((old @trial).orders(), all) and has_way_back(old self, self)
  }

  claim if clashes_made(old @trial, @trial) > 0 {
    @notice == notices.new_clashes(clashes_made(old @trial, @trial))
  }

  before = clashes.find(@trial)
  back = @trial.apply_all(all)
  @record(:moves(back), cursor_after, before)
}

// Follows each change that can be undone.
fn App.record(edit self, take way: WayBack, cursor_after: Cursor, before: [Clash]) {
  @history.push(Undo { way, cursor: @cursor })
  @go_to(cursor_after)

  made = @new_clash_count(before)
  if made > 0 { @say(notices.new_clashes(made)) }
}

fn App.new_clash_count(self, before: [Clash]) -> Size {
  clashes.find(@trial).count(clash => not before.any(was => was.has_same_runs(clash)))
}

pub fn App.undo(edit self) {
  // Either nothing moves, or the latest way back is taken and leaves the history.
  claim (@trial == old @trial and @history == old @history)
    or ((old @history).last() is some(undo)
      and old @history == @history + [undo]
      and @trial.orders() == undone((old @trial).orders(), undo.way))

  last = @history.last() else return @say("There's no move to undo.")
  match last.way {
    :moves(all) => _ = @trial.apply_all(all) catch refusal {
      return @say("Can't undo. {notices.refused(:move, refusal)}")
    }
    :amendments(all) => _ = @trial.amend_all(all) catch refusal {
      return @say("Can't undo. {notices.refused(:change_of_run, refusal)}")
    }
    :removal(ring, place) => @trial.remove(ring, place) catch refusal {
      return @say("Can't undo. {notices.refused(:change_of_run, refusal)}")
    }
  }

  @go_to(last.cursor)
  _ = @history.pop()
  @say("Undone.")
}

pub fn App.propose_fixes(edit self) {
  found = clashes.find(@trial)
  clash = found[@selected_clash(found) else return @say("There are no clashes.")]
  proposed = fixes.propose(@trial, clash)
  if proposed.is_empty() {
    @go_to(cursors.on_dog(clash.later.ring, clash.later.place))
    @remind_of_old_mark([clash])
    return @say("No small move fixes that without harming someone. Press n for the next clash.")
  }

  @dialog = :fixes(FixChoice { clash, fixes: proposed })
}

// No fix moves a run that's due before the latest mark. If one of these clashes has such a run
// still to come, its ring's times are out of date.
fn App.remind_of_old_mark(edit self, unfixed: [Clash]) {
  for clash in unfixed {
    for slot in [clash.earlier, clash.later] {
      if slot.place >= @trial.rings[slot.ring].started_count() and @trial.has_passed(slot.start) {
        @reminder = :old_mark(slot.ring)
        return
      }
    }
  }
}

pub fn App.accept(edit self, fix: Fix) {
  claim @trial.marks() == (old @trial).marks()

  last = fix.steps.last() else panic("a fix has a step")
  @dialog = none
  @say("Fixed for {last.from.entry.handler}.")
  @reminder = :gate_lists  // A long name would cut it off the notice.
  @make(fix.steps.map(step => step.move), cursors.on_dog(last.from.ring, last.to)) catch refusal {
    @say(notices.refused(:move, refusal))
  }
}

// Takes every first fix that moves only dogs, as one change.
pub fn App.take_easy_fixes(edit self) {
  claim @trial.marks() == (old @trial).marks()
  claim trials.has_same_groups(old @trial, @trial), easy_fixes.harms_nobody(old @trial, @trial)
  claim (@trial == old @trial and @history == old @history) or has_way_back(old self, self)

  // So a second F changes nothing.
  claim easy_fixes.has_nothing_to_take(@trial)
  claim if easy_fixes.has_nothing_to_take(old @trial) {
    @trial == old @trial and @history == old @history and @cursor == old @cursor
  }

  // The cursor stays on its dog or its heading.
  claim @selected_entry() == (old self).selected_entry()
  claim @cursor.row.level is :dog or @cursor == old @cursor

  before = clashes.find(@trial)
  fixed = easy_fixes.all_taken(@trial)
  if fixed == @trial {
    @remind_of_old_mark(before)
    return @say("There's nothing to take: no clash has a fix that moves only dogs.")
  }

  dog = @selected_entry()
  back = @trial.reorder_dogs(fixed)

  // The heights and the classes stay where they are, and so do their headings.
  var cursor = copy @cursor
  if dog is some(entry) {
    cursor.row.place =
      @trial.rings[cursor.ring].runs.find(entry) else panic("a fix keeps each run in its ring")
  }

  left = clashes.find(@trial)
  @say(notices.clashes_gone(before.size - left.size, left.size))
  @remind_of_old_mark(left)
  @record(:moves(back), cursor, before)
}

// Straight after an F that moved anything, u isn't refused, and gives back the order and the
// history. This is here to be proved, as a claim can't press a key itself.
pub fn are_easy_fixes_undone(app: App) -> ProofOnly<Bool> {
  claim result

  var changed = copy app
  changed.take_easy_fixes()
  if changed.trial != app.trial { changed.undo() }
  proof_only(changed.trial.orders() == app.trial.orders() and changed.history == app.history)
}

pub fn App.ask_to_mark(edit self, now: TimeOfDay) {
  entry = @selected_entry() else return @say("Go to the dog that's in the ring first.")
  if entry.is_withdrawn { return @say(notices.refused(:mark, :withdrawn)) }
  if @trial.rings[@cursor.ring].is_finished(@cursor.row.place) {
    return @say(notices.refused(:mark, :already_started))
  }

  @dialog = :mark(TimeForm { opened: now })
}

// Marks the dog under the cursor, or asks first if that would make a slip.
pub fn App.mark(edit self, time: TimeOfDay) {
  claim timetable.has_no_new_slip(old @trial, @trial)

  mark = Mark { place: @cursor.row.place, time }
  set_aside = timetable.set_aside_by(@trial.rings[@cursor.ring], mark)
  if set_aside.is_empty() { return @mark_without_asking(time) }
  @dialog = :slips(SlipQuestion { time, set_aside })
}

pub fn App.mark_without_asking(edit self, time: TimeOfDay) {
  before = clashes.find(@trial)
  @dialog = none
  @trial.mark_current(@cursor.ring, Mark { place: @cursor.row.place, time }) catch refusal {
    return @say(notices.refused(:mark, refusal))
  }

  @report_new_times("Marked", before)
}

fn App.report_new_times(edit self, cause: Str, before: [Clash]) {
  @go_to(@cursor)  // The list of clashes has changed, so this dog's is looked for again.
  @say(notices.new_times(cause, @new_clash_count(before)))
}

pub fn App.ask_to_wait(edit self, now: TimeOfDay) {
  ring = @trial.rings[@cursor.ring]
  if ring.marks.is_empty() {
    return @say("This ring hasn't started. Mark a dog with m, or set its opening time with s.")
  }

  if ring.next_running(ring.finished_count()) is none { return @say("This ring has no runs left.") }
  @dialog = if ring.next_running(ring.started_count()) is not none {
    :wait(TimeForm { opened: now })
  } else {
    :finish
  }
}

// With no time, this just finishes the current dog.
pub fn App.wait(edit self, until: TimeOfDay?) {
  before = clashes.find(@trial)
  @dialog = none
  @trial.start_wait(@cursor.ring, Wait { until })
  @report_new_times(if until is none { "Finished" } else { "Waiting" }, before)
}

pub fn App.ask_to_clear_mark(edit self) {
  if @trial.rings[@cursor.ring].last_mark() is none { return @say("This ring has no mark.") }
  @dialog = :clear_mark
}

pub fn App.take_back_last_mark(edit self) {
  before = clashes.find(@trial)
  @dialog = none
  @trial.take_back_last_mark(@cursor.ring)
  @report_new_times("Taken back", before)
}

pub fn App.clear_mark(edit self) {
  @dialog = none
  @trial.clear_mark(@cursor.ring)
  @say("The mark is gone. If the ring has started, mark the right dog now.")
}

// Returns the run under the cursor, or else says why it can't be changed.
fn App.run_to_change(edit self) -> Entry? {
  if @cursor.row.level is not :dog {
    @say("Go to a dog first.")
  } else if @cursor.row.place < @trial.rings[@cursor.ring].started_count() {
    @say(notices.refused(:change_of_run, :already_started))
  } else {
    return @selected_entry()
  }

  none
}

// Withdraws the run under the cursor, or puts it back.
pub fn App.toggle_withdrawal(edit self) {
  entry = @run_to_change() else return
  if entry.is_withdrawn {
    details = Details { ..entry.details(), is_withdrawn: false }
    amendment = Amendment { ring: @cursor.ring, place: @cursor.row.place, details }
    @amend([amendment], "{entry.dog} is back.") catch refusal {
      @say(notices.refused(:change_of_run, refusal))
    }

    return
  }

  @ask_which_runs(RunsQuestion {
    change: :withdrawal,
    all: entry_changes.withdrawals(@trial, @cursor),
  })
}

pub fn App.ask_for_handler(edit self) {
  if @run_to_change() is not none { @dialog = :handler(HandlerForm {}) }
}

// Gives the run under the cursor to the handler whose name was typed.
pub fn App.change_handler(edit self, typed: Str) {
  claim @trial.marks() == (old @trial).marks()

  handler = entry_changes.read_handler(@trial, typed) catch mistake {
    return @refuse_handler(typed, mistake.message)
  }

  if @selected_entry()?.handler == handler {
    return @refuse_handler(typed, "{handler} has this run already.")
  }

  @ask_which_runs(RunsQuestion {
    change: :handover(typed),
    all: entry_changes.handovers(@trial, @cursor, handler),
  })
}

fn App.refuse_handler(edit self, name: Str, problem: Str) {
  @dialog = :handler(HandlerForm { name, problem })
}

// There's nothing to ask if the dog has no other run, or if either answer would be refused.
fn App.ask_which_runs(edit self, question: RunsQuestion) {
  if question.all.size > 1 and @trial.allows(question.all[0]) {
    @dialog = :which_runs(question)
  } else {
    @change_runs(question, 1)
  }
}

// Makes the first `count` of the question's amendments.
pub fn App.change_runs(edit self, question: RunsQuestion, count: Size) {
  claim @trial.marks() == (old @trial).marks()

  Details { handler, dog, .. } = question.all[0].details
  is_new = entry_changes.known_handler(@trial, handler) is none
  runs = count.with_noun("run", "runs")
  notice = match question.change {
    :withdrawal => "{dog} is withdrawn from {runs}."
    :handover(_) => "{handler} has {dog} for {runs}."
  }

  @dialog = none
  @amend(question.all[..count], notice) catch refusal {
    problem = notices.refused(:change_of_run, refusal)
    return match question.change {
      :withdrawal => @say(problem)
      :handover(typed) => @refuse_handler(typed, problem)
    }
  }

  if is_new { @reminder = :new_handler(handler) }
}

fn App.amend(edit self, all: [Amendment], notice: Str) {
  claim if fails { self == old self }
  claim if succeeds {
    @trial.orders() == all_amended((old @trial).orders(), all) and has_way_back(old self, self)
  }

  claim if clashes_made(old @trial, @trial) > 0 {
    @notice == notices.new_clashes(clashes_made(old @trial, @trial))
  }

  before = clashes.find(@trial)
  back = @trial.amend_all(all)
  @say(notice)
  @record(:amendments(back), @cursor, before)
}

pub fn App.ask_for_late_entry(edit self) {
  height = @trial.rings[@cursor.ring].runs[@cursor.row.place].height
  @dialog = :late_entry(EntryForm { typed: Typed { height: height.short } })
}

// Adds the entry to the cursor's class, in the cursor's ring.
pub fn App.add_late_entry(edit self, typed: Typed) {
  claim @trial.marks() == (old @trial).marks()

  class = @trial.rings[@cursor.ring].runs[@cursor.row.place].class
  entry = entry_changes.late_entry(@trial, class, typed) catch mistake {
    @dialog = :late_entry(EntryForm { typed, problem: mistake.message })
    return
  }

  is_new = entry_changes.known_handler(@trial, entry.handler) is none
  @dialog = none
  @enter(entry) catch refusal {
    @dialog = :late_entry(EntryForm { typed, problem: notices.refused(:late_entry, refusal) })
    return
  }

  if is_new { @reminder = :new_handler(entry.handler) }
}

fn App.enter(edit self, entry: Entry) {
  claim if fails { self == old self }
  claim if succeeds { has_way_back(old self, self) }
  claim if clashes_made(old @trial, @trial) > 0 {
    @notice == notices.new_clashes(clashes_made(old @trial, @trial))
  }

  before = clashes.find(@trial)
  ring = @cursor.ring
  @trial.enter(@trial.rings[ring].name, entry)
  place = @trial.rings[ring].runs.find(entry) else panic("no two rings have one name")
  @say("{entry.dog} is entered.")
  @record(:removal(ring, place), cursors.on_dog(ring, place), before)
}
