// The state of the interface, and its cursor. Each part has one kind of thing that the secretary
// can do. There are no ports here.
part app/history, app/moving, app/fixing, app/marking, app/changing_entries

import ./clashes { Clash, is_same_pair }
import ./cursors { Cursor, Row, Side }
import ./easy_fixes
import ./entries { Details, Entry }
import ./entry_changes { Typed }
import ./fixes { Fix }
import ./forms { Dialog, EntryForm, FixChoice, HandlerForm, RunsQuestion, SlipQuestion, TimeForm }
import ./moves { Direction, Move, replayed }
import ./notices
import ./rings { Mark, Wait }
import ./times { TimeOfDay }
import ./timetable
import ./trials { Amendment, Trial, all_amended, removed }

pub data App {
  trial: Trial,
  cursor: Cursor,
  // A position in the list of clashes. When a clash is fixed, the next one takes its position.
  clash: Size = 0,
  // What the last key did, or why it did nothing.
  notice: Text = "",
  // What the last key leaves her to see to. It has a line of its own, so no notice can hide it.
  reminder: Reminder? = none,
  history: List<Undo> = [],
  dialog: Dialog? = none,
  // The caller saves them, since it has the files.
  wants_gate_lists: Bool = false,
  // Why the last save failed, until one succeeds.
  save_error: Text? = none,
}

pub type Reminder =
  // A handler that's new to the trial may be a typing slip.
  | new_handler(name: Text)
  | old_mark(ring: Size)
  | passed_times(ring: Size)
  | gate_lists

pub fn App.new(trial: Trial) -> App { App { trial, cursor: cursors.first(trial) } }

// The dog that the cursor is on, unless it's on a heading.
pub fn App.selected_entry(self) -> Entry? {
  if @cursor.row.level is :dog { @trial.rings[@cursor.ring].runs[@cursor.row.place] } else { none }
}

pub fn App.selected_clash(self, found: [Clash]) -> Size? {
  if found.is_empty() { none } else { min(@clash, found.size - 1) }
}

// Landing on a dog that's in a clash selects that clash.
pub fn App.go_to(edit self, cursor: Cursor) {
  @cursor = cursor
  entry = @selected_entry() else return
  found = clashes.find(@trial)
  if @selected_clash(found) is some(index) and not found[index].involves(entry) {
    @clash = found.find_where(clash => clash.involves(entry)) else index
  }
}

// Goes to the selected clash, or if the cursor is there already, to the one before or after it.
pub fn App.visit_clash(edit self, direction: Direction) {
  found = clashes.find(@trial)
  @clash = @selected_clash(found) else return @say("There are no clashes.")
  if @selected_entry() is some(entry) and found[@clash].involves(entry) {
    @clash = (@clash + if direction is :later { 1 } else { -1 }).floor_mod(found.size)
  }

  @cursor = cursors.on_dog(found[@clash].later.ring, found[@clash].later.place)
}

pub fn App.say(edit self, notice: Str) { @notice = notice }
