// The state of the interface, and what the secretary can do to it. There are no ports here.
import ./clashes { Clash }
import ./cursors { Cursor }
import ./entries { Entry }
import ./moves { Direction }
import ./trials { Trial }

pub data App {
  trial: Trial,
  cursor: Cursor,
  // A position in the list of clashes. When a clash is fixed, the next one takes its position.
  clash: Size = 0,
  // What the last key did, or why it did nothing.
  notice: Text = "",
}

pub fn App.new(trial: Trial) -> App { App { trial, cursor: cursors.first(trial) } }

// The dog that the cursor is on, unless it's on a heading.
pub fn App.selected_entry(self) -> Entry? {
  if @cursor.row.level is :dog { @trial.rings[@cursor.ring].runs[@cursor.row.place] } else { none }
}

pub fn App.selected_clash(self, found: [Clash]) -> Size? {
  if found.is_empty() { none } else { min(@clash, found.size - 1) }
}

// Landing on a dog that's in a clash selects that clash.
pub fn App.go_to(edit self, cursor: Cursor) {
  @cursor = cursor
  entry = @selected_entry() else return
  found = clashes.find(@trial)
  if @selected_clash(found) is some(index) and not found[index].involves(entry) {
    @clash = found.find_where(clash => clash.involves(entry)) else index
  }
}

// Goes to the selected clash, or if the cursor is there already, to the one before or after it.
pub fn App.visit_clash(edit self, direction: Direction) {
  found = clashes.find(@trial)
  @clash = @selected_clash(found) else return @say("There are no clashes.")
  if @selected_entry() is some(entry) and found[@clash].involves(entry) {
    @clash = (@clash + if direction is :later { 1 } else { -1 }).floor_mod(found.size)
  }

  @cursor = cursors.on_dog(found[@clash].later.ring, found[@clash].later.place)
}

pub fn App.say(edit self, notice: Str) { @notice = notice }
