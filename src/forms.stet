// What each dialog holds while it's open. dialogs.stet draws them.
import ./clashes { Clash }
import ./entry_changes { Typed }
import ./fixes { Fix }
import ./rings { Mark }
import ./times { TimeOfDay }
import ./trials { Amendment }

pub type Dialog =
  | fixes(FixChoice)
  | mark(TimeForm)
  | slips(SlipQuestion)
  | wait(TimeForm)
  | finish
  | take_back
  | handler(HandlerForm)
  | late_entry(EntryForm)
  | which_runs(RunsQuestion)
  | settings(selected: Size)
  | help

// The order can't change while the dialog is open, so these stay safe.
pub data FixChoice { clash: Clash, fixes: List<Fix> } where not fixes.is_empty()

// A mark or a wait is for the time that the dialog opened, unless another is typed.
pub data TimeForm { opened: TimeOfDay, digits: Text = "" }

pub fn TimeForm.time(self) -> TimeOfDay? {
  if @digits.is_empty() { @opened } else { times.from_digits(@digits) }
}

// A mark for this time would make slips of those in `set_aside`.
pub data SlipQuestion { time: TimeOfDay, set_aside: List<Mark> } where not set_aside.is_empty()

// `problem` says why the last Enter was refused.
pub data HandlerForm { name: Text = "", problem: Text = "" }
pub data EntryForm { typed: Typed, problem: Text = "" }

// A handover keeps the name as it was typed, so that a refusal can give it back to be corrected.
pub type RunChange = withdrawal | handover(typed: Text)

// The first amendment is for the cursor's run, and the rest are for that dog's other runs.
pub data RunsQuestion { change: RunChange, all: List<Amendment> } where not all.is_empty()
