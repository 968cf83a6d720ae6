// How runs and gaps are described, on the screen and on paper.
import ./clashes { Clash }
import ./entries { Entry }
import ./times
import ./timetable { Slot }
import ./trials { Trial }

// Such as "2 Kex (Bo)".
pub fn dog_and_handler(entry: Entry) -> Text { "{entry.number} {entry.dog} ({entry.handler})" }

pub fn time(entry: Entry, is_finished: Bool, start: Int) -> Text {
  if entry.is_withdrawn { return "out" }
  if is_finished { "done" } else { times.clock_text(start) }
}

pub fn slot_time(slot: Slot) -> Text { time(slot.entry, slot.is_finished, slot.start) }

pub fn run(trial: Trial, slot: Slot) -> Text {
  "{slot.entry.dog} {slot_time(slot)} {trial.rings[slot.ring].title()}"
}

pub fn gap(seconds: Int) -> Text {
  if seconds < 0 { "same time" } else { "gap {times.length_text(seconds)}" }
}

pub fn both_runs(trial: Trial, clash: Clash) -> Text {
  "{clash.later.entry.handler}: {run(trial, clash.earlier)} → {run(trial, clash.later)}"
}
