// How runs and gaps are described, on the screen and on paper.
import ./clashes { Clash }
import ./times
import ./timetable { Slot }
import ./trials { Trial }

pub fn time(slot: Slot) -> Text {
  if slot.entry.is_withdrawn { return "out" }
  if slot.is_finished { "done" } else { times.clock_text(slot.start) }
}

pub fn run(trial: Trial, slot: Slot) -> Text {
  "{slot.entry.dog} {time(slot)} {trial.rings[slot.ring].title()}"
}

pub fn gap(seconds: Int) -> Text {
  if seconds < 0 { "same time" } else { "gap {times.length_text(seconds)}" }
}

pub fn both_runs(trial: Trial, clash: Clash) -> Text {
  "{clash.later.entry.handler}: {run(trial, clash.earlier)} → {run(trial, clash.later)}"
}
