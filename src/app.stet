// The state of the interface, and what the secretary can do to it. There are no ports here.
import ./cursors { Cursor }
import ./trials { Trial }

pub data App { trial: Trial, cursor: Cursor }

pub fn App.new(trial: Trial) -> App { App { trial, cursor: cursors.first(trial) } }

pub fn App.go_to(edit self, cursor: Cursor) { @cursor = cursor }
