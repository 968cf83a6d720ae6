// A trial is kept in a folder of its own.
import io
import ./entry_list
import ./gate_lists
import ./times { TimeOfDay }
import ./trial_file
import ./trials { Trial }

pub data Failure { message: LogLine }

fn order_path(folder: Path) -> Path { "{folder}/order.json" }

// Two copies of the program would overwrite each other's moves.
pub fn lock(folder: Path) -> io.Lock {
  io.lock("{folder}/", 0s) catch e {
    fail Failure {
      message: match e.reason {
        :busy => "this trial is already open in another window"
        :missing => no_trial()
        else => "can't open the trial: {e}"
      },
    }
  }
}

fn no_trial() -> LogLine { "there's no trial there; start one with --entries FILE" }

// Starts a new trial. It never replaces one that's there.
pub fn create(folder: Path, entries: Path) {
  bytes = io.read(entries) catch e { fail Failure { message: "can't read the entries: {e}" } }
  trial = entry_list.read(bytes) catch e {
    fail Failure { message: "can't use the entries: {e.message}" }
  }

  {
    io.make_folders(folder)
    io.save_new(order_path(folder), trial_file.encode(trial))
  } catch e {
    if e.reason is :exists {
      fail Failure { message: "there's a trial there already; leave out --entries to open it" }
    }

    fail Failure { message: "can't save the trial: {e}" }
  }
}

pub fn load(folder: Path) -> Trial {
  bytes = io.read(order_path(folder)) catch e {
    fail Failure {
      message: if e.reason is :missing { no_trial() } else { "can't read the trial: {e}" },
    }
  }

  trial_file.decode(bytes) catch e {
    fail Failure { message: "order.json is damaged: {e.message}" }
  }
}

pub fn save(folder: Path, trial: Trial) { io.save(order_path(folder), trial_file.encode(trial)) }

pub const gate_lists_name = "gate-lists.html"

pub fn save_gate_lists(folder: Path, trial: Trial, now: TimeOfDay) {
  io.save("{folder}/{gate_lists_name}", gate_lists.page(trial, now).text())
}
