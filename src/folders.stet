// A trial is kept in a folder of its own.
import io
import sha256 { sha256 }
import ./entry_list
import ./gate_lists
import ./times { TimeOfDay }
import ./trial_file
import ./trials { Trial }

pub data Failure { message: LogLine }

fn order_path(folder: Path) -> Path { "{folder}/order.json" }

// Two copies of the program would overwrite each other's moves.
pub fn lock(folder: Path) -> io.Lock {
  io.lock("{folder}/", 0s) catch e {
    fail Failure {
      message: match e.reason {
        :busy => "this trial is already open in another window"
        :missing => no_trial()
        else => "can't open the trial: {e}"
      },
    }
  }
}

fn no_trial() -> LogLine { "there's no trial there; start one with --entries FILE" }

// Starts a new trial, and returns its lock. It never replaces one that's there.
pub fn create(folder: Path, entries: Path) -> io.Lock {
  bytes = io.read(entries) catch e { fail Failure { message: "can't read the entries: {e}" } }
  trial = entry_list.read(bytes) catch e {
    fail Failure { message: "can't use the entries: {e.message}" }
  }

  io.make_folders(folder) catch e { fail Failure { message: "can't save the trial: {e}" } }
  held = lock(folder)
  io.save_new(order_path(folder), trial_file.encode(trial)) catch e {
    if e.reason is :exists {
      fail Failure { message: "there's a trial there already; leave out --entries to open it" }
    }

    fail Failure { message: "can't save the trial: {e}" }
  }

  held
}

// The folder of the trial that's open. The lock can't stop another trial from taking its name, so
// order.json is looked at before anything is written.
pub type Folder {
  path: Path,
  // Digests of what this window may have left in order.json: what it last loaded or saved, and
  // what it has tried since, as a save that fails can still have reached the file.
  own: List<[u8; 32]>,
}

pub data Replaced {}

pub Replaced is Shown {
  fn text(self) -> LogLine { "something else has replaced order.json" }
}

pub fn load(path: Path) -> (Folder, Trial) {
  bytes = io.read(order_path(path)) catch e {
    fail Failure {
      message: if e.reason is :missing { no_trial() } else { "can't read the trial: {e}" },
    }
  }

  trial = trial_file.decode(bytes) catch e {
    fail Failure { message: "order.json is damaged: {e.message}" }
  }

  (Folder { path, own: [sha256(bytes)] }, trial)
}

// Fails if order.json is there, and isn't this window's.
fn Folder.check_own(self) {
  bytes = io.read(order_path(@path)) catch io.Error { reason: :missing, .. } { return }
  if not @own.has(sha256(bytes)) { fail Replaced {} }
}

pub fn Folder.save(edit self, trial: Trial) {
  @check_own()
  text = trial_file.encode(trial)
  digest = sha256(text)
  @own.push_unique(digest)
  io.save(order_path(@path), text)
  @own = [digest]
}

pub const gate_lists_name = "gate-lists.html"

pub fn Folder.save_gate_lists(self, trial: Trial, now: TimeOfDay) {
  @check_own()
  io.save("{@path}/{gate_lists_name}", gate_lists.page(trial, now).text())
}
