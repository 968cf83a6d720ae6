// agility FOLDER [--entries FILE]
//
// Plans the running orders of a dog agility trial, and keeps them in FOLDER.
import cli
import io
import screen_io { ScreenIo }
import system
import terminal
import zone { Zone }
import extra/term_ui as ui
import ./app { App }
import ./folders { Failure, Folder }
import ./times { TimeOfDay }
import ./trial_file
import ./trials { Trial }
import ./view

// Plans the running orders of the dog agility trial that's kept in FOLDER.
data Options {
  folder: cli.File,
  entries: cli.File?,  // start a new trial from this CSV file
}

Options is cli.Cli { folder as "FOLDER", entries as "--entries FILE" }

// How long the program has to finish after a signal such as SIGTERM.
const time_to_stop = 5s
const time_between_tries = 2s

// A file is only ever written whole, so a stop can't leave half a trial.
claim never uses files except [files.read, io.lock, io.make_folders, io.save, io.save_new]

// `saved` is the trial that the folder holds.
type State { app: App, folder: Folder, saved: Trial }

fn time_of_day(local_zone: Zone) -> TimeOfDay {
  local_zone.to_local(Clock.now()).time.ms_since_midnight() / 1000
}

// A change is saved before it's drawn. The dogs won't wait for a full disk, so after a failure the
// work goes on, and the save is tried again.
fn autosave(edit state: State) {
  if state.app.save_error is none {
    if state.app.trial == state.saved { return }
  } else if not ui.every("save again", time_between_tries) {
    return
  }

  save(edit state) catch e { state.app.save_error = "{e}" }
}

fn save(edit state: State) {
  state.folder.save(state.app.trial)
  state.saved = state.app.trial
  state.app.save_error = none
}

fn save_gate_lists(folder: Folder, edit app: App, now: TimeOfDay) {
  folder.save_gate_lists(app.trial, now) catch e {
    return app.say("The gate lists were NOT saved: {e}")
  }

  app.say("Saved {folders.gate_lists_name} in the trial's folder. Print it from a browser.")
}

// Takes over the terminal, runs the view until it ends, and then puts the terminal back.
fn run_on_screen(edit state: State, local_zone: Zone) -> ui.Ending {
  options = ui.Options { uses_mouse: false, uses_alt: false }
  (ending, received) = terminal.full_screen(time_to_stop, screen => with ScreenIo = screen.io() {
    ui.run(edit state, options, (edit draft, edit provider) => with ui.View = edit provider {
      now = time_of_day(local_zone)
      view.show(edit draft.app, now)
      if replace(edit draft.app.wants_gate_lists, false) {
        save_gate_lists(draft.folder, edit draft.app, now)
      }

      autosave(edit draft)
    })
  }) catch e {
    fail Failure { message: "can't use the terminal: {e}" }
  }

  // If a signal stopped the program, it exits by that signal once main has returned.
  if received is some(signal) { Signals.exit_with_signal(signal) }
  ending
}

fn run(options: Options) -> ui.Ending {
  local_zone = zone.local(system.time_zone()) catch e { fail Failure { message: "{e}" } }
  path = options.folder.path()
  _lock = match options.entries {
    some(entries) => folders.create(path, entries.path())
    none => folders.lock(path)
  }

  (folder, saved) = folders.load(path)
  var state = State { app: App.new(saved), folder, saved }
  ending = run_on_screen(edit state, local_zone)

  if state.app.trial != state.saved or state.app.save_error is not none {
    save(edit state) catch e {
      Console.print(trial_file.encode(state.app.trial))
      fail Failure { message: "can't save order.json, so it's printed above: {e}" }
    }
  }

  ending
}

fn main() -> u8 {
  options = cli.read<Options>("agility") catch e { return cli.report(e) }
  ending = run(options) catch failure { return io.report(1, "agility: {failure.message}") }
  match ending {
    :quit => 0
    :interrupted => 130  // as a shell reports Ctrl-C
  }
}
