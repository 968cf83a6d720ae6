// agility --entries FILE
//
// Shows the running orders of a dog agility trial.
import cli
import io
import screen_io { ScreenIo }
import system
import terminal
import zone { Zone }
import extra/term_ui as ui
import ./app { App }
import ./entry_list
import ./times { TimeOfDay }
import ./trials { Trial }
import ./view

// Plans the running orders of a dog agility trial.
data Options {
  entries: cli.File,  // start a new trial from this CSV file
}

Options is cli.Cli { entries as "--entries FILE" }

type Failure { message: LogLine }

// How long the program has to finish after a signal such as SIGTERM.
const time_to_stop = 5s

fn read_entries(path: Path) -> Trial {
  bytes = io.read(path) catch e { fail Failure { message: "can't read the entries: {e}" } }
  entry_list.read(bytes) catch e {
    fail Failure { message: "can't use the entries: {e.message}" }
  }
}

fn time_of_day(local_zone: Zone) -> TimeOfDay {
  local_zone.to_local(Clock.now()).time.ms_since_midnight() / 1000
}

// Takes over the terminal, runs the view until it ends, and then puts the terminal back.
fn run_on_screen(edit app: App, local_zone: Zone) -> ui.Ending {
  (ending, received) = terminal.full_screen(time_to_stop, screen => with ScreenIo = screen.io() {
    ui.run(edit app, (edit draft, edit provider) => with ui.View = edit provider {
      view.show(edit draft, time_of_day(local_zone))
    })
  }) catch e {
    fail Failure { message: "can't use the terminal: {e}" }
  }

  // If a signal stopped the program, it exits by that signal once main has returned.
  if received is some(signal) { Signals.exit_with_signal(signal) }
  ending
}

fn run(options: Options) -> ui.Ending {
  local_zone = zone.local(system.time_zone()) catch e { fail Failure { message: "{e}" } }
  var app = App.new(read_entries(options.entries.path()))
  run_on_screen(edit app, local_zone)
}

fn main() -> u8 {
  options = cli.read<Options>("agility") catch e { return cli.report(e) }
  ending = run(options) catch failure { return io.report(1, "agility: {failure.message}") }
  match ending {
    :quit => 0
    :interrupted => 130  // as a shell reports Ctrl-C
  }
}
