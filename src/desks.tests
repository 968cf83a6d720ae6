// The secretary's desk, for tests of the screen. A Session runs the view with no terminal.
import extra/term_ui as ui
import extra/tui { Frame }
import ./app { App }
import ./samples { at, trial_of }
import ./view

pub const up = "\x1b[A"
pub const down = "\x1b[B"
pub const right = "\x1b[C"
pub const left = "\x1b[D"
pub const page_down = "\x1b[6~"
pub const escape = "\x1b"

pub data Desk { app: App, session: ui.Session }

pub fn Desk.new(rings: [Str], size: (Int, Int) = (80, 24)) -> Desk {
  Desk { app: App.new(trial_of(rings)), session: ui.Session.new(size) }
}

pub fn Desk.render(edit self) -> Frame {
  @session.render((edit provider) => with ui.View = edit provider {
    view.show(edit @app, at(8, 20))
  })
}

// Returns the screen after these keys.
pub fn Desk.press(edit self, keys: Str) -> Text {
  @session.send_keys(keys)
  @render().text()
}

// Returns the row that the cursor is on after these keys.
pub fn Desk.selected(edit self, keys: Str) -> Text {
  @session.send_keys(keys)
  ui.highlighted_text(@render()).words().list().join(" ")
}
