// What the screen shows, and what each key does.
import extra/term_ui as ui
import extra/tui { Key }
import ./app { App }
import ./board
import ./clashes
import ./cursors

// This runs again after every key, so the state changes only inside a handler.
pub fn show(edit app: App) {
  board.show(app.trial, clashes.find(app.trial), app.cursor)
  ui.on_event(event => event is :key(key, :plain) and press(edit app, key))
  if ui.is_pressed(:char('q'), help: "quit") { ui.quit() }
  ui.key_help()
}

// Returns false if the key means nothing.
fn press(edit app: App, key: Key) -> Bool {
  match key {
    :up => app.go_to(app.cursor.step(app.trial, :earlier, _ => true))
    :down => app.go_to(app.cursor.step(app.trial, :later, _ => true))
    :page_up => app.go_to(app.cursor.step(app.trial, :earlier, row => row.level is :height))
    :page_down => app.go_to(app.cursor.step(app.trial, :later, row => row.level is :height))
    :left => app.go_to(app.cursor.beside(app.trial, :left))
    :right => app.go_to(app.cursor.beside(app.trial, :right))
    :home => app.go_to(cursors.on_current_dog(app.trial, app.cursor.ring))
    else => return false
  }

  true
}
