// What the screen shows, and what each key does.
import extra/term_ui as ui
import extra/tui { Key, Style }
import ./app { App }
import ./board
import ./clashes { Clash }
import ./cursors
import ./dialogs
import ./notices
import ./times { TimeOfDay }
import ./timetable
import ./wording

const clash_rows = 4
const key_hints = "? help  -/+ move  u undo  n clash  f fix  m mark  g gate lists  s setup  q quit"

// This runs again after every key, so the state changes only inside a handler.
pub fn show(edit app: App, now: TimeOfDay) {
  // No time becomes a slip without a yes.
  claim timetable.has_no_new_slip(old app.trial, app.trial)
    or ui.is_pressed(:char('y'), _, _) returned true

  found = clashes.find(app.trial)
  if app.save_error is some(reason) {
    ui.label("NOT SAVED: {reason}", style: Style { color: :red, reverse: true })
  }

  board.show(app.trial, found, app.cursor)
  clash_list(app, found)
  status_line(app)
  bottom_line(app)

  ui.on_event(event => event is :key(key, :plain) and press(edit app, key, now))
  dialogs.show(edit app)
}

fn clash_list(app: App, found: [Clash]) {
  minimum = "minimum gap {times.length_text(app.trial.timing.minimum_gap)}"
  selected = app.selected_clash(found)
    else return ui.label(" No clashes · {minimum}", style: Style { color: :green })

  top = (selected - 1).clamp(0, max(found.size - clash_rows, 0))
  title = "Clash {selected + 1} of {found.size} · {minimum}"
  ui.panel(title, border_style: Style { color: :red }, () => {
    for line, clash in found[top..].first_items(clash_rows) {
      is_selected = top + line == selected
      pointer = if is_selected { "›" } else { " " }
      text = "{pointer} {wording.gap(clash.gap).pad_end(9)}  {wording.both_runs(app.trial, clash)}"
      ui.label(text, style: Style { bold: is_selected })
    }
  })
}

// Shows the notice, or else the runs that the selected dog's handler has left.
fn status_line(app: App) {
  if not app.notice.is_empty() { return ui.label(app.notice, style: Style { color: :yellow }) }
  entry = app.selected_entry() else return ui.label(" ")
  runs = timetable.running_slots(app.trial)
    .filter(slot => slot.entry.handler == entry.handler and not slot.is_finished)
    .sorted_by(slot => slot.start)
    .map(slot => wording.run(app.trial, slot))
  left = if runs.is_empty() { "no runs left" } else { runs.join(" · ") }
  ui.label("{entry.handler}: {left}", style: Style { color: :cyan })
}

// A reminder takes the place of the hints. One that names a ring wraps, as the name may be long.
fn bottom_line(app: App) {
  style = Style { color: :yellow }
  match app.reminder {
    none => ui.label(key_hints, style: Style { dim: true })
    some(:new_handler(name)) => {
      ui.label("{name} is new to the trial. If that's a typing slip, press u.", style)
    }
    some(:gate_lists) => ui.label(notices.gate_lists, style)
    some(:old_mark(ring)) => ui.text("{app.trial.rings[ring].title()} needs a fresh mark.", style)
    some(:passed_times(ring)) => {
      ui.text("Those times in {app.trial.rings[ring].title()} have passed.", style)
    }
  }
}

// Returns false if the key means nothing.
fn press(edit app: App, key: Key, now: TimeOfDay) -> Bool {
  claim app.trial.marks() == (old app.trial).marks()

  app.notice.clear()
  app.reminder = none
  match key {
    :up => app.go_to(app.cursor.step(app.trial, :earlier, _ => true))
    :down => app.go_to(app.cursor.step(app.trial, :later, _ => true))
    :page_up => app.go_to(app.cursor.step(app.trial, :earlier, row => row.level is :height))
    :page_down => app.go_to(app.cursor.step(app.trial, :later, row => row.level is :height))
    :left => app.go_to(app.cursor.beside(app.trial, :left))
    :right => app.go_to(app.cursor.beside(app.trial, :right))
    :home => app.go_to(cursors.on_current_dog(app.trial, app.cursor.ring))
    :char('-') => app.shift(:earlier)
    :char('+') => app.shift(:later)
    :char('<') => app.send_class(:left)
    :char('>') => app.send_class(:right)
    :char('x') => app.toggle_withdrawal()
    :char('h') => app.ask_for_handler()
    :char('a') => app.ask_for_late_entry()
    :char('u') => app.undo()
    :char('n') => app.visit_clash(:later)
    :char('p') => app.visit_clash(:earlier)
    :char('f') => app.propose_fixes()
    :char('F') => app.take_easy_fixes()
    :char('m') => app.ask_to_mark(now)
    :char('w') => app.ask_to_wait(now)
    :char('M') => app.ask_to_take_back()
    :char('s') => app.dialog = :settings(0)
    :char('g') => app.wants_gate_lists = true
    :char('?') => app.dialog = :help
    :char('q') => ui.quit()
    else => return false
  }

  true
}
