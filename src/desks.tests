// The secretary's desk, for tests of the screen. A Session runs the view with no terminal.
import extra/term_ui as ui
import extra/tui { Frame }
import ./app { App }
import ./cursors
import ./entry_list
import ./notebooks { Notebook }
import ./samples { at, seeded_trial, trial_of }
import ./times { TimeOfDay }
import ./timetable
import ./trials { Trial }
import ./view

pub const up = "\x1b[A"
pub const down = "\x1b[B"
pub const right = "\x1b[C"
pub const left = "\x1b[D"
pub const page_down = "\x1b[6~"
pub const home = "\x1b[H"
pub const escape = "\x1b"

// The notebook has the marks that were made through `act`.
pub data Desk {
  app: App,
  session: ui.Session,
  notebook: Notebook = Notebook {},
  clock: TimeOfDay = at(8, 20),
  // The number of the last late entry that `act` tried.
  late_number: Int = 100,
}

pub fn Desk.of(trial: Trial, size: (Int, Int) = (80, 24)) -> Desk {
  Desk { app: App.new(trial), session: ui.Session.new(size) }
}

pub fn Desk.new(rings: [Str], size: (Int, Int) = (80, 24)) -> Desk {
  Desk.of(trial_of(rings), size)
}

pub fn Desk.seeded(seed: u64, size: (Int, Int) = (80, 24)) -> Desk {
  Desk.of(seeded_trial(seed), size)
}

pub fn Desk.from_list(list: Str) -> Desk { Desk.of(entry_list.read(list)) }

pub fn Desk.with_gap_of_a_minute(list: Str) -> Desk {
  var desk = Desk.from_list(list)
  expect desk.press("s--------" + escape).contains("minimum gap 1:00")
  desk
}

pub fn Desk.render(edit self) -> Frame {
  @session.render((edit provider) => with ui.View = edit provider { view.show(edit @app, @clock) })
}

// Returns the screen after these keys.
pub fn Desk.press(edit self, keys: Str) -> Text {
  @session.send_keys(keys, uses_alt: false)
  @render().text()
}

// Returns the row that the cursor is on after these keys.
pub fn Desk.selected(edit self, keys: Str) -> Text {
  @session.send_keys(keys, uses_alt: false)
  ui.highlighted_text(@render()).words().list().join(" ")
}

pub fn Desk.dogs(self) -> List<Text> {
  @app.trial.rings.map(ring => ring.runs.map(run => run.dog).join(" "))
}

// Goes to the dog's first run, or to one such as "Kex in H2".
pub fn Desk.go_to_dog(edit self, dog: Str) {
  slot = timetable.slots(@app.trial)
      .first_where(each => each.entry.dog == dog or "{each.entry.dog} in {each.entry.class}" == dog)
    else panic("the dog is entered")
  @app.go_to(cursors.on_dog(slot.ring, slot.place))
}

// Returns the screen after going to the dog and pressing these keys.
pub fn Desk.press_on(edit self, dog: Str, keys: Str) -> Text {
  @go_to_dog(dog)
  @press(keys)
}

// Returns the screen after a late entry in this dog's class, such as "S,9,Gun,Bus".
pub fn Desk.add_beside(edit self, dog: Str, fields: Str) -> Text {
  @press_on(dog, "a\x7f\x7f{fields.replace(",", "\t")}\r")
}

// Returns the dog's row on the board.
pub fn Desk.row_of(edit self, dog: Str) -> Text {
  @go_to_dog(dog)
  @selected("")
}

pub fn Desk.start_of(self, dog: Str) -> Int? {
  timetable.slots(@app.trial).first_where(slot => slot.entry.dog == dog)?.start
}

// Returns the screen after marks such as "Pixel 0900, Nova 0903".
pub fn Desk.mark(edit self, marks: Str) -> Text {
  for mark in marks.split_text(", ") {
    (dog, some(digits)) = mark.cut(' ') else panic("a mark has a time")
    expect @press_on(dog, "m{digits}\r").contains("Marked, with")
  }

  @press("")
}

pub fn shows_only(screen: Str, clash: Str) -> Bool {
  screen.contains("Clash 1 of 1") and screen.contains(clash)
}

pub const annas_clash = "gap 3:50   Anna: Pixel done Ring 1 → Loke 09:04 Ring 2"

// What a generated secretary can do. None of these leaves a dialog open.
pub table Action | keys: Str       | marks_at: Int? | waits_until: Int? {
  go_up          | up              | none           | none
  go_down        | down            | none           | none
  go_left        | left            | none           | none
  go_right       | right           | none           | none
  go_height      | page_down       | none           | none
  go_class       | "\x1b[5~\x1b[A" | none           | none
  go_clash       | "n"             | none           | none
  go_current     | home            | none           | none
  earlier        | "-"             | none           | none
  later          | "+"             | none           | none
  send_left      | "<"             | none           | none
  send_right     | ">"             | none           | none
  withdraw       | "x"             | none           | none
  withdraw_next  | "\x1b[Bx"       | none           | none
  hand_over      | "h"             | none           | none
  enter_late     | "a"             | none           | none
  enter_large    | "a\x7f\x7fL"    | none           | none
  undo           | "u"             | none           | none
  fix            | "f\r"           | none           | none
  fix_all        | "F"             | none           | none
  mark           | "m\r"           | at(8, 20)      | none
  mark_early     | "m0000\r"       | 0              | none
  mark_soon      | "m0803\r"       | at(8, 3)       | none
  wait_soon      | "w0806\r"       | none           | at(8, 6)
  wait_long      | "w0825\r"       | none           | at(8, 25)
  take_back_all  | "My"            | none           | none
  take_back_last | "M1"            | none           | none
  lower_gap      | "s-\x1b"        | none           | none
  slow_down      | "s\x1b[B+\x1b"  | none           | none
}

// True if u is meant to take the action back, once it has changed anything.
pub fn Action.can_be_undone(self) -> Bool {
  self is :earlier | :later | :send_left | :send_right | :fix | :fix_all | :withdraw
    | :withdraw_next | :hand_over | :enter_late | :enter_large
}

// Returns the screen after the action, and keeps the notebook up to date. She says yes to a slip.
pub fn Desk.act(edit self, action: Action) -> Text {
  ring = @app.cursor.ring
  runs = @app.trial.rings[ring].runs
  row = @app.cursor.row
  var answer = ""
  if action.marks_at is some(given)
      and row.level is :dog
      and not runs[row.place].is_withdrawn
      and not @notebook.is_finished(runs, row.place) {
    time = if action is :mark { given } else { @notebook.typed(runs, row.place, given) }
    if not @notebook.set_aside(runs, row.place, time).is_empty() { answer = "y" }
    @notebook.mark(ring, runs[row.place].dog, time)
  }

  if action.waits_until is some(time) { @notebook.wait(ring, runs, time) }
  if action is :take_back_all { @notebook.forget_all(ring, runs) }
  if action is :take_back_last { @notebook.forget_last(ring, runs) }
  screen = @press(action.keys + answer)
  match @app.dialog {
    some(:handler(_)) => @fill_in("h1")
    some(:late_entry(_)) => {
      @late_number += 1
      @fill_in("\t{@late_number}\th2\tDog{@late_number}")
    }
    else => screen
  }
}

// She gives up on a form that's refused.
fn Desk.fill_in(edit self, keys: Str) -> Text {
  screen = @press(keys + "\r")
  if @app.dialog is none { screen } else { @press(escape) }
}
