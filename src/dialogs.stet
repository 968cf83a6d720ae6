// The boxes that open over the board. Each takes every key until it's closed.
import extra/term_ui as ui
import extra/tui { Style }
import ./app { App }
import ./clashes
import ./club_settings
import ./forms { EntryForm, FixChoice, HandlerForm, RunsQuestion, SlipQuestion, TimeForm }
import ./rings { Mark, Ring }
import ./search { Step }
import ./times
import ./timetable
import ./trials { Trial }
import ./wording

const width = ui.Length.at_most(78)

pub fn show(edit app: App) {
  claim timetable.has_no_new_slip(old app.trial, app.trial)
    or ui.is_pressed(:char('y'), _, _) returned true

  match app.dialog else return {
    :fixes(choice) => choose_fix(edit app, choice)
    :mark(form) => confirm_mark(edit app, form)
    :slips(question) => confirm_slips(edit app, question)
    :wait(form) => confirm_wait(edit app, form)
    :finish => confirm_finish(edit app)
    :take_back => choose_marks_to_take_back(edit app)
    :handler(form) => type_handler(edit app, form)
    :late_entry(form) => type_entry(edit app, form)
    :which_runs(question) => choose_runs(edit app, question)
    :settings(selected) => adjust_settings(edit app, selected)
    :help => list_keys(edit app)
  }
}

// Every dialog ends with this.
fn footer(edit app: App) {
  if ui.is_pressed(:escape, help: "close") { app.dialog = none }
  ui.label(" ")
  ui.key_help()
}

fn choose_fix(edit app: App, choice: FixChoice) {
  claim app.trial.marks() == (old app.trial).marks()

  ui.dialog("fixes", "Proposed fixes", width: width, () => {
    ui.text(wording.both_runs(app.trial, choice.clash), style: Style { color: :red })
    ui.label(" ")
    for index, fix in choice.fixes {
      invariant app.trial.marks() == (old app.trial).marks()

      for number, step in fix.steps {
        lead = if number == 0 { "{index + 1}  " } else { "   and " }
        ui.text("{lead}{describe(app.trial, step)}", style: Style { bold: index == 0 })
      }

      left = fix.clashes_left.with_noun("clash", "clashes")
      ui.label("   {wording.gap(fix.new_gap)} · leaves {left}", style: Style { dim: true })
      if ui.is_pressed(:char(Char(u8('1' + index)))) { app.accept(fix) }
    }

    if ui.is_pressed(:enter, help: "take the first, or press a number") {
      app.accept(choice.fixes[0])
    }

    footer(edit app)
  })
}

fn describe(trial: Trial, step: Step) -> Text {
  from = step.from
  ring = trial.rings[from.ring]
  if step.move is :exchange(..) {
    other = ring.runs[step.to]
    return "{ring.title()}: swap {from.entry.dog} with {wording.dog_and_handler(other)}"
  }

  count = (step.to - from.place).abs()
  way = if step.to < from.place { "earlier" } else { "later" }
  what = match step.level {
    :dog => from.entry.dog
    :height => "{from.entry.height.title} in {from.entry.class}"
    :class => "all of {from.entry.class}"
  }

  "{ring.title()}: run {what} {count.with_noun("place", "places")} {way}"
}

fn prompt_for_time(event: Str, form: TimeForm) {
  ui.label(match form.time() {
    some(time) => "{event} at {times.clock_text(time)}. For another time, type HHMM."
    none => "{event} at {form.digits}_ (not a time yet)"
  })
}

// Returns true if a key changed the form.
fn read_digits(edit form: TimeForm) -> Bool {
  had = form.digits.size
  for digit in "0123456789".chars {
    if ui.is_pressed(:char(digit)) and form.digits.size < 4 { form.digits.push_char(digit) }
  }

  if ui.is_pressed(:backspace) { _ = form.digits.pop() }
  form.digits.size != had
}

fn confirm_mark(edit app: App, take form: TimeForm) {
  ring = app.trial.rings[app.cursor.ring]
  place = app.cursor.row.place
  entry = ring.runs[place]
  finishing = ring.running_count(ring.finished_count(), place)
  ui.dialog("mark", "Current dog in {ring.title()}", () => {
    ui.text(wording.dog_and_handler(entry), style: Style { bold: true })
    ui.text("This finishes {finishing.with_noun("more run", "more runs")}.")
    prompt_for_time("Went in", form)
    if read_digits(edit form) { app.dialog = :mark(form) }
    if ui.is_pressed(:enter, help: "mark") and form.time() is some(time) {
      app.mark(if form.digits.is_empty() { time } else { ring.typed_time(place, time) })
    }

    footer(edit app)
  })
}

// Enter is no answer, since it's easily pressed twice.
fn confirm_slips(edit app: App, question: SlipQuestion) {
  ring = app.trial.rings[app.cursor.ring]
  count = question.set_aside.size
  title = "Mark {ring.runs[app.cursor.row.place].dog} at {times.clock_text(question.time)}?"
  ui.dialog("slips", title, () => {
    ui.text(
      "That sets aside {count.with_noun("time", "times")} that you marked, which can hide a short gap."
    )
    ui.text("The last is {mark_text(ring, question.set_aside[count - 1])}.")
    if ui.is_pressed(:char('y'), help: "mark it anyway") { app.mark_without_asking(question.time) }
    footer(edit app)
  })
}

fn confirm_wait(edit app: App, take form: TimeForm) {
  ring = app.trial.rings[app.cursor.ring]
  ui.dialog("wait", "Standstill in {ring.title()}", () => {
    say_who_finishes(ring)
    prompt_for_time("Goes on", form)
    if read_digits(edit form) { app.dialog = :wait(form) }
    if ui.is_pressed(:enter, help: "wait") and form.time() is some(time) { app.wait(time) }
    footer(edit app)
  })
}

fn confirm_finish(edit app: App) {
  ring = app.trial.rings[app.cursor.ring]
  ui.dialog("finish", "Last dog in {ring.title()}", () => {
    say_who_finishes(ring)
    if ui.is_pressed(:enter, help: "finish") { app.wait(none) }
    footer(edit app)
  })
}

fn say_who_finishes(ring: Ring) {
  if ring.wait is not none { return }
  entry = ring.runs[ring.finished_count()]
  ui.text("This finishes {wording.dog_and_handler(entry)}.")
}

fn choose_marks_to_take_back(edit app: App) {
  ring = app.trial.rings[app.cursor.ring]
  last = ring.marks.size - 1
  ui.dialog("take back", "Take back the mark in {ring.title()}?", width: width, () => {
    ui.text(
      "1 takes back only the last mark, {mark_text(ring, ring.marks[last])}, and ends any wait."
    )
    ui.text(match ring.marks.get(last - 1) {
      some(earlier) => "The mark before it, {mark_text(ring, earlier)}, is then current again."
      none => "The ring then hasn't started."
    })

    ui.label(" ")
    ui.text("y takes back all of the ring's marks, and forgets every time marked in it.")
    ui.text("None of its runs will count as finished until you mark a dog again.")
    if ui.is_pressed(:char('1'), help: "the last mark") { app.take_back_last_mark() }
    if ui.is_pressed(:char('y'), help: "all of them") { app.take_back_all_marks() }
    footer(edit app)
  })
}

fn mark_text(ring: Ring, mark: Mark) -> Text {
  "{ring.runs[mark.place].dog}'s {times.clock_text(mark.time)}"
}

// Returns true when Enter is pressed in the field.
fn field(title: Str, edit value: Text) -> Bool {
  var is_entered = false
  ui.row(() => {
    ui.label(title, width: :fixed(9))
    is_entered = ui.text_input(title, edit value)
  })

  is_entered
}

fn say_problem(problem: Str) {
  if not problem.is_empty() { ui.text(problem, style: Style { color: :red }) }
}

fn type_handler(edit app: App, take form: HandlerForm) {
  claim app.trial.marks() == (old app.trial).marks()

  entry = app.trial.rings[app.cursor.ring].runs[app.cursor.row.place]
  ui.dialog("handler", "Another handler", () => {
    ui.text(wording.dog_and_handler(entry), style: Style { bold: true })
    is_entered = field("Handler", edit form.name)
    ui.label("Type the name, and press Enter.", style: Style { dim: true })
    say_problem(form.problem)
    if is_entered { app.change_handler(form.name) } else { app.dialog = :handler(form) }
    footer(edit app)
  })
}

fn type_entry(edit app: App, take form: EntryForm) {
  claim app.trial.marks() == (old app.trial).marks()

  ring = app.trial.rings[app.cursor.ring]
  ui.dialog(
    "entry",
    "Late entry in {ring.runs[app.cursor.row.place].class}, {ring.title()}",
    () => {
      entered = [
        field("Height", edit form.typed.height),
        field("Number", edit form.typed.number),
        field("Handler", edit form.typed.handler),
        field("Dog", edit form.typed.dog),
      ]

      ui.label("Tab goes to the next field, and Enter adds it.", style: Style { dim: true })
      say_problem(form.problem)
      if entered.has(true) {
        app.add_late_entry(form.typed)
      } else {
        app.dialog = :late_entry(form)
      }

      footer(edit app)
    },
  )
}

fn choose_runs(edit app: App, question: RunsQuestion) {
  claim app.trial.marks() == (old app.trial).marks()

  entry = app.trial.rings[app.cursor.ring].runs[app.cursor.row.place]
  others = (question.all.size - 1).with_noun("other run", "other runs")
  title = match question.change {
    :withdrawal => "Withdraw {entry.dog} from {entry.class}?"
    :handover(_) => "Give {entry.dog} in {entry.class} to {question.all[0].details.handler}?"
  }

  ui.dialog("runs", title, () => {
    ui.text("{entry.dog} has {others} to come with {entry.handler}.")
    if ui.is_pressed(:char('1'), help: "this run") { app.change_runs(question, 1) }
    if ui.is_pressed(:char('a'), help: "all of them") {
      app.change_runs(question, question.all.size)
    }

    footer(edit app)
  })
}

fn adjust_settings(edit app: App, selected: Size) {
  settings = club_settings.all(app.trial)
  ui.dialog("settings", "Setup", () => {
    chosen = ui.list("settings", settings.size, selected, height: :at_most(12), index => {
      ui.row(() => {
        ui.label(settings[index].title(app.trial), width: :fill)
        ui.label(settings[index].value(app.trial))
      })
    })

    if chosen != selected { app.dialog = :settings(chosen) }

    ui.label(" ")
    ui.label("With these settings: {clashes.find(app.trial).size.with_noun("clash", "clashes")}")
    if ui.is_pressed(:char('-'), help: "less") { settings[chosen].adjust(edit app.trial, -1) }
    if ui.is_pressed(:char('+'), help: "more") { settings[chosen].adjust(edit app.trial, 1) }
    footer(edit app)
  })
}

const keys: [(Str, Str)] = [
  ("↑ ↓", "Go to a dog, or to the heading of a height or a class"),
  ("PgUp PgDn", "Go to the previous or next height"),
  ("← →", "Go to another ring, at the same time of day"),
  ("Home", "Go to the dog that's in the ring, or else the next to run"),
  ("- +", "Run the dog, the height or the class earlier or later"),
  ("< >", "Send the class to the end of another ring"),
  ("x", "Withdraw the run, or put it back"),
  ("h", "Give the run another handler"),
  ("a", "Add a late entry to the class"),
  ("u", "Undo the last move, fix or change to the entries"),
  ("n p", "Go to the next or previous clash"),
  ("f", "Propose fixes for the selected clash"),
  ("F", "Take every clash's first fix, if it moves only dogs"),
  ("m", "Mark the dog as the current one, which updates the times"),
  ("w", "Finish the current dog, and make the ring wait until a time"),
  ("M", "Take back this ring's last mark, or all of its marks"),
  ("g", "Save fresh gate lists"),
  ("s", "Set the minimum gap, the timings and when the rings open"),
  ("q", "Quit. Every change is saved as it's made"),
]

fn list_keys(edit app: App) {
  ui.dialog("help", "Keys", width: width, () => {
    for (key, meaning) in keys { ui.label("{key.pad_end(10)} {meaning}") }
    footer(edit app)
  })
}
