// The boxes that open over the board. Each takes every key until it's closed.
import extra/term_ui as ui
import extra/tui { Style }
import ./app { App, FixChoice }
import ./fixes { Candidate }
import ./trials { Trial }
import ./wording

const width = ui.Length.at_most(78)

pub fn show(edit app: App) {
  match app.dialog else return {
    :fixes(choice) => choose_fix(edit app, choice)
  }
}

// Every dialog ends with this.
fn footer(edit app: App) {
  if ui.is_pressed(:escape, help: "close") { app.dialog = none }
  ui.label(" ")
  ui.key_help()
}

fn choose_fix(edit app: App, choice: FixChoice) {
  ui.dialog("fixes", "Proposed fixes", width: width, () => {
    ui.text(wording.both_runs(app.trial, choice.clash), style: Style { color: :red })
    ui.label(" ")
    for index, fix in choice.fixes {
      ui.text("{index + 1}  {describe(app.trial, fix.candidate)}", style: Style {
        bold: index == 0,
      })

      left = fix.clashes_left.with_noun("clash", "clashes")
      ui.label("   {wording.gap(fix.new_gap)} · leaves {left}", style: Style { dim: true })
      if ui.is_pressed(:char(Char(u8('1' + index)))) { app.accept(fix) }
    }

    if ui.is_pressed(:enter, help: "take the first, or press a number") {
      app.accept(choice.fixes[0])
    }

    footer(edit app)
  })
}

fn describe(trial: Trial, candidate: Candidate) -> Text {
  from = candidate.from
  ring = trial.rings[from.ring]
  if candidate.move is :exchange(..) {
    other = ring.runs[candidate.to]
    return "{ring.title()}: swap {from.entry.dog} with {other.number} {other.dog} ({other.handler})"
  }

  count = (candidate.to - from.place).abs()
  way = if candidate.to < from.place { "earlier" } else { "later" }
  what = match candidate.level {
    :dog => from.entry.dog
    :height => "{from.entry.height.title} in {from.entry.class}"
    :class => "all of {from.entry.class}"
  }

  "{ring.title()}: run {what} {count.with_noun("place", "places")} {way}"
}
