import ./desks { Action, Desk }
import ./entries { Entry }
import ./rings { Mark }
import ./samples { Draw, at, drawn_trial, trial_of }

test "each class has a sheet, with its walk, its times and its short gaps" {
  var trial = trial_of(["A/S: Bo Anna, A/L: Cia, B/L: Dan", "C/S: Anna"])
  trial.mark_current(0, Mark { place: 1, time: at(8, 10) })
  html = page(trial, at(8, 11)).text()
  expect html.count("<section>") == 3 and html.count("<table>") == 4
  for text in [
    "<h1>Ring 1 · A</h1>\n<p>The times are estimates, made at 08:11.",
    "<h1>Ring 1 · B</h1>\n<p>Course walk at 08:23.",
    "<td>done</td><td>1</td>",
    "<td>08:10</td><td>2</td><td>Dog2</td><td>Anna</td><td><div>Dog5 08:08 Ring 2, gap 1:10<",
    "<td>08:08</td><td>5</td><td>Dog5</td><td>Anna</td><td><div>Dog2 08:10 Ring 1, gap 1:10<",
  ] {
    expect html.contains(text)
  }
}

test "a withdrawn run reads out, and a class with nobody left has no walk" {
  var trial = trial_of(["A/S: (Bo) Anna, B/S: (Cia), C/S: (Anna) Dan"])
  trial.mark_current(0, Mark { place: 1, time: at(8, 10) })
  html = page(trial, at(8, 11)).text()
  expect html.count("<td>out</td>") == 3 and not html.contains("<div>")
  expect html.contains("<h1>Ring 1 · B</h1>\n<p>The times are estimates")
  expect html.contains("<h1>Ring 1 · C</h1>\n<p>Course walk at 08:20.")
}

test "a name isn't taken for markup" {
  var trial = Trial.new()
  trial.enter("1", Entry { class: "A", height: :small, number: "1", handler: "B&B", dog: "<b>" })
  expect page(trial, 0).text().contains("<td>&lt;b&gt;</td><td>B&amp;B</td>")
}

test "every entry is listed once, in order, and every clash at both its runs" (
  draws: List<Draw>,
  marked: u8,
) {
  trial = drawn_trial(draws, marked)
  html = page(trial, 0).text()
  listed = html.split_text("<td>Dog").list()[1..].map(rest => "Dog{rest.cut('<').0}")
  expect listed == trial.rings.flat_map(ring => ring.runs.map(run => run.dog))
  expect html.count("<div>") == 2 * clashes.find(trial).size
}

// Returns the text between each `open` and the `close` that follows it.
fn between(html: Str, open: Str, close: Str) -> List<Text> {
  html.split_text(open).list()[1..].map(rest => "{rest.cut_text(close).0}")
}

// Returns a line for each run, with the headings that it's under and its notes sorted.
fn printed_rows(html: Str) -> List<Text> {
  var rows = List<Text>()
  for section in between(html, "<section>", "</section>") {
    title = between(section, "<h1>", "</h1>")[0]
    for height in between(section, "<h2>", "</table>") {
      for row in between(height, "<tr class='", "</tr>") {
        cells = between(row, "<td>", "</td>")[..4].join(" ")
        notes = between(row, "<div>", "</div>").sorted()
        rows.push("{title}, {height.cut('<').0}, {row.cut('\'').0}: {cells} {notes}")
      }
    }
  }

  rows
}

test "whatever was pressed, each run is under its own headings, with its time and its short gaps" (
  seed: u64,
  actions: [Action; 20],
) {
  var desk = Desk.seeded(seed)
  for action in actions { _ = desk.act(action) }
  trial = desk.app.trial
  squeezes = desk.notebook.squeezes(trial)
  runs = desk.notebook.runs(trial)
  expected = trial.rings.flat_map(ring => ring.runs.map(entry => {
    headings = "Ring {ring.name} · {entry.class}, {entry.height.title}"
    run = runs.first_where(each => each.entry == entry)
      else return "{headings}, out: out {entry.number} {entry.dog} {entry.handler} []"
    is_marked = desk.notebook.marked.has(entry.dog)
    state = if run.is_finished { "done" } else if is_marked { "current" } else { "waiting" }
    cells = "{run.time_text()} {entry.number} {entry.dog} {entry.handler}"
    notes = squeezes.filter(each => each.first == run or each.second == run).map(each => {
      other = if each.first == run { each.second } else { each.first }
      "{other.describe(trial)}, {each.gap_text()}"
    })

    "{headings}, {state}: {cells} {notes.sorted()}"
  }))

  expect printed_rows(page(trial, 0).text()) == expected
}
