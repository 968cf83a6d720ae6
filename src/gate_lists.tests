import ./entries { Entry }
import ./rings { Mark }
import ./samples { Draw, at, drawn_trial, trial_of }

test "each class has a sheet, with its walk, its times and its short gaps" {
  var trial = trial_of(["A/S: Bo Anna, A/L: Cia, B/L: Dan", "C/S: Anna"])
  trial.mark_current(0, Mark { place: 1, time: at(8, 10) })
  html = page(trial, at(8, 11)).text()
  expect html.count("<section>") == 3 and html.count("<table>") == 4
  for text in [
    "<h1>Ring 1 · A</h1>\n<p>The times are estimates, made at 08:11.",
    "<h1>Ring 1 · B</h1>\n<p>Course walk at 08:23.",
    "<td>done</td><td>1</td>",
    "<td>08:10</td><td>2</td><td>Dog2</td><td>Anna</td><td><div>Dog5 08:08 Ring 2, gap 1:10<",
    "<td>08:08</td><td>5</td><td>Dog5</td><td>Anna</td><td><div>Dog2 08:10 Ring 1, gap 1:10<",
  ] {
    expect html.contains(text)
  }
}

test "a name isn't taken for markup" {
  var trial = Trial.new()
  trial.enter("1", Entry { class: "A", height: :small, number: "1", handler: "B&B", dog: "<b>" })
  expect page(trial, 0).text().contains("<td>&lt;b&gt;</td><td>B&amp;B</td>")
}

test "every entry is listed once, in order, and every clash at both its runs" (
  draws: List<Draw>,
  marked: u8,
) {
  trial = drawn_trial(draws, marked)
  html = page(trial, 0).text()
  listed = html.split_text("<td>Dog").list()[1..].map(rest => "Dog{rest.cut('<').0}")
  expect listed == trial.rings.flat_map(ring => ring.runs.map(run => run.dog))
  expect html.count("<div>") == 2 * clashes.find(trial).size
}
