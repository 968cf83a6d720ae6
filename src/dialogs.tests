import ./desks { Action, Desk }

// Returns the words in the dialog of fixes, with single spaces between them.
fn dialog_words(screen: Str) -> Text {
  lines = screen.lines()
  top = lines.find_where(line => line.contains("Proposed fixes")) else return ""
  border = lines[top].cut_text("Proposed fixes").0.char_list().find_last_where(char => char == '╭')
    else panic("a dialog has a border")

  var inside = ""
  for line in lines[top + 1..] {
    for char in line.char_list()[border + 1..] {
      if char is '│' { break }
      if char is '─' { return inside.words().list().join(" ") }
      inside.push_char(char)
    }
  }

  panic("the dialog fits on the screen")
}

// Describes a step by where its dog really went.
fn what_happened(before: Trial, after: Trial, step: Step) -> Text {
  entry = step.from.entry
  ring = before.rings[step.from.ring]
  from = ring.runs.find(entry) else panic("the dog was in that ring")
  to = after.rings[step.from.ring].runs.find(entry) else panic("a fix keeps a dog in its ring")
  other = ring.runs[to]
  if step.level is :dog
      and (to - from).abs() > 1
      and after.rings[step.from.ring].runs[from] == other {
    return "Ring {ring.name}: swap {entry.dog} with {other.number} {other.dog} ({other.handler})"
  }

  what = match step.level {
    :dog => entry.dog
    :height => "{entry.height.title} in {entry.class}"
    :class => "all of {entry.class}"
  }

  way = if to > from { "later" } else { "earlier" }
  "Ring {ring.name}: run {what} {(to - from).abs().with_noun("place", "places")} {way}"
}

test "a fix says how many clashes it leaves" {
  var desk = Desk.new(["A/S: Anna Anna B C D E F G, B/S: Hans Hans Hans"])
  expect desk.press("f").contains("gap 5:00 · leaves 3 clashes")
  expect desk.press("\r").contains(" of 3 · minimum")
}

test "each fix's number does what the dialog says, and leaves that gap and that many clashes" (
  seed: u64,
  actions: [Action; 6],
) {
  var desk = Desk.seeded(seed)
  for action in actions { _ = desk.act(action) }
  screen = dialog_words(desk.press("f"))
  some(:fixes(choice)) = desk.app.dialog else return

  for index, fix in choice.fixes {
    var taken = Desk { app: desk.app, session: ui.Session.new((80, 24)) }
    _ = taken.press("{index + 1}")
    after = taken.app.trial
    steps = fix.steps.map(step => what_happened(desk.app.trial, after, step)).join(" and ")

    [a, b] = desk.notebook.runs(after).filter(run => choice.clash.involves(run.entry)) else {
      panic("a clash has two runs")
    }

    gap = times.length_text((a.start - b.start).abs() - after.timing.run)
    left = desk.notebook.squeezes(after).size.with_noun("clash", "clashes")
    expect screen.contains(" {index + 1} {steps} gap {gap} · leaves {left} ")
  }
}
