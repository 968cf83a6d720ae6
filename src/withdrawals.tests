// What pressing x does, and what the screen and the other keys make of a withdrawn run.
import ./desks { Desk, down, escape, home, right, shows_only, up }
import ./samples { nine_runs, orders }

test "a withdrawn run reads out, and counts for nothing in a heading or its handler's day" {
  var desk = Desk.new(["A/S: (Anna) Anna, A/L: (Bo), B/S: (Cia)", "C/S: (Dan)"])
  screen = desk.press("")
  for text in [
    "Ring 1 · ends 08:08",
    "Ring 2 · empty",
    " out     1 Dog1",
    " 08:08   2 Dog2",
    "Small · 1 dog ",
    "Large · 0 dogs",
    "\nAnna: Dog2 08:08 Ring 1\n",
  ] {
    expect screen.contains(text)
  }

  expect screen.count("walk") == 1 and screen.contains("A · walk 08:00")
}

test "a withdrawn run can be moved but not marked, and a mark doesn't count it as finished" {
  var desk = Desk.new(["A/S: Anna Bo (Cia) Dan"])
  expect desk.selected(down + down + "-") == "out 3 Dog3 Cia"
  expect orders(desk.app.trial) == ["A/S: Anna (Cia) Bo Dan"]
  expect desk.press("m").contains("That run is withdrawn") and desk.app.dialog is none
  expect desk.press(down + "m").contains("This finishes 1 more run.")
  expect desk.selected("\r" + up) == "out 3 Dog3 Cia"
}

test "for Home and w, a withdrawn run isn't a run to come" {
  var desk = Desk.new(["A/S: (Anna) Bo (Cia) Dan (Eva)", "B/S: (Fia) (Gun)"])
  expect desk.selected(up + home) == "08:08 2 Dog2 Bo"
  expect desk.selected("m0900\rw0930\r" + home) == "09:30 4 Dog4 Dan"
  expect not desk.press("m0931\rw").contains("HHMM")
  expect desk.selected("\r" + home) == "done 4 Dog4 Dan"
  expect desk.press("w").contains("This ring has no runs left.")
  expect desk.selected(right + down + home) == "out 6 Dog6 Fia"
}

test "x withdraws a run or puts it back, and u undoes each in turn with the moves" {
  var desk = Desk.new(["A/S: Anna Bo Cia"])
  expect desk.press(up + "x").contains("Go to a dog first.")
  expect desk.selected(down + "x+") == "out 1 Dog1 Anna"
  expect desk.selected("x") == "08:08 1 Dog1 Anna"
  for order in ["A/S: Bo (Anna) Cia", "A/S: (Anna) Bo Cia", "A/S: Anna Bo Cia"] {
    expect desk.press("u").contains("Undone.") and orders(desk.app.trial) == [order]
  }
}

test "a withdrawal may make a clash, and it says so" {
  var desk = Desk.new(["A/S: Anna B C D E F G Anna"])
  expect desk.press(down + "x").contains("That made 1 new clash.")
  expect desk.press("x").contains("No clashes")
}

test "neither x nor u changes a run whose turn has come" {
  var desk = Desk.new(["A/S: Anna Bo Cia"])
  _ = desk.press(down + "x" + down + "m0900\r")
  for keys in ["u", "x", up + "x", up + "x"] {
    expect desk.press(keys).contains("That run, or a later one in its ring, has started.")
  }

  expect orders(desk.app.trial) == ["A/S: Anna (Bo) Cia"]
}

test "x asks about a dog's other runs, and one u brings back all that it withdrew" {
  var desk = Desk.from_list(nine_runs)
  expect desk.press_on("Kex", "x").contains("Kex has 1 other run to come with Bo.")
  screen = desk.press("1")
  expect screen.contains("1 new clash.") and shows_only(screen, "gap 2:50   Åsa Ek:")
  expect desk.app.trial.rings[0].runs[..3].map(run => run.dog) == ["Pixel", "Kex", "Ior"]
  expect desk.row_of("Kex") == "out 2 Kex Bo" and desk.row_of("Ior") == "08:10 3 Ior Cia"
  expect desk.row_of("Nova") == "08:30 5 Nova Dan" and desk.row_of("Kex in H2") == "08:27 2 Kex Bo"

  expect desk.press_on("Kex", "x").contains("No clashes") and desk.app.dialog is none
  expect desk.row_of("Kex") == "08:10 2 Kex Bo"

  expect desk.press("xa").count("out     2 Kex") == 2 and desk.row_of("Zack") == "08:27 8 Zack Fia"
  expect not desk.press("u").contains("out ") and desk.row_of("Zack") == "08:28 8 Zack Fia"
}

test "x puts back one run at a time, and x and h say how many runs they changed" {
  var desk = Desk.with_gap_of_a_minute(nine_runs)
  expect desk.press_on("Kex", "xa").contains("Kex is withdrawn from 2 runs.")
  expect desk.press("x").contains("Kex is back.")
  expect desk.row_of("Kex in H2") == "out 2 Kex Bo" and desk.row_of("Kex") == "08:10 2 Kex Bo"

  screen = desk.press("uuhBo Ek\ra")
  expect screen.contains("Bo Ek has Kex for 2 runs.")
  expect screen.contains("Bo Ek is new to the trial.")
}

test "only 1 and a answer the question, and Escape changes nothing" {
  var desk = Desk.from_list(nine_runs)
  before = copy desk.app.trial
  question = desk.press_on("Kex", "x")
  expect desk.press("\rx2yu") == question
  expect desk.press(escape + "u").contains("There's no move to undo.") and desk.app.trial == before
}

test "a class with nobody left has no walk, and a fix still ends the clash that this makes" {
  var desk = Desk.from_list(nine_runs)
  _ = desk.press_on("Loke", "x")
  screen = desk.press_on("Saga", "x")
  expect not screen.contains("H1 · walk") and screen.contains("H2 · walk 08:00")
  expect screen.contains("08:08   2 Kex") and shows_only(screen, "gap 2:00   Bo:")
  expect desk.press("f").contains("1  Ring 1: run Medium in A1 2 places later")
  expect desk.press("\r").contains("No clashes")
  expect orders(desk.app.trial)[0] == "A1/S: Anna, A1/L: Cia Åsa Ek, A1/M: Bo, A2/L: Dan"
}

test "a withdrawn run stays out once its turn has passed, until the mark is taken back" {
  var desk = Desk.from_list(nine_runs)
  expect desk.press_on("Kex", "x1m").contains("That run is withdrawn")
  _ = desk.mark("Pixel 0900, Ior 0903")
  expect desk.row_of("Pixel") == "done 1 Pixel Anna" and desk.row_of("Kex") == "out 2 Kex Bo"

  before = copy desk.app.trial
  expect desk.press("u").contains("Can't undo.")
  for dog in ["Pixel", "Kex", "Ior"] { expect desk.press_on(dog, "x").contains("has started.") }
  expect desk.app.trial == before

  expect desk.press_on("Kex in H2", "x").count("out     2 Kex") == 2
  _ = desk.press_on("Kex", "Myx")
  expect desk.row_of("Kex") == "08:10 2 Kex Bo"
}

test "a wait passes to the next run that isn't withdrawn" {
  var desk = Desk.from_list(nine_runs)
  _ = desk.mark("Pixel 0900")
  _ = desk.press("w0930\r")
  expect desk.press_on("Kex", "x1").contains("Ring 1 · waits until 09:30")
  expect desk.selected(home) == "09:30 3 Ior Cia"

  _ = desk.press_on("Nova", "x")
  _ = desk.mark("Tuva 0931")
  expect not desk.press("w").contains("HHMM")
  expect desk.selected("\r") == "done 4 Tuva Åsa Ek"
}

test "the question leaves out a run that has started, and another handler's dog of that name" {
  var desk = Desk.from_list(nine_runs + "\n2,H2,M,9,Gun,Kex\n2,H3,M,2,Bo,Kex\n2,H4,M,2,Bo,Kex")
  _ = desk.mark("Ior 0900")
  expect desk.press_on("Kex in H2", "x").contains("2 other runs")
  _ = desk.press("a")
  expect orders(desk.app.trial) == [
    "A1/S: Anna, A1/M: Bo, A1/L: Cia Åsa Ek, A2/L: Dan",
    "H1/L: Åsa Ek Eva, H2/M: (Bo) Fia Gun, H3/M: (Bo), H4/M: (Bo)",
  ]
}
