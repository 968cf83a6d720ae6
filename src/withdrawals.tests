// What pressing x does, and what the screen and the other keys make of a withdrawn run.
import ./desks { Desk, down, home, right, up }
import ./samples { orders }

test "a withdrawn run reads out, and counts for nothing in a heading or its handler's day" {
  var desk = Desk.new(["A/S: (Anna) Anna, A/L: (Bo), B/S: (Cia)", "C/S: (Dan)"])
  screen = desk.press("")
  for text in [
    "Ring 1 · ends 08:08",
    "Ring 2 · empty",
    " out     1 Dog1",
    " 08:08   2 Dog2",
    "Small · 1 dog ",
    "Large · 0 dogs",
    "\nAnna: Dog2 08:08 Ring 1\n",
  ] {
    expect screen.contains(text)
  }

  expect screen.count("walk") == 1 and screen.contains("A · walk 08:00")
}

test "a withdrawn run can be moved but not marked, and a mark doesn't count it as finished" {
  var desk = Desk.new(["A/S: Anna Bo (Cia) Dan"])
  expect desk.selected(down + down + "-") == "out 3 Dog3 Cia"
  expect orders(desk.app.trial) == ["A/S: Anna (Cia) Bo Dan"]
  expect desk.press("m").contains("That run is withdrawn") and desk.app.dialog is none
  expect desk.press(down + "m").contains("This finishes 1 more run.")
  expect desk.selected("\r" + up) == "out 3 Dog3 Cia"
}

test "for Home and w, a withdrawn run isn't a run to come" {
  var desk = Desk.new(["A/S: (Anna) Bo (Cia) Dan (Eva)", "B/S: (Fia) (Gun)"])
  expect desk.selected(up + home) == "08:08 2 Dog2 Bo"
  expect desk.selected("m0900\rw0930\r" + home) == "09:30 4 Dog4 Dan"
  expect not desk.press("m0931\rw").contains("HHMM")
  expect desk.selected("\r" + home) == "done 4 Dog4 Dan"
  expect desk.press("w").contains("This ring has no runs left.")
  expect desk.selected(right + down + home) == "out 6 Dog6 Fia"
}

test "x withdraws a run or puts it back, and u undoes each in turn with the moves" {
  var desk = Desk.new(["A/S: Anna Bo Cia"])
  expect desk.press(up + "x").contains("Go to a dog first.")
  expect desk.selected(down + "x+") == "out 1 Dog1 Anna"
  expect desk.selected("x") == "08:08 1 Dog1 Anna"
  for order in ["A/S: Bo (Anna) Cia", "A/S: (Anna) Bo Cia", "A/S: Anna Bo Cia"] {
    expect desk.press("u").contains("Undone.") and orders(desk.app.trial) == [order]
  }

  expect desk.press("?").contains("x          Withdraw the run, or put it back")
}

test "a withdrawal may make a clash, and it says so" {
  var desk = Desk.new(["A/S: Anna B C D E F G Anna"])
  expect desk.press(down + "x").contains("That made 1 new clash.")
  expect desk.press("x").contains("No clashes")
}

test "neither x nor u changes a run whose turn has come" {
  var desk = Desk.new(["A/S: Anna Bo Cia"])
  _ = desk.press(down + "x" + down + "m0900\r")
  for keys in ["u", "x", up + "x", up + "x"] {
    expect desk.press(keys).contains("That run, or a later one in its ring, has started.")
  }

  expect orders(desk.app.trial) == ["A/S: Anna (Bo) Cia"]
}
