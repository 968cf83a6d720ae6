// What the screen and the keys make of a withdrawn run.
import ./desks { Desk, down, home, right, up }
import ./samples { orders }

test "a withdrawn run reads out, and counts for nothing in a heading or its handler's day" {
  var desk = Desk.new(["A/S: (Anna) Anna, A/L: (Bo), B/S: (Cia)", "C/S: (Dan)"])
  screen = desk.press("")
  for text in [
    "Ring 1 · ends 08:08",
    "Ring 2 · empty",
    " out     1 Dog1",
    " 08:08   2 Dog2",
    "Small · 1 dog ",
    "Large · 0 dogs",
    "\nAnna: Dog2 08:08 Ring 1\n",
  ] {
    expect screen.contains(text)
  }

  expect screen.count("walk") == 1 and screen.contains("A · walk 08:00")
}

test "a withdrawn run can be moved but not marked, and a mark doesn't count it as finished" {
  var desk = Desk.new(["A/S: Anna Bo (Cia) Dan"])
  expect desk.selected(down + down + "-") == "out 3 Dog3 Cia"
  expect orders(desk.app.trial) == ["A/S: Anna (Cia) Bo Dan"]
  expect desk.press("m").contains("That run is withdrawn") and desk.app.dialog is none
  expect desk.press(down + "m").contains("This finishes 1 more run.")
  expect desk.selected("\r" + up) == "out 3 Dog3 Cia"
}

test "for Home and w, a withdrawn run isn't a run to come" {
  var desk = Desk.new(["A/S: (Anna) Bo (Cia) Dan (Eva)", "B/S: (Fia) (Gun)"])
  expect desk.selected(up + home) == "08:08 2 Dog2 Bo"
  expect desk.selected("m0900\rw0930\r" + home) == "09:30 4 Dog4 Dan"
  expect not desk.press("m0931\rw").contains("HHMM")
  expect desk.selected("\r" + home) == "done 4 Dog4 Dan"
  expect desk.press("w").contains("This ring has no runs left.")
  expect desk.selected(right + down + home) == "out 6 Dog6 Fia"
}
