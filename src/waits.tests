// What pressing w does.
import ./desks { Action, Desk, annas_clash, escape, home, shows_only, up }
import ./samples { annas_two_dogs, at, nine_runs }
import ./times
import ./timetable

test "a wait finishes the current dog and keeps its short gap, and M forgets the wait" {
  var desk = Desk.from_list(annas_two_dogs)
  _ = desk.mark("Pixel 0900, Nova 0903")
  screen = desk.press_on("Pixel", "w0930\r")
  expect screen.contains(" done    1 Pixel") and screen.contains(" 09:30   2 Kex")
  expect screen.contains("Ring 1 · waits until 09:30") and shows_only(screen, annas_clash)

  cleared = desk.press("My")
  expect cleared.contains("08:08   1 Pixel") and cleared.contains("08:10   2 Kex")
  expect not cleared.contains("waits")
}

test "the time stays with the ring through a move and an undo, until another wait or a mark" {
  var desk = Desk.from_list(annas_two_dogs.replace("Anna,Loke", "Bo,Loke"))
  _ = desk.mark("Pixel 0900, Nova 0933")
  expect shows_only(desk.press_on("Pixel", "w0930\r"), "gap 3:50   Bo:")

  desk.go_to_dog("Kex")
  expect shows_only(desk.press("+"), "gap 3:00   Bo:")
  expect desk.start_of("Ior") == at(9, 30) and desk.start_of("Kex") == at(9, 30, 50)

  undone = desk.press("u")
  expect shows_only(undone, "gap 3:50   Bo:") and undone.contains("waits until 09:30")

  early = desk.press_on("Pixel", "w0901\r")
  expect early.contains("09:02   2 Kex") and early.contains("No clashes")

  _ = desk.press_on("Pixel", "w0930\r")
  marked = desk.mark("Kex 0928")
  expect marked.contains("09:28   3 Ior") and marked.contains("No clashes")
  expect not marked.contains("waits")
}

test "w needs a mark, and with no run to come it just finishes the current dog" {
  var desk = Desk.from_list(annas_two_dogs)
  before = copy desk.app.trial
  expect desk.press("w").contains("Mark a dog with m, or set its opening time with s.")
  expect desk.app.trial == before and desk.app.dialog is none

  expect shows_only(desk.mark("Pixel 0900, Kex 0901, Loke 0902"), "gap 1:10   Anna:")
  expect not desk.press("w").contains("HHMM")
  screen = desk.press("\r")
  expect screen.contains(" done    6 Loke") and screen.contains("No clashes")
  expect not screen.contains("waits") and desk.press("w").contains("This ring has no runs left.")
}

test "the dialog names the dog that it finishes, and a wait's time is the next dog's" {
  var desk = Desk.with_gap_of_a_minute(nine_runs)
  _ = desk.mark("Tuva 1200")
  expect desk.press("w").contains("This finishes 4 Tuva (Åsa Ek).")
  expect desk.press("13").contains("Goes on at 13_ (not a time yet)")
  expect desk.press("00").contains("Goes on at 13:00")

  screen = desk.press("\r")
  expect screen.contains("Waiting, with 0 new clashes. Press g for fresh gate lists.")
  expect screen.contains("A2 · walk 12:52") and desk.row_of("Nova") == "13:00 5 Nova Dan"

  again = desk.press("w")
  expect again.contains("type HHMM") and not again.contains("This finishes")
}

test "Escape changes nothing, and nor does Enter on what isn't a time" {
  var desk = Desk.from_list(annas_two_dogs)
  _ = desk.mark("Pixel 0900")
  before = copy desk.app.trial
  expect desk.press("w975\r").contains("not a time yet")
  expect desk.press("\x7f\x7f30").contains("09:30")
  _ = desk.press(escape)
  expect desk.app.trial == before and desk.app.dialog is none
}

test "w works from a heading and goes by the clock as m does, and Home goes to the next dog" {
  var desk = Desk.from_list(annas_two_dogs)
  _ = desk.mark("Pixel 0900")
  desk.clock = at(9, 12, 30)
  expect desk.press(up + "w\r").contains("waits until 09:12")
  expect desk.start_of("Kex") == at(9, 12, 30) and desk.selected(home) == "09:12 2 Kex Bo"
}

test "a class that's sent to a waiting ring waits, and one that's sent away doesn't" {
  var desk = Desk.new(["A/S: Anna, B/S: Bo", "C/S: Cia"])
  _ = desk.press("m0900\rw1000\r")
  desk.go_to_dog("Dog2")
  expect desk.press(up + up + ">").contains("Ring 1 · waits until 10:00")
  desk.go_to_dog("Dog3")
  expect desk.press(up + up + "<").contains("C · walk 09:52")
  expect desk.start_of("Dog2") == at(8, 8) and desk.start_of("Dog3") == at(10, 0)
}

test "a finished ring's last dog stays finished when a class is sent there" {
  var desk = Desk.new(["A/S: Anna", "B/S: Bo"])
  expect desk.selected("m0900\rw\r" + home) == "done 1 Dog1 Anna"
  desk.go_to_dog("Dog2")
  screen = desk.press(up + up + "<")
  expect screen.contains(" done    1 Dog1") and not screen.contains("waits")
  expect desk.start_of("Dog2") == at(9, 18, 50)
}

test "a waiting ring's heading has its end too, if there's room" {
  (columns, heading) = each((38, "waits until 09:30 ›"), (50, "waits until 09:30 · ends 09:30 ›"))
  var desk = Desk.new(["A/S: Anna Bo", "B/S: Cia"], (columns, 24))
  expect desk.press("m0900\rw0930\r").contains(heading)
}

test "whatever is pressed after a wait, the headings and every run's time go by the notes" (
  seed: u64,
  actions: [Action; 15],
) {
  var desk = Desk.seeded(seed, (114, 24))
  for action in [Action.mark_soon, :wait_soon][..] + actions {
    headings = desk.act(action).cut('\n').0.split_text("╮").map(heading => "{heading}")
    trial = desk.app.trial
    expect timetable.running_slots(trial).map(slot => (slot.start, slot.is_finished))
      == desk.notebook.runs(trial).map(run => (run.start, run.is_finished))

    for ring in 0..trial.rings.size {
      expect match desk.notebook.waits.get(ring) {
        some(time) => headings[ring].contains("waits until {times.clock_text(time)}")
        none => not headings[ring].contains("waits")
      }
    }
  }
}
