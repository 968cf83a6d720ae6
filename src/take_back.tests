// What pressing M does: 1 takes back a ring's last mark, and y all of its marks.
import ./desks { Action, Desk, down, escape, shows_only, up }
import ./samples { Few, annas_last_dog, annas_two_dogs, at, nine_runs, two_rings }
import ./timetable

test "M takes back a mistaken mark only once its question is answered" {
  var desk = Desk.new(two_rings)
  expect desk.press("M").contains("This ring has no mark.")
  expect desk.press(down + "m\r" + up + "m").contains("That run is finished.")
  expect desk.press("M\r" + escape).contains("done ")
  expect not desk.press("My").contains("done ")
}

test "taking back a ring's mark forgets all of its marks" {
  var desk = Desk.from_list(annas_two_dogs)
  _ = desk.mark("Pixel 0900, Nova 0903, Kex 0901")
  _ = desk.press("My")
  expect desk.mark("Kex 0901").contains("No clashes")
  expect timetable.slots(desk.app.trial)[0].start == at(8, 58, 10)
}

test "M and 1 give a dog that was passed over a later turn, and lose just the mistaken mark" {
  var desk = Desk.with_gap_of_a_minute(annas_last_dog + "\n1,A1,L,8,Bo,Moa")
  _ = desk.mark("Pixel 0900, Kex 0900, Ior 0903, Saga 0904")
  expect shows_only(desk.press("M1"), "gap 0:00   Bo:") and desk.app.dialog is none
  expect desk.row_of("Kex") == "done 2 Kex Bo !0:00" and desk.row_of("Ior") == "▶09:03 3 Ior Cia"

  _ = desk.press_on("Nova", "+")
  expect desk.dogs()[1] == "Kex Ior Saga Nova Zack Loke"

  expect desk.press("M1").contains("▶09:00   2 Kex")
  screen = desk.press("M1")
  expect screen.contains(" 08:08   2 Kex") and screen.contains("▶09:00   1 Pixel")
  expect desk.press("M").contains("This ring has no mark.")
}

test "M and 1 end a wait, and bring back the time that the mark had made a slip of" {
  var desk = Desk.with_gap_of_a_minute(annas_last_dog)
  _ = desk.mark("Kex 0900")
  expect desk.press_on("Ior", "m0801\ryw0930\r").contains("waits until 09:30")
  expect not desk.press("M1").contains("waits")
  expect desk.row_of("Kex") == "▶09:00 2 Kex Bo" and desk.row_of("Ior") == "09:00 3 Ior Cia"

  _ = desk.mark("Ior 0901")
  expect desk.press("My").contains(" 08:08   2 Kex")
}

test "M and 1 take back the whole mark of a dog that was marked twice, and y takes back the rest" {
  var desk = Desk.with_gap_of_a_minute(nine_runs)
  _ = desk.mark("Pixel 0900, Kex 0903, Kex 0904")
  _ = desk.press("M1")
  expect desk.row_of("Pixel") == "▶09:00 1 Pixel Anna" and desk.row_of("Kex") == "09:02 2 Kex Bo"
  expect desk.press("My").contains("The mark is gone.")
  expect desk.row_of("Pixel") == "08:08 1 Pixel Anna"
}

test "a wait that the mistaken mark ended doesn't come back" {
  var desk = Desk.from_list(annas_last_dog)
  _ = desk.press_on("Kex", "m0900\rw0930\r")
  _ = desk.mark("Nova 0931")
  expect not desk.press("M1").contains("waits")
  expect desk.row_of("Kex") == "▶09:00 2 Kex Bo" and desk.row_of("Ior") == "09:00 3 Ior Cia"
}

test "the question explains both keys, and no other changes anything" {
  var desk = Desk.from_list(annas_last_dog)
  _ = desk.mark("Ior 0903")
  expect desk.press("M").contains("The ring then hasn't started.")

  _ = desk.press(escape)
  _ = desk.mark("Saga 0904")
  before = copy desk.app.trial
  question = desk.press("M")
  for line in [
    "1 takes back only the last mark, Saga's 09:04, and ends any wait.",
    "The mark before it, Ior's 09:03, is then current again.",
    "y takes back all of the ring's marks, and forgets every time marked in it.",
    "1 the last mark  y all of them  escape close",
  ] {
    expect question.contains(line)
  }

  expect desk.press("\r2Ymu") == question
  _ = desk.press(escape)
  expect desk.app.trial == before and desk.app.dialog is none
  expect desk.press("M1").contains("Taken back, with 0 new clashes. Press g for fresh gate lists.")
}

test "two keys that come at once take back one mark" {
  var desk = Desk.from_list(annas_last_dog)
  _ = desk.mark("Ior 0903, Saga 0904")
  expect desk.press(each("M11", "M1y")).contains("▶09:03   3 Ior")
}

test "whatever came before, a mark on any later dog is taken back whole, and nothing else is" (
  seed: u64,
  actions: [Action; 10],
  ahead: Few,
  is_early: Bool,
  then_waits: Bool,
) {
  var desk = Desk.seeded(seed)
  for action in actions { _ = desk.act(action) }
  before = copy desk.app.trial
  index = desk.app.cursor.ring
  ring = before.rings[index]
  mistaken =
    ring.runs[ring.started_count()..].filter(run => not run.is_withdrawn).get(ahead) else return

  desk.go_to_dog(mistaken.dog)
  _ = desk.act(if is_early { :mark_early } else { :mark })
  if then_waits { _ = desk.act(:wait_long) }
  _ = desk.act(:take_back_last)

  after = desk.app.trial
  for at, was in before.rings {
    expect after.rings[at].runs == was.runs and after.rings[at].marks == was.marks
    expect after.rings[at].wait == if at == index { none } else { was.wait }
  }

  expect timetable.running_slots(after).map(slot => (slot.start, slot.is_finished))
    == desk.notebook.runs(after).map(run => (run.start, run.is_finished))
}
