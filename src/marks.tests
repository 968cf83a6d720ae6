// What pressing m does, and when a marked time is taken for a slip.
import ./desks { Desk, annas_clash, down, escape, shows_only }
import ./samples { Few, annas_two_dogs, at, two_rings }
import ./times

test "m marks the current dog at the present time, and the later runs follow" {
  var desk = Desk.new(two_rings)
  expect desk.press(down + "m").contains("This finishes 1 more run.")
  screen = desk.press("\r")
  for text in ["done    1 Dog1", "▶08:20   2 Dog2", "08:20   3 Dog3", "B · walk 08:35"] {
    expect screen.contains(text)
  }
}

test "another time can be typed, and one that isn't a time is refused" {
  var desk = Desk.new(two_rings)
  expect desk.press("m975\r").contains("not a time yet")
    and desk.app.trial.rings[0].last_mark() is none
  expect desk.press("\x7f\x7f15\r").contains("▶09:15")
}

test "a mark that puts its own dog in a clash selects that clash" {
  var desk = Desk.new(["A/S: Anna", "B/S: Bo Bo, C/S: Anna"])
  expect desk.press("m0825\r").contains("› gap 1:50   Anna:")
}

test "a short gap stays when the next dog goes in early, and when a setting changes" {
  var desk = Desk.from_list(annas_two_dogs)
  expect shows_only(desk.mark("Pixel 0900, Nova 0903, Kex 0901"), annas_clash)

  screen = desk.press("s" + down + down + "++" + escape)
  expect desk.app.trial.timing.height_change == 180 and shows_only(screen, annas_clash)
}

test "a slow ring makes no clash for a run that's finished" {
  var desk = Desk.from_list(annas_two_dogs)
  expect desk.mark("Pixel 0900, Nova 0914, Kex 0915").contains("No clashes")
}

test "a run that was never marked counts back from the next mark, but not past the one before" {
  (ior, gap) = each(("0901", "3:40"), ("0900", "3:50"))
  var desk = Desk.from_list(annas_two_dogs.replace("Anna,Loke", "Bo,Loke"))
  expect shows_only(desk.mark("Pixel 0900, Ior {ior}, Nova 0903"), "gap {gap}   Bo: Kex done")
}

test "marking the current dog again replaces its time" {
  var desk = Desk.from_list(annas_two_dogs)
  expect shows_only(desk.mark("Pixel 0850, Pixel 0900, Nova 0903, Kex 0901"), annas_clash)
}

test "a time is a slip only for as long as a later run has an earlier one" {
  var desk = Desk.from_list(annas_two_dogs)
  _ = desk.mark("Pixel 0900, Nova 0903")
  desk.go_to_dog("Kex")
  expect desk.press("m0801\ry").contains("No clashes")
  expect shows_only(desk.mark("Kex 0901"), annas_clash)
}

fn Desk.mark_by_clock(edit self, dog: Str, time: Int) {
  @clock = time
  expect @press_on(dog, "m\r").contains("Marked, with")
}

fn Desk.marked_times(self) -> List<Int> { @app.trial.rings[0].marks.map(mark => mark.time) }

test "a typed minute doesn't throw away a time that the clock gave in that minute" {
  var desk = Desk.from_list(annas_two_dogs)
  desk.mark_by_clock("Pixel", at(9, 0, 20))
  screen = desk.mark("Nova 0903, Kex 0900")
  expect shows_only(screen, "gap 3:30   Anna:") and screen.contains("09:01   3 Ior")
  expect desk.marked_times() == [at(9, 0, 20), at(9, 0, 20)]
}

fn asks_about(screen: Str, count: Str, last: Str) -> Bool {
  screen.contains("That sets aside {count} that") and screen.contains("The last is {last}.")
}

test "a mark that would make a slip is made only by y" {
  var desk = Desk.from_list(annas_two_dogs)
  _ = desk.mark("Pixel 0900, Nova 0903")
  before = copy desk.app.trial
  question = desk.press_on("Kex", "m0801\r")
  expect asks_about(question, "1 time", "Pixel's 09:00") and desk.press("\r") == question

  screen = desk.press(escape)
  expect desk.app.trial == before
  expect screen.contains("▶09:00   1 Pixel") and shows_only(screen, "gap 3:50   Anna: Pixel 09:00")

  _ = desk.press_on("Kex", "m0801\r")
  expect desk.press("y").contains("No clashes")
  expect desk.mark("Kex 0802").contains("No clashes")  // Pixel's time is a slip already.
  expect shows_only(desk.mark("Kex 0901"), annas_clash)
}

test "the question counts the times, and names the last of their dogs" {
  var desk = Desk.from_list(annas_two_dogs)
  _ = desk.mark("Pixel 0900, Kex 0901")
  expect asks_about(desk.press_on("Ior", "m0802\r"), "2 times", "Kex's 09:01")
}

test "the current dog's own time is replaced by an earlier one with no question" {
  var desk = Desk.from_list(annas_two_dogs)
  expect desk.mark("Pixel 0900, Pixel 0850").contains("▶08:50   1 Pixel")
}

test "a mark after midnight counts as that morning, so it's asked about" {
  var desk = Desk.from_list(annas_two_dogs)
  _ = desk.mark("Pixel 2358")
  desk.clock = at(0, 0, 10)
  expect asks_about(desk.press_on("Kex", each("m0000\r", "m\r")), "1 time", "Pixel's 23:58")
}

// Few minutes and few seconds, so that marks often share a minute, tie and slip.
data Attempt { ahead: Few, minute: Few, second: Few, is_typed: Bool, backs_out: Bool }

test "whatever is marked, it gets the right time, and no time becomes a slip without a yes" (
  attempts: [Attempt; 10],
) {
  var desk = Desk.new(["A/S: {"Bo ".repeat(21)}"]), place = 0
  runs = copy desk.app.trial.rings[0].runs
  for attempt in attempts {
    place += attempt.ahead
    desk.clock = at(9, attempt.minute, [0, 20, 59][attempt.second])
    (digits, time) = if attempt.is_typed {
      ("090{attempt.minute}", desk.notebook.typed(runs, place, at(9, attempt.minute)))
    } else {
      ("", desk.clock)
    }

    before = copy desk.app.trial
    var screen = desk.press_on(runs[place].dog, "m{digits}\r")
    lost = desk.notebook.set_aside(runs, place, time)
    if lost.last() is some(last) {
      was = desk.notebook.marked.get(last.dog) else panic("it's marked")
      named = "{last.dog}'s {times.clock_text(was)}"
      expect asks_about(screen, lost.size.with_noun("time", "times"), named)
      expect desk.press("\r1nmY ") == screen and desk.app.trial == before
      if attempt.backs_out {
        _ = desk.press(escape)
        expect desk.app.trial == before and desk.app.dialog is none
        continue
      }

      screen = desk.press("y")
    }

    expect screen.contains("Marked, with")
    desk.notebook.mark(0, runs[place].dog, time)
    expect desk.marked_times() == desk.notebook.marked.values()
  }
}
