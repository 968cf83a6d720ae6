// What pressing m does with a time, given the times that are marked already.
import ./desks { Desk, shows_only }
import ./samples { Few, annas_two_dogs, at }

fn Desk.mark_by_clock(edit self, dog: Str, time: Int) {
  @clock = time
  @go_to_dog(dog)
  expect @press("m\r").contains("Marked, with")
}

fn Desk.marked_times(self) -> List<Int> { @app.trial.rings[0].marks.map(mark => mark.time) }

test "a typed minute doesn't throw away a time that the clock gave in that minute" {
  var desk = Desk.from_list(annas_two_dogs)
  desk.mark_by_clock("Pixel", at(9, 0, 20))
  screen = desk.mark("Nova 0903, Kex 0900")
  expect shows_only(screen, "gap 3:30   Anna:") and screen.contains("09:01   3 Ior")
  expect desk.marked_times() == [at(9, 0, 20), at(9, 0, 20)]
}

// Few minutes and few seconds, so that marks often share a minute, tie and slip.
data Attempt { ahead: Few, minute: Few, second: Few, is_typed: Bool }

test "a typed mark takes the latest time that an earlier run has in its minute" (
  attempts: [Attempt; 10],
) {
  var desk = Desk.new(["A/S: {"Bo ".repeat(21)}"]), place = 0
  runs = copy desk.app.trial.rings[0].runs
  for attempt in attempts {
    place += attempt.ahead
    desk.go_to_dog(runs[place].dog)
    desk.clock = at(9, attempt.minute, [0, 20, 59][attempt.second])
    (digits, time) = if attempt.is_typed {
      ("090{attempt.minute}", desk.notebook.typed(runs, place, at(9, attempt.minute)))
    } else {
      ("", desk.clock)
    }

    expect desk.press("m{digits}\r").contains("Marked, with")
    desk.notebook.marked[runs[place].dog] = time
    expect desk.marked_times() == desk.notebook.marked.values()
  }
}
