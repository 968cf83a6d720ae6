// What pressing m does with a time, given the times that are marked already.
import ./desks { Desk, shows_only }
import ./samples { annas_two_dogs, at }

fn Desk.mark_by_clock(edit self, dog: Str, time: Int) {
  @clock = time
  @go_to_dog(dog)
  expect @press("m\r").contains("Marked, with")
}

fn Desk.marked_times(self) -> List<Int> { @app.trial.rings[0].marks.map(mark => mark.time) }

test "a typed minute doesn't throw away a time that the clock gave in that minute" {
  var desk = Desk.from_list(annas_two_dogs)
  desk.mark_by_clock("Pixel", at(9, 0, 20))
  screen = desk.mark("Nova 0903, Kex 0900")
  expect shows_only(screen, "gap 3:30   Anna:") and screen.contains("09:01   3 Ior")
  expect desk.marked_times() == [at(9, 0, 20), at(9, 0, 20)]
}
