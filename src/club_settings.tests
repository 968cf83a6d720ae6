// What pressing s does.
import ./desks { Desk, down, escape, up }
import ./samples { two_rings }

test "each setting is adjusted by its own step" {
  var desk = Desk.new(two_rings)
  screen = desk.press("s-" + [down + "+"; 6].join(""))
  expect desk.app.trial.timing
    == Timing { minimum_gap: 270, run: 51, height_change: 150, course_build: 660, course_walk: 540 }
  expect screen.contains("4:30 min") and screen.count("at 08:05") == 2
}

test "a later ring or a lower minimum ends a clash, and no setting goes below nothing" {
  var desk = Desk.new(two_rings)
  expect desk.press("s" + down.repeat(6) + "+").contains("With these settings: 1 clash")
  expect desk.press(up.repeat(6) + "--").contains("With these settings: 0 clashes")
  expect desk.press("-".repeat(20) + escape).contains("No clashes · minimum gap 0:00")
}
