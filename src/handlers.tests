// Which names are one handler, and what pressing h does.
import ./desks { Desk, escape, shows_only, up }
import ./samples { annas_two_dogs, nine_runs, orders, trial_of }
import ./trial_file

// Returns the screen of a new trial in which Pixel and Loke have these handlers.
fn screen_with_handlers(of_pixel: Str, of_loke: Str) -> Text {
  list = annas_two_dogs.replace("Anna,Pixel", "{of_pixel},Pixel")
  var desk = Desk.from_list(list.replace("Anna,Loke", "{of_loke},Loke"))
  desk.press("")
}

test "a hyphen, a dash or a full stop doesn't hide a handler's clash" {
  again = each("Anna Karin Ek", "Anna–Karin Ek", "anna karin ek.")
  screen = screen_with_handlers("Anna-Karin Ek", again)
  expect shows_only(screen, "gap 0:50   Anna-Karin Ek:")
  expect screen.contains("Pixel    Anna-Karin") and screen.contains("Loke     Anna-Karin")
}

test "an apostrophe doesn't hide a handler's clash" {
  screen = screen_with_handlers("O'Neill", each("O’Neill", "ONeill"))
  expect shows_only(screen, "gap 0:50   O'Neill:")
}

test "another letter makes another handler" {
  expect screen_with_handlers("Anna-Karin Ek", "Anna-Carin Ek").contains("No clashes")
}

test "h gives a run to a known handler, as the trial spells her, and u gives it back" {
  var desk = Desk.from_list(nine_runs)
  screen = desk.press_on("Ior", "håsa-ek\r")
  expect screen.contains("Ior      Åsa Ek") and screen.contains("That made 2 new clashes.")
  expect screen.contains("gap 4:50   Åsa Ek:") and screen.contains("gap 0:00   Åsa Ek:")
  expect not screen.contains("is new")
  expect desk.selected("u") == "08:13 3 Ior Cia"
}

test "it says that a handler is new, until the next key" {
  var desk = Desk.from_list(nine_runs)
  screen = desk.press_on("Ior", "h Åsa  Eqö\x7f\r")
  expect screen.contains("Åsa Eq is new to the trial.") and screen.contains("No clashes")
  expect not desk.session.has_quit() and not desk.press(up).contains("is new")
}

test "a handler whose runs are all withdrawn isn't new" {
  var desk = Desk.from_list(nine_runs)
  _ = desk.press_on("Zack", "x")
  expect not desk.press_on("Ior", "hFIA\r").contains("is new")
  expect desk.row_of("Ior") == "08:13 3 Ior Fia"
}

test "h asks about the dog's other runs, and one u gives back all that it changed" {
  var desk = Desk.from_list(nine_runs)
  before = copy desk.app.trial
  expect desk.press_on("Kex", "hDan\r").contains("Kex has 1 other run to come with Bo.")
  screen = desk.press("a")
  expect screen.count("Kex      Dan") == 2 and shows_only(screen, "gap 4:50   Dan:")
  _ = desk.press("u")
  expect desk.app.trial == before

  _ = desk.press("hDan\r1")
  expect desk.row_of("Kex") == "08:10 2 Kex Dan" and desk.row_of("Kex in H2") == "08:27 2 Kex Bo"
}

test "a withdrawn run stays out with its new handler, and the dog's other runs stay in" {
  var desk = Desk.from_list(nine_runs)
  _ = desk.press_on("Kex", "x1hGun\ra")
  expect desk.row_of("Kex") == "out 2 Kex Gun" and desk.row_of("Kex in H2") == "08:27 2 Kex Gun"
}

test "if one of the runs is refused, none changes, and the name is there to correct" {
  var desk = Desk.from_list(nine_runs + "\n2,H2,M,9,Dan,KEX")
  before = copy desk.app.trial
  screen = desk.press_on("Kex", "hdan\ra")
  expect screen.contains("Dan already has KEX in H2.") and screen.contains("Handler  dan ")
  expect desk.app.trial == before

  _ = desk.press("a\ra")
  expect desk.row_of("Kex in H2") == "08:27 2 Kex dana"
}

test "a run that can't go to that handler itself is refused with no question" {
  var desk = Desk.from_list(nine_runs + "\n2,H2,M,9,Dan,Kex")
  expect desk.press_on("Kex in H2", "hDan\r").contains("Dan already has Kex in H2.")
}

test "no name, the same handler and Escape change nothing" {
  var desk = Desk.from_list(nine_runs)
  before = copy desk.app.trial
  expect desk.press_on("Kex", "h \r").contains("The handler is missing.")
  expect desk.press("bo\r").contains("Bo has this run already.")
  _ = desk.press(escape + "hDan" + escape + "hDan\r" + escape)
  expect desk.press("u").contains("There's no move to undo.") and desk.app.trial == before
}

test "neither h nor u changes a run whose turn has come" {
  var desk = Desk.from_list(nine_runs)
  expect desk.press(up + "h").contains("Go to a dog first.")
  _ = desk.press_on("Kex", "x1hDan\ra")
  _ = desk.mark("Pixel 0900, Ior 0903")
  before = copy desk.app.trial
  expect desk.press("u").contains("Can't undo.")
  for dog in ["Pixel", "Kex", "Ior"] { expect desk.press_on(dog, "h").contains("has started.") }
  expect desk.app.trial == before and desk.app.dialog is none
}

test "of two handlers that an older trial spells alike, the one that's typed exactly wins" {
  saved = trial_file.encode(trial_of(["A/S: First Second Bo"]))
    .replace("First", "Anna-Karin Ek")
    .replace("Second", "Anna Karin Ek")
  (dog, typed, order) = each(
    ("Dog2", "Anna-Karin Ek", "A/S: Anna-Karin Ek Anna-Karin Ek Bo"),
    ("Dog1", "Anna Karin Ek", "A/S: Anna Karin Ek Anna Karin Ek Bo"),
    ("Dog3", "anna karin ek", "A/S: Anna-Karin Ek Anna Karin Ek Anna-Karin Ek"),
  )

  var desk = Desk.of(trial_file.decode(saved))
  expect desk.press("").contains("No clashes")
  expect desk.press_on(dog, "h{typed}\r").contains("Clash 1 of 1")
  expect orders(desk.app.trial) == [order]
}

test "if none is typed exactly, it's the first going ring by ring, and not by the time of day" {
  saved = trial_file.encode(trial_of(["A/S: Bo First", "B/S: Second"]))
    .replace("First", "Anna-Karin Ek")
    .replace("Second", "Anna Karin Ek")

  var desk = Desk.of(trial_file.decode(saved))
  _ = desk.press_on("Dog1", "hanna karin ek\r")
  expect orders(desk.app.trial) == ["A/S: Anna-Karin Ek Anna-Karin Ek", "B/S: Anna Karin Ek"]
}
