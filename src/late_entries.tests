// What pressing a does.
import ./desks { Desk, escape, shows_only, up }
import ./samples { at, nine_runs, orders }

test "a late entry goes last in its height, with a known handler's own spelling, until u" {
  var desk = Desk.from_list(nine_runs)
  before = copy desk.app.trial
  screen = desk.press_on("Pixel", "a\t9\teva\tBus\r")
  expect desk.selected("") == "08:08 9 Bus Eva !same" and not screen.contains("is new")
  expect shows_only(screen, "same time  Eva:") and screen.contains("That made 1 new clash.")
  expect orders(desk.app.trial)[0].starts_with("A1/S: Anna Eva, A1/M")
  expect desk.row_of("Kex") == "08:11 2 Kex Bo"
  expect desk.press("u").contains("No clashes") and desk.app.trial == before
}

test "a new height goes last in its class, and it says that the handler is new" {
  var desk = Desk.from_list(nine_runs)
  expect desk.add_beside("Pixel", "XS,9,Gun,Bus").contains("Gun is new to the trial.")
  expect desk.selected("") == "08:17 9 Bus Gun" and desk.selected(up) == "X-Small · 1 dog"
  expect desk.selected(up) == "08:14 4 Tuva Åsa Ek" and desk.row_of("Nova") == "08:36 5 Nova Dan"
}

test "a new handler and a new clash are both told" {
  var desk = Desk.new(["A/S: Bo, A/L: Anna", "B/S: C D E F G H I J K L M Anna"])
  screen = desk.add_beside("Dog1", "S,20,Gun,Bus")
  expect screen.contains("Gun is new to the trial.") and screen.contains("That made 1 new clash.")
}

test "from a heading, the height starts as that of its first dog" {
  var desk = Desk.from_list(nine_runs)
  (dog, keys, height) = each(("Ior", up, "L"), ("Kex in H2", up + up, "M"))
  expect desk.press_on(dog, keys + "a").contains("Height   {height} ")
  _ = desk.press("\t9\tGun\tBus\r")
  expect desk.app.selected_entry()?.height.short == height
}

test "what's typed is checked and matched as the entry list is, and withdrawn entries count" {
  var desk = Desk.from_list(nine_runs + "\n2,A1,XL,7,Hans,Rex")
  _ = desk.press_on("Ior", "x")
  before = copy desk.app.trial
  (fields, problem) = each(
    ("L,3,Gun,Bus", "Ior already has number 3 in Large."),
    ("x-large, 7 ,Gun,Bus", "Rex already has number 7 in X-Large."),
    ("S,9,cia,IOR", "Cia already has Ior in A1."),
    ("L,9,Gun", "The dog is missing."),
    ("L,9, ,Bus", "The handler is missing."),
    ("L,,Gun,Bus", "The number is missing."),
    (",9,Gun,Bus", "The height is missing."),
    ("XXL,9,Gun,Bus", "The height isn't XS, S, M, L or XL."),
  )

  screen = desk.add_beside("Pixel", fields)
  expect screen.contains(problem) and not screen.contains("is new") and desk.app.trial == before
  _ = desk.press(escape)
  expect desk.app.dialog is none and desk.app.trial == before
}

test "a number is shown as written, but zeros at its start don't count when it's checked" {
  var desk =
    Desk.from_list("ring,class,height,number,handler,dog\n1,A1,L,1,Anna,Pixel\n1,A1,L,02,Bo,Kex")
  expect desk.row_of("Kex") == "08:08 02 Kex Bo"
  before = copy desk.app.trial
  for (number, problem) in [
    ("2", "Kex already has number 02"),
    ("001", "Pixel already has number 1"),
  ] {
    expect desk.add_beside("Kex", "L,{number},Cia,Ior").contains(problem)
      and desk.app.trial == before
    _ = desk.press(escape)
  }

  _ = desk.add_beside("Kex", "L,10,Cia,Ior")
  expect desk.row_of("Ior") == "08:09 10 Ior Cia"
}

test "zeros don't count before a number with letters either, and a repeated dog is told first" {
  var desk = Desk.with_gap_of_a_minute(nine_runs)
  expect desk.add_beside("Pixel", "L,7B,Gun,Bus").contains("Bus is entered.")
  for (fields, problem) in [
    ("L,07B,Hans,Rex", "Bus already has number 7B in Large."),
    ("L,03,Åsa Ek,Tuva", "Åsa Ek already has Tuva in A1."),
    // A number that's written just the same is told first, if its run comes before the dog's.
    ("L,3,Åsa Ek,Tuva", "Ior already has number 3 in Large."),
  ] {
    expect desk.add_beside("Pixel", fields).contains(problem)
    _ = desk.press(escape)
  }

  _ = desk.add_beside("Pixel", "M,07B,Hans,Rex")
  expect desk.row_of("Rex") == "08:11 07B Rex Hans"
}

test "a place before a run that has started is refused, and the height can be corrected" {
  var desk = Desk.from_list(nine_runs)
  _ = desk.press_on("Ior", "x")
  _ = desk.mark("Kex 0900")
  before = copy desk.app.trial
  expect desk.add_beside("Pixel", "S,9,Gun,Bus").contains("before a run that has started")
  expect desk.app.trial == before

  expect desk.selected("\t\x7fM\r") == "09:00 9 Bus Gun"
  expect desk.start_of("Bus") == at(9, 0, 50) and desk.start_of("Tuva") == at(9, 3, 40)
}

test "u leaves a late entry that has started, or whose turn has passed" {
  var desk = Desk.from_list(nine_runs)
  _ = desk.add_beside("Pixel", "S,9,Gun,Bus")
  _ = desk.mark(each("Bus 0900", "Kex 0900"))
  before = copy desk.app.trial
  expect desk.press("u").contains("Can't undo.") and desk.app.trial == before
}

test "a late entry waits with its ring, and leaves a finished ring's last dog finished" {
  var desk = Desk.new(["A/S: Anna, A/L: Bo"])
  _ = desk.press("m0900\rw0930\r")
  _ = desk.add_beside("Dog1", "S,8,Cia,Bus")
  expect desk.start_of("Bus") == at(9, 30)

  _ = desk.press_on("Dog2", "m0940\rw\r")
  expect desk.add_beside("Dog2", "L,9,Dan,Rex").contains(" done    2 Dog2")
  expect desk.start_of("Rex") == at(9, 40, 50)
}

test "a late entry's dog is known as its handler's, and counts when all its runs go to her" {
  var desk = Desk.from_list(nine_runs)
  _ = desk.add_beside("Nova", "M,2,bo,KEX")
  expect desk.selected("") == "08:36 2 Kex Bo" and desk.press("ux").contains("Nova is withdrawn")

  _ = desk.add_beside("Zack", "M,9,Dan,Kex")
  before = copy desk.app.trial
  expect desk.press_on("Kex", "hDan\ra").contains("Dan already has Kex in H2.")
  expect desk.app.trial == before
}
