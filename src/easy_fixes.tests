// What pressing F does.
import ./desks { Desk, down, escape, right, shows_only, up }
import ./samples { orders, two_easy_clashes }

const as_entered: List<Text> = ["Pixel Loke Kex Ior", "Nova Saga Tuva Zack"]
const as_fixed: List<Text> = ["Pixel Kex Ior Loke", "Nova Saga Zack Tuva"]

fn Desk.with_gap_of_a_minute(list: Str = two_easy_clashes) -> Desk {
  var desk = Desk.from_list(list)
  expect desk.press("s--------" + escape).contains("minimum gap 1:00")
  desk
}

fn Desk.dogs(self) -> List<Text> {
  @app.trial.rings.map(ring => ring.runs.map(run => run.dog).join(" "))
}

test "F fixes the clashes in every ring, and the cursor stays on its dog" {
  var desk = Desk.with_gap_of_a_minute()
  screen = desk.press_on("Loke", "F")
  expect screen.contains("2 clashes have gone, and none is left.") and screen.contains("No clashes")
  expect desk.dogs() == as_fixed and desk.selected("") == "08:10 2 Loke Anna"
}

test "the cursor stays on a heading, or on a dog that's passed, even a withdrawn one" {
  (keys, row) = each(
    (up, "Large · 4 dogs"),
    (up + up, "A1 · walk 08:00"),
    (down + down, "08:08 3 Kex Bo"),
    (down + down + "xs-" + escape, "out 3 Kex Bo"),  // Without Kex, Anna can only get 0:50.
    (right + down + down + down + down, "08:09 8 Zack Fia"),
  )

  var desk = Desk.with_gap_of_a_minute()
  _ = desk.press(keys)
  expect desk.press("F").contains(" gone, and ") and desk.selected("") == row
}

test "a second F finds nothing to take, and one u undoes all of the first" {
  var desk = Desk.with_gap_of_a_minute()
  expect desk.press_on("Loke", "FF").contains("There's nothing to take") and desk.dogs() == as_fixed
  screen = desk.press("u")
  expect screen.contains("gap 0:00   Anna:") and screen.contains("gap 0:50   Dan:")
  expect desk.dogs() == as_entered and desk.selected("") == "08:08 2 Loke Anna !0:00"
}

test "F moves both dogs if it has to, and u goes on to the moves before it" {
  var desk = Desk.with_gap_of_a_minute()
  _ = desk.press_on("Kex", "--F")
  expect desk.dogs() == as_fixed
  for order in ["Kex Pixel Loke Ior", "Pixel Kex Loke Ior"] {
    expect desk.press("u").contains("Undone.") and desk.dogs() == [order, as_entered[1]]
  }
}

test "F leaves a clash whose first fix moves a height" {
  more = "\n3,A2,S,9,Gun,Bus\n3,A2,L,10,Hans,Rex\n4,H2,S,11,Gun,Moa"
  var desk = Desk.with_gap_of_a_minute(two_easy_clashes + more)
  screen = desk.press("F")
  expect screen.contains("2 clashes have gone, and 1 is left.")
  expect shows_only(screen, "same time  Gun:") and desk.dogs() == as_fixed + ["Bus Rex", "Moa"]
  expect desk.press("f").contains("1  Ring 3: run Small in A2 1 place later")
}

test "F leaves a clash whose first fix moves a class" {
  var desk = Desk.new(["A/S: Anna, B/S: Bo", "C/S: Anna"])
  expect desk.press("F").contains("There's nothing to take")
  expect orders(desk.app.trial) == ["A/S: Anna, B/S: Bo", "C/S: Anna"]
  expect desk.press("f").contains("1  Ring 1: run all of A 1 place later")
}

test "F leaves a clash that a withdrawal has left with no fix" {
  var desk = Desk.with_gap_of_a_minute()
  screen = desk.press_on("Zack", "xF")
  expect screen.contains("1 clash has gone, and 1 is left.")
  expect shows_only(screen, "gap 0:50   Dan:") and desk.dogs() == [as_fixed[0], as_entered[1]]
}

test "F moves no run that has started" {
  var desk = Desk.with_gap_of_a_minute()
  _ = desk.mark("Loke 0900")
  expect shows_only(desk.press("F"), "gap 0:00   Anna:")
  expect desk.dogs() == [as_entered[0], as_fixed[1]]
}

test "once a run that F moved has started, u undoes none of it" {
  var desk = Desk.with_gap_of_a_minute()
  _ = desk.press("F")
  _ = desk.mark(each("Zack 0900", "Kex 0900"))
  expect desk.press("u").contains("Can't undo.") and desk.dogs() == as_fixed
}

test "with nothing to take, F changes nothing, and u undoes what came before" {
  var desk = Desk.from_list(two_easy_clashes)
  _ = desk.press_on("Kex", "+")
  expect desk.press("F").contains("There's nothing to take")
  expect desk.dogs() == ["Pixel Loke Ior Kex", as_entered[1]]
  expect desk.selected("") == "08:10 3 Kex Bo"
  expect desk.press("u").contains("Undone.") and desk.dogs() == as_entered
}

test "F counts every clash that a fix ends, and every one that's left" {
  var desk = Desk.new(["A/S: Anna B C D E F G H", "B/S: Anna", "C/S: Anna Ida Ida"])
  expect desk.press("F").contains("2 clashes have gone, and 2 are left.")
}
