// What the screen says about a change, or about why it wasn't made.
import ./moves { Level }
import ./rings { Refusal }

pub const gate_lists = "Press g for fresh gate lists."

// What the secretary tried. A run that has started gets in the way of each for its own reason.
pub table Attempt | too_late: Str {
  move            | "Runs that have started stay where they are."
  mark            | "That run is finished. If the ring's mark is a mistake, press M."
  change_of_run   | "That run, or a later one in its ring, has started."
  late_entry      | "It would go before a run that has started."
}

pub fn refused(attempt: Attempt, refusal: Refusal) -> Text {
  match refusal {
    :already_started => attempt.too_late
    :splits_a_group => "That would split a class or a height."
    :class_is_there => "That ring already has a class of this name."
    :withdrawn => "That run is withdrawn, so it can't be marked."
    :dog_is_there(run) => "{run.handler} already has {run.dog} in {run.class}."
    :number_is_there(run) => "{run.dog} already has number {run.number} in {run.height.title}."
  }
}

pub table no_neighbor(level: Level) -> Str {
  :dog    => "A dog stays in its own height. To move the whole height, go to its heading."
  :height => "A height stays in its own class. To move the whole class, go to its heading."
  :class  => "There's no class to move past. < and > send it to another ring."
}

pub fn new_clashes(made: Size) -> Text {
  "That made {made.with_noun("new clash", "new clashes")}. Press u to undo it."
}

pub fn new_times(cause: Str, made: Size) -> Text {
  "{cause}, with {made.with_noun("new clash", "new clashes")}. {gate_lists}"
}

pub fn clashes_gone(gone: Size, left: Size) -> Text {
  rest = if left == 0 { "none is" } else { left.with_noun("is", "are") }
  "{gone.with_noun("clash has", "clashes have")} gone, and {rest} left. {gate_lists}"
}
