// An entry is one dog's run in one class.

// The five Swedish jump heights.
pub table Height | short: Str | title: Str {
  extra_small    | "XS"       | "X-Small"
  small          | "S"        | "Small"
  medium         | "M"        | "Medium"
  large          | "L"        | "Large"
  extra_large    | "XL"       | "X-Large"
}

// Two entries have the same handler exactly when the names are equal.
pub data Entry {
  class: Text,
  height: Height,
  number: Text,
  // A withdrawn run keeps its place in the order, but takes no time.
  is_withdrawn: Bool = false,
  handler: Text,
  dog: Text,
}

// What can change in an entry. Its class, its height and its number never do.
pub data Details { is_withdrawn: Bool, handler: Text, dog: Text }

pub fn Entry.details(self) -> Details {
  Details { is_withdrawn: @is_withdrawn, handler: @handler, dog: @dog }
}

pub fn Entry.amended(self, details: Details) -> Entry {
  claim result.class == @class, result.height == @height, result.number == @number
  claim result.details() == details

  Entry { ..self, is_withdrawn: details.is_withdrawn, handler: details.handler, dog: details.dog }
}

// The two kinds of group that run without a break: a whole class, and one height in a class.
pub type Grouping = class | height

pub fn Grouping.joins(self, a: Entry, b: Entry) -> Bool {
  claim if self is :class { result == (a.class == b.class) }
  claim if self is :height { result == (a.class == b.class and a.height == b.height) }

  (self is :class or a.height == b.height) and a.class == b.class
}
