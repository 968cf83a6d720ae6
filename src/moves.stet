// The ways to change an order, as values that can be proposed, applied and undone.
import ./entries { Entry, Grouping }
import ./rings { Ring, Span }

pub type Move =
  | swap(ring: Size, first: Size, middle: Size, end: Size)
  | exchange(ring: Size, a: Size, b: Size)
  | send_class(ring: Size, first: Size, to_ring: Size, to: Size)

// What the secretary can pick up and move.
pub table Level | grouping: Grouping? | inside: Grouping? {
  dog           | none                | :height
  height        | :height             | :class
  class         | :class              | none
}

pub type Direction = earlier | later

// What a move does to the rings' runs, if it's allowed.
pub spec fn reordered(orders: [[Entry]], move: Move) -> [[Entry]] {
  match move {
    :swap(ring, first, middle, end) => {
      runs = orders.get(ring) else return orders
      if not first <= middle <= end <= runs.size { return orders }
      orders.with_item_at(
        ring,
        runs[..first] + runs[middle..end] + runs[first..middle] + runs[end..],
      )
    }
    :exchange(ring, a, b) => {
      runs = orders.get(ring) else return orders
      if max(a, b) >= runs.size { return orders }
      orders.with_item_at(ring, runs.with_item_at(a, runs[b]).with_item_at(b, runs[a]))
    }
    :send_class(ring, first, to_ring, to) => {
      runs = orders.get(ring) else return orders
      other = orders.get(to_ring) else return orders
      if first >= runs.size or to > other.size { return orders }
      end = rings.class_end(runs, first)
      orders
        .with_item_at(ring, runs[..first] + runs[end..])
        .with_item_at(to_ring, other[..to] + runs[first..end] + other[to..])
    }
  }
}

// The same, for several moves in turn.
pub spec fn replayed(orders: [[Entry]], all: [Move]) -> [[Entry]] {
  move = all.first() else return orders
  replayed(reordered(orders, move), all[1..])
}

pub fn Move.opposite(self) -> Move {
  match self {
    :swap(ring, first, middle, end) => :swap(ring, first, first + end - middle, end)
    :exchange(..) => self
    :send_class(ring, first, to_ring, to) => :send_class(to_ring, to, ring, first)
  }
}

// Returns the places of the dog, the height or the class at this place.
pub fn span_at(ring: Ring, place: Size, level: Level) -> Span {
  if level.grouping is some(grouping) { return ring.group_at(place, grouping) }
  Span { first: place, end: place + 1 }
}

// Returns the next dog in the same height, the next height in the same class, or the next class.
pub fn neighbor(ring: Ring, span: Span, level: Level, direction: Direction) -> Span? {
  line = match direction {
    :earlier => span.first
    :later => span.end
  }

  if line == 0 or line == ring.runs.size { return none }
  if level.inside is some(grouping) and ring.is_edge(line, grouping) { return none }
  span_at(
    ring,
    match direction {
      :earlier => line - 1
      :later => line
    },
    level,
  )
}

// Returns the move that takes `span` to the far side of `other`.
pub fn past(ring: Size, span: Span, other: Span) -> Move {
  if other.first < span.first {
    :swap(ring, other.first, span.first, span.end)
  } else {
    :swap(ring, span.first, span.end, other.end)
  }
}
