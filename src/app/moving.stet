// Moves a dog, a height or a class by hand.
part of app

// Moves the dog, the height or the class under the cursor past its neighbor.
pub fn App.shift(edit self, direction: Direction) {
  ring = @trial.rings[@cursor.ring]
  level = @cursor.row.level
  span = moves.span_at(ring, @cursor.row.place, level)
  next = moves.neighbor(ring, span, level, direction) else return @say(notices.no_neighbor(level))
  place = match direction {
    :earlier => next.first
    :later => span.first + next.end - next.first
  }

  cursor = Cursor { ring: @cursor.ring, row: Row { place, level } }
  @make([moves.past(@cursor.ring, span, next)], cursor) catch refusal {
    @say(notices.refused(:move, refusal))
  }
}

// Sends the class under the cursor to the end of the next ring that has no class of its name.
pub fn App.send_class(edit self, side: Side) {
  if @cursor.row.level is not :class {
    return @say("Only a whole class changes rings. Go to its heading.")
  }

  class = @trial.rings[@cursor.ring].runs[@cursor.row.place].class
  var ring = @cursor.ring + side.offset
  while @trial.rings.get(ring) is some(other) and other.has_class(class) { ring += side.offset }
  to = @trial.rings.get(ring)?.runs.size
    else return @say("No ring on that side can take this class.")
  cursor = Cursor { ring, row: Row { place: to, level: :class } }
  @make([Move.send_class(@cursor.ring, @cursor.row.place, ring, to)], cursor) catch refusal {
    return @say(notices.refused(:move, refusal))
  }

  // A class with nobody left has no times to warn of.
  first = @trial.rings[ring].next_running(to) else return
  if @trial.has_passed(timetable.starts(@trial.rings[ring], @trial.timing)[first]) {
    @reminder = :passed_times(ring)
  }
}

// Makes all of the moves as one change, or fails with the refusal.
fn App.make(edit self, all: [Move], cursor_after: Cursor) {
  claim if fails { self == old self }
  claim if succeeds {
    @trial.orders() == replayed((old @trial).orders(), all) and has_way_back(old self, self)
  }

  claim if clashes_made(old @trial, @trial) > 0 {
    @notice == notices.new_clashes(clashes_made(old @trial, @trial))
  }

  before = clashes.find(@trial)
  back = @trial.apply_all(all)
  @record(:moves(back), cursor_after, before)
}
