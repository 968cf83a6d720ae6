// A ring is shown as rows: a heading for each class and each height, and a row for each dog.
import ./moves { Direction, Level }
import ./rings { Ring }
import ./timetable
import ./trials { Trial }

// A heading's place is that of its first dog.
pub data Row { place: Size, level: Level }

// The cursor is always on a row, so never in an empty ring.
pub data Cursor { ring: Size, row: Row }

pub fn rows(ring: Ring) -> List<Row> {
  var all = List<Row>()
  for place in 0..ring.runs.size {
    if ring.is_edge(place, :class) { all.push(Row { place, level: :class }) }
    if ring.is_edge(place, :height) { all.push(Row { place, level: :height }) }
    all.push(Row { place, level: :dog })
  }

  all
}

pub fn on_dog(ring: Size, place: Size) -> Cursor {
  Cursor { ring, row: Row { place, level: :dog } }
}

// The dog that's in the ring, or else the next to run, or else the last. It's a withdrawn one only
// if the ring has no other.
pub fn on_current_dog(trial: Trial, index: Size) -> Cursor {
  ring = trial.rings[index]
  on_dog(index, ring.next_running(ring.finished_count()) else ring.last_running() else 0)
}

pub fn first(trial: Trial) -> Cursor {
  on_current_dog(
    trial,
    trial.rings.find_where(ring => not ring.runs.is_empty()) else panic("a trial has an entry"),
  )
}

// Goes to the nearest row that's wanted, or stays if there's none.
pub fn Cursor.step(self, trial: Trial, direction: Direction, is_wanted: fn(Row) -> Bool) -> Cursor {
  all = rows(trial.rings[@ring])
  index = all.find(@row) else panic("the cursor is on a row")
  next = match direction {
    :earlier => all[..index].last_where(is_wanted)
    :later => all[index + 1..].first_where(is_wanted)
  }

  Cursor { ring: @ring, row: next else @row }
}

// The dog in this ring that starts nearest in time to the cursor's, unless the ring is empty.
pub fn Cursor.across(self, trial: Trial, ring: Size) -> Cursor? {
  time = timetable.starts(trial.rings[@ring], trial.timing)[@row.place]
  starts = timetable.starts(trial.rings[ring], trial.timing)
  on_dog(ring, try starts.find_min_by(start => (start - time).abs()))
}

pub table Side | offset: Int {
  left         | -1
  right        | 1
}

// Goes to the next ring that has any dogs, or stays if there's none.
pub fn Cursor.beside(self, trial: Trial, side: Side) -> Cursor {
  var ring = @ring + side.offset
  while 0 <= ring < trial.rings.size {
    if @across(trial, ring) is some(found) { return found }
    ring += side.offset
  }

  self
}
