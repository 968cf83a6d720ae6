// Draws the rings side by side. The other rings scroll with the cursor's, to show the same time.
import extra/term_ui as ui
import extra/tui { Frame, Style }
import ./clashes { Clash }
import ./cursors { Cursor, Row }
import ./moves
import ./rings { Ring }
import ./times { clock_text }
import ./timetable
import ./trials { Trial }
import ./wording

const min_ring_width = 38

// A corner and a space, on each side of a panel's title.
const title_margins = 4

pub fn show(trial: Trial, found: [Clash], cursor: Cursor) {
  ui.with_size((columns, _) => {
    count = (columns / min_ring_width).clamp(1, trial.rings.size)
    first = (cursor.ring - count / 2).clamp(0, trial.rings.size - count)
    ui.row(
      height: :fill,
      () => for ring in first..first + count {
        left = if ring == first and ring > 0 { "‹ " } else { "" }
        right = if ring == first + count - 1 and ring < trial.rings.size - 1 { " ›" } else { "" }
        border = if ring == cursor.ring { Style { color: :cyan } } else { Style { dim: true } }
        room = columns / count - title_margins - tui.display_width(left + right)
        heading = "{left}{title(trial, ring, room)}{right}"
        ui.panel(heading, width: :fill, border_style: border, () => {
          ui.canvas((edit frame) => draw_ring(edit frame, trial, ring, found, cursor))
        })
      },
    )
  })
}

// A ring that waits says when it ends only if there's room for both.
fn title(trial: Trial, index: Size, room: Int) -> Text {
  ring = trial.rings[index]
  ending = match ring.last_running() {
    some(last) => "ends {clock_text(timetable.starts(ring, trial.timing)[last] + trial.timing.run)}"
    none => "empty"
  }

  until = ring.wait?.until else return "{ring.title()} · {ending}"
  waiting = "{ring.title()} · waits until {clock_text(until)}"
  both = "{waiting} · {ending}"
  if tui.display_width(both) <= room { both } else { waiting }
}

fn draw_ring(edit frame: Frame, trial: Trial, index: Size, found: [Clash], cursor: Cursor) {
  ring = trial.rings[index]
  center = if index == cursor.ring { cursor } else { cursor.across(trial, index) else return }
  rows = cursors.rows(ring)
  middle = rows.find(center.row) else panic("the cursor is on a row")
  top = (middle - frame.rows / 2).clamp(0, max(rows.size - frame.rows, 0))
  starts = timetable.starts(ring, trial.timing)
  handler = trial.rings[cursor.ring].runs[cursor.row.place].handler

  for line, row in rows[top..].first_items(frame.rows) {
    entry = ring.runs[row.place]
    gap = found.filter_map(clash => if clash.involves(entry) { clash.gap } else { none }).min()
    is_related = cursor.row.level is :dog and entry.handler == handler
    (text, style) = match row.level {
      _ if line == 0 and 0 < top < middle => {
        ("↑ {entry.class} · {entry.height.title}", Style { dim: true, italic: true })
      }
      :class => (
        class_text(ring, row, starts[row.place] - trial.timing.course_walk),
        Style { bold: true, color: :yellow },
      )
      :height => (height_text(ring, row), Style { bold: true })
      :dog => (
        dog_text(ring, row, starts[row.place], gap, frame.columns),
        dog_style(ring, row, gap, is_related),
      )
    }

    frame.put(0, line, fit(text, frame.columns), Style {
      ..style,
      reverse: cursor == Cursor { ring: index, row },
    })
  }
}

fn class_text(ring: Ring, row: Row, walk: Int) -> Text {
  class = ring.runs[row.place].class
  if ring.has_walk_to_come(row.place) { "{class} · walk {clock_text(walk)}" } else { class }
}

fn height_text(ring: Ring, row: Row) -> Text {
  span = moves.span_at(ring, row.place, :height)
  count = ring.running_count(span.first, span.end)
  " {ring.runs[row.place].height.title} · {count.with_noun("dog", "dogs")}"
}

// A run in a clash ends with its shortest gap, so that it stands out without color too.
fn dog_text(ring: Ring, row: Row, start: Int, gap: Int?, columns: Size) -> Text {
  entry = ring.runs[row.place]
  pointer = if ring.is_current(row.place) { "▶" } else { " " }
  time = wording.time(entry, ring.is_finished(row.place), start).pad_end(5)
  flag = if gap is some(short) {
    if short < 0 { " !same" } else { " !{times.length_text(short)}" }
  } else {
    ""
  }

  lead = "{pointer}{time} {entry.number.pad_start(3)} {fit(entry.dog, max((columns - 12) / 3, 0))}"
  "{fit("{lead} {entry.handler}", max(columns - flag.size, 0))}{flag}"
}

// A related run is one that has the same handler as the cursor's.
fn dog_style(ring: Ring, row: Row, gap: Int?, is_related: Bool) -> Style {
  is_current = ring.is_current(row.place)
  Style {
    color: if gap is not none {
      :red
    } else if is_current {
      :green
    } else if is_related {
      :cyan
    } else {
      :usual
    },
    bold: is_related or is_current,
    dim: ring.is_finished(row.place) or ring.runs[row.place].is_withdrawn,
  }
}

// Cuts or pads the text to exactly this width.
fn fit(text: Str, columns: Size) -> Text {
  cut = tui.truncate(text, columns)
  cut + " ".repeat(columns - tui.display_width(cut))
}
