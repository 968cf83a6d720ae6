// The lists that hang at the ring gates, as one page to print, with a sheet for each class.
import markup
import ./clashes { Clash }
import ./rings { Ring }
import ./times { TimeOfDay, clock_text }
import ./timetable { Slot }
import ./trials { Trial }
import ./wording

const style: Html = embed "gate_style.html"

pub fn page(trial: Trial, now: TimeOfDay) -> Html {
  found = clashes.find(trial)
  var sheets = List<Html>()
  for ring in 0..trial.rings.size {
    for class in timetable.ring_slots(trial, ring).chunks_by(slot => slot.entry.class) {
      sheets.push(sheet(trial, found, class, now))
    }
  }

  "<!doctype html><html lang='en'><meta charset='utf-8'><title>Gate lists</title>{style}{sheets}</html>\n"
}

fn sheet(trial: Trial, found: [Clash], class: [Slot], now: TimeOfDay) -> Html {
  first = class[0]
  ring = trial.rings[first.ring]
  walk = if ring.has_walk_to_come(first.place) {
    "Course walk at {clock_text(first.start - trial.timing.course_walk)}. "
  } else {
    ""
  }

  tables =
    class.chunks_by(slot => slot.entry.height).map(height => height_table(trial, found, height))
  """
    <section>
    <h1>{ring.title()} · {first.entry.class}</h1>
    <p>{walk}The times are estimates, made at {clock_text(now)}.</p>
    {tables}
    </section>
    """
}

fn height_table(trial: Trial, found: [Clash], height: [Slot]) -> Html {
  """
    <h2>{height[0].entry.height.title}</h2>
    <table>
    <thead><tr><th>Time</th><th>No.</th><th>Dog</th><th>Handler</th><th>Too close to</th></tr></thead>
    {height.map(slot => row(trial, found, slot))}
    </table>
    """
}

fn row(trial: Trial, found: [Clash], slot: Slot) -> Html {
  entry = slot.entry
  is_current = trial.rings[slot.ring].is_current(slot.place)
  state = if entry.is_withdrawn {
    "out"
  } else if slot.is_finished {
    "done"
  } else if is_current {
    "current"
  } else {
    "waiting"
  }

  notes = found.filter(clash => clash.involves(entry)).map(clash => note(trial, clash, slot))
  "<tr class='{state}'><td>{wording.slot_time(slot)}</td><td>{entry.number}</td><td>{entry.dog}</td><td>{entry.handler}</td><td>{notes}</td></tr>\n"
}

fn note(trial: Trial, clash: Clash, slot: Slot) -> Html {
  other = if clash.earlier == slot { clash.later } else { clash.earlier }
  "<div>{wording.run(trial, other)}, {wording.gap(clash.gap)}</div>"
}
