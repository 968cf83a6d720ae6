// A slow model of the search. It tries every small move on plain lists, and asks the notebook which
// are safe, so it shares nothing with moves.stet, search.stet or fixes.stet.
import ./entries { Entry }
import ./notebooks { Notebook, pair, running }
import ./trials { Trial }

// In order of preference.
pub type Kind = one_dog | both_dogs | height | class

// Each ring's runs after a move, without the withdrawn ones.
pub data Outcome { kind: Kind, rings: List<List<Entry>> }

pub fn running_of(trial: Trial) -> List<List<Entry>> { trial.rings.map(ring => running(ring.runs)) }

fn height_key(run: Entry) -> Text { "{run.class} {run.height}" }

// Every order in which the block that has the entry is somewhere else.
fn slides(runs: [Entry], entry: Entry, key: fn(Entry) -> Text) -> List<List<Entry>> {
  var blocks = runs.chunks_by(key).map(block => copy block), found = List<List<Entry>>()
  from = blocks.find_where(block => block.has(entry)) else panic("the entry is in the ring")
  own = blocks.remove(from)
  for to in 0..=blocks.size {
    if to != from {
      found.push(blocks[..to].join([]) + own + blocks[to..].join([]))
    }
  }

  found
}

// Changing places with a neighbor is a slide already.
fn exchanges(runs: [Entry], entry: Entry) -> List<List<Entry>> {
  from = runs.find(entry) else panic("the entry is in the ring")
  var found = List<List<Entry>>()
  for to in 0..runs.size {
    var order = copy runs
    order.swap(from, to)
    if (to - from).abs() > 1 { found.push(order) }
  }

  found
}

// The orders that a move of this kind can give the entry's ring.
fn orders_after(notebook: Notebook, runs: [Entry], entry: Entry, kind: Kind) -> List<List<Entry>> {
  orders = match kind {
    :one_dog | :both_dogs => (slides(runs, entry, run => run.dog) + exchanges(runs, entry)).filter(
      order => order.map(height_key) == runs.map(height_key)
    )
    :height => slides(runs, entry, height_key)
      .filter(order => order.map(run => run.class) == runs.map(run => run.class))
    :class => slides(runs, entry, run => run.class)
  }

  started = (runs.find_last_where(run => notebook.marked.has(run.dog)) else -1) + 1
  orders.filter(order => order[..started] == runs[..started])
}

// The trial if the rings had these runs. The notebook needs no marks from it.
fn with_runs(trial: Trial, rings: [List<Entry>]) -> Trial {
  var changed = Trial.new()
  changed.set_timing(trial.timing)
  for index, ring in trial.rings {
    changed.open_at(changed.find_or_add_ring(ring.name), ring.opens)
    for entry in rings[index] {
      changed.enter(ring.name, entry) catch _ { panic("they differ") }
    }
  }

  changed
}

fn single_moves(notebook: Notebook, trial: Trial, entry: Entry, kind: Kind) -> List<Outcome> {
  ring = trial.rings.find_where(each => each.runs.has(entry)) else panic("it's entered")
  orders_after(notebook, running(trial.rings[ring].runs), entry, kind).map(order => {
    var rings = running_of(trial)
    rings[ring] = order
    Outcome { kind, rings }
  })
}

// Each dog makes a move that's too small by itself. In one ring, `first` stays ahead of `second`.
fn double_moves(notebook: Notebook, trial: Trial, first: Entry, second: Entry) -> List<Outcome> {
  [of_first, of_second] = [first, second].map(entry => {
    single_moves(notebook, trial, entry, :both_dogs).filter(
      outcome => notebook.short_gaps(with_runs(trial, outcome.rings)).has(pair(first, second))
    )
  }) else panic("there are two")

  var found = List<Outcome>()
  for a in of_first {
    for b in of_second {
      rings = combined(running_of(trial), a.rings, b.rings) else continue
      if not rings.any(runs => runs.find(second) is some(place) and runs[place..].has(first)) {
        found.push(Outcome { kind: :both_dogs, rings })
      }
    }
  }

  found
}

// Makes both changes to the rings, unless they change the same place.
fn combined(
  take rings: List<List<Entry>>,
  a: [List<Entry>],
  b: [List<Entry>],
) -> List<List<Entry>>? {
  for ring, edit runs in rings {
    for place, edit run in runs {
      if a[ring][place] != run and b[ring][place] != run { return none }
      run = if a[ring][place] != run { a[ring][place] } else { b[ring][place] }
    }
  }

  rings
}

// Returns every small move that separates the two runs, gives nobody a new or tighter clash, and
// leaves the past alone. Two moves that give the same order count as one.
pub fn safe_fixes(notebook: Notebook, trial: Trial, first: Entry, second: Entry) -> List<Outcome> {
  var tried = double_moves(notebook, trial, first, second)
  for kind in [Kind.one_dog, :height, :class] {
    for entry in [first, second] {
      for outcome in single_moves(notebook, trial, entry, kind) {
        if not tried.any(other => other.rings == outcome.rings) { tried.push(outcome) }
      }
    }
  }

  before = notebook.short_gaps(trial)
  past = notebook.the_past(trial)
  tried.filter(outcome => {
    changed = with_runs(trial, outcome.rings)
    after = notebook.short_gaps(changed)
    not after.has(pair(first, second))
      and after.all((dogs, gap) => before.get(dogs) is some(was) and was <= gap)
      and notebook.the_past(changed) == past
  })
}
