// Works out what a change to the entries would be. Trial decides whether it's allowed.
import ./cursors { Cursor }
import ./entries { Details, Entry }
import ./names { handler_key, key_of }
import ./trials { Amendment, Trial }

// Returns the change to the cursor's run, and then the same change to each other run of that dog
// and handler that isn't withdrawn and hasn't started.
fn for_each_run(trial: Trial, cursor: Cursor, change: fn(Entry) -> Details) -> List<Amendment> {
  own = trial.rings[cursor.ring].runs[cursor.row.place]
  var all: List<Amendment> = [
    Amendment { ring: cursor.ring, place: cursor.row.place, details: change(own) },
  ]

  for index, ring in trial.rings {
    for place in ring.started_count()..ring.runs.size {
      run = ring.runs[place]
      if run != own and not run.is_withdrawn and is_of_dog(run, own.handler, own.dog) {
        all.push(Amendment { ring: index, place, details: change(run) })
      }
    }
  }

  all
}

// An older trial may spell one dog in several ways.
fn is_of_dog(run: Entry, handler: Str, dog: Str) -> Bool {
  run.handler == handler and key_of(run.dog) == key_of(dog)
}

pub fn withdrawals(trial: Trial, cursor: Cursor) -> List<Amendment> {
  for_each_run(trial, cursor, run => Details { ..run.details(), is_withdrawn: true })
}

// The handler is spelled as `read_handler` gives it.
pub fn handovers(trial: Trial, cursor: Cursor, handler: Str) -> List<Amendment> {
  for_each_run(trial, cursor, run => Details {
    ..run.details(),
    handler,
    dog: dog_spelling(trial, handler, run.class, run.dog),
  })
}

// A late entry as it's typed.
pub data Typed { height: Text, number: Text = "", handler: Text = "", dog: Text = "" }

pub data Mistake { message: Text }

// Checks and matches each field as the entry list does.
pub fn late_entry(trial: Trial, class: Str, typed: Typed) -> Entry {
  height = names.read_height(filled_in("height", typed.height))
    else fail Mistake { message: "The height isn't XS, S, M, L or XL." }
  number = filled_in("number", typed.number)
  handler = read_handler(trial, typed.handler)
  dog = dog_spelling(trial, handler, class, filled_in("dog", typed.dog))
  Entry { class, height, number, handler, dog }
}

fn filled_in(field: Str, typed: Str) -> Text {
  names.tidied(typed) else fail Mistake { message: "The {field} is missing." }
}

pub fn read_handler(trial: Trial, typed: Str) -> Text {
  name = filled_in("handler", typed)
  known_handler(trial, name) else name
}

// Returns the name as the trial has it, unless it's new. Only an older trial can have several that
// match, and then the one that's spelled just so wins.
pub fn known_handler(trial: Trial, name: Str) -> Text? {
  key = handler_key(name)
  all = trial.rings.flat_map(ring => ring.runs.map(run => run.handler))
  if all.has(name) { return name }
  all.first_where(handler => handler_key(handler) == key)
}

// Returns the name as the trial has it for this handler's dog, or else as it is. The class's own
// spelling comes first, so that a second run there is refused.
fn dog_spelling(trial: Trial, handler: Str, class: Str, dog: Str) -> Text {
  runs = trial.rings.flat_map(ring => ring.runs.filter(run => is_of_dog(run, handler, dog)))
  (runs.first_where(run => run.class == class) else runs.first())?.dog else dog
}
