// Presses x, h and a among moves, marks and undos, and compares the trial with plain lists that are
// changed as the rules say. Few names are used, so that dogs often have several runs, or repeat.
import unicode
import ./cursors
import ./desks { Desk, escape }
import ./entries { Height }
import ./samples { Few, nine_runs, runs_of }
import ./timetable
import ./trial_file

const handlers: [Str; 3] = ["Bo", "Dan", "Örjan"]
const dogs: [Str; 3] = ["Kex", "Nova", "Bus"]

data Name { choice: Few, is_in_capitals: Bool }

fn Name.typed(self, all: [Str; 3]) -> Text {
  if @is_in_capitals { unicode.upper(all[@choice]) } else { all[@choice] }
}

type Deed =
  | withdraw(is_for_all: Bool)
  | hand_over(handler: Name, is_for_all: Bool)
  | add(height: Height, zeros: Few, number: Few, handler: Name, dog: Name)
  | move
  | mark
  | wait
  | take_back_all
  | undo

type Lists = List<List<Entry>>

// The first of the known names that differs only in case, or else the name itself.
fn spelled(name: Str, known: [Text]) -> Text {
  known.first_where(each => unicode.lower(each) == unicode.lower(name)) else name
}

fn handlers_in(lists: Lists) -> List<Text> { lists.join([]).map(run => run.handler) }

fn dogs_of(lists: Lists, handler: Str) -> List<Text> {
  lists.join([]).filter(run => run.handler == handler).map(run => run.dog)
}

// True if the entry list would take these runs, and those that have started are as they were.
fn is_allowed(trial: Trial, lists: Lists) -> Bool {
  all = lists.join([])
  Set.of(
    all.map(run => (run.class, run.height, run.number.to_int() else panic("it's a number")))
  ).size == all.size
    and Set.of(all.map(run => unicode.lower("{run.class} {run.handler} {run.dog}"))).size
      == all.size
    and every index, ring in trial.rings {
      lists[index].first_items(ring.started_count()) == ring.runs[..ring.started_count()]
    }
}

fn other_runs(trial: Trial, own: Entry) -> List<Entry> {
  trial.rings.flat_map(ring => ring.runs[ring.started_count()..].filter(run => {
    run.class != own.class
      and run.handler == own.handler
      and run.dog == own.dog
      and not run.is_withdrawn
  }))
}

fn changed(lists: Lists, which: [Entry], change: fn(Entry) -> Entry) -> Lists {
  lists.map(runs => runs.map(run => if which.has(run) { change(run) } else { run }))
}

// Answers the question if there should be one, and returns the runs that were chosen.
fn Desk.choose(edit self, own: Entry, others: [Entry], is_for_all: Bool) -> List<Entry> {
  screen = @press("")
  expect screen.contains("other run") == not others.is_empty()
  if others.is_empty() { return [own] }
  expect screen.contains("has {others.size.with_noun("other run", "other runs")} ")
  _ = @press(if is_for_all { "a" } else { "1" })
  List.filled(1, own) + others.filter(_ => is_for_all)
}

// Does the deed on this run, and returns the lists that it asks for, whether or not that's allowed.
fn Desk.change(edit self, slot: timetable.Slot, deed: Deed) -> Lists? {
  trial = copy @app.trial
  own = slot.entry
  var lists = runs_of(trial)
  has_started = slot.place < trial.rings[slot.ring].started_count()
  match deed {
    :withdraw(is_for_all) => {
      _ = @press("x")
      others = other_runs(trial, own).filter(_ => not (own.is_withdrawn or has_started))
      which = @choose(own, others, is_for_all)
      changed(lists, which, run => Entry { ..run, is_withdrawn: not own.is_withdrawn })
    }
    :hand_over(name, is_for_all) => {
      handler = spelled(name.typed(handlers), handlers_in(lists))
      dog = spelled(own.dog, dogs_of(lists, handler))
      _ = @press(if has_started { "h" } else { "h{name.typed(handlers)}\r" })
      alone = changed(lists, [own], run => Entry { ..run, handler, dog })
      others = other_runs(trial, own).filter(_ => alone != lists and is_allowed(trial, alone))
      changed(lists, @choose(own, others, is_for_all), run => Entry { ..run, handler, dog })
    }
    :add(height, zeros, value, handler_name, dog_name) => {
      number = "0".repeat(zeros) + "{value}"
      handler = spelled(handler_name.typed(handlers), handlers_in(lists))
      dog = spelled(dog_name.typed(dogs), dogs_of(lists, handler))
      fields = [height.short, number, handler_name.typed(handlers), dog_name.typed(dogs)]
      _ = @press("a\x7f\x7f{fields.join("\t")}\r")

      edit runs = lists[slot.ring]
      has_height = runs.any(run => run.class == own.class and run.height == height)
      var place = runs.size
      while runs[place - 1].class != own.class
          or (has_height and runs[place - 1].height != height) {
        place -= 1
      }

      runs.insert(place, Entry { class: own.class, height, number, handler, dog })
      lists
    }
    else => none
  }
}

// The runs that have started with their times, and each ring's marks and wait.
fn what_has_started(trial: Trial) -> Text {
  started =
    timetable.slots(trial).filter(slot => slot.place < trial.rings[slot.ring].started_count())
  "{started} {trial.rings.map(ring => (ring.marks, ring.wait is none, ring.wait?.until else -1))}"
}

test "x, h, a and u change just what they should, or nothing, and the trial can be opened again" (
  deeds: [(u8, Deed); 25],
) {
  var desk = Desk.from_list(nine_runs), earlier = List<Lists>()
  for (choice, deed) in deeds {
    before = copy desk.app.trial
    had = runs_of(before)
    all = timetable.slots(before)
    slot = all[choice % all.size]
    desk.app.go_to(cursors.on_dog(slot.ring, slot.place))

    if desk.change(slot, deed) is some(asked) {
      is_made = asked != had and is_allowed(before, asked)
      if is_made { earlier.push(had) }
      expect runs_of(desk.app.trial) == if is_made { asked } else { had }
      expect what_has_started(desk.app.trial) == what_has_started(before)

      is_new = is_made and not Set.of(handlers_in(had)).has_all(Set.of(handlers_in(asked)))
      expect desk.press("").contains("is new to the trial") == is_new
      expect not is_made or desk.app.dialog is none
    } else if deed is :undo {
      _ = desk.press("u")
      can_undo = earlier.last() is some(last) and is_allowed(before, last)
      expect runs_of(desk.app.trial) == if can_undo { earlier.pop() else had } else { had }
      expect what_has_started(desk.app.trial) == what_has_started(before)
    } else {
      _ = desk.press(match deed {
        :move => "+"
        :mark => "m\r"
        :wait => "w0930\r"
        else => "My"
      })

      if runs_of(desk.app.trial) != had { earlier.push(had) }
    }

    _ = desk.press(escape)
    expect trial_file.decode(trial_file.encode(desk.app.trial)) == desk.app.trial
  }
}
