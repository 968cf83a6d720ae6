// Small trials for the other modules' tests.
import random
import ./entries { Details, Entry, Height }
import ./rings { Mark }
import ./times { Timing }
import ./timetable
import ./trials { Amendment, Trial }

// Each text is a ring, such as "A/S: Anna Bo, A/L: Cia, B/S: Anna", which has the classes A and B.
// The rings are named 1, 2 and so on. Every entry has its own number, and its own dog named after
// it. A handler in brackets, as in "(Bo)", has a withdrawn run.
pub fn trial_of(orders: [Str]) -> Trial {
  var trial = Trial.new(), number = 0
  for index, order in orders {
    for group in order.split_text(", ") {
      (heading, some(handlers)) = group.cut(':') else panic("a group has a heading")
      (class, some(short)) = heading.cut('/') else panic("a heading has a height")
      height = Height.all.first_where(each => each.short == short) else panic("that's no height")
      for word in handlers.words() {
        number += 1
        entry = Entry {
          class,
          height,
          number: "{number}",
          is_withdrawn: word.starts_with("("),
          handler: word.trim_prefix("(").trim_suffix(")"),
          dog: "Dog{number}",
        }

        trial.enter("{index + 1}", entry) catch _ { panic("the entries differ") }
      }
    }
  }

  trial
}

// A handler needs one dog's run between two of their own.
pub fn brisk_trial(rings: [Str]) -> Trial {
  var trial = trial_of(rings)
  trial.set_timing(Timing { minimum_gap: 50, run: 50 })
  trial
}

// Anna is due in both rings at 08:08.
pub const two_rings: [Str] = ["A/S: Anna Bo Cia, A/L: Dan Eva, B/L: Fia", "C/S: Anna Gun Hans"]

// Anna has the first run in one ring, just before a change of height, and the last in the other.
pub const annas_two_dogs = """
  ring,class,height,number,handler,dog
  1,A1,L,1,Anna,Pixel
  1,A1,XL,2,Bo,Kex
  1,A1,XL,3,Cia,Ior
  2,H1,L,4,Dan,Nova
  2,H1,L,5,Eva,Saga
  2,H1,L,6,Anna,Loke
  """

// With a minimum gap of 1:00, Anna and Dan each have a clash that a move of one dog fixes.
pub const two_easy_clashes = """
  ring,class,height,number,handler,dog
  1,A1,L,1,Anna,Pixel
  1,A1,L,2,Anna,Loke
  1,A1,L,3,Bo,Kex
  1,A1,L,4,Cia,Ior
  2,H1,L,5,Dan,Nova
  2,H1,L,6,Eva,Saga
  2,H1,L,7,Dan,Tuva
  2,H1,L,8,Fia,Zack
  """

// Anna has the only run in one ring, and the last of six in the other.
pub const annas_last_dog = """
  ring,class,height,number,handler,dog
  1,A1,L,1,Anna,Pixel
  2,H1,L,2,Bo,Kex
  2,H1,L,3,Cia,Ior
  2,H1,L,4,Dan,Nova
  2,H1,L,5,Eva,Saga
  2,H1,L,6,Fia,Zack
  2,H1,L,7,Anna,Loke
  """

// It has no clashes. Kex runs twice, and Åsa Ek has two dogs.
pub const nine_runs = """
  ring,class,height,number,handler,dog
  1,A1,S,1,Anna,Pixel
  1,A1,M,2,Bo,Kex
  1,A1,L,3,Cia,Ior
  1,A1,L,4,Åsa Ek,Tuva
  1,A2,L,5,Dan,Nova
  2,H1,L,6,Åsa Ek,Loke
  2,H1,L,7,Eva,Saga
  2,H2,M,2,Bo,Kex
  2,H2,M,8,Fia,Zack
  """

pub fn at(hour: Int, minute: Int, second: Int = 0) -> Int { hour * 3600 + minute * 60 + second }

// Writes each ring as `trial_of` reads it.
pub fn orders(trial: Trial) -> List<Text> {
  trial.rings.map(ring => {
    var order = ""
    for place, run in ring.runs {
      if ring.is_edge(place, :height) {
        order.add("{if place > 0 { ", " } else { "" }}{run.class}/{run.height.short}:")
      }

      order.add(if run.is_withdrawn { " ({run.handler})" } else { " {run.handler}" })
    }

    order
  })
}

pub fn runs_of(trial: Trial) -> List<List<Entry>> { trial.rings.map(ring => ring.runs) }

pub fn withdrawal(trial: Trial, ring: Size, place: Size) -> Amendment {
  details = Details { ..trial.rings[ring].runs[place].details(), is_withdrawn: true }
  Amendment { ring, place, details }
}

// A generated entry. There are few handlers, so that they often clash.
pub data Draw { ring: Few, class: Few, is_large: Bool, handler: Handler }
pub type Few = Int where 0 <= it <= 2
pub type Handler = Int where 0 <= it <= 5

// The pauses are short, so that classes interleave.
const short_pauses = Timing {
  minimum_gap: 60,
  run: 60,
  height_change: 30,
  course_build: 60,
  course_walk: 30,
}

// A generated trial. If its first ring has a run at the place `marked`, that's the current dog.
// Otherwise it has no mark.
pub fn drawn_trial(draws: [Draw], marked: u8? = none) -> Trial {
  var trial = Trial.new()
  trial.set_timing(short_pauses)
  for number, draw in draws.first_items(30) {
    entry = Entry {
      class: "C{draw.class}",
      height: if draw.is_large { :large } else { :small },
      number: "{number}",
      handler: "H{draw.handler}",
      dog: "Dog{number}",
    }

    trial.enter("{draw.ring}", entry) catch _ { panic("the entries differ") }
  }

  if trial.rings.first() is some(ring) and marked is some(place) and place < ring.runs.size {
    trial.mark_current(0, Mark { place, time: at(8, 3) }) catch _ { panic("nothing has run") }
  }

  trial
}

// A generated trial with room for every kind of move: up to three classes in a ring, three heights
// in a class and four dogs in a height. No ring has started.
pub fn seeded_trial(seed: u64) -> Trial {
  var rng = random.new(seed), rings = List<Text>()
  handler_count = 5 + rng.below(12)
  for ring in 0..2 + rng.below(2) {
    var groups = List<Text>()
    for class in 0..1 + rng.below(3) {
      for height in Height.all[rng.below(3)..].first_items(1 + rng.below(3)) {
        handlers = List.filled_by(1 + rng.below(4), _ => "H{rng.below(handler_count)}")
        groups.push("C{2 * ring + class}/{height.short}: {handlers.join(" ")}")
      }
    }

    rings.push(groups.join(", "))
  }

  var trial = trial_of(rings.map(ring => ring[..]))
  trial.set_timing(Timing { ..short_pauses, minimum_gap: 60 * (1 + rng.below(3)) })
  trial
}

// Withdraws about a third of the runs: those whose choice is 0. The choices repeat as needed.
pub fn withdraw_some(edit trial: Trial, choices: [Few]) {
  for number, slot in timetable.slots(trial) {
    if choices[number % choices.size] == 0 {
      _ = trial.amend(withdrawal(trial, slot.ring, slot.place))
    }
  }
}
