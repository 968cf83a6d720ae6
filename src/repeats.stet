// The two rules against entering anything twice. A withdrawn run counts in both.
import ./entries { Entry }
import ./rings { Refusal, Ring }

// Every trial keeps to the first rule: no two of its entries are the same dog in one class, or have
// the same number, as it's written, in one height.
pub spec fn are_repeats(a: Entry, b: Entry) -> Bool {
  a.class == b.class
    and ((a.dog == b.dog and a.handler == b.handler)
      or (a.height == b.height and a.number == b.number))
}

// Only a new entry must also meet the second: its number differs from the others in its height by
// more than zeros at its start. An older trial may have both 1 and 01.
pub spec fn have_one_number(a: Entry, b: Entry) -> Bool {
  a.class == b.class and a.height == b.height and without_zeros(a.number) == without_zeros(b.number)
}

// Fails if the entry breaks the first rule with any run but the one that it replaces.
pub fn check_for_any_trial(all: [Ring], entry: Entry, replaced: Entry?) {
  claim succeeds == every ring in all {
    every run in ring.runs { run == replaced or not are_repeats(run, entry) }
  }

  (run, likeness) = most_alike(all, entry, replaced) else return
  if likeness is not :same_but_for_zeros { fail refusal(run, likeness) }
}

// Fails if the entry breaks either rule.
pub fn check_new_entry(all: [Ring], entry: Entry) {
  claim succeeds == every ring in all {
    every run in ring.runs {
      not are_repeats(run, entry) and not have_one_number(run, entry)
    }
  }

  (run, likeness) = most_alike(all, entry, none) else return
  fail refusal(run, likeness)
}

type Likeness = same_dog | same_number | same_but_for_zeros

fn likeness_of(a: Entry, b: Entry) -> Likeness? {
  if a.class != b.class { return none }
  if a.dog == b.dog and a.handler == b.handler { return :same_dog }
  if a.height != b.height or without_zeros(a.number) != without_zeros(b.number) { return none }
  if a.number == b.number { :same_number } else { :same_but_for_zeros }
}

fn without_zeros(number: [u8]) -> [u8] { number[number.skip(0, "0")..] }

// Returns the first run that breaks the first rule, or else the first that breaks the second.
fn most_alike(all: [Ring], entry: Entry, replaced: Entry?) -> (Entry, Likeness)? {
  var nearly: (Entry, Likeness)? = none
  for ring in all {
    for run in ring.runs {
      likeness = likeness_of(run, entry) else continue
      if run == replaced { continue }
      if likeness is not :same_but_for_zeros { return (run, likeness) }
      if nearly is none { nearly = (run, likeness) }
    }
  }

  nearly
}

fn refusal(run: Entry, likeness: Likeness) -> Refusal {
  if likeness is :same_dog { :dog_is_there(run) } else { :number_is_there(run) }
}
