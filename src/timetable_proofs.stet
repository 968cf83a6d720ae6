// Steps toward `a_withdrawn_run_changes_no_time`.
part of timetable

proof fn same_plan(with_it: Ring, without: Ring, gone: Size, timing: Timing) {
  require lacks_only(with_it, without, gone)
  claim every place in 0..without.runs.size {
    planned_starts(without, timing)[place]
      == planned_starts(with_it, timing)[place_with(place, gone)]
  }
}

// The same as `trusted_marks`, in a form that suits induction.
spec fn without_slips(marks: [Mark]) -> [Mark] {
  first = marks.first() else return []
  rest = without_slips(marks[1..])
  if rest.size > 0 and first.time > rest[0].time { rest } else { [first] + rest }
}

proof fn same_trust(with_it: [Mark], without: [Mark], gone: Size) {
  require are_shifted(with_it, without, gone)
  claim are_shifted(without_slips(with_it), without_slips(without), gone)

  if with_it.size > 0 { same_trust(with_it[1..], without[1..], gone) }
}

proof fn same_start(with_it: Ring, without: Ring, gone: Size, timing: Timing, place: Size) {
  require lacks_only(with_it, without, gone), place < without.runs.size
  claim starts(without, timing)[place] == starts(with_it, timing)[place_with(place, gone)]

  same_plan(with_it, without, gone, timing)
  same_trust(with_it.marks, without.marks, gone)
  spec own = place_with(place, gone)
  prove start_at(own, planned_starts(with_it, timing), trusted_marks(with_it))
    == start_at(place, planned_starts(without, timing), trusted_marks(without))
  prove planned_starts(without, timing).get(without.started_count()) is none
    or planned_starts(without, timing)[without.started_count()]
      == planned_starts(with_it, timing)[with_it.started_count()]
}
