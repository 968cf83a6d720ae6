// Withdraws a run, gives it another handler, or adds a late entry.
part of app

// Returns the run under the cursor, or else says why it can't be changed.
fn App.run_to_change(edit self) -> Entry? {
  if @cursor.row.level is not :dog {
    @say("Go to a dog first.")
  } else if @cursor.row.place < @trial.rings[@cursor.ring].started_count() {
    @say(notices.refused(:change_of_run, :already_started))
  } else {
    return @selected_entry()
  }

  none
}

// Withdraws the run under the cursor, or puts it back.
pub fn App.toggle_withdrawal(edit self) {
  entry = @run_to_change() else return
  if entry.is_withdrawn {
    details = Details { ..entry.details(), is_withdrawn: false }
    amendment = Amendment { ring: @cursor.ring, place: @cursor.row.place, details }
    @amend([amendment], "{entry.dog} is back.") catch refusal {
      @say(notices.refused(:change_of_run, refusal))
    }

    return
  }

  @ask_which_runs(RunsQuestion {
    change: :withdrawal,
    all: entry_changes.withdrawals(@trial, @cursor),
  })
}

pub fn App.ask_for_handler(edit self) {
  if @run_to_change() is not none { @dialog = :handler(HandlerForm {}) }
}

// Gives the run under the cursor to the handler whose name was typed.
pub fn App.change_handler(edit self, typed: Str) {
  claim @trial.marks() == (old @trial).marks()

  handler = entry_changes.read_handler(@trial, typed) catch mistake {
    return @refuse_handler(typed, mistake.message)
  }

  if @selected_entry()?.handler == handler {
    return @refuse_handler(typed, "{handler} has this run already.")
  }

  @ask_which_runs(RunsQuestion {
    change: :handover(typed),
    all: entry_changes.handovers(@trial, @cursor, handler),
  })
}

fn App.refuse_handler(edit self, name: Str, problem: Str) {
  @dialog = :handler(HandlerForm { name, problem })
}

// There's nothing to ask if the dog has no other run, or if either answer would be refused.
fn App.ask_which_runs(edit self, question: RunsQuestion) {
  if question.all.size > 1 and @trial.allows(question.all[0]) {
    @dialog = :which_runs(question)
  } else {
    @change_runs(question, 1)
  }
}

// Makes the first `count` of the question's amendments.
pub fn App.change_runs(edit self, question: RunsQuestion, count: Size) {
  claim @trial.marks() == (old @trial).marks()

  Details { handler, dog, .. } = question.all[0].details
  is_new = entry_changes.known_handler(@trial, handler) is none
  runs = count.with_noun("run", "runs")
  notice = match question.change {
    :withdrawal => "{dog} is withdrawn from {runs}."
    :handover(_) => "{handler} has {dog} for {runs}."
  }

  @dialog = none
  @amend(question.all[..count], notice) catch refusal {
    problem = notices.refused(:change_of_run, refusal)
    return match question.change {
      :withdrawal => @say(problem)
      :handover(typed) => @refuse_handler(typed, problem)
    }
  }

  if is_new { @reminder = :new_handler(handler) }
}

fn App.amend(edit self, all: [Amendment], notice: Str) {
  claim if fails { self == old self }
  claim if succeeds {
    @trial.orders() == all_amended((old @trial).orders(), all) and has_way_back(old self, self)
  }

  claim if clashes_made(old @trial, @trial) > 0 {
    @notice == notices.new_clashes(clashes_made(old @trial, @trial))
  }

  before = clashes.find(@trial)
  back = @trial.amend_all(all)
  @say(notice)
  @record(:amendments(back), @cursor, before)
}

pub fn App.ask_for_late_entry(edit self) {
  height = @trial.rings[@cursor.ring].runs[@cursor.row.place].height
  @dialog = :late_entry(EntryForm { typed: Typed { height: height.short } })
}

// Adds the entry to the cursor's class, in the cursor's ring.
pub fn App.add_late_entry(edit self, typed: Typed) {
  claim @trial.marks() == (old @trial).marks()

  class = @trial.rings[@cursor.ring].runs[@cursor.row.place].class
  entry = entry_changes.late_entry(@trial, class, typed) catch mistake {
    @dialog = :late_entry(EntryForm { typed, problem: mistake.message })
    return
  }

  is_new = entry_changes.known_handler(@trial, entry.handler) is none
  @dialog = none
  @enter(entry) catch refusal {
    @dialog = :late_entry(EntryForm { typed, problem: notices.refused(:late_entry, refusal) })
    return
  }

  if is_new { @reminder = :new_handler(entry.handler) }
}

fn App.enter(edit self, entry: Entry) {
  claim if fails { self == old self }
  claim if succeeds { has_way_back(old self, self) }
  claim if clashes_made(old @trial, @trial) > 0 {
    @notice == notices.new_clashes(clashes_made(old @trial, @trial))
  }

  before = clashes.find(@trial)
  ring = @cursor.ring
  @trial.enter(@trial.rings[ring].name, entry)
  place = @trial.rings[ring].runs.find(entry) else panic("no two rings have one name")
  @say("{entry.dog} is entered.")
  @record(:removal(ring, place), cursors.on_dog(ring, place), before)
}
