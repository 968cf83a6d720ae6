// These tests run the real main on a simulated machine, so waiting takes no time.
import sim
import extra/tui
import server/scenarios {
  HostProcess, becomes_true, power_loss, read_file, remove_file, run_command, set_disk_fault,
  start_command, wait, write_file,
}
import ./desks { annas_clash, down, escape, home, left, right, up }
import ./rings { Mark }
import ./samples { annas_last_dog, annas_two_dogs, at, nine_runs, trial_of, two_easy_clashes }
import ./times { Timing }

with scenarios

const entries = """
  ring,class,height,number,handler,dog
  1,Agility 1,S,1,Åsa,Tuva
  1,Agility 1,S,2,Bo,Rex
  2,Hopp 1,L,1,Åsa,Zack
  """

// The terminal's code for leaving the full screen.
const screen_put_back = "\x1b[?1049l"

fn on_laptop(scene: fn()) { scenarios.run(main, autostart: false, scene) }

fn screen(window: HostProcess) -> Text {
  var pane = tui.Pane.new(80, 24, 0)
  _ = pane.push(window.terminal_output().bytes)
  pane.frame(0).text()
}

// Types the keys, and waits for the screen to show the text.
fn press(window: HostProcess, keys: Str, expected: Str) {
  window.type_text(keys)
  expect becomes_true(5s, () => screen(window).contains(expected))
}

fn start_trial(list: Str) -> HostProcess {
  write_file("entries.csv", list)
  start_command("trial --entries entries.csv", has_terminal: true)
}

fn open_new_trial() -> HostProcess {
  window = start_trial(entries)
  press(window, "", "08:08   1 Tuva")
  window
}

fn reopen() -> HostProcess { start_command("trial", has_terminal: true) }

fn quit(window: HostProcess) {
  window.type_text("q")
  expect window.wait_for_exit(5s) == 0
}

// A test that calls this runs once for each way to stop.
fn quit_or_lose_power_and_reopen(window: HostProcess) -> HostProcess {
  if each(true, false) { quit(window) } else { power_loss() }
  reopen()
}

// Returns the message of a command that has to fail.
fn refusal(arguments: Str) -> Text {
  result = run_command(arguments)
  expect result.exit_code == 1
  result.stderr
}

test "q quits, and the terminal is put back" {
  on_laptop(() => {
    window = open_new_trial()
    window.type_text("q")
    expect window.wait_for_exit(5s) == 0 and window.terminal_output().contains(screen_put_back)
  })
}

test "Ctrl-C isn't a success" {
  on_laptop(() => {
    window = open_new_trial()
    window.type_text("\x03")
    expect window.wait_for_exit(5s) == 130
  })
}

test "the terminal is put back after SIGTERM" {
  on_laptop(() => {
    window = open_new_trial()
    window.signal(:term)
    expect window.wait_for_exit(10s) == 143 and window.terminal_output().contains(screen_put_back)
  })
}

test "it says so if there's no terminal" {
  on_laptop(() => {
    write_file("entries.csv", entries)
    expect refusal("trial --entries entries.csv").contains("can't use the terminal")
  })
}

test "a move is there when the trial is opened again, and a new trial doesn't replace it" {
  on_laptop(() => {
    window = open_new_trial()
    window.type_text("+q")
    expect window.wait_for_exit(5s) == 0
    expect refusal("trial --entries entries.csv").contains("there's a trial there already")
    press(reopen(), "", "gap 0:00")
    expect (read_file("trial/order.json") else "").contains(`"dog":"Rex"},{"class"`)
  })
}

test "a bad entry list makes no trial" {
  on_laptop(() => {
    write_file("entries.csv", entries.replace(",L,", ",Huge,"))
    expect refusal("trial --entries entries.csv").contains("can't use the entries: line 4")
    expect refusal("trial").contains("there's no trial there")
  })
}

test "stray quotes make no trial, and the message fits in 80 columns" {
  on_laptop(() => {
    write_file("entries.csv", entries.replace("Tuva", "\"Tuva") + "\"")
    message = refusal("trial --entries entries.csv").trim()
    expect message.contains("line 2: check the quotes") and message.size <= 80
    expect refusal("trial").contains("there's no trial there")
  })
}

test "a damaged file is left alone" {
  on_laptop(() => {
    write_file("trial/order.json", "shopping list")
    expect refusal("trial").contains("order.json is damaged")
    expect read_file("trial/order.json") == "shopping list"
  })
}

test "a full disk is shown, and what can't be saved is printed at the end" {
  on_laptop(() => {
    window = open_new_trial()
    saved = read_file("trial/order.json")
    set_disk_fault(:full)
    press(window, "+", "NOT SAVED")
    window.type_text("q")
    expect window.wait_for_exit(5s) == 1 and read_file("trial/order.json") == saved
    expect window.terminal_output().contains(`"dog":"Rex"},{"class"`)
  })
}

test "a mark that has been shown outlasts a power cut" {
  on_laptop(() => {
    press(open_new_trial(), "+m0915\r", "▶09:15   1 Tuva")
    power_loss()
    press(reopen(), "", "▶09:15   1 Tuva")
  })
}

test "a mark for the present time goes by the laptop's own time zone, when m is pressed" {
  // The simulated clock starts just after 09:00 UTC.
  scenarios.run(main, autostart: false, settings: ["TZ=CET-1"], () => {
    window = open_new_trial()
    wait(5m)
    press(window, "m", "Went in at 10:05.")
    wait(2m)
    press(window, "\r", "▶10:05   1 Tuva")
  })
}

test "every kind of change that has been shown outlasts a power cut" {
  (keys, shown) = each(
    ("+", "gap 0:00"),
    ("{up}{up}>", "Ring 1 · empty"),
    ("s+", "minimum gap 5:30"),
    ("s{down.repeat(6)}+", "08:13   1 Zack"),
  )

  on_laptop(() => {
    window = open_new_trial()
    window.type_text(keys)
    press(window, escape, shown)
    power_loss()
    press(reopen(), "", shown)
  })
}

fn saved_trial() -> Trial {
  trial_file.decode(read_file("trial/order.json") else "") catch _ {
    panic("order.json is damaged")
  }
}

test "whatever fails during a save, the trial opens with that change or without it" {
  on_laptop(() => {
    window = open_new_trial()
    before = saved_trial()
    var after = copy before
    after.mark_current(0, Mark { place: 0, time: at(9, 15) })

    simulate(() => {
      window.type_text("m0915\r")
      wait(1s)
    })

    is_promised = screen(window).contains("▶09:15") and not screen(window).contains("NOT SAVED")
    power_loss()
    expect saved_trial() == after or (saved_trial() == before and not is_promised)
    press(reopen(), "", "1 Tuva")
  })
}

test "a second window can't open the trial until the first has gone" {
  on_laptop(() => {
    first = open_new_trial()
    expect refusal("trial").contains("already open in another window")

    press(first, "+m0915\r", "▶09:15   1 Tuva")
    first.signal(:kill)
    wait(1s)
    press(reopen(), "", "▶09:15   1 Tuva")
  })
}

test "of two windows that are started at once, just one has the trial" {
  on_laptop(() => {
    write_file("entries.csv", entries)
    entries_option = each(" --entries entries.csv", "")
    if entries_option.is_empty() {
      open_new_trial().signal(:kill)
      wait(1s)
    }

    sim.set_max_delay(10ms)  // By default, a start can be held up for seconds.
    windows = simulate(only: [], () => {
      started = List.filled_by(2, _ => start_command("trial{entries_option}", has_terminal: true))
      wait(2s)
      started
    })

    expect windows.count(window => window.exit_code() == 1) == 1
    expect windows.count(window => screen(window).contains("08:08   1 Tuva")) == 1
  })
}

// A trial that has none of the dogs in `entries`.
fn other_trial() -> Text { trial_file.encode(trial_of(["A/S: Anna Cia"])) }

test "a window that was left open doesn't overwrite a trial that has taken its place" {
  on_laptop(() => {
    window = open_new_trial()
    write_file("trial/order.json", other_trial())
    press(window, "m0915\r", "▶09:15")
    expect read_file("trial/order.json") == other_trial()
    expect screen(window).contains("NOT SAVED: something else has replaced order.json")

    window.type_text("q")
    expect window.wait_for_exit(5s) == 1 and read_file("trial/order.json") == other_trial()
    expect window.terminal_output().contains(`"mark":{"place":0,"time":33300}`)
  })
}

test "--entries starts no trial under a window that's still open" {
  on_laptop(() => {
    _ = open_new_trial()
    remove_file("trial/order.json")
    expect refusal("trial --entries entries.csv").contains("already open in another window")
    expect read_file("trial/order.json") is none
  })
}

// What can happen while a window is open. Someone else makes the changes to order.json.
type Happening = mark | setting | gate_lists | replace | damage | remove | fill_disk | free_disk

test "whatever happens to order.json, a window only replaces its own, and says if it hasn't saved" (
  happenings: [Happening; 8],
) {
  on_laptop(() => {
    window = open_new_trial()
    var shown = saved_trial(), foreign: Text? = none, is_full = false
    for minute, happening in happenings {
      before = copy shown
      gate_lists = read_file("trial/gate-lists.html")
      match happening {
        :mark => {
          window.type_text("m091{minute}\r")
          shown.mark_current(0, Mark { place: 0, time: at(9, 10 + minute) })
        }
        :setting => {
          window.type_text("s+{escape}")
          shown.set_timing(Timing { minimum_gap: shown.timing.minimum_gap + 30 })
        }
        :gate_lists => window.type_text("g")
        :replace | :damage => {
          text = if happening is :replace { other_trial() } else { "shopping list" }
          write_file("trial/order.json", text)
          foreign = text
        }
        :remove => {
          remove_file("trial/order.json")
          foreign = none
        }
        :fill_disk | :free_disk => {
          is_full = happening is :fill_disk
          set_disk_fault(if is_full { :full } else { :ok }, optional: true)
        }
      }

      wait(3s)
      if foreign is some(text) {
        expect read_file("trial/order.json") == text
        expect read_file("trial/gate-lists.html") == gate_lists
      }

      is_warned = screen(window).contains("NOT SAVED")
      can_save = foreign is none and not is_full
      if can_save { expect not is_warned }
      if shown != before {
        expect if can_save { saved_trial() == shown } else { is_warned }
      }
    }
  })
}

test "a failed save is made good once the disk has room" {
  on_laptop(() => {
    window = open_new_trial()
    set_disk_fault(:full)
    press(window, "m0915\r", "NOT SAVED")
    set_disk_fault(:ok)
    expect becomes_true(5s, () => not screen(window).contains("NOT SAVED"))
    power_loss()
    press(reopen(), "", "▶09:15   1 Tuva")
  })
}

test "a save that failed halfway isn't taken for someone else's" {
  on_laptop(() => {
    window = open_new_trial()
    set_disk_fault(:error_after(each(0, 1)))
    press(window, "m0915\r", "NOT SAVED")
    press(window, "m0916\r", "▶09:16")
    wait(3s)
    set_disk_fault(:ok)
    press(window, "m0917\r", "▶09:17")
    expect becomes_true(5s, () => not screen(window).contains("NOT SAVED"))
    expect saved_trial().rings[0].marks == [Mark { place: 0, time: at(9, 17) }]
  })
}

test "a trial that was away for a while, as on a USB stick, is saved once it's back" {
  on_laptop(() => {
    window = open_new_trial()
    saved = read_file("trial/order.json") else panic("the trial was made")
    remove_file("trial/order.json")
    set_disk_fault(:full)
    press(window, "m0915\r", "NOT SAVED")
    set_disk_fault(:ok)
    write_file("trial/order.json", saved)
    expect becomes_true(5s, () => not screen(window).contains("NOT SAVED"))
    expect saved_trial().rings[0].marks == [Mark { place: 0, time: at(9, 15) }]
  })
}

test "g saves fresh gate lists, or says that it couldn't" {
  on_laptop(() => {
    window = open_new_trial()
    press(window, "g", "Saved gate-lists.html")
    expect (read_file("trial/gate-lists.html") else "").contains("<td>08:08</td><td>2</td>")

    press(window, "m0915\r", "Press g for fresh gate lists.")
    press(window, "g", "Saved gate-lists.html")
    expect (read_file("trial/gate-lists.html") else "").contains("<td>09:15</td><td>2</td>")

    set_disk_fault(:full)
    press(window, "g", "The gate lists were NOT saved")
  })
}

test "a finished run's marked time is there when the trial is opened again, and in the gate lists" {
  on_laptop(() => {
    first = start_trial(annas_two_dogs)
    press(first, "", "Pixel")
    press(first, "m0900\r{right}{home}m0903\r{left}{home}{down}{down}m0901\r", "▶09:01   2 Kex")
    quit(first)

    second = reopen()
    press(second, "", annas_clash)
    press(second, "g", "Saved gate-lists.html")
    html = read_file("trial/gate-lists.html") else ""
    expect html.contains("<td>Pixel</td><td>Anna</td><td><div>Loke 09:04 Ring 2, gap 3:50<")
    expect html.contains("<td>Loke</td><td>Anna</td><td><div>Pixel done Ring 1, gap 3:50<")
  })
}

test "a wait is there after quitting or a power cut, and in the gate lists" {
  on_laptop(() => {
    first = start_trial(annas_two_dogs)
    press(first, "", "Pixel")
    press(first, "m0900\r{right}{home}m0903\r{left}w0930\r", "waits until 09:30")

    second = quit_or_lose_power_and_reopen(first)
    press(second, "", annas_clash)
    expect screen(second).contains("Ring 1 · waits until 09:30")
    press(second, "g", "Saved gate-lists.html")
    html = read_file("trial/gate-lists.html") else ""
    expect html.contains("<td>done</td><td>1</td>") and html.contains("<td>09:30</td><td>2</td>")
    expect html.contains("<td>Pixel</td><td>Anna</td><td><div>Loke 09:04 Ring 2, gap 3:50<")
    expect html.contains("<td>Loke</td><td>Anna</td><td><div>Pixel done Ring 1, gap 3:50<")
  })
}

test "the marks that M and 1 leave are there after quitting or a power cut" {
  on_laptop(() => {
    first = start_trial(annas_last_dog + "\n1,A1,L,8,Bo,Moa")
    press(first, "s--------{escape}", "Clash 1 of 1 · minimum gap 1:00")
    press(first, "", "Pixel    Anna")
    press(first, "m0900\r{right}{home}m0900\r{down}m0903\r{down}{down}m0904\r", "▶09:04   5 Saga")
    press(first, "M1", "▶09:03   3 Ior")

    second = quit_or_lose_power_and_reopen(first)
    press(second, "", "gap 0:00   Bo: Kex done")
    expect screen(second).contains("▶09:03   3 Ior")
    press(second, "{right}M1", "▶09:00   2 Kex")
  })
}

test "changes to the entries are there after quitting or a power cut, and in the gate lists" {
  on_laptop(() => {
    first = start_trial(nine_runs)
    press(first, "", "Pixel")
    press(first, "{down}{down}x1", "out     2 Kex")
    press(first, "{home}a\t9\tGun\tBus\r", "Gun is new")
    press(first, "{right}{home}{down}hCia\r", "gap 2:00   Cia:")
    expect screen(first).contains("gap 3:40   Åsa Ek:")
    board: Text = screen(first).cut_text("Clash ").0

    second = quit_or_lose_power_and_reopen(first)
    press(second, "", "gap 2:00   Cia:")
    expect screen(second).contains("gap 3:40   Åsa Ek:") and screen(second).starts_with(board)
    press(second, "g", "Saved gate-lists.html")
    html = read_file("trial/gate-lists.html") else ""
    expect html.count("<tr class=") == 10 and html.count("<td>out</td>") == 1
    expect html.cut_text("Ring 1 · A2").0.contains("<td>out</td><td>2</td><td>Kex</td>")
    expect html.count("gap 2:00") == 2 and html.count("gap 3:40") == 2
  })
}

test "what F did is there after quitting or a power cut" {
  on_laptop(() => {
    first = start_trial(two_easy_clashes)
    press(first, "s--------{escape}", "Clash 1 of 2 · minimum gap 1:00")
    press(first, "", "Pixel    Anna")
    press(first, "{down}F", "2 clashes have gone, and none is left.")

    press(quit_or_lose_power_and_reopen(first), "", "08:10   2 Loke")
    expect saved_trial().rings.map(ring => ring.runs.map(run => run.dog).join(" "))
      == ["Pixel Kex Ior Loke", "Nova Saga Zack Tuva"]
  })
}

// As the program saved it before a run could be withdrawn.
const two_spellings = [
  `{"timing":{"minimum_gap":300,"run":50,"height_change":120,"course_build":600,`,
  `"course_walk":480},"rings":[{"name":"1","opens":28800,"earlier_marks":[],`,
  `"mark":{"place":0,"time":28800},"wait":{"until":29400},"runs":[`,
  `{"class":"A1","height":"small","number":"1","handler":"Bo","dog":"Kex"},`,
  `{"class":"A1","height":"medium","number":"2","handler":"Anna-Karin Ek","dog":"Pixel"}]},`,
  `{"name":"2","opens":28800,"earlier_marks":[],"runs":[`,
  `{"class":"H1","height":"large","number":"6","handler":"Anna Karin Ek","dog":"Loke"}]}]}`,
].join("")

test "an older trial opens as it was, and h makes one handler of its two spellings" {
  on_laptop(() => {
    write_file("trial/order.json", two_spellings)
    window = reopen()
    press(window, "", "08:10   2 Pixel    Anna-Karin Ek")
    expect screen(window).contains("No clashes") and read_file("trial/order.json") == two_spellings
    press(window, "{right}hAnna-Karin Ek\r", "gap 1:10   Anna-Karin Ek:")
  })
}

// As the program saved it when a ring had room for just one mark.
const one_mark_a_ring = [
  `{"timing":{"minimum_gap":300,"run":50,"height_change":120,"course_build":600,`,
  `"course_walk":480},"rings":[{"name":"1","opens":28800,"mark":{"place":0,"time":32400},"runs":[`,
  `{"class":"A1","height":"large","number":"1","handler":"Anna","dog":"Pixel"},`,
  `{"class":"A1","height":"extra_large","number":"2","handler":"Bo","dog":"Kex"},`,
  `{"class":"A1","height":"extra_large","number":"3","handler":"Cia","dog":"Ior"}]},`,
  `{"name":"2","opens":28800,"mark":{"place":0,"time":32580},"runs":[`,
  `{"class":"H1","height":"large","number":"4","handler":"Dan","dog":"Nova"},`,
  `{"class":"H1","height":"large","number":"5","handler":"Eva","dog":"Saga"},`,
  `{"class":"H1","height":"large","number":"6","handler":"Anna","dog":"Loke"}]}]}`,
].join("")

test "an older trial opens with its marks, and keeps them" {
  on_laptop(() => {
    write_file("trial/order.json", one_mark_a_ring)
    window = reopen()
    press(window, "", "gap 3:50   Anna: Pixel 09:00 Ring 1 → Loke 09:04 Ring 2")
    expect screen(window).contains("▶09:00   1 Pixel")
      and screen(window).contains("▶09:03   4 Nova")
    press(window, "{down}{down}m0901\r", annas_clash)
  })
}

test "a trial that was saved with a slip opens with no question, and the slip can be mended" {
  // As the program saved Pixel 0900, Nova 0903 and Kex 0801, before it asked about slips.
  saved = one_mark_a_ring
    .replace(
      `"mark":{"place":0,"time":32400}`,
      `"earlier_marks":[{"place":0,"time":32400}],"mark":{"place":1,"time":28860}`,
    )
    .replace(`"mark":{"place":0`, `"earlier_marks":[],"mark":{"place":0`)

  on_laptop(() => {
    write_file("trial/order.json", saved)
    window = reopen()
    press(window, "", "▶08:01   2 Kex")
    expect screen(window).contains("No clashes") and not screen(window).contains("sets aside")
    press(window, "m0901\r", annas_clash)
  })
}
