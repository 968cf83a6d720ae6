# Dog agility running order

This program is for the secretary of a dog agility trial, where dogs run in several rings at once. It fills a terminal window, and shows the rings side by side with an estimated start time for every run. When a handler has too little time between two runs, that's a **clash**. The program lists the clashes, and proposes small moves that separate the runs without resetting the jumps more often. During the day you tell it which dog is in the ring, and it updates the times and saves gate lists to print.

## An example
**1. Start a trial.** Run these commands in this folder, in a window of at least 80 columns and 24 rows. They build the program, and start a trial in tmp/saturday from the demo's entry list.

    stet build
    tmp/main tmp/saturday --entries demo/entries.csv

The demo has three rings, and the left and right arrows go between them. Under the rings is the list of clashes, which is headed "Clash 1 of 22". The first is Elin Ek's, who has four and a half minutes between two runs where the club wants five:

    gap 4:30   Elin Ek: Pixel 08:08 Ring 2 → Tindra 08:13 Ring 1

**2. Fix its clashes.** Press `f`, and the program proposes five fixes for that clash. This is the first:

    1  Ring 1: run Tindra 1 place later

Press Enter to take it, and the screen says "Fixed for Elin Ek." Then press `F` to take all the other easy fixes at once. The screen says "19 clashes have gone, and 2 are left." Those two stay on the list, where you can go to them with `n` and move the dogs by hand with `-` and `+`.

**3. Mark a ring that's behind.** Suppose that ring 1's first dog, which was due at 08:08, goes in at 08:30. The cursor is in ring 1, so press Home to go to that dog. Press `m`, type 0830 and press Enter. The dog's row now reads:

    ▶08:30   1 Pixel    Lars Dahl

The rest of ring 1 follows from that time, and the screen says "Marked, with 3 new clashes." Press `F` again, and it says "2 clashes have gone, and 1 is left."

**4. Save the gate lists.** Press `g`, and the screen says "Saved gate-lists.html in the trial's folder." Open tmp/saturday/gate-lists.html in a browser and print it. It has a sheet for each class.

Press `q` to quit. Every change is saved as it's made, in order.json in the trial's folder, so this opens the trial as you left it:

    tmp/main tmp/saturday

## Your own trial
The entry list is a CSV file with a row for each run. Its columns are `ring`, `class`, `height`, `number`, `handler` and `dog`, or in Swedish `ring`, `klass`, `storlek`, `startnummer`, `förare` and `hund`. The heights are XS, S, M, L and XL, or X-Small to X-Large. Commas or semicolons will do, and other columns are ignored.

Give each trial a new folder, and begin with `s`, since the timings start as guesses. On the day, mark the current dog in every ring before you press `f` or `F`. After a mark, a wait or a fix, the screen says to press `g` for fresh gate lists. Read the [limits](#limits) before you rely on "No clashes".

| Key | What it does |
|-|-|
| Arrows, PgUp, PgDn, Home | Go to a dog, or to the heading of a height or a class |
| `-` `+` | Run that dog, height or class earlier or later |
| `<` `>` | Send that class to the end of another ring |
| `x` | Withdraw that run, or put it back |
| `h` | Give that run another handler |
| `a` | Add a late entry to that class |
| `u` | Undo a move, a fix or a change to the entries |
| `n` `p` | Go to the next or previous clash |
| `f` | Propose fixes for the selected clash. Enter takes the first |
| `F` | Take the first fix of every clash, if it moves only dogs |
| `m` | Mark the dog that's in the ring, which finishes the runs before it and updates the times |
| `w` | Make the ring wait until a time, which finishes the current dog. Also finishes a ring's last dog |
| `M` | Take back a mistaken mark: `1` for the ring's last mark, or `y` for all of its marks. Either ends its wait |
| `g` | Save gate-lists.html in the trial's folder, to print from a browser |
| `s` | Set the club's minimum gap, the timings and when each ring opens |
| `?` `q` | List the keys, and quit |

### Taking all the easy fixes
`F` takes the first fix of every clash on the list, in all the rings and with no question, and says how many clashes have gone and how many are left. It takes only fixes that move one dog or both dogs, and leaves a clash whose first fix moves a height or a class, or that has none. The cursor stays on its dog or its heading.

One `u` undoes all of it. That's refused, and nothing changes, if a run that `F` left in another place has started. If there's nothing to take, `F` says so, and `u` still undoes what came before.

### Marks
Marking a dog finishes the runs before it. A finished run reads "done" and shows no time. If you marked it, it keeps that time, and clashes, fixes and gate lists all go by it. Marking the current dog again replaces its time. A time that you type is on the minute, unless earlier runs in the ring are marked within that minute. Then it takes the latest of their times, seconds and all.

A finished run that you never marked is counted back, by the timings, from the first marked run after it in its ring, but never to before the last marked run before it.

For as long as a marked time is later than that of a marked run after it in its ring, it's taken for a **slip**, and its run counts as never marked. That can hide a short gap, so a mark that would make a new slip asks first. Only `y` makes the mark, and Escape changes nothing. If you said yes by mistake, mark that dog again before it's finished.

**`M` and `1` take back only the ring's last mark,** and end any wait. The dog that was marked before it is current again, with its time, and the runs after that dog are to come, so one that was passed over can be given a later turn. With no earlier mark, the ring hasn't started. A wait that the mistaken mark ended doesn't come back. `M` and `y` forget all of the ring's marks.

### Standstills
When a ring stands still, press `w`, type the time that it goes on as HHMM, and press Enter. The current dog is finished and keeps its marked time. The next run starts at the time that you typed, or when the timings would have it if that's later, and the rest follow. The runs to come can still be moved, and the time stays with the ring.

A second `w` replaces the time, the ring's next mark ends the wait, and `u` leaves it alone. If no run is to come, `w` and Enter just finish the current dog. To mend a dog's time once `w` has finished it, press `M` and `1`, and mark it again. A ring with no mark can't wait, so set its opening time instead.

### Times that have passed
The **latest mark** is the latest time among the rings' last marks, and a wait isn't a mark. No fix, by `f` or `F`, moves a run that's due before it, or puts a run before it, even in a ring with no mark. A run that's due exactly then may move.

Those runs don't count as finished, so their clashes are shown, and you can move them by hand. If `f` has no fix for a clash that has such a run still to come, or `F` leaves one, the bottom line says that the run's ring needs a fresh mark.

If you send a class to a ring where its first run is due before the latest mark, it goes there, and the bottom line warns that its times have passed. Its clashes can go unseen until you give that ring a fresh mark, a wait or a later opening.

### Changing the entries
**`x` withdraws a run.** It stays in its place and reads "out", on the screen and the gate lists. It takes no time and is in no clash, and a height or a class with nobody left takes none either. It can be moved but not marked. `x` again puts it back.

**`h` changes a run's handler.** Type the name and press Enter. If the dog has other runs to come with the same handler, `x` and `h` ask first: press `1` for this run, or `a` for all of them. Neither key works on a run once it, or a later one in its ring, has started.

**`a` adds a late entry** to the cursor's class and ring. Give the height, the number, the handler and the dog, with Tab between them, and press Enter. It goes last in its height, and a new height goes last in its class, unless that's before a run that has started.

What you type is checked and matched as the entry list is, and withdrawn entries count. A refusal changes nothing, and leaves what you typed. If the handler is new to the trial, the bottom line says so, since a typing slip would hide a clash. An older trial may have one handler under two spellings, and `h` with one of them, typed exactly, joins the runs to come. If a typed name matches several handlers and none is spelled exactly so, it's the one whose run comes first, going ring by ring.

## Limits
**Names and the entry list**
- A handler is known by name, so tell two namesakes apart, as in "Anna Berg (Lund)".
- When the list is read or a name is typed, case, spaces, hyphens, dashes, full stops and apostrophes count for nothing in a handler's name.
- Two names that differ only in spaces are therefore one handler, even "Ann Aberg" and "Anna Berg".
- Any other difference in spelling makes two handlers, so a clash between "Anna-Karin Ek" and "Anna-Carin Ek" isn't found.
- Two stray quotes would make one cell of the rows between them. So a list is refused if any cell, used or not, has both a line break and five or more of the list's separators, and the message gives the line where that row starts. Other cells with line breaks are read.

**Clashes and fixes**
- A dog with two handlers can be due in two rings at once, with no clash.
- Only runs clash, so a handler's run during her course walk in another ring isn't reported.
- `f` can move a class whose course is being built or walked.

**Marks, waits and times**
- The times never follow the clock by themselves. In a ring whose mark is old, a clash can be missed, and if every ring's mark is old, a fix can move a dog to a time that has passed since.
- A mark that's mistyped as later, such as 1904 for 0904, gets no question, and can hide its ring's clashes. It also holds back the fixes in every ring until you mend it.
- The time of a finished run that you never marked is a guess, so its gaps can look shorter or longer than they were.
- A wait's time is the next dog's, so a course walk comes before it.
- A break can't be planned ahead, and a wait stays after its time has passed.
- `a`, `x` and `u` can give a run a time that has passed, and they give no warning of that.
- A trial is one day. A mark after midnight counts as that morning, so it gets the question about slips, and its ring's clashes with rings that read 24:00 aren't found. A wait until after midnight counts as that morning too, so it delays nothing.

**Changes and undo**
- `x` puts back one run at a time, even if it withdrew several at once.
- A late entry stays in the cursor's ring, even if another ring has that height.
- `u` undoes the moves, fixes and changes to the entries that were made since the program started, but not marks or settings. It stops at one whose runs have started since, or whose turn has passed.
- Ctrl-Z hides the program and undoes nothing, and typing `fg` brings it back.

## What's proved
Something is *proved* if the compiler has shown that it holds for every trial, and *tested* if it has only been tried on some. The proofs cover what the program works out from the entries and the times that it has. Reading the entry list is only tested, and so is deciding which names and numbers are the same. It's also only tested that a key asks for the right change, with the time or the name that you typed, that an allowed change isn't refused, and that what's drawn, printed and saved is what was worked out.

**The order**
- No entry is ever listed twice, and no move loses or alters one. No height has a number twice as it's written, and no class has the same dog and handler twice.
- In each ring, a class runs without a break, and so does each height within it.
- Finished runs and the current dog keep their places, their entries and their times, through every move, fix, change to the entries and undo, unless a mark in their ring is taken back.
- A move reorders just the runs that it names. A mark, a wait or a setting reorders none.
- A withdrawal or a change of handler alters just the runs that it names, all of them or none, and never their class, height, number or place. Finding a dog's other runs is only tested.
- In its ring, a late entry goes last in its height, or else in its class, and reorders no other run.

**Marks, waits and times**
- No move, fix, change to the entries or undo changes a mark, a wait or a setting. No mark or wait changes a setting, and no setting changes a mark or a wait.
- Marking a dog ends its ring's wait, and leaves every other run's mark as it was. Taking back a ring's last mark ends its wait, and leaves every other mark and the order as they were. Taking back all of its marks forgets those and no others.
- A typed mark stays within its minute, and never comes before an earlier run's mark in that minute.
- No marked time becomes a slip unless you press `y`. The times that a mark would make slips of are found exactly. That the question shows them, and isn't asked if there are none, is only tested.
- A marked run starts at its marked time, unless that's a slip. The other finished runs are counted back, as "Marks" describes. The runs to come follow by the timings from the ring's last mark, or else from its opening. No run starts before one that's ahead of it in its ring.
- A wait finishes the current dog, and changes no mark and no started run's time. The next run starts at the wait's time, or by the timings if that's later.
- A withdrawn run is never marked, and every other run starts just when it would if that one had never been entered.

**Clashes and fixes**

These go by the estimated times, so they're only as good as your marks.
- The list of clashes has every two runs of one handler that are closer than the minimum, unless both are finished or either is withdrawn. It has nothing else and nothing twice, and its gaps are right.
- If a move by hand or a change to the entries makes new clashes, a warning counts them, however many others it ends. There's no warning for a clash that only gets tighter, or for one that an undo makes, but both are on the list.
- The gap that a fix states, and the number of clashes that it says it leaves, are right.
- `F` leaves the cursor on its dog or its heading, and a second `F` straight after it changes nothing. That it takes every fix that it should and no other, and that its counts are right, is only tested.

**Undo and saving**
- Straight after a move, the opposite move is allowed, and gives back the same trial.
- Each move, fix or change to the entries records how to undo it, and `u` carries out the latest record or changes nothing. An `F` that moves nothing adds no record. That `u` is refused only if a run has started since, and that other keys leave the records alone, is only tested.
- The program writes a file only by saving the whole of it.

## What's checked as it runs
Each fix is tried on a copy of the trial, and is offered only if it passes. It's proved that one that passes separates the two runs, gives nobody a new clash or a tighter one, and moves no run from or to a time before the latest mark. `F` takes only fixes that pass, and it's proved that together they do no such harm either.

Every `F` checks that it moves only dogs that haven't started, each within its own height. It's proved that every height and class then stays where it was, and that `u` straight afterwards is never refused and gives back just the order before.

## What's only tested
- **The search.** On generated trials, it finds every safe move of one dog, both dogs, a height or a class that a slow model finds, and the five smallest are offered, in order. They're the fixes of a trial without the withdrawn runs, and none names one. NOTES.md says which moves count.
- **The screen and the gate lists.** Under generated keys, each row of the board with its time and its shortest gap, the list of clashes, the warnings, the dialog of fixes and the gate lists are compared with a slow model of the day. So are the times and the clashes, through generated days of marks, waits, moves and fixes. Examples cover what each key does.
- **`F`.** After generated keys, it gives the order that `f` and Enter give clash by clash, and its counts are those of the slow model of the day.
- **Times that have passed.** After generated keys, `f` and `F` ask for a fresh mark, and a class that's sent gets its warning, just when the slow model of the day calls for it.
- **`M` and `1`.** After generated keys and a mistaken mark, they give back the marks and the times of the slow model.
- **`x`, `h` and `a`.** Among generated moves, marks and undos, each one's question, refusal and result, and whether the handler is called new, are compared with plain lists.
- **Saving and loading.** Every trial that generated keys reach reads back the same, and older trials open. A change that's shown as saved outlasts a power cut, and a kill, a power cut or a failing disk during a save leaves the trial with that change or without it. Of two windows, just one gets the trial, and a window doesn't overwrite an order.json that isn't its own.
- **The entry list.** Each row becomes one entry, two stray quotes don't lose one, zeros at the start of a number don't hide a repeat, and a name is matched whatever its case and spacing, and a handler's whatever its hyphens, dashes, full stops and apostrophes.
- **The example.** test/example.py follows the example on this page in the built program.
- **Size.** test/largest.py runs a trial of 4,000 runs, where a proposal takes about a tenth of a second, and `F` takes 10 to 20 seconds for its hundreds of clashes. test/easy_fixes.py gives `F` two seconds for about 800 runs and 50 clashes, where it takes under a tenth of one.
