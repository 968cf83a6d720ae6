# Notes

## Open questions
None.

## Rules that always hold
1. Every entry, late or withdrawn too, appears exactly once, whatever I move. Only undoing a late entry removes one.
2. A dog stays with its own class and height, so the jumps are set once for each height in a class.
3. Finished runs never move, and nor does the dog that's in the ring. Only I can reopen them, by taking back a mistaken mark.
4. A proposed fix separates the two runs, and never gives anyone a new clash or a tighter one, going by the times that I marked.
5. Every gap that's shorter than the club's minimum is shown, until both runs are finished, going by the times that I marked.
6. If the program or the laptop stops, I get my order back.
7. Slips aside, a run that I've marked keeps that time once it's finished, through later marks, changes of the settings and closing the trial.
8. No time that I marked becomes a slip unless I've said yes.
9. A wait moves no run, and never changes the time of one that has started. Rules 4 and 5 hold while a ring waits.
10. Every time and every clash is just what it would be if the withdrawn runs had never been entered.
11. A withdrawal, a late entry or another handler, or undoing one, doesn't reorder the other runs, or alter a run that has started, its time or a wait.
12. `F` never changes the order of the heights or the classes. Rule 4 holds for all that it takes.
13. Straight after `F`, a second `F` finds nothing to take.
14. Straight after an `F` that moved anything, one `u` gives back just the order that I had.
15. A fix never moves a run from or to a time before the latest mark, which is the latest time among the rings' last marks.
16. Taking back the last mark leaves every other mark, and the order, as they were.

## Other rules
- Only runs clash. A course walk takes time in its ring, but a run in another ring during it isn't reported.
- The entry list is read once, when the trial is made. After that, entries change by `x`, `h` and `a`. Opening a saved trial joins no names.
- A gap runs from the end of one run to the start of the next, and a run takes the time from one dog's start to the next one's. Two runs in the same ring can clash too. A gap of exactly the minimum is enough.
- A ring opens with its first course walk. A new class costs a course build and a walk, and the build includes setting the jumps. A new height in a class costs a height change.
- Times are shown rounded down to the minute. A trial is one day, and an estimate past midnight reads as 24:10.
- Classes, heights and dogs start in the order that they first appear in the entry list. Names of handlers, classes, rings and one handler's dogs are matched whatever their case, spaces and invisible characters, and shown as they were first written. "1" and "Ring 1" are the same ring.
- In a handler's name, ´ and \` count as apostrophes, and a minus sign as a dash.
- The entry list may be in UTF-8 or Latin-1, but not in a mix of the two.
- The entry list is refused if a class has the same dog and handler twice, or the same number twice in one height. So is a late entry or another handler, even if the other run is withdrawn or in another ring.
- Zeros at the start of a number don't count when the list or `a` checks it for repeats, even if it has letters, so 07B repeats 7B. It's shown as written. A saved trial that has both 1 and 01 still opens, and both runs can be changed.
- A class's name may be used in several rings, as when its heights are shared out. Such a part can't be sent to a ring that has another.
- The warning that a sent class's times have passed goes by its first run that isn't withdrawn, so a class with nobody left gets none.
- Times never follow the clock by themselves, so each ring needs its own mark, and a wait stays after its time has passed. A break can't be planned ahead.
- `w` and Enter, with no time typed, waits until the present time. Once a ring has no runs left, `w` changes nothing.
- A wait stays with its ring even if every run to come is sent away or withdrawn, and holds for a run that's sent there, added or put back. If `w` took no time, such a run follows by the timings.
- A waiting ring's heading has the time that was typed, even if the timings start it later. It has the ring's end too, if there's room.
- In a ring with no current dog, Home goes to the next run, or to the last if none is left. It passes over withdrawn runs, and goes to the first if the ring has no others.
- A ring whose runs are all withdrawn is headed "empty".
- Finished runs read "done" and show no time, even if they were marked.
- Two marks with the same time are no slip. A mark for the present time has its seconds, and never takes another run's.
- `M` and `1` take back the last dog's whole mark, even if it was marked twice. As after a mark, the screen counts the new clashes and says to press `g`.
- A move by hand may make a clash, and the screen says so. A fix may not.
- A clash whose two runs both go to another handler counts as new, since it's new to that handler.
- A withdrawn run can be given another handler, and stays withdrawn. `h` with the handler that the run has already is refused.
- If the new handler already has a dog of that name, the dog takes that spelling.
- If the cursor's own run can't go to the typed handler, that's refused before any question about the dog's other runs.
- A fix moves one dog, both dogs, a height or a class, in that order of preference, and never to another ring. Up to five are offered. Some clashes have none, and stay on the list.
- A fix moves only the clash's own dogs, or their heights or classes. Both dogs move only if neither move is far enough alone, and they pass each other only if they're in different rings.
- A run is before the latest mark by its time in seconds, so one that reads 09:04 can be before a mark that the clock gave at 09:04. Only runs count, so a fix can move a class whose course walk has begun.
- A dog that's in the ring isn't "still to come", so it never makes `f` or `F` ask for a fresh mark. `F` asks for any clash that it leaves with such a run, even one that `f` could fix by moving a height or a class, and names the ring of the first on the list.
- The fixes are those that there would be without the withdrawn runs. But a fix's "3 places later" counts every run that it passes on the list, withdrawn or not.
- `F` goes down the list from the top, whichever clash is selected, and takes the fix that `f` would offer first by then. It goes through the list again until it takes nothing, since one fix can make room for another.
- The clashes that `F` says have gone include those that another clash's fix ended.
- Undo covers the moves, fixes, withdrawals, late entries and changes of handler made since the program started, but not marks or settings. It stops at one whose runs have started since, or whose turn has passed.
- Gate lists are saved only on `g`. They have every run, even one that's finished or withdrawn, and note each short gap at both of its runs.
- A trial is open in one window at a time, and `--entries` never replaces one.
- If something else replaces order.json while a window is open, as when the trial is started afresh or a backup is put back, that window can't save its changes or its gate lists until the file is put back or removed.
- If a save fails, the screen says NOT SAVED and it's tried again every two seconds. If it still fails at the end, the trial is printed and the exit code is 1.
