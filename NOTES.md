# Notes

## Rules that always hold
1. Every entry, late or withdrawn too, appears exactly once, whatever I move. Only undoing a late entry removes one.
2. A dog stays with its own class and height, so the jumps are set once for each height in a class.
3. No move, fix, wait, change to the entries or undo moves or alters a run that has started, or changes its time. That's the finished runs and the dog that's in the ring. Only I can reopen them, by taking back a mistaken mark.
4. Only a move or a fix, or undoing one, reorders the runs. A change to the entries, or undoing one, leaves a wait as it was, and taking back the last mark leaves every other mark as it was.
5. A run that I've marked keeps that time once it's finished, through later marks, changes of the settings and closing the trial, unless the time becomes a slip. None does unless I've said yes.
6. Every gap that's shorter than the club's minimum is shown, until both runs are finished, going by the times that I marked.
7. A fix, by `f` or `F`, separates the two runs, and never gives anyone a new clash or a tighter one, going by the times that I marked. It never moves a run from or to a time before the latest mark, and `F` never changes the order of the heights or the classes.
8. Straight after `F`, a second `F` finds nothing to take, and if the first moved anything, one `u` gives back just the order that I had.
9. Every time, every clash and every fix is just what it would be if the withdrawn runs had never been entered.
10. If the program or the laptop stops, I get my order back.

## Other rules
### Entries
- The entry list is read once, when the trial is made. It may be in UTF-8 or Latin-1, but not in a mix of the two.
- Classes, heights and dogs start in the order that they first appear in the entry list.
- Names of handlers, classes, rings and one handler's dogs are matched whatever their case, spaces and invisible characters, and shown as they were first written. "1" and "Ring 1" are the same ring. In a handler's name, ´ and \` count as apostrophes, and a minus sign as a dash.
- An entry list, a late entry or another handler is refused if a class would have the same dog and handler twice, or the same number twice in one height, even in another ring.
- Zeros at the start of a new entry's number don't count in that check, even if it has letters, so 07B repeats 7B. It's shown as written. A saved trial may have both 1 and 01, and both runs can be changed.
- A class's name may be used in several rings, as when its heights are shared out. Such a part can't be sent to a ring that has another.
- A withdrawn run can be given another handler, and stays withdrawn. If the new handler already has a dog of that name, the dog takes that spelling.
- `h` is refused for the handler that the run has already. If the cursor's own run can't go to the typed handler, that's refused before any question about the dog's other runs.

### Times, marks and waits
- A ring opens with its first course walk. A new class costs a course build and a walk, and the build includes setting the jumps. A new height in a class costs a height change.
- Times are shown rounded down to the minute, and an estimate past midnight reads as 24:10.
- Two marks with the same time are no slip. A mark for the present time has its seconds, and never takes another run's.
- `M` and `1` take back the last dog's whole mark, even if it was marked twice. As after a mark, the screen counts the new clashes and says to press `g`.
- `w` and Enter, with no time typed, waits until the present time. Once a ring has no runs left, `w` changes nothing.
- A wait stays with its ring even if every run to come is sent away or withdrawn, and holds for a run that's sent there, added or put back. If `w` took no time, such a run follows by the timings.
- A run is before the latest mark by its time in seconds, so one that reads 09:04 can be before a mark that the clock gave at 09:04.

### Clashes and fixes
- A gap runs from the end of one run to the start of the next, and a run takes the time from one dog's start to the next one's. Two runs in the same ring can clash too. A gap of exactly the minimum is enough.
- A clash whose two runs both go to another handler counts as new, since it's new to that handler.
- A fix moves one of the clash's dogs, both of them, or the height or the class of one, in that order of preference, and never to another ring. Up to five are offered. Both dogs move only if neither move is far enough alone, and they pass each other only if they're in different rings.
- A fix's "3 places later" counts every run that it passes on the list, withdrawn or not.
- `F` goes down the list from the top, whichever clash is selected, and takes the fix that `f` would offer first by then. It goes through the list again until it takes nothing, since one fix can make room for another. The clashes that it says have gone include those that another clash's fix ended.
- A dog that's in the ring isn't "still to come", so it never makes `f` or `F` ask for a fresh mark. `F` asks even for a clash that `f` could fix by moving a height or a class, and names the ring of the first such clash on the list.

### The screen and the gate lists
- A waiting ring's heading has the time that was typed, even if the timings start it later. It has the ring's end too, if there's room. A ring whose runs are all withdrawn is headed "empty".
- In a ring with no current dog, Home goes to the next run, or to the last if none is left. It passes over withdrawn runs, and goes to the first if the ring has no others.
- The warning that a sent class's times have passed goes by its first run that isn't withdrawn, so a class with nobody left gets none.
- Gate lists are saved only on `g`. They have every run, even one that's finished, and note each short gap at both of its runs.

### Saving
- A trial is open in one window at a time, and `--entries` never replaces one.
- If something else replaces order.json while a window is open, as when the trial is started afresh or a backup is put back, that window can't save its changes or its gate lists until the file is put back or removed.
- If a save fails, the screen says NOT SAVED and it's tried again every two seconds. If it still fails at the end, the trial is printed and the exit code is 1.
