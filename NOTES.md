# Notes

## Open questions
- **Should a trial that's already saved match its handlers' names afresh?** Names are matched once, when the entry list is read, and a saved trial keeps the names that it has. So one that has both "Anna-Karin Ek" and "Anna Karin Ek" still has two handlers, and their clash isn't found until the trial is started afresh. Opening it could join them, but that would change its names.

## Rules that always hold
1. Every entry appears exactly once, whatever I move.
2. A dog stays with its own class and height, so the jumps are set once for each height in a class.
3. Finished runs never move, and nor does the dog that's in the ring. Only I can reopen them, by taking back a mistaken mark.
4. A proposed fix separates the two runs, and never gives anyone a new clash or a tighter one, going by the times that I marked.
5. Every gap that's shorter than the club's minimum is shown, until both runs are finished, going by the times that I marked.
6. If the program or the laptop stops, I get my order back.
7. Slips aside, a run that I've marked keeps that time once it's finished, through later marks, changes of the settings and closing the trial.
8. No time that I marked becomes a slip unless I've said yes.
9. A wait moves no run, and never changes the time of one that has started. Rules 4 and 5 hold while a ring waits.

## Other rules
- Only runs clash. A course walk takes time in its ring, but a run in another ring during it isn't reported.
- The entry list is read once, when the trial is made. A dog that doesn't turn up stays on the list, and the next mark corrects the times.
- A gap runs from the end of one run to the start of the next, and a run takes the time from one dog's start to the next one's. Two runs in the same ring can clash too. A gap of exactly the minimum is enough.
- A ring opens with its first course walk. A new class costs a course build and a walk, and the build includes setting the jumps. A new height in a class costs a height change.
- Times are shown rounded down to the minute. A trial is one day, and an estimate past midnight reads as 24:10.
- Classes, heights and dogs start in the order that they first appear in the entry list. Names of handlers, classes, rings and one handler's dogs are matched whatever their case, spaces and invisible characters, and shown as they were first written. "1" and "Ring 1" are the same ring.
- In a handler's name, ´ and \` count as apostrophes, and a minus sign as a dash.
- The entry list may be in UTF-8 or Latin-1, but not in a mix of the two.
- The entry list is refused if a class has the same dog and handler twice, or the same number twice in one height.
- A class's name may be used in several rings, as when its heights are shared out. Such a part can't be sent to a ring that has another.
- Times never follow the clock by themselves, so each ring needs its own mark, and a wait stays after its time has passed. A break can't be planned ahead.
- `w` and Enter, with no time typed, waits until the present time. Once a ring has no runs left, `w` changes nothing.
- A wait stays with its ring even if every run to come is sent away, and holds for a class that's sent there. If `w` took no time, such a class follows by the timings.
- A waiting ring's heading has the time that was typed, even if the timings start it later. It has the ring's end too, if there's room.
- In a ring with no current dog, Home goes to the next run, or to the last if none is left.
- Finished runs read "done" and show no time, even if they were marked.
- Two marks with the same time are no slip. A mark for the present time has its seconds, and never takes another run's.
- A move by hand may make a clash, and the screen says so. A fix may not.
- A fix moves one dog, both dogs, a height or a class, in that order of preference, and never to another ring. Up to five are offered. Some clashes have none, and stay on the list.
- A fix moves only the clash's own dogs, or their heights or classes. Both dogs move only if neither move is far enough alone, and they pass each other only if they're in different rings.
- Undo covers the moves and fixes made since the program started, but not marks or settings. It stops at a move whose runs have started since.
- Gate lists are saved only on `g`. They have every run, finished or not, and note each short gap at both of its runs.
- A trial is open in one window at a time, and `--entries` never replaces one.
- If something else replaces order.json while a window is open, as when the trial is started afresh or a backup is put back, that window can't save its changes or its gate lists until the file is put back or removed.
- If a save fails, the screen says NOT SAVED and it's tried again every two seconds. If it still fails at the end, the trial is printed and the exit code is 1.
