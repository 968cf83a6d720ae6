# Reviews

## 2027-01-09, at 5e63ea1
**No bug found.**

### What was tried
All of it was done to the built program, on a pseudo-terminal.
- About 15,000 random moves, marks, waits, fixes, changes to the entries and undos in 99 small trials. The number of clashes, the gate lists' times and notes, and the started runs were compared with a model written for this review. Some 400 presses of `F` moved something, and each was checked for harm, its counts and a second `F`, and most for one `u`.
- 27 odd entry lists: encodings, separators, quotes, control characters, wide letters, a repeated heading and a file cut short.
- Two windows, a linked folder, order.json cut short, linked, replaced and put back, the folder removed, three signals, pastes, stray keys in dialogs, and windows down to 1 by 1.
- `F` on about 800 runs, with heights of up to 100 dogs and minimum gaps of 5 to 30 minutes, took 0.15 s at most. On 4,040 runs with 2,799 clashes it took 12 s, with nothing new on the screen meanwhile.

### For the owner to decide
Each of these was seen, and could hurt someone. None breaks a rule, and README.md or NOTES.md names all but 3 and 5. The likeliest to hurt come first. Rows are `ring,class,height,number,handler,dog`.

1. **A fix can move a dog to a time that has passed, and the clash then counts as gone.** Ring 1 has Anna's Pixel. Ring 2 has five other handlers' dogs and then Anna's Loke, in one height. Set the minimum gap to 1:00, and mark ring 2's first dog 0900 and Pixel 0904. Anna has "same time". `F` moves Loke to 09:01, three minutes before Pixel went in, and the screen says "No clashes". It also moves dogs that have probably run already: in a trial of 840 runs, with ring 1 marked at 08:30 and the others last marked at 08:08, it moved a run from 08:24 to 08:35. So every ring needs a fresh mark before `F`, and nothing says so. Should fixes leave alone whatever is due before the trial's latest mark, or should `F` warn of an old mark?
2. **A class sent to a ring that has finished gets times from hours ago.** Ring 1's last dog is marked 0900 and finished with `w`. Ring 2 is marked 1300, and Anna's run in its next class, at 13:18, clashes with her 13:19 in ring 3. `<` on that class gives her 09:18 and "No clashes", until `w` gives ring 1 a time. Should sending a class there ask when it starts?
3. **A dog with two handlers can be due in two rings at once.** With `1,A1,L,1,Anna,Pixel` and `2,H1,L,1,Anna,Pixel`, Anna has "same time". Give the first run to another handler with `h` and `1`. Pixel still reads 08:08 in both rings, and the screen says "No clashes". Should a dog's own runs be kept apart too?
4. **Names decide who is one handler.** "Anna-Karin Ek" and "Anna-Carin Ek" at 08:08 in two rings don't clash, and reading the list gives no warning. The other way, "Ann Aberg" and "Anna Berg" become one handler, and both runs read "Ann Aberg". Should a new trial list the names that it joined, and those that nearly match?
5. **Two stray quotes in the entry list swallow the rows between them.** The rows `1,A1,L,1,Anna,"Pixel`, `1,A1,L,2,Bo,Kex` and `1,A1,L,3,Cia,Ior"` make a trial of one run, with no warning. Two ditto marks in the handler column lose rows in the same way. That's valid CSV, but no spreadsheet writes it, so it takes a list edited by hand. Should a line break in a name be refused?
6. **A finished run that wasn't marked can lose its short gap.** Ring 1 has Kex, Anna's Pixel and Ior, and Anna runs in ring 2 at 09:08. With Kex marked 0904, she has "gap 2:20". Marking Ior 0920 guesses that Pixel ran at 09:19, and the clash goes.
7. **A run during the handler's own course walk isn't shown.** With a minimum gap of 1:00, Anna runs in ring 1 at 08:08, her walk in ring 2 is from 08:05 to 08:13, and the screen says "No clashes".
8. **One mark on the wrong dog costs the ring all its marked times.** After 0900 and 0910, a mark two dogs too far down can only be taken back by `M`, which forgets those two as well.
9. **One undo that's refused blocks all the earlier ones.** Move a dog in ring 1, and then one in ring 2, and mark ring 2's first dog. `u` can no longer reach the move in ring 1, where nothing has started.
10. **Midnight.** With both of Anna's runs at 24:03, marking one 0003 ends her clash, with no question if it's the ring's first mark.

## 2027-01-09, at 022cc67
**No bug found.** This review looked where the one above didn't, and its ten gaps still stand.

### What was tried
All of it was done to the built program, on a pseudo-terminal or in tmux.
- The dialog of fixes, in 300 random trials with marks, waits, changes to the entries and timings down to 0:00. In 880 dialogs, each fix was carried out from its words alone, in a model written for this review, and checked for harm and for the clashes that it leaves. One was then taken, and compared with the saved order. Where `f` offered nothing, every move of one of the clash's dogs was tried.
- Writes that fail, by a limit on file size: at the start, for a move, for `g`, during a dialog and at the end. Also 60 kills while it was moving dogs and saving, closing the terminal, and Ctrl-Z with `fg` and `bg`. A power cut and a disk that's really full are still tried only in the simulated tests.
- Trials saved by builds of 60fe563, e8a0f13 and 3c01a6d, with fixes, marks and a wait. Each opens with the screen that it had.
- 11 time zone settings, odd folder names and arguments, entries from a pipe, function and keypad keys, and 17 more forms of entry list. Each list was read whole or refused.
- 87 trials with emoji, combining marks, right-to-left text and markup in the names, under random keys and resizing. None panicked, each gate list had a row for every run, and each trial opened again.
- `F` on 800 runs, with heights of up to 400 dogs, the same order in every ring, and one handler for all. It took 0.15 s at most with up to 200 clashes, and 4.8 s at worst, with 1,353.

### For the owner to decide
Each of these was seen, and none breaks a rule. The likeliest to hurt come first, and the numbers go on from the list above.

11. **A dog that's passed over counts as having run.** Ring 1 is Kex, Anna's Pixel, Ior and Nova. Kex is marked 0900, Anna is late, and Ior goes in and is marked 0901. Pixel reads "done", and Anna has "no runs left". `+`, `x` and a late entry for Pixel are all refused, so only `M` can give her a later turn, and that forgets the ring's marks. Should a run that was never marked be allowed back?
12. **A time that's mistyped as later hides the ring's clashes, with no question.** Anna's runs are second in rings 1 and 2, whose first dogs are both marked 0904, so she has "same time". Mark ring 2's dog 1904 instead, at 10:13 by the laptop's clock. The screen says "No clashes" and "Marked, with 0 new clashes". Should a mark that's ahead of the clock ask first?
13. **A fix can move a class whose course is being walked.** The rows are `1,A1,L,1,Bo,Kex`, `1,A2,L,2,Anna,Pixel`, `1,A3,L,3,Cia,Ior` and `2,H1,L,4,Anna,Loke`. Mark Kex 0900 and Loke 0917. A2's walk began at 09:10, but `f` and Enter put A3 before it, with "walk 09:10". Marking every ring first doesn't help as it does in 1, since there's no dog to mark during a walk. Should a class stay once its course is being built?
14. **`F` moves runs to before their printed times, and doesn't ask for fresh gate lists,** as a mark does. On demo/entries.csv, `g` and then `F` leaves five runs at least five minutes earlier than the list says, and number 64 in Hopp 2 goes from 09:17 to 09:09. In a trial of 789 runs there were 82, and one was 19 minutes earlier. Should the screen say when the gate lists are out of date?
15. **A wait before a new class puts its course walk inside the break.** Mark A1's last dog 1200, and press `w`, 1300 and Enter. The dialog says "Goes on at 13:00", and the gate list for A2 says "Course walk at 12:52". If 13:00 was meant for the walk, the ring's times are all eight minutes early. Should the dialog say that the time is the first dog's?
16. **`x` puts back one run, though it withdrew several.** Withdraw all three of Pixel's runs with `x` and `a`, and press `x` again. The screen says "Pixel is back", and two of the runs are still out. After a restart there's no `u` for it either. Should putting a run back ask about the others?
17. **A late entry can set a height's jumps in a second ring.** With `1,A1,S,1,Bo,Kex` and `2,A1,L,2,Anna,Pixel`, a Large entry that's added from ring 1 makes a new height there, with no word that ring 2 has A1's Large. Should it go to that ring, or ask?
18. **Ctrl-Z, pressed for undo, hides the program.** Starting it again says "this trial is already open in another window", though no window shows it. `fg` brings it back with nothing lost, but neither the program nor README.md says so.
