# Reviews

## 2027-01-09, at 5e63ea1
**No bug found.**

### What was tried
All of it was done to the built program, on a pseudo-terminal.
- About 15,000 random moves, marks, waits, fixes, changes to the entries and undos in 99 small trials. The number of clashes, the gate lists' times and notes, and the started runs were compared with a model written for this review. Some 400 presses of `F` moved something, and each was checked for harm, its counts and a second `F`, and most for one `u`.
- 27 odd entry lists: encodings, separators, quotes, control characters, wide letters, a repeated heading and a file cut short.
- Two windows, a linked folder, order.json cut short, linked, replaced and put back, the folder removed, three signals, pastes, stray keys in dialogs, and windows down to 1 by 1.
- `F` on about 800 runs, with heights of up to 100 dogs and minimum gaps of 5 to 30 minutes, took 0.15 s at most. On 4,040 runs with 2,799 clashes it took 12 s, with nothing new on the screen meanwhile.

### For the owner to decide
Each of these was seen, and could hurt someone. None breaks a rule, and README.md or NOTES.md names all but 3 and 5. The likeliest to hurt come first. Rows are `ring,class,height,number,handler,dog`.

1. **A fix can move a dog to a time that has passed, and the clash then counts as gone.** Ring 1 has Anna's Pixel. Ring 2 has five other handlers' dogs and then Anna's Loke, in one height. Set the minimum gap to 1:00, and mark ring 2's first dog 0900 and Pixel 0904. Anna has "same time". `F` moves Loke to 09:01, three minutes before Pixel went in, and the screen says "No clashes". It also moves dogs that have probably run already: in a trial of 840 runs, with ring 1 marked at 08:30 and the others last marked at 08:08, it moved a run from 08:24 to 08:35. So every ring needs a fresh mark before `F`, and nothing says so. Should fixes leave alone whatever is due before the trial's latest mark, or should `F` warn of an old mark?
2. **A class sent to a ring that has finished gets times from hours ago.** Ring 1's last dog is marked 0900 and finished with `w`. Ring 2 is marked 1300, and Anna's run in its next class, at 13:18, clashes with her 13:19 in ring 3. `<` on that class gives her 09:18 and "No clashes", until `w` gives ring 1 a time. Should sending a class there ask when it starts?
3. **A dog with two handlers can be due in two rings at once.** With `1,A1,L,1,Anna,Pixel` and `2,H1,L,1,Anna,Pixel`, Anna has "same time". Give the first run to another handler with `h` and `1`. Pixel still reads 08:08 in both rings, and the screen says "No clashes". Should a dog's own runs be kept apart too?
4. **Names decide who is one handler.** "Anna-Karin Ek" and "Anna-Carin Ek" at 08:08 in two rings don't clash, and reading the list gives no warning. The other way, "Ann Aberg" and "Anna Berg" become one handler, and both runs read "Ann Aberg". Should a new trial list the names that it joined, and those that nearly match?
5. **Two stray quotes in the entry list swallow the rows between them.** The rows `1,A1,L,1,Anna,"Pixel`, `1,A1,L,2,Bo,Kex` and `1,A1,L,3,Cia,Ior"` make a trial of one run, with no warning. Two ditto marks in the handler column lose rows in the same way. That's valid CSV, but no spreadsheet writes it, so it takes a list edited by hand. Should a line break in a name be refused?
6. **A finished run that wasn't marked can lose its short gap.** Ring 1 has Kex, Anna's Pixel and Ior, and Anna runs in ring 2 at 09:08. With Kex marked 0904, she has "gap 2:20". Marking Ior 0920 guesses that Pixel ran at 09:19, and the clash goes.
7. **A run during the handler's own course walk isn't shown.** With a minimum gap of 1:00, Anna runs in ring 1 at 08:08, her walk in ring 2 is from 08:05 to 08:13, and the screen says "No clashes".
8. **One mark on the wrong dog costs the ring all its marked times.** After 0900 and 0910, a mark two dogs too far down can only be taken back by `M`, which forgets those two as well.
9. **One undo that's refused blocks all the earlier ones.** Move a dog in ring 1, and then one in ring 2, and mark ring 2's first dog. `u` can no longer reach the move in ring 1, where nothing has started.
10. **Midnight.** With both of Anna's runs at 24:03, marking one 0003 ends her clash, with no question if it's the ring's first mark.
