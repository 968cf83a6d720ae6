# Dog agility running order

A full-screen terminal program for a trial's secretary. It shows the rings side by side with estimated start times, finds the handlers who have too little time between two runs, and proposes small moves that separate those runs without resetting the jumps more often.

    stet build
    tmp/main tmp/saturday --entries demo/entries.csv   # starts a trial in the folder tmp/saturday
    tmp/main tmp/saturday                              # opens it again

The entry list is a CSV file with a row for each run. Its columns are `ring`, `class`, `height`, `number`, `handler` and `dog`, or in Swedish `ring`, `klass`, `storlek`, `startnummer`, `förare` and `hund`. The heights are XS, S, M, L and XL, or X-Small to X-Large. Commas or semicolons will do, and other columns are ignored. A handler is known by name, so tell two namesakes apart, as in "Anna Berg (Lund)".

| Key | What it does |
|-|-|
| Arrows, PgUp, PgDn, Home | Go to a dog, or to the heading of a height or a class |
| `-` `+` | Run that dog, height or class earlier or later |
| `<` `>` | Send that class to the end of another ring |
| `u` | Undo a move or a fix |
| `n` `p` | Go to the next or previous clash |
| `f` | Propose fixes for the selected clash. Enter takes the first |
| `m` | Mark the dog that's in the ring, which finishes the runs before it and updates the times |
| `M` | Take back a ring's mark, if it was a mistake. This forgets all of that ring's marks |
| `g` | Save gate-lists.html in the trial's folder, to print from a browser |
| `s` | Set the club's minimum gap, the timings and when each ring opens |
| `?` `q` | List the keys, and quit |

Begin with `s`, since the timings start as guesses. Every change is saved as it's made, in order.json in the trial's folder.

## Marks
A run that you've marked keeps that time once it's finished, and clashes, fixes and gate lists all go by it. Marking the current dog again replaces its time.

**A finished run that you never marked can only be guessed at,** so its gaps can look shorter or longer than they were. It's counted back, by the timings, from the first marked run after it in its ring, but never to before the last marked run before it.

For as long as a marked time is later than that of a marked run after it in its ring, it's taken for a slip, and its run counts as never marked.

## What's proved
- An entry is added just once, and no move loses, repeats or alters one.
- In each ring, a class runs without a break, and so does each height within it.
- Finished runs and the current dog keep their places, through every move, fix and undo, unless the ring's mark is taken back.
- Marking a dog leaves every other run's mark as it was. No move, fix, undo or setting changes a mark, and taking one back forgets that ring's marks and no others.
- A marked run starts at its marked time, unless that's a slip. The other finished runs are counted back as described above, and the runs to come follow from the timings and the current dog, or else the ring's opening. No run starts before one that's ahead of it in its ring.
- The list of clashes has every two runs of one handler that are closer than the minimum by those times, unless both are finished. It has nothing else, and its gaps are right.

## What's checked as it runs
Each fix is tried on a copy of the trial before it's offered. It's proved that one that passes separates the two runs, and gives nobody a new clash or a tighter one.

## What's only tested
That the search finds fixes, and small ones first. Reading the entry list, and matching handlers' names. The screen, including that it shows the list of clashes, and that each key makes the move that it should. The gate lists. Saving and loading, including that the marks come back, that older trials open, and after a power cut or a full disk. Generated days of marks, moves and fixes are compared with a slow model. test/largest.py runs a trial of 4,000 runs, where a proposal takes about a tenth of a second.
