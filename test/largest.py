#!/usr/bin/env python3
"""Takes a trial of about 4,000 runs in eight rings through a secretary's day."""
import collections
import csv
import json
import time

from driver import Program
from made_up import entry_list

with open("entries.csv", "w", encoding="utf-8") as file:
    file.write(entry_list(600, 8, ["Agility A", "Hopp A", "Agility B", "Hopp B"]))


def timed(what, keys, expected, seconds=60):
    began = time.monotonic()
    program.press(keys, expected, seconds)
    print(f"{what}: {time.monotonic() - began:.2f} s")


def saved_rings():
    with open("trial/order.json", encoding="utf-8") as file:
        return json.load(file)["rings"]


program = Program("trial", "--entries", "entries.csv")
timed("start", "", "Clash 1 of")
timed("100 rows down, and a mark", "\x1b[B" * 100 + "m0930\r", "Marked, with")
next_dogs = "".join(f"\x1b[Bm09{minute}\r" for minute in range(31, 41))
timed("10 more marks in that height", next_dogs, "▶09:40")
timed("a mark that would set 11 times aside", "\x1b[Bm0841\r", "sets aside 11 times")
timed("that mark, and the right one", "ym0941\r", "▶09:41")
timed("a mistaken mark", "\x1b[B\x1b[Bm0943\r", "▶09:43")
timed("taking it back", "M1", "▶09:41")
timed("a wait", "w0950\r", "waits until 09:50")
marked = saved_rings()[0]
started = marked["runs"][: marked["mark"]["place"] + 1]

timed("a question about a dog's other runs", "\x1b[H\x1b[Bx", "other runs")
timed("withdrawing all of them", "a", "out  ")
timed("another handler for all of a dog's runs", "\x1b[BhGun\ra", "Gun is new")
timed("a late entry", "a\t9001\tHans\tBus\r", "Hans is new")
timed("another, and its undo", "a\t9002\tHans\tRex\ru", "Undone.")

before_fixes = saved_rings()

# The n goes past a clash that has no fix.
timed("50 fixes, and gate lists", "f\rn" * 50 + "g", "Saved gate-lists.html")

unfixed = saved_rings()
timed("F, with hundreds of clashes", "F", "clashes have gone", seconds=240)
timed("a second F", "F", "nothing to take")
program.press("F", "needs a fresh mark")
assert saved_rings() != unfixed
# The first 90 runs of every ring are due before the mark at 09:41.
for was, ring in zip(before_fixes, saved_rings()):
    assert ring["runs"][:90] == was["runs"][:90]
timed("undoing F", "u", "Undone.")
assert saved_rings() == unfixed
program.quit()

rings = saved_rings()
assert rings[0]["runs"] != marked["runs"] and rings[0]["runs"][: len(started)] == started
kept = [mark["time"] for mark in rings[0]["earlier_marks"] + [rings[0]["mark"]]]
assert kept == [9 * 3600 + minute * 60 for minute in range(30, 42)]
assert rings[0]["wait"] == {"until": 9 * 3600 + 50 * 60}

with open("entries.csv", encoding="utf-8") as file:
    entered = collections.Counter((row["class"], row["number"]) for row in csv.DictReader(file))
entered[started[-1]["class"], "9001"] += 1
runs = [run for ring in rings for run in ring["runs"]]
assert sum(run["is_withdrawn"] for run in runs) == sum(run["handler"] == "Gun" for run in runs) == 4
listed = collections.Counter((run["class"], run["number"]) for run in runs)
assert listed == entered

with open("trial/gate-lists.html", encoding="utf-8") as file:
    assert file.read().count("<tr class=") == sum(entered.values())
