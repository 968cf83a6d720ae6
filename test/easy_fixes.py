#!/usr/bin/env python3
"""Presses F in a trial of about 800 runs, which may take two seconds at most."""
import json
import time

from driver import Program
from made_up import entry_list


def saved_runs(folder):
    with open(f"{folder}/order.json", encoding="utf-8") as file:
        return [ring["runs"] for ring in json.load(file)["rings"]]


def groups(rings):
    return [[(run["class"], run["height"]) for run in runs] for runs in rings]


def play(folder, entries, minutes, expected):
    with open("entries.csv", "w", encoding="utf-8") as file:
        file.write(entries)
    program = Program(folder, "--entries", "entries.csv")
    program.press("", "Clash 1 of")
    program.press("s" + "++" * (minutes - 5) + "\x1b", f"minimum gap {minutes}:00")
    before = saved_runs(folder)

    began = time.monotonic()
    program.press("F", expected)
    seconds = time.monotonic() - began
    print(f"{folder}: {seconds:.2f} s")
    assert seconds <= 2

    after = saved_runs(folder)
    assert after != before and groups(after) == groups(before)
    program.press("F", "nothing to take")
    program.press("u", "Undone.")
    program.quit()
    assert saved_runs(folder) == before


usual = entry_list(125, 3, ["Agility A", "Hopp A", "Agility B", "Hopp B"])
play("usual", usual, 5, "54 clashes have gone, and none is left.")

# The search has most to try when the heights are large, and the dogs have far to go.
two_heights = "ring,class,height,number,handler,dog\n"
for ring in [1, 2]:
    for number in range(400):
        handler = f"Both {number}" if number % 8 == 0 else f"Only {ring}/{number}"
        two_heights += f"{ring},Hopp {ring},L,{number},{handler},Tuva\n"
play("two-hour-gap", two_heights, 120, "50 clashes have gone, and none is left.")
