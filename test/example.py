#!/usr/bin/env python3
"""Follows the example in README.md, and checks that the page quotes what the screen shows."""
import pathlib

from driver import Program

project = pathlib.Path(__file__).resolve().parent.parent
readme = (project / "README.md").read_text(encoding="utf-8")


def step(keys, shown):
    assert shown in readme, f"README.md doesn't say {shown!r}"
    program.press(keys, shown)


REDRAW = "\x0c"
HOME = "\x1b[H"

program = Program("tmp/saturday", "--entries", project / "demo/entries.csv")
step("", "Clash 1 of 22")
step(REDRAW, "gap 4:30   Elin Ek: Pixel 08:08 Ring 2 → Tindra 08:13 Ring 1")
step("f", "1  Ring 1: run Tindra 1 place later")
step("\r", "Fixed for Elin Ek.")
step("F", "19 clashes have gone, and 2 are left.")
step(HOME + "m0830\r", "Marked, with 3 new clashes.")
step(REDRAW, "▶08:30   1 Pixel    Lars Dahl")
step("F", "2 clashes have gone, and 1 is left.")
step("g", "Saved gate-lists.html in the trial's folder.")
program.quit()

gate_lists = pathlib.Path("tmp/saturday/gate-lists.html").read_text(encoding="utf-8")
assert gate_lists.count("<section>") == 6 and "<td>08:30</td><td>1</td>" in gate_lists

program = Program("tmp/saturday")
program.press("", "▶08:30")
program.quit()
