#!/usr/bin/env python3
"""Starts the built program, types a few keys and quits."""
from driver import Program

with open("entries.csv", "w", encoding="utf-8") as file:
    file.write("ring,class,height,number,handler,dog\n1,Hopp 1,S,1,Åsa,Tuva\n")

program = Program("trial", "--entries", "entries.csv")
program.press("", "Tuva")
program.quit()
