#!/usr/bin/env python3
"""Goes through every lesson of a list the size of a large dictionary, and begins its review."""
from driver import SIGNS, Drill, dictionary

words = dictionary()
drill = Drill("dictionary", words)
drill.press("\r", "Type how", repeats=True)
drill.press("?\r", "you typed")
while len(drill.readings()) < len(SIGNS):
    drill.press("\r+", "New sign")
    drill.press("\r", "Type how", repeats=True)
drill.press("?\r", "you typed")
assert len(drill.quit()) == len(SIGNS)

drill = Drill("dictionary", words, "2027-03-02", f"Review: {len(SIGNS)} signs left")
drill.press("?\r", "you typed")
drill.press("\r", "Review:")
drill.quit()
