#!/usr/bin/env python3
"""Runs the built program, $PROGRAM, on lists the size of a large dictionary, and on long words."""
import json
import os

from driver import SIGNS, Drill, dictionary

words = dictionary()

# She has met every sign, and none is due. Whichever word comes, she reads ね as れ, which few have.
os.mkdir("mix_up")
with open("mix_up/progress.json", "w", encoding="utf-8") as file:
    slots = {sign: {"gap": 1, "due": 20_879} for sign in SIGNS}  # That's 2027-03-02.
    json.dump({"readings": {sign: [] for sign in SIGNS}, "schedule": {"slots": slots}}, file)
without_re = ["ねね" + word.replace("れ", "る") for word in words]
drill = Drill("mix_up", without_re + ["ねねれあ", "ねねれい"], opening="Type how")
drill.press("rerere\r", "you typed")
drill.press("\r", "Type how")
drill.press("?\r", "you typed")
assert drill.quit()["れ"][-1:] == ["skipped"]

drill = Drill("quoted", [f'"{word}","a ""good"" dog, puppy","n5"' for word in words])
drill.press("\r", "Type how", repeats=True)
drill.press("?\r", '"good"')
drill.quit()

drill = Drill("long", ["ねこ" * 100])
drill.press("\r", "Type how", repeats=True)
drill.press("neko" * 99 + "reko\r", "you typed")
readings = drill.quit()
assert readings["ね"][-1] == {"mistaken_for": "れ"} and set(readings["こ"]) == {"right"}, readings

drill = Drill("swapped", ["ひよ" * 100])
drill.press("\r", "Type how", repeats=True)
drill.press("hiyo" * 99 + "ihyo\r", "you typed")
readings = drill.quit()
assert readings["ひ"][-1] == "garbled" and set(readings["よ"]) == {"right"}, readings
