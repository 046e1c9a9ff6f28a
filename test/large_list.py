#!/usr/bin/env python3
"""Runs the built program, $PROGRAM, on lists the size of a large dictionary, and on long words."""
import fcntl
import json
import os
import pty
import random
import select
import struct
import subprocess
import termios
import time

SIGNS = "あいうえおかきくけこさしすせそたちつてとなにぬねのはひふへほまみむめもやゆよらりるれろわんがぎぐげござじずぜぞばびぶべぼ"


class Drill:
    def __init__(self, name, words, today="2027-03-01", opening="New sign"):
        with open(f"{name}.txt", "w", encoding="utf-8") as file:
            file.write("\n".join(words))
        self.name = name
        self.keyboard, terminal = pty.openpty()
        fcntl.ioctl(terminal, termios.TIOCSWINSZ, struct.pack("4H", 24, 80, 0, 0))
        command = [os.environ["PROGRAM"], "--words", f"{name}.txt", "--data", name, "--today", today]
        self.program = subprocess.Popen(command, stdin=terminal, stdout=terminal)
        os.close(terminal)
        self.press("", opening)

    def press(self, keys, expected):
        start = time.monotonic()
        os.write(self.keyboard, keys.encode())
        output = b""
        while expected.encode() not in output:
            assert select.select([self.keyboard], [], [], 30)[0], f"no {expected!r} in {output!r}"
            output += os.read(self.keyboard, 65536)
        print(f"{self.name}: {time.monotonic() - start:.2f} s until {expected!r}")

    def quit(self):
        os.write(self.keyboard, b"\x1b")
        try:
            while os.read(self.keyboard, 65536):
                pass
        except OSError:
            pass  # On Linux, this is how a read says that the program has closed the terminal.
        assert self.program.wait() == 0
        with open(f"{self.name}/progress.json", encoding="utf-8") as file:
            return json.load(file)["readings"]


random.seed(1)
words = ["".join(random.choices(SIGNS, k=random.randint(2, 8))) for _ in range(200_000)]
drill = Drill("dictionary", words)
drill.press("\r" * 5, "Type how")
drill.press("?\r", "you typed")
drill.press("\r+\r" * len(SIGNS) + "?\r", f"{len(SIGNS)} signs")
assert len(drill.quit()) == len(SIGNS)

drill = Drill("dictionary", words, "2027-03-02", f"Review: {len(SIGNS)} signs left")
drill.press("?\r", "you typed")
drill.press("\r", "Review:")
drill.quit()

# She has met every sign, and none is due. Whichever word comes, she reads ね as れ, which few have.
os.mkdir("mix_up")
with open("mix_up/progress.json", "w", encoding="utf-8") as file:
    slots = {sign: {"gap": 1, "due": 20_879} for sign in SIGNS}  # That's 2027-03-02.
    json.dump({"readings": {sign: [] for sign in SIGNS}, "schedule": {"slots": slots}}, file)
without_re = ["ねね" + word.replace("れ", "る") for word in words]
drill = Drill("mix_up", without_re + ["ねねれあ", "ねねれい"], opening="Type how")
drill.press("rerere\r", "you typed")
drill.press("\r", "Type how")
drill.press("?\r", "you typed")
assert drill.quit()["れ"][-1:] == ["skipped"]

drill = Drill("quoted", [f'"{word}","a ""good"" dog, puppy","n5"' for word in words])
drill.press("\r" * 5, "Type how")
drill.press("?\r", '"good"')
drill.quit()

drill = Drill("long", ["ねこ" * 100])
drill.press("\r\r", "Type how")
drill.press("neko" * 99 + "reko\r", "you typed")
readings = drill.quit()
assert readings["ね"][-1] == {"mistaken_for": "れ"} and set(readings["こ"]) == {"right"}, readings

drill = Drill("swapped", ["ひよ" * 100])
drill.press("\r\r", "Type how")
drill.press("hiyo" * 99 + "ihyo\r", "you typed")
readings = drill.quit()
assert readings["ひ"][-1] == "garbled" and set(readings["よ"]) == {"right"}, readings
