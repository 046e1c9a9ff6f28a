"""What the scripts share: the built program, $PROGRAM, on a terminal, and a large list for it."""
import fcntl
import json
import os
import pty
import random
import select
import struct
import subprocess
import termios
import time

SIGNS = "あいうえおかきくけこさしすせそたちつてとなにぬねのはひふへほまみむめもやゆよらりるれろわんがぎぐげござじずぜぞばびぶべぼ"


class Drill:
    def __init__(self, name, words, today="2027-03-01", opening="New sign"):
        with open(f"{name}.txt", "w", encoding="utf-8") as file:
            file.write("\n".join(words))
        self.name = name
        self.keyboard, terminal = pty.openpty()
        fcntl.ioctl(terminal, termios.TIOCSWINSZ, struct.pack("4H", 24, 80, 0, 0))
        command = [os.environ["PROGRAM"], "--words", f"{name}.txt", "--data", name, "--today", today]
        self.program = subprocess.Popen(command, stdin=terminal, stdout=terminal)
        os.close(terminal)
        self.press("", opening)

    def press(self, keys, expected, repeats=False):
        """With `repeats`, the keys come again whenever the screen is still, as it is at a lesson."""
        start = time.monotonic()
        os.write(self.keyboard, keys.encode())
        output = b""
        while expected.encode() not in output:
            deadline = time.monotonic() + 30
            while not select.select([self.keyboard], [], [], 0.03)[0]:
                assert time.monotonic() < deadline, f"no {expected!r} in {output!r}"
                if repeats:
                    os.write(self.keyboard, keys.encode())
            output += os.read(self.keyboard, 65536)
        print(f"{self.name}: {time.monotonic() - start:.2f} s until {expected!r}")

    def quit(self):
        os.write(self.keyboard, b"\x1b")
        try:
            while os.read(self.keyboard, 65536):
                pass
        except OSError:
            pass  # On Linux, this is how a read says that the program has closed the terminal.
        assert self.program.wait() == 0
        return self.readings()

    def readings(self):
        with open(f"{self.name}/progress.json", encoding="utf-8") as file:
            return json.load(file)["readings"]


def dictionary():
    random.seed(1)
    return ["".join(random.choices(SIGNS, k=random.randint(2, 8))) for _ in range(200_000)]
