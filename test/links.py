#!/usr/bin/env python3
"""Runs the built program on linked progress files. Only it has the limits in package.stet."""
import itertools
import os
import subprocess
from pathlib import Path

REFUSAL = "kana: your progress file is a link out of its folder, so name the real folder with --data\n"
# It only looks for a terminal once it has read the progress.
OPENED = "kana: can't use the terminal: there's no terminal to read keys from or to draw on\n"

FILES = ["out.json", "real.json", "mine/real.json", "mine/sub/deep.json", "mine2/progress.json"]
LINKS = {"alias": "mine", "mine/up": "..", "mine/down": "sub", "mine/sub/back": "../real.json"}
OTHER_TARGETS = [
    "missing.json", "nowhere/missing.json", "mine/missing.json", "mine/sub/missing.json",
    "alias/real.json", "mine/up/out.json", "mine/up/mine/real.json", "mine/down/deep.json",
    "mine/sub/back", "mine/sub/../real.json", "mine/down/../../out.json", "mine/./sub//deep.json",
]


def contents():
    return {
        path: os.readlink(path) if path.is_symlink() else path.is_file() and path.read_text()
        for folder, folders, files in os.walk(".")
        for path in (Path(folder, name) for name in folders + files)
    }


def link(name, target):
    Path(name).unlink(missing_ok=True)
    os.symlink(target, name)


def check(folder):
    """The system says where the link really leads."""
    leads_to = Path("mine/progress.json").resolve()
    expected = OPENED if Path("mine").resolve() in leads_to.parents else REFUSAL
    before = contents()
    run = subprocess.run([os.environ["PROGRAM"], "--data", folder], stdin=subprocess.DEVNULL,
                         capture_output=True, text=True, start_new_session=True, timeout=30)
    assert (run.returncode, run.stdout, run.stderr) == (1, "", expected), (run, before)
    assert contents() == before


for name in FILES:
    Path(name).parent.mkdir(parents=True, exist_ok=True)
    Path(name).write_text('{"readings":{}}')
for name, target in LINKS.items():
    link(name, target)

for name, folder in itertools.product(FILES + OTHER_TARGETS, ["mine", "alias", f"{os.getcwd()}/alias/"]):
    spellings = [f"../{name}", f"{os.getcwd()}/{name}"]
    if name.startswith("mine/"):
        spellings.append(name.removeprefix("mine/"))
    for target in spellings:
        link("mine/progress.json", target)
        check(folder)
        link("mine/hop", target)
        link("mine/progress.json", "hop")
        check(folder)
