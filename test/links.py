#!/usr/bin/env python3
"""Runs the built program on linked progress files. Only it has the limits in package.stet."""
import os
import subprocess
import tempfile
from pathlib import Path

REFUSAL = "kana: your progress file is a link out of its folder, so name the real folder with --data\n"
PROGRESS = '{"readings":{}}'


def contents(top):
    return {
        path: os.readlink(path) if path.is_symlink() else path.is_file() and path.read_text()
        for folder, folders, files in os.walk(top)
        for path in (Path(folder, name) for name in folders + files)
    }


def complaint(target, folder="mine"):
    """What it says, with no terminal, when progress.json is a link to `target`."""
    top = Path(tempfile.mkdtemp(dir=".")).resolve()
    (top / "mine").mkdir()
    (top / "out.json").write_text(PROGRESS)
    (top / "mine/progress.json").symlink_to(target)

    before = contents(top)
    command = [os.environ["PROGRAM"], "--data", folder]
    run = subprocess.run(command, cwd=top, stdin=subprocess.DEVNULL, capture_output=True, text=True,
                         start_new_session=True, timeout=30)
    assert run.returncode == 1 and run.stdout == "" and contents(top) == before, (target, run)
    return run.stderr


for target in ["../out.json", "../missing.json"]:
    assert complaint(target) == REFUSAL, complaint(target)
