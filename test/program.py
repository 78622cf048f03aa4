"""Runs the built program, whose path is in PROGRAM, for the scripts."""
import os
import subprocess
from pathlib import Path

SHOWS = Path(__file__).resolve().parent.parent / "shows"


def attempt(show, *options, folder=".", text=True):
    """Saves a show as a.show in the folder, runs it, and returns the finished process."""
    path = Path(folder, "a.show")
    path.write_text(show)
    return subprocess.run([os.environ["PROGRAM"], path, *options], capture_output=True, text=text)


def run(show, *options, folder=".", text=True):
    """Returns what's printed by a run that has to succeed. Without `text`, that's in bytes."""
    process = attempt(show, *options, folder=folder, text=text)
    assert process.returncode == 0, f"{options} exits with {process.returncode}: {process.stderr}"
    return process.stdout
