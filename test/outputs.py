#!/usr/bin/env python3
"""Checks that an output has the same bytes in a plain file, behind a link and through a pipe.

A plain file is written while its pieces are being made, and the others take another path.
"""
import os
import subprocess
from pathlib import Path

from festival import festival

Path("a.show").write_text(festival(beats=800))
command = [os.environ["PROGRAM"], "a.show", "--width", "160"]


def run(*options):
    return subprocess.run([*command, *options], check=True, capture_output=True).stdout


report = run()
os.symlink("behind", "link")
for option in ["--valves", "--frames"]:
    assert run(option, "plain") == report
    expected = Path("plain").read_bytes()
    assert run(option, "link") == report
    assert Path("link").is_symlink() and Path("behind").read_bytes() == expected, option
    assert run(option, "/dev/stdout") == expected + report, option
