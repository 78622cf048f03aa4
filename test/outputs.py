#!/usr/bin/env python3
"""Checks that an output has the same bytes in a plain file, behind a link and through a pipe.

A plain file is written while its pieces are being made, and the others take another path.
"""
import os
from pathlib import Path

import program
from festival import festival

SHOW = festival(beats=800)


def run(*options):
    return program.run(SHOW, "--width", "160", *options, text=False)


report = run()
os.symlink("behind", "link")
for option in ["--valves", "--frames"]:
    assert run(option, "plain") == report
    expected = Path("plain").read_bytes()
    assert run(option, "link") == report
    assert Path("link").is_symlink() and Path("behind").read_bytes() == expected, option
    assert run(option, "/dev/stdout") == expected + report, option
