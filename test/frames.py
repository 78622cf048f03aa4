#!/usr/bin/env python3
"""Decodes the built program's GIF, and looks for the water where the show puts it."""
import os
import struct
import subprocess
from pathlib import Path

WIDTH, HEIGHT = 320, 180


def decompress(data, pixel_bits):
    clear = 1 << pixel_bits
    bits, out = int.from_bytes(data, "little"), bytearray()
    width = pixel_bits + 1
    while True:
        code, bits = bits & ((1 << width) - 1), bits >> width
        if code == clear:
            table = [bytes([i]) for i in range(clear)] + [None, None]
            width, previous = pixel_bits + 1, None
        elif code == clear + 1:
            return out
        else:
            string = previous + previous[:1] if code == len(table) else table[code]
            if previous and len(table) < 4096:
                table.append(previous + string[:1])
            width = min(len(table).bit_length(), 12)
            out += string
            previous = string


def read_frames(file):
    def blocks():
        return b"".join(iter(lambda: file.read(file.read(1)[0]), b""))

    assert struct.unpack("<6sHHBxx", file.read(13)) == (b"GIF89a", WIDTH, HEIGHT, 0xF6)
    palette = [file.read(3) for _ in range(128)]
    frames = []
    while (kind := file.read(1)) != b";":
        if kind == b"!":
            label, body = file.read(1), blocks()
            assert label != b"\xf9" or body[1:3] == b"\x04\x00", "a frame lasts 4 hundredths"
        else:
            assert kind == b"," and struct.unpack("<4HB", file.read(9)) == (0, 0, WIDTH, HEIGHT, 0)
            pixel_bits = file.read(1)[0]
            frames.append([palette[pixel] for pixel in decompress(blocks(), pixel_bits)])
            assert len(frames[-1]) == WIDTH * HEIGHT
    assert file.read() == b""
    return frames


def top_of_red(frame):
    """The first row that has red water in the middle of the picture."""
    for y in range(HEIGHT):
        row = frame[y * WIDTH + WIDTH // 2 - 5 : y * WIDTH + WIDTH // 2 + 5]
        if any(red > blue for red, _, blue in row):
            return y
    return HEIGHT


Path("one.show").write_text("""
tempo 60
basin 100
pump p head=9 flow=9
jet j from=p x=0 nozzle=12 light=red
cue j at=2 height=5
""")
options = ["--frames", "one.gif", "--width", str(WIDTH), "--from", "1.2", "--to", "2.8"]
subprocess.run([os.environ["PROGRAM"], "one.show", *options], check=True, capture_output=True)
with open("one.gif", "rb") as file:
    tops = [top_of_red(frame) for frame in read_frames(file)]

# The beat is the middle frame. The water is highest there, and as low 0.8 s before as 0.8 s after,
# to within what it falls in a frame. That puts the middle of its flight within 20 ms of the beat.
assert len(tops) == 41, len(tops)
assert tops[20] == min(tops), tops
assert tops[0] > tops[20] + 70 and abs(tops[0] - tops[40]) <= tops[40] - tops[39], tops
