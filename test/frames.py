#!/usr/bin/env python3
"""Decodes the built program's GIF, and looks for the water and the beat where the show puts them."""
import struct

import program

WIDTH, HEIGHT = 320, 180


def decompress(data, pixel_bits):
    clear = 1 << pixel_bits
    bits, out = int.from_bytes(data, "little"), bytearray()
    width = pixel_bits + 1
    while True:
        code, bits = bits & ((1 << width) - 1), bits >> width
        if code == clear:
            table = [bytes([i]) for i in range(clear)] + [None, None]
            width, previous = pixel_bits + 1, None
        elif code == clear + 1:
            return out
        else:
            string = previous + previous[:1] if code == len(table) else table[code]
            if previous and len(table) < 4096:
                table.append(previous + string[:1])
            width = min(len(table).bit_length(), 12)
            out += string
            previous = string


def read_frames(file):
    def blocks():
        return b"".join(iter(lambda: file.read(file.read(1)[0]), b""))

    assert struct.unpack("<6sHHBxx", file.read(13)) == (b"GIF89a", WIDTH, HEIGHT, 0xF6)
    palette = [file.read(3) for _ in range(128)]
    frames = []
    while (kind := file.read(1)) != b";":
        if kind == b"!":
            label, body = file.read(1), blocks()
            assert label != b"\xf9" or body[1:3] == b"\x04\x00", "a frame lasts 4 hundredths"
        else:
            assert kind == b"," and struct.unpack("<4HB", file.read(9)) == (0, 0, WIDTH, HEIGHT, 0)
            pixel_bits = file.read(1)[0]
            frames.append([palette[pixel] for pixel in decompress(blocks(), pixel_bits)])
            assert len(frames[-1]) == WIDTH * HEIGHT
    assert file.read() == b""
    return frames


def top_of_red(frame):
    """The first row that has red water in the middle of the picture."""
    for y in range(HEIGHT):
        row = frame[y * WIDTH + WIDTH // 2 - 5 : y * WIDTH + WIDTH // 2 + 5]
        if any(red > blue for red, _, blue in row):
            return y
    return HEIGHT


def beat_in(frame):
    """Reads the number in the top right corner, whose glyphs are 3 dots by 5, of 2 pixels each."""
    characters = {0: "", 0o700: "-", 0o75557: "0", 0o26227: "1", 0o71747: "2", 0o71717: "3"}
    number = ""
    for left in (WIDTH - 18, WIDTH - 10):
        dots = [frame[y * WIDTH + left + x] for y in range(4, 14, 2) for x in (0, 2, 4)]
        number += characters[sum((dot.hex() == "6f7cae") << (14 - i) for i, dot in enumerate(dots))]
    return int(number)


def film(timing, start, end):
    show = f"""
{timing}
basin 100
pump p head=9 flow=9
jet j from=p x=0 nozzle=12 light=red
cue j at=2 height=5
"""
    options = ["--frames", "one.gif", "--width", str(WIDTH), "--from", start, "--to", end]
    program.run(show, *options)
    with open("one.gif", "rb") as file:
        return read_frames(file)


tops = [top_of_red(frame) for frame in film("tempo 60", "1.2", "2.8")]

# The beat is the middle frame. The water is highest there, and as low 0.8 s before as 0.8 s after,
# to within what it falls in a frame. That puts the middle of its flight within 20 ms of the beat.
assert len(tops) == 41, len(tops)
assert tops[20] == min(tops), tops
assert tops[0] > tops[20] + 70 and abs(tops[0] - tops[40]) <= tops[40] - tops[39], tops

# Beats -2 to 3 are at these ticks: back through the lead-in, stretched, and on after a pause.
ticks = [-10, 40, 90, 150, 240, 300]
timing = "tempo 120\nmark 0.9 at=0\nmark 1.5 at=1\ntempo 100 at=1\npause 0.3 at=1"
beats = [beat_in(frame) for frame in film(timing, "0.2", "3.2")]
assert beats == [sum(at <= now for at in ticks) - 3 for now in range(20, 321, 4)], beats
