#!/usr/bin/env python3
# Reads the built program's picture back with zlib, and checks it against a pool worked by hand.
import os
import struct
import subprocess
import zlib


def read_png(path):
    with open(path, "rb") as file:
        contents = file.read()
    assert contents[:8] == b"\x89PNG\r\n\x1a\n"
    at, chunks = 8, []
    while at < len(contents):
        (size,) = struct.unpack_from(">I", contents, at)
        chunk = contents[at + 4 : at + 8 + size]
        assert struct.unpack_from(">I", contents, at + 8 + size) == (zlib.crc32(chunk),)
        chunks.append((chunk[:4], chunk[4:]))
        at += size + 12
    assert chunks[0][0] == b"IHDR" and chunks[-1] == (b"IEND", b"")
    width, height = struct.unpack_from(">II", chunks[0][1])
    stream = zlib.decompress(b"".join(body for kind, body in chunks if kind == b"IDAT"))
    stride = 3 * width + 1
    assert len(stream) == stride * height
    rows, above = [], bytes(stride - 1)
    for start in range(0, len(stream), stride):
        assert stream[start] == 2
        above = bytes((a + b) % 256 for a, b in zip(above, stream[start + 1 : start + stride]))
        rows.append(above)
    return rows


with open("plot", "w") as file:
    file.write("""
stage width=6 depth=6
lamp a at=1,4,3.6 aim=1,4,0 beam=90 candela=1000 color=00ff00 left=0
mark west at=-3,0
mark east at=3,0
cue one level=0
  on a
  marks west
cue other level=0
  on a
  marks east
""")
subprocess.run([os.environ["PROGRAM"], "plot", "--out", "plans", "--size", "600"], check=True)

# A cell is 10 mm and the margin is 30 pixels. The pool is the right half of a 2 m circle. Each half
# of the stage is read from the picture whose mark is in the other half.
for cue, columns in [("one", range(300, 600)), ("other", range(300))]:
    rows = read_png(f"plans/cue-{cue}.png")
    assert (len(rows[0]), len(rows)) == (3 * 660, 660)
    for row in range(600):
        for column in columns:
            x, y = -2995 + 10 * column - 1000, 5995 - 10 * row - 4000
            red, green, blue = rows[30 + row][3 * (30 + column) : 3 * (31 + column)]
            assert red == blue == 0 and (green > 0) == (x > 0 and x * x + y * y < 2000**2), (x, y)

# Three pools side by side, each at the level in its own primary, and a dim mark in the dark.
with open("colors", "w") as file:
    file.write("""
stage width=6 depth=6
lamp r at=-2,4,3.6 aim=-2,4,0 beam=20 candela=400 color=ff0000
lamp g at=0,4,3.6  aim=0,4,0  beam=20 candela=400 color=00ff00
lamp b at=2,4,3.6  aim=2,4,0  beam=20 candela=400 color=0000ff
mark lost at=1,2
cue two level=100
  on r g b
""")
run = subprocess.run([os.environ["PROGRAM"], "colors", "--out", "plans", "--size", "600"])
assert run.returncode == 1
rows = read_png("plans/cue-two.png")


def pixel(column, row):
    return tuple(rows[30 + row][3 * (30 + column) : 3 * (31 + column)])


assert [pixel(column, 199) for column in (100, 300, 500)] == [(124, 0, 0), (0, 124, 0), (0, 0, 124)]
assert pixel(400, 400) == (215, 30, 45)

# Without --size, the stage is 1,200 pixels across, and the margin is 60.
subprocess.run([os.environ["PROGRAM"], "plot", "--out", "usual"], check=True)
assert len(read_png("usual/cue-one.png")) == 1320
