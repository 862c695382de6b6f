#!/usr/bin/env python3
"""Runs surveys far larger than one slab needs, and checks that a far bone is still exact.

Then it adds up 300 bones, and draws 21,000 traced pixels.
"""
import os
import random
import subprocess
from fractions import Fraction
from xml.etree import ElementTree

rng = random.Random(1)
CORNERS = [(0, 0), (100, 0), (100, 100), (0, 100)]


def patch(name, left, top):
    return {f"{name}.{i}": (left + x, top + y) for i, (x, y) in enumerate(CORNERS)}


def photo(name, left, top, points, outline=()):
    """Returns the lines for exact clicks on `points`, from a camera with a random slant."""
    g, h = rng.randint(0, 9), rng.randint(1, 20)

    def pixel(x, y):
        x, y = x - left, y - top
        depth = 1 + Fraction(g * x + h * y, 10000)
        return f"{(20 * x + y) / depth} {20 * y / depth}"

    lines = [f"photo {name}"] + [f"click {point} {pixel(*at)}" for point, at in points.items()]
    if outline:
        lines.append("trace outline " + " ".join(pixel(*at) for at in outline))
    return lines


def mosaic(size):
    """Each photo shares a patch with each of its neighbors. The first one's is the card."""
    lines = []
    for i in range(size):
        for j in range(size):
            x, y = 300 * i, 300 * j
            shared = [patch(f"across{i}-{j}", x, y + 100), patch(f"down{i}-{j}", x + 150, y)]
            # Listed in turns, so that the first four come from two photos.
            in_turns = zip(shared[0].items(), shared[1].items())
            points = dict(point for pair in in_turns for point in pair)
            points |= patch(f"across{i + 1}-{j}", x + 300, y + 100)
            points |= patch(f"down{i}-{j + 1}", x + 150, y + 300)
            lines += photo(f"p{i}-{j}", x, y, points)
    return lines


def run(option, lines):
    card = [f"known {name} {x} {y}" for name, (x, y) in patch("across0-0", 0, 100).items()]
    survey = "\n".join(["unit mm"] + card + lines)
    command = [os.environ["PROGRAM"], option]
    done = subprocess.run(command, input=survey, capture_output=True, text=True, timeout=120)
    assert done.returncode == 0, (done.returncode, done.stderr, done.stdout[-500:])
    return done.stdout


def expect_length(lines, ends, length):
    report = run("--exact", [f"bone far {ends}"] + lines)
    assert ["far", length] in [line.split()[:2] for line in report.splitlines()]


expect_length(mosaic(5), "across0-0.0 across3-4.0", "1500")

# Each photo has thirty points, and shares fifteen with the next, so it has twelve candidates.
strips = [{f"s{i}.{j}": (150 * i + 7 * j, j * j % 97) for j in range(15)} for i in range(1, 21)]
links = [patch("across0-0", 0, 100)] + strips
chain = [line for i in range(20) for line in photo(f"p{i}", 150 * i, 0, links[i] | links[i + 1])]
expect_length(chain, "s1.0 s20.0", "2850")

crowd = {f"n{i}": (3 * (i % 100), 4 * (i // 100)) for i in range(5000)}
bones = [f"bone b{i} n{i} n{i + 1}" for i in range(4999)]
expect_length(photo("crowded", 0, 0, patch("across0-0", 0, 100) | crowd) + bones, "n0 n4949", "245")

# A zigzag of 3-4-5 triangles.
joints = {f"j{i}": (3 * i, 4 * (i % 2)) for i in range(301)}
spine = [f"bone v{i} j{i} j{i + 1}" for i in range(300)]
spine.append("total spine " + " ".join(f"v{i}" for i in range(300)))
report = run("--digits=12", photo("long", 0, 0, patch("across0-0", 0, 100) | joints) + spine)
assert ["spine", "1500.000000000000"] in [line.split()[:2] for line in report.splitlines()]

outlines = [[(150 * i + j % 200, j // 200) for j in range(7000)] for i in range(3)]
traced = [photo(f"p{i}", 150 * i, 0, links[i] | links[i + 1], outlines[i]) for i in range(3)]
drawn = ElementTree.fromstring(run("--svg", sum(traced, [])))[0]
assert [piece.get("points").split() for piece in drawn] == [
    [f"{x + 20}.000,{y + 20}.000" for x, y in outline] for outline in outlines
]
