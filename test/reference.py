#!/usr/bin/env python3
"""Compares the built program with a slow, plain model on random chains of photos.

The model shares no method with the program. It solves eight linear equations for each mapping, and
it solves the whole survey again for every click that it moves.
"""
import cmath
import math
import os
import random
import re
import subprocess
from fractions import Fraction

KNOWN = {"a": (0, 0), "b": (80, 0), "c": (80, 50), "d": (0, 50), "e": (30, 20)}
NEIGHBORS = [(x, y) for x in (-1, 0, 1) for y in (-1, 0, 1) if x or y]
BONES = {"near": ("tip0", "link0.0"), "across": ("tip0", "tip2"), "far": ("tip1", "tip2")}
DIGITS = 6


def solve(sources, targets):
    rows = []
    for (x, y), (u, v) in zip(sources, targets):
        rows += [[x, y, 1, 0, 0, 0, -u * x, -u * y, u], [0, 0, 0, x, y, 1, -v * x, -v * y, v]]
    rows = [[Fraction(cell) for cell in row] for row in rows]
    for i in range(8):
        pivot = next(k for k in range(i, 8) if rows[k][i])
        rows[i], rows[pivot] = rows[pivot], rows[i]
        top = [cell / rows[i][i] for cell in rows[i]]
        rows = [[cell - row[i] * above for cell, above in zip(row, top)] for row in rows]
        rows[i] = top
    a, b, c, d, e, f, g, h = (row[8] for row in rows)

    def apply(x, y):
        depth = g * x + h * y + 1
        return (a * x + b * y + c) / depth, (d * x + e * y + f) / depth

    return apply


def model(photos, true_length):
    """Returns each row's name, with its value as a tuple. A gap is an offset in pixels."""
    places, gaps = dict(KNOWN), {}
    for photo, clicks in photos.items():
        references = [name for name in clicks if name in places]
        pixels, targets = ([of[name] for name in references[:4]] for of in (clicks, places))
        flatten, project = solve(pixels, targets), solve(targets, pixels)
        for name in references[4:]:
            expected = project(*places[name])
            gaps[f"{name} in {photo}"] = tuple(a - b for a, b in zip(clicks[name], expected))
        for name in clicks:
            places.setdefault(name, flatten(*clicks[name]))
    lengths = {bone: math.dist(places[a], places[b]) for bone, (a, b) in BONES.items()}
    scale = true_length / lengths["near"] if true_length else 1
    figures = {**places, **{bone: (length * scale,) for bone, length in lengths.items()}}
    for bone in ("across", "far"):
        figures[f"{bone} / near"] = (lengths[bone] / lengths["near"],)
    return figures, gaps


def random_photos(rng):
    """Each photo shows five references, and then five landmarks for the next photo and a tip."""
    slab, references, photos = dict(KNOWN), list(KNOWN), {}
    for i in range(3):
        links = {
            f"link{i}.{j}": (x + 90 * (i + 1) + rng.uniform(-9, 9), y + rng.uniform(-9, 9))
            for j, (x, y) in enumerate(KNOWN.values())
        }
        slab.update(links, **{f"tip{i}": (90 * i + rng.uniform(0, 60), rng.uniform(60, 90))})
        angle, g, h = rng.uniform(0, 7), rng.uniform(-0.001, 0.001), rng.uniform(0, 0.004)
        clicks = photos[f"photo{i}"] = {}
        for name in references + list(links) + [f"tip{i}"]:
            x, y = slab[name][0] - 90 * i, slab[name][1]
            turned = complex(x, y) * cmath.rect(20, angle) / (1 + g * x + h * y)
            clicks[name] = (round(turned.real) + 4000, round(turned.imag) + 4000)
        if rng.random() < 0.4:
            x, y = clicks[references[4]]
            clicks[references[4]] = (x + rng.randint(2, 30), y)
        references = list(links)
    return photos


def run(photos, true_length, *options):
    lines = [f"length tip0 link0.0 {true_length} mm" if true_length else "unit mm"]
    lines += [f"known {name} {x} {y}" for name, (x, y) in KNOWN.items()]
    lines += [f"bone {bone} {a} {b}" for bone, (a, b) in BONES.items()]
    for photo, clicks in photos.items():
        lines += [f"photo {photo}"] + [f"click {name} {x} {y}" for name, (x, y) in clicks.items()]
    command = [os.environ["PROGRAM"], "--digits", str(DIGITS), *options]
    done = subprocess.run(command, input="\n".join(lines), capture_output=True, text=True)
    rows = [re.split(" {2,}", line) for line in done.stdout.splitlines()]
    return done.returncode, {row[0]: row[1:] for row in rows}


def compare(photos, true_length):
    figures, gaps = model(photos, true_length)
    start = {**figures, **gaps}
    moves = {name: {} for name in start}
    for photo, clicks in photos.items():
        for point, (x, y) in clicks.items():
            moved = [{**photos, photo: {**clicks, point: (x + dx, y + dy)}} for dx, dy in NEIGHBORS]
            ends = [a | b for a, b in (model(each, true_length) for each in moved)]
            for name, value in start.items():
                furthest = max(math.dist(value, end[name]) for end in ends)
                moves[name][f"{point} in {photo}"] = furthest

    code, rows = run(photos, true_length)
    exact_rows = run(photos, true_length, "--exact")[1]
    last_place, float_error = 10**-DIGITS, 1e-10
    for name, value in figures.items():
        cells, largest = rows[name], max(moves[name].values())
        for cell, number in zip(cells, value):
            assert abs(float(cell) - number) <= last_place / 2 + float_error, (name, cells, value)
        if len(value) == 2:
            assert exact_rows[name][:2] == [str(number) for number in value], name
        move, *click = cells[len(value) :]
        assert -float_error <= float(move) - largest <= last_place + float_error, (name, move)
        assert largest - (moves[name][click[0]] if click else 0) <= float_error, (name, click)

    verdicts = []
    for name, offset in gaps.items():
        gap, allowed = math.hypot(*offset), 2 * sum(moves[name].values())
        verdicts.append("DISAGREES" if gap > allowed else "agrees")
        assert rows[name] == [f"{gap:.2f}", f"{allowed:.2f}", verdicts[-1]], (name, rows[name])
    assert code == (1 if "DISAGREES" in verdicts else 0)
    return verdicts


seen = set()
for seed in range(4):
    seen.update(compare(random_photos(random.Random(seed)), true_length=75 if seed % 2 else None))
assert seen == {"agrees", "DISAGREES"}, "the surveys should try both verdicts"
