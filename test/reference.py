#!/usr/bin/env python3
"""Compares the built program with a slow, plain model on random chains of photos.

The model shares no method with the program. It solves eight linear equations for each mapping, and
it solves the whole survey again for every click that it moves.
"""
import cmath
import math
import os
import random
import re
import subprocess
from fractions import Fraction
from functools import cache
from itertools import combinations

KNOWN = {"a": (0, 0), "b": (80, 0), "c": (80, 50), "d": (0, 50), "e": (30, 20)}
NEIGHBORS = [(x, y) for x in (-1, 0, 1) for y in (-1, 0, 1) if x or y]
BONES = {"near": ("tip0", "link0.0"), "across": ("tip0", "tip2"), "far": ("tip1", "tip2")}
DIGITS = 6


class Refused(Exception):
    pass


def areas(quad):
    return [
        abs((bx - ax) * (cy - ay) - (cx - ax) * (by - ay))
        for (ax, ay), (bx, by), (cx, cy) in combinations(quad, 3)
    ]


@cache
def solve(sources, targets):
    """Returns the mapping, which gives None beyond the horizon, or None if no camera has one."""
    if 0 in areas(sources) + areas(targets):
        return None
    left, top = sources[0]
    rows = []
    for (x, y), (u, v) in zip(sources, targets):
        x, y = x - left, y - top
        rows += [[x, y, 1, 0, 0, 0, -u * x, -u * y, u], [0, 0, 0, x, y, 1, -v * x, -v * y, v]]
    rows = [[Fraction(cell) for cell in row] for row in rows]
    for i in range(8):
        pivot = next(k for k in range(i, 8) if rows[k][i])
        rows[i], rows[pivot] = rows[pivot], rows[i]
        first = [cell / rows[i][i] for cell in rows[i]]
        rows = [[cell - row[i] * above for cell, above in zip(row, first)] for row in rows]
        rows[i] = first
    a, b, c, d, e, f, g, h = (row[8] for row in rows)

    def apply(x, y):
        x, y = x - left, y - top
        depth = g * x + h * y + 1
        return ((a * x + b * y + c) / depth, (d * x + e * y + f) / depth) if depth > 0 else None

    return apply if all(apply(*source) for source in sources) else None


def quad(points, four):
    return tuple(points[name] for name in four)


def best_four(groups, clicks, places):
    candidates = []
    for group in groups:
        candidates += group[:12]
        # The sort is stable, and `combinations` lists the fours in the order that settles a tie.
        for four in sorted(combinations(candidates, 4), key=lambda f: -min(areas(quad(clicks, f)))):
            if solve(quad(clicks, four), quad(places, four)):
                return four
    raise Refused


def make_plan(known, photos):
    """Returns each photo with its four and its checks, in the order that they're solved."""
    places, placed, plan = dict(known), {photo: [] for photo in photos}, {}
    while len(plan) < len(photos):
        ready = [p for p in photos if p not in plan and len(photos[p].keys() & places.keys()) >= 4]
        if not ready:
            raise Refused
        photo, clicks = ready[0], photos[ready[0]]
        groups = [[name for name in clicks if name in names] for names in [known, *placed.values()]]
        groups[1:] = sorted(groups[1:], key=len, reverse=True)
        four = best_four(groups, clicks, places)
        plan[photo] = four, [name for group in groups for name in group if name not in four]
        flatten = solve(quad(clicks, four), quad(places, four))
        placed[photo] = [name for name in clicks if name not in places and flatten(*clicks[name])]
        places.update({name: flatten(*clicks[name]) for name in placed[photo]})
    return plan


def model(photos, plan, true_length):
    """Returns each row's name, with its value as a tuple. A gap is an offset in pixels."""
    places, gaps = dict(KNOWN), {}
    for photo, (four, checks) in plan.items():
        clicks = photos[photo]
        pixels, targets = quad(clicks, four), quad(places, four)
        flatten, project = solve(pixels, targets), solve(targets, pixels)
        for name in checks:
            expected = project(*places[name])
            gaps[f"{name} in {photo}"] = tuple(a - b for a, b in zip(clicks[name], expected))
        for name in clicks:
            places.setdefault(name, flatten(*clicks[name]))
    lengths = {bone: math.dist(places[a], places[b]) for bone, (a, b) in BONES.items()}
    scale = true_length / lengths["near"] if true_length else 1
    figures = {**places, **{bone: (length * scale,) for bone, length in lengths.items()}}
    for bone in ("across", "far"):
        figures[f"{bone} / near"] = (lengths[bone] / lengths["near"],)
    return figures, gaps


def random_photos(rng):
    """Each photo shows five references, and then five landmarks for the next photo and a tip."""
    slab, references, photos = dict(KNOWN), list(KNOWN), {}
    for i in range(3):
        links = {
            f"link{i}.{j}": (x + 90 * (i + 1) + rng.uniform(-9, 9), y + rng.uniform(-9, 9))
            for j, (x, y) in enumerate(KNOWN.values())
        }
        slab.update(links, **{f"tip{i}": (90 * i + rng.uniform(0, 60), rng.uniform(60, 90))})
        angle, g, h = rng.uniform(0, 7), rng.uniform(-0.001, 0.001), rng.uniform(0, 0.004)
        clicks = photos[f"photo{i}"] = {}
        for name in references + list(links) + [f"tip{i}"]:
            x, y = slab[name][0] - 90 * i, slab[name][1]
            turned = complex(x, y) * cmath.rect(20, angle) / (1 + g * x + h * y)
            clicks[name] = (round(turned.real) + 4000, round(turned.imag) + 4000)
        if rng.random() < 0.4:
            x, y = clicks[references[4]]
            clicks[references[4]] = (x + rng.randint(2, 30), y)
        references = list(links)
    return photos


def untidy_survey(rng, size, count):
    """Points of a coarse grid, so that lines and ties are common. A tenth of the clicks are wrong."""
    grid = [(10 * x, 10 * y) for x in range(size) for y in range(size)]
    slab = {f"n{i}": place for i, place in enumerate(rng.sample(grid, count))}
    names = sorted(slab, key=lambda name: slab[name][1]) if rng.random() < 0.3 else list(slab)
    known = {name: slab[name] for name in names[: rng.randint(4, count * 2 // 3)]}
    photos, seen = {}, list(known)
    for i in range(rng.randint(1, 4)):
        shown = rng.sample(seen, rng.randint(4, len(seen))) + rng.sample(names, count // 3)
        zoom, tilt = rng.choice([1, 2, 5]), rng.choice([0, rng.uniform(0, 0.1)])
        clicks = photos[f"photo{i}"] = {}
        for name in shown:
            x, y = slab[name] if rng.random() < 0.9 else (rng.uniform(0, 50), rng.uniform(0, 900))
            clicks[name] = tuple(round(zoom * each / (1 + tilt * y)) for each in (x, y))
        seen = list(dict.fromkeys(seen + shown))[-rng.randint(4, count) :]
    return known, dict(rng.sample(list(photos.items()), len(photos)))


def run(known, photos, bones, true_length, *options):
    lines = [f"length tip0 link0.0 {true_length} mm" if true_length else "unit mm"]
    lines += [f"known {name} {x} {y}" for name, (x, y) in known.items()]
    lines += [f"bone {bone} {a} {b}" for bone, (a, b) in bones.items()]
    for photo, clicks in photos.items():
        lines += [f"photo {photo}"] + [f"click {name} {x} {y}" for name, (x, y) in clicks.items()]
    command = [os.environ["PROGRAM"], "--digits", str(DIGITS), *options]
    done = subprocess.run(command, input="\n".join(lines), capture_output=True, text=True)
    rows = [re.split(" {2,}", line) for line in done.stdout.splitlines()]
    return done.returncode, {row[0]: row[1:] for row in rows}


def compare_fours(known, photos):
    code, rows = run(known, photos, {}, None)
    try:
        plan = make_plan(known, photos)
    except Refused:
        assert code == 2, (known, photos)
        return "refused"
    assert code in (0, 1), (known, photos)
    shown = [(name, cells[0]) for name, cells in rows.items() if name in photos]
    assert shown == [(photo, ", ".join(four)) for photo, (four, _) in plan.items()], (known, photos)
    checks = [f"{name} in {photo}" for photo, (_, names) in plan.items() for name in names]
    assert [name for name in rows if re.fullmatch(r"\w+ in \w+", name)] == checks, (known, photos)
    return "solved"


def compare(photos, true_length):
    plan = make_plan(KNOWN, photos)
    figures, gaps = model(photos, plan, true_length)
    start = {**figures, **gaps}
    moves = {name: {} for name in start}
    for photo, clicks in photos.items():
        for point, (x, y) in clicks.items():
            moved = [{**photos, photo: {**clicks, point: (x + dx, y + dy)}} for dx, dy in NEIGHBORS]
            ends = [a | b for a, b in (model(each, plan, true_length) for each in moved)]
            for name, value in start.items():
                furthest = max(math.dist(value, end[name]) for end in ends)
                moves[name][f"{point} in {photo}"] = furthest

    code, rows = run(KNOWN, photos, BONES, true_length)
    exact_rows = run(KNOWN, photos, BONES, true_length, "--exact")[1]
    last_place, float_error = 10**-DIGITS, 1e-10
    for name, value in figures.items():
        cells, largest = rows[name], max(moves[name].values())
        for cell, number in zip(cells, value):
            assert abs(float(cell) - number) <= last_place / 2 + float_error, (name, cells, value)
        if len(value) == 2:
            assert exact_rows[name][:2] == [str(number) for number in value], name
        move, *click = cells[len(value) :]
        assert -float_error <= float(move) - largest <= last_place + float_error, (name, move)
        assert largest - (moves[name][click[0]] if click else 0) <= float_error, (name, click)

    verdicts = []
    for name, offset in gaps.items():
        gap, allowed = math.hypot(*offset), 2 * sum(moves[name].values())
        verdicts.append("DISAGREES" if gap > allowed else "agrees")
        assert rows[name] == [f"{gap:.2f}", f"{allowed:.2f}", verdicts[-1]], (name, rows[name])
    assert code == (1 if "DISAGREES" in verdicts else 0)
    return verdicts


seen = set()
for seed in range(4):
    seen.update(compare(random_photos(random.Random(seed)), true_length=75 if seed % 2 else None))
assert seen == {"agrees", "DISAGREES"}, "the surveys should try both verdicts"

rng = random.Random(1)
sizes = [(4, 9)] * 150 + [(6, 30)] * 30
seen = {compare_fours(*untidy_survey(rng, size, count)) for size, count in sizes}
assert seen == {"solved", "refused"}, "the surveys should try both outcomes"
