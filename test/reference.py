#!/usr/bin/env python3
"""Compares the built program with a slow, plain model on random chains of photos.

The model shares no method with the program. It solves eight linear equations for each mapping, and
it solves the whole survey twice for every click that it moves: with the same fours, and afresh.
"""
import cmath
import math
import os
import random
import re
import subprocess
from collections import namedtuple
from fractions import Fraction
from functools import cache
from itertools import combinations

KNOWN = {"a": (0, 0), "b": (80, 0), "c": (80, 50), "d": (0, 50), "e": (30, 20)}
NEIGHBORS = [(x, y) for x in (-1, 0, 1) for y in (-1, 0, 1) if x or y]
BONES = {"near": ("tip0", "link0.0"), "across": ("tip0", "tip2"), "far": ("tip1", "tip2")}
DIGITS = 6

# A true length is that of the first bone. Without one, the known positions are in mm.
Survey = namedtuple("Survey", "known photos bones true_length")


class Refused(Exception):
    pass


def areas(quad):
    return [
        abs((bx - ax) * (cy - ay) - (cx - ax) * (by - ay))
        for (ax, ay), (bx, by), (cx, cy) in combinations(quad, 3)
    ]


@cache
def solve(sources, targets):
    """Returns the mapping, which gives None beyond the horizon, or None if no camera has one."""
    if 0 in areas(sources) + areas(targets):
        return None
    left, top = sources[0]
    rows = []
    for (x, y), (u, v) in zip(sources, targets):
        x, y = x - left, y - top
        rows += [[x, y, 1, 0, 0, 0, -u * x, -u * y, u], [0, 0, 0, x, y, 1, -v * x, -v * y, v]]
    rows = [[Fraction(cell) for cell in row] for row in rows]
    for i in range(8):
        pivot = next(k for k in range(i, 8) if rows[k][i])
        rows[i], rows[pivot] = rows[pivot], rows[i]
        first = [cell / rows[i][i] for cell in rows[i]]
        rows = [[c - row[i] * f if f and row[i] else c for c, f in zip(row, first)] for row in rows]
        rows[i] = first
    a, b, c, d, e, f, g, h = (row[8] for row in rows)

    @cache
    def apply(x, y):
        x, y = x - left, y - top
        depth = g * x + h * y + 1
        return ((a * x + b * y + c) / depth, (d * x + e * y + f) / depth) if depth > 0 else None

    return apply if all(apply(*source) for source in sources) else None


def quad(points, four):
    return tuple(points[name] for name in four)


def best_four(groups, clicks, places):
    candidates = []
    for group in groups:
        candidates += group[:12]
        # The sort is stable, and `combinations` lists the fours in the order that settles a tie.
        for four in sorted(combinations(candidates, 4), key=lambda f: -min(areas(quad(clicks, f)))):
            if solve(quad(clicks, four), quad(places, four)):
                return four
    raise Refused


def make_plan(survey):
    """Returns each photo with its four and its checks, in the order that they're solved."""
    known, photos = survey.known, survey.photos
    places, placed, plan = dict(known), {photo: [] for photo in photos}, {}
    while len(plan) < len(photos):
        ready = [p for p in photos if p not in plan and len(photos[p].keys() & places.keys()) >= 4]
        if not ready:
            raise Refused
        photo, clicks = ready[0], photos[ready[0]]
        groups = [[name for name in clicks if name in names] for names in [known, *placed.values()]]
        groups[1:] = sorted(groups[1:], key=len, reverse=True)
        four = best_four(groups, clicks, places)
        plan[photo] = four, [name for group in groups for name in group if name not in four]
        flatten = solve(quad(clicks, four), quad(places, four))
        placed[photo] = [name for name in clicks if name not in places and flatten(*clicks[name])]
        places.update({name: flatten(*clicks[name]) for name in placed[photo]})
    return plan


def model(survey, plan):
    """Returns each row's name, with its value as a tuple or None. A gap is an offset in pixels."""
    places = {name: None for clicks in survey.photos.values() for name in clicks} | survey.known
    gaps = {}
    for photo, (four, checks) in plan.items():
        clicks = survey.photos[photo]
        pixels, targets = quad(clicks, four), quad(places, four)
        flatten = all(targets) and solve(pixels, targets)
        for name in checks:
            seen = flatten and places[name] and solve(targets, pixels)(*places[name])
            gap = tuple(a - b for a, b in zip(clicks[name], seen)) if seen else None
            gaps[f"{name} in {photo}"] = gap
        for name in clicks:
            if flatten and not places[name] and name not in [*four, *checks]:
                places[name] = flatten(*clicks[name])
    lengths = {bone: distance(places[a], places[b]) for bone, (a, b) in survey.bones.items()}
    first, *others = lengths
    ratios = {bone: quotient(lengths[bone], lengths[first]) for bone in lengths}
    numbers = {f"{bone} / {first}": ratios[bone] for bone in others}
    if survey.true_length:
        numbers["1 unit"] = quotient(survey.true_length, lengths[first])
        numbers |= {bone: ratio * survey.true_length for bone, ratio in ratios.items()}
    else:
        numbers |= lengths
    return places | {name: (n,) if n < math.inf else None for name, n in numbers.items()}, gaps


def distance(start, end):
    return math.hypot(*(a - b for a, b in zip(start, end))) if start and end else math.inf


def quotient(above, below):
    return above / below if 0 < below < math.inf else math.inf


def fresh_run(survey):
    plan = make_plan(survey)
    figures, gaps = model(survey, plan)
    if survey.true_length and not figures["1 unit"]:
        raise Refused
    return figures, gaps, plan


def slips(survey):
    for photo, clicks in survey.photos.items():
        for point, (x, y) in clicks.items():
            for dx, dy in NEIGHBORS:
                photos = survey.photos | {photo: clicks | {point: (x + dx, y + dy)}}
                yield f"{point} in {photo}", survey._replace(photos=photos)


def model_moves(survey):
    """Returns how far each click moves each row, and what the fresh runs were seen to do."""
    figures, gaps, plan = fresh_run(survey)
    start = figures | gaps
    moves, events = {name: {} for name in start}, set()
    for click, moved in slips(survey):
        kept_figures, kept_gaps = model(moved, plan)
        ends = [kept_figures | kept_gaps]
        try:
            fresh_figures, _, fresh_plan = fresh_run(moved)
            ends.append(fresh_figures)
            events.add("same order" if list(fresh_plan) == list(plan) else "other order")
        except Refused:
            events.add("refused")
        for end in ends:
            for name, value in end.items():
                moves[name][click] = max(moves[name].get(click, 0), distance(start[name], value))
    return moves, events


def random_photos(rng):
    """Each photo shows five references, and then five landmarks for the next photo and a tip."""
    slab, references, photos = dict(KNOWN), list(KNOWN), {}
    for i in range(3):
        links = {
            f"link{i}.{j}": (x + 90 * (i + 1) + rng.uniform(-9, 9), y + rng.uniform(-9, 9))
            for j, (x, y) in enumerate(KNOWN.values())
        }
        slab.update(links, **{f"tip{i}": (90 * i + rng.uniform(0, 60), rng.uniform(60, 90))})
        angle, g, h = rng.uniform(0, 7), rng.uniform(-0.001, 0.001), rng.uniform(0, 0.004)
        clicks = photos[f"photo{i}"] = {}
        for name in references + list(links) + [f"tip{i}"]:
            x, y = slab[name][0] - 90 * i, slab[name][1]
            turned = complex(x, y) * cmath.rect(20, angle) / (1 + g * x + h * y)
            clicks[name] = (round(turned.real) + 4000, round(turned.imag) + 4000)
        if rng.random() < 0.4:
            x, y = clicks[references[4]]
            clicks[references[4]] = (x + rng.randint(2, 30), y)
        references = list(links)
    return photos


def untidy_survey(rng, size, count):
    """Points of a coarse grid, so that lines and ties are common. A tenth of the clicks are wrong."""
    grid = [(10 * x, 10 * y) for x in range(size) for y in range(size)]
    slab = {f"n{i}": place for i, place in enumerate(rng.sample(grid, count))}
    names = sorted(slab, key=lambda name: slab[name][1]) if rng.random() < 0.3 else list(slab)
    known = {name: slab[name] for name in names[: rng.randint(4, count * 2 // 3)]}
    photos, seen = {}, list(known)
    for i in range(rng.randint(1, 4)):
        shown = rng.sample(seen, rng.randint(4, len(seen))) + rng.sample(names, count // 3)
        zoom, tilt = rng.choice([1, 2, 5]), rng.choice([0, rng.uniform(0, 0.1)])
        clicks = photos[f"photo{i}"] = {}
        for name in shown:
            x, y = slab[name] if rng.random() < 0.9 else (rng.uniform(0, 50), rng.uniform(0, 900))
            clicks[name] = tuple(round(zoom * each / (1 + tilt * y)) for each in (x, y))
        seen = list(dict.fromkeys(seen + shown))[-rng.randint(4, count) :]
    named = list(known | {name: 0 for clicks in photos.values() for name in clicks})
    bones = {bone: rng.sample(named, 2) for bone in ("one", "two")}
    photos = dict(rng.sample(list(photos.items()), len(photos)))
    return Survey(known, photos, bones, rng.choice([None, 75]))


def run(survey, *options):
    known, photos, bones, true_length = survey
    ends = " ".join(next(iter(bones.values())))
    lines = [f"length {ends} {true_length} mm" if true_length else "unit mm"]
    lines += [f"known {name} {x} {y}" for name, (x, y) in known.items()]
    lines += [f"bone {bone} {a} {b}" for bone, (a, b) in bones.items()]
    for photo, clicks in photos.items():
        lines += [f"photo {photo}"] + [f"click {name} {x} {y}" for name, (x, y) in clicks.items()]
    command = [os.environ["PROGRAM"], "--digits", str(DIGITS), *options]
    done = subprocess.run(command, input="\n".join(lines), capture_output=True, text=True)
    rows = [re.split(" {2,}", line) for line in done.stdout.splitlines()]
    return done.returncode, {row[0]: row[1:] for row in rows}


def compare_fours(survey):
    code, rows = run(survey)
    try:
        _, gaps, plan = fresh_run(survey)
    except Refused:
        assert code == 2, survey
        return "refused"
    assert code in (0, 1), survey
    shown = [(name, cells[0]) for name, cells in rows.items() if name in survey.photos]
    assert shown == [(photo, ", ".join(four)) for photo, (four, _) in plan.items()], survey
    assert [name for name in rows if re.fullmatch(r"\w+ in \w+", name)] == list(gaps), survey
    return "solved"


def compare_figures(survey, moves):
    rows, exact_rows = run(survey)[1], run(survey, "--exact")[1]
    last_place, float_error = 10**-DIGITS, 1e-10
    for name, value in fresh_run(survey)[0].items():
        cells, largest = rows[name], max(moves[name].values())
        if not value:
            assert cells == ["not measured"], (name, survey)
            continue
        for cell, number in zip(cells, value):
            assert abs(float(cell) - number) <= last_place / 2 + float_error, (name, survey)
        if len(value) == 2:
            assert exact_rows[name][:2] == [str(number) for number in value], (name, survey)
        move, *click = cells[len(value) :]
        if largest == math.inf:
            assert move == "unbounded", (name, survey)
        else:
            assert -float_error <= float(move) - largest <= last_place + float_error, (name, survey)
        furthest = [each for each, moved in moves[name].items() if moved >= largest - float_error]
        assert click == (furthest[:1] if largest > float_error else []), (name, survey)


def compare_chain(survey):
    moves, _ = model_moves(survey)
    compare_figures(survey, moves)
    (code, rows), verdicts = run(survey), []
    for name, offset in fresh_run(survey)[1].items():
        gap, allowed = math.hypot(*offset), 2 * sum(moves[name].values())
        verdicts.append("DISAGREES" if gap > allowed else "agrees")
        assert rows[name] == [f"{gap:.2f}", f"{allowed:.2f}", verdicts[-1]], (name, rows[name])
    assert code == (1 if "DISAGREES" in verdicts else 0)
    return verdicts


def compare_untidy(survey):
    (moves, events), (_, rows) = model_moves(survey), run(survey)
    compare_figures(survey, moves)
    for name in fresh_run(survey)[1]:
        allowed, cell = 2 * sum(moves[name].values()), rows[name][1]
        assert cell == "-" if allowed == math.inf else abs(float(cell) - allowed) < 0.00501, survey
    return events


seen = set()
for seed in range(4):
    photos = random_photos(random.Random(seed))
    seen.update(compare_chain(Survey(KNOWN, photos, BONES, 75 if seed % 2 else None)))
assert seen == {"agrees", "DISAGREES"}, "the surveys should try both verdicts"

rng = random.Random(1)
surveys = [untidy_survey(rng, size, count) for size, count in [(4, 9)] * 150 + [(6, 30)] * 30]
solved = [survey for survey in surveys if compare_fours(survey) == "solved"]
assert 0 < len(solved) < len(surveys), "some surveys should be solved, and some refused"

seen = set().union(*map(compare_untidy, solved[:36]))
assert seen == {"same order", "other order", "refused"}, seen
