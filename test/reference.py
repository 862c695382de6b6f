#!/usr/bin/env python3
"""Compares the built program with a slow, plain model on random chains of photos.

The model shares no method with the program. It solves eight linear equations for each mapping, and
it solves the whole survey twice for every click that it moves: with the same fours, and afresh.
"""
import cmath
import math
import os
import random
import re
import subprocess
from collections import namedtuple
from decimal import ROUND_HALF_UP, Decimal, getcontext
from fractions import Fraction
from functools import cache
from itertools import combinations, groupby, permutations
from xml.etree import ElementTree

KNOWN = {"a": (0, 0), "b": (80, 0), "c": (80, 50), "d": (0, 50), "e": (30, 20)}
NEIGHBORS = [(x, y) for x in (-1, 0, 1) for y in (-1, 0, 1) if x or y]
BONES = {"near": ("tip0", "link0.0"), "across": ("tip0", "tip2"), "far": ("tip1", "tip2")}
DIGITS = 6
MILLIMETRES = {"mm": 1, "cm": 10, "m": 1000, "in": Fraction("25.4")}
getcontext().prec = 120

# A true length is that of the first bone. Without one, the known positions are in mm.
# The total "all" adds up every bone.
Survey = namedtuple("Survey", "known photos bones true_length")


class Refused(Exception):
    pass


def areas(quad):
    return [
        abs((bx - ax) * (cy - ay) - (cx - ax) * (by - ay))
        for (ax, ay), (bx, by), (cx, cy) in combinations(quad, 3)
    ]


@cache
def solve(sources, targets):
    """Returns the mapping, which gives None beyond the horizon, or None if no camera has one."""
    if 0 in areas(sources) + areas(targets):
        return None
    left, top = sources[0]
    rows = []
    for (x, y), (u, v) in zip(sources, targets):
        x, y = x - left, y - top
        rows += [[x, y, 1, 0, 0, 0, -u * x, -u * y, u], [0, 0, 0, x, y, 1, -v * x, -v * y, v]]
    rows = [[Fraction(cell) for cell in row] for row in rows]
    for i in range(8):
        pivot = next(k for k in range(i, 8) if rows[k][i])
        rows[i], rows[pivot] = rows[pivot], rows[i]
        first = [cell / rows[i][i] for cell in rows[i]]
        rows = [[c - row[i] * f if f and row[i] else c for c, f in zip(row, first)] for row in rows]
        rows[i] = first
    a, b, c, d, e, f, g, h = (row[8] for row in rows)

    @cache
    def apply(x, y):
        x, y = x - left, y - top
        depth = g * x + h * y + 1
        return ((a * x + b * y + c) / depth, (d * x + e * y + f) / depth) if depth > 0 else None

    return apply if all(apply(*source) for source in sources) else None


def quad(points, four):
    return tuple(points[name] for name in four)


def is_thin(pixels):
    """Drops a perpendicular from each pixel to the line through each two others."""
    for (x, y), (ax, ay), (bx, by) in permutations(pixels, 3):
        dx, dy = bx - ax, by - ay
        along = Fraction((x - ax) * dx + (y - ay) * dy, dx**2 + dy**2)
        if (ax + along * dx - x) ** 2 + (ay + along * dy - y) ** 2 <= Fraction(dx**2 + dy**2, 50**2):
            return True
    return False


def best_four(groups, clicks, places):
    candidates = []
    for group in groups:
        candidates += group[:12]
        # The sort is stable, and `combinations` lists the fours in the order that settles a tie.
        for four in sorted(combinations(candidates, 4), key=lambda f: -min(areas(quad(clicks, f)))):
            if solve(quad(clicks, four), quad(places, four)):
                return four
    raise Refused


def make_plan(survey):
    """Returns each photo with its four and its checks, in the order that they're solved."""
    known, photos = survey.known, survey.photos
    places, placed, plan = dict(known), {photo: [] for photo in photos}, {}
    while len(plan) < len(photos):
        ready = [p for p in photos if p not in plan and len(photos[p].keys() & places.keys()) >= 4]
        if not ready:
            raise Refused
        photo, clicks = ready[0], photos[ready[0]]
        groups = [[name for name in clicks if name in names] for names in [known, *placed.values()]]
        groups[1:] = sorted(groups[1:], key=len, reverse=True)
        four = best_four(groups, clicks, places)
        plan[photo] = four, [name for group in groups for name in group if name not in four]
        flatten = solve(quad(clicks, four), quad(places, four))
        placed[photo] = [name for name in clicks if name not in places and flatten(*clicks[name])]
        places.update({name: flatten(*clicks[name]) for name in placed[photo]})
    return plan


def model(survey, plan):
    """Returns each row's name, with its value as a tuple or None. A gap is an offset in pixels."""
    places = {name: None for clicks in survey.photos.values() for name in clicks} | survey.known
    gaps = {}
    for photo, (four, checks) in plan.items():
        clicks = survey.photos[photo]
        pixels, targets = quad(clicks, four), quad(places, four)
        flatten = all(targets) and solve(pixels, targets)
        for name in checks:
            seen = flatten and places[name] and solve(targets, pixels)(*places[name])
            gap = tuple(a - b for a, b in zip(clicks[name], seen)) if seen else None
            gaps[f"{name} in {photo}"] = gap
        for name in clicks:
            if flatten and not places[name] and name not in [*four, *checks]:
                places[name] = flatten(*clicks[name])
    lengths = {bone: distance(places[a], places[b]) for bone, (a, b) in survey.bones.items()}
    first, *others = lengths
    ratios = {bone: quotient(lengths[bone], lengths[first]) for bone in lengths}
    numbers = {f"{bone} / {first}": ratios[bone] for bone in others}
    if survey.true_length:
        numbers["1 unit"] = quotient(survey.true_length, lengths[first])
        numbers |= {bone: ratio * survey.true_length for bone, ratio in ratios.items()}
    else:
        numbers |= lengths
    numbers["all"] = sum(numbers[bone] for bone in lengths)
    return places | {name: (n,) if n < math.inf else None for name, n in numbers.items()}, gaps


def distance(start, end):
    return math.hypot(*(a - b for a, b in zip(start, end))) if start and end else math.inf


def quotient(above, below):
    return above / below if 0 < below < math.inf else math.inf


def fresh_run(survey):
    plan = make_plan(survey)
    figures, gaps = model(survey, plan)
    if survey.true_length and not figures["1 unit"]:
        raise Refused
    return figures, gaps, plan


def slips(survey):
    for photo, clicks in survey.photos.items():
        for point, (x, y) in clicks.items():
            for dx, dy in NEIGHBORS:
                photos = survey.photos | {photo: clicks | {point: (x + dx, y + dy)}}
                yield f"{point} in {photo}", survey._replace(photos=photos)


def model_moves(survey):
    """Returns how far each click moves each row, and what the fresh runs were seen to do."""
    figures, gaps, plan = fresh_run(survey)
    start = figures | gaps
    moves, events = {name: {} for name in start}, set()
    for click, moved in slips(survey):
        kept_figures, kept_gaps = model(moved, plan)
        ends = [kept_figures | kept_gaps]
        try:
            fresh_figures, _, fresh_plan = fresh_run(moved)
            ends.append(fresh_figures)
            events.add("same order" if list(fresh_plan) == list(plan) else "other order")
        except Refused:
            events.add("refused")
        for end in ends:
            for name, value in end.items():
                moves[name][click] = max(moves[name].get(click, 0), distance(start[name], value))
    return moves, events


def random_photos(rng):
    """Each photo shows five references, and then five landmarks for the next photo and a tip."""
    slab, references, photos = dict(KNOWN), list(KNOWN), {}
    for i in range(3):
        links = {
            f"link{i}.{j}": (x + 90 * (i + 1) + rng.uniform(-9, 9), y + rng.uniform(-9, 9))
            for j, (x, y) in enumerate(KNOWN.values())
        }
        slab.update(links, **{f"tip{i}": (90 * i + rng.uniform(0, 60), rng.uniform(60, 90))})
        angle, g, h = rng.uniform(0, 7), rng.uniform(-0.001, 0.001), rng.uniform(0, 0.004)
        clicks = photos[f"photo{i}"] = {}
        for name in references + list(links) + [f"tip{i}"]:
            x, y = slab[name][0] - 90 * i, slab[name][1]
            turned = complex(x, y) * cmath.rect(20, angle) / (1 + g * x + h * y)
            clicks[name] = (round(turned.real) + 4000, round(turned.imag) + 4000)
        if rng.random() < 0.4:
            x, y = clicks[references[4]]
            clicks[references[4]] = (x + rng.randint(2, 30), y)
        references = list(links)
    return photos


def untidy_survey(rng, size, count):
    """Points of a coarse grid, so that lines and ties are common. A tenth of the clicks are wrong."""
    grid = [(10 * x, 10 * y) for x in range(size) for y in range(size)]
    slab = {f"n{i}": place for i, place in enumerate(rng.sample(grid, count))}
    names = sorted(slab, key=lambda name: slab[name][1]) if rng.random() < 0.3 else list(slab)
    known = {name: slab[name] for name in names[: rng.randint(4, count * 2 // 3)]}
    photos, seen = {}, list(known)
    for i in range(rng.randint(1, 4)):
        shown = rng.sample(seen, rng.randint(4, len(seen))) + rng.sample(names, count // 3)
        zoom, tilt = rng.choice([1, 2, 5]), rng.choice([0, rng.uniform(0, 0.1)])
        clicks = photos[f"photo{i}"] = {}
        for name in shown:
            x, y = slab[name] if rng.random() < 0.9 else (rng.uniform(0, 50), rng.uniform(0, 900))
            clicks[name] = tuple(round(zoom * each / (1 + tilt * y)) for each in (x, y))
        seen = list(dict.fromkeys(seen + shown))[-rng.randint(4, count) :]
    named = list(known | {name: 0 for clicks in photos.values() for name in clicks})
    bones = {bone: rng.sample(named, 2) for bone in ("one", "two")}
    photos = dict(rng.sample(list(photos.items()), len(photos)))
    return Survey(known, photos, bones, rng.choice([None, 75]))


def execute(survey, options, unit="mm", traces=(), has_total=True):
    known, photos, bones, true_length = survey
    ends = " ".join(next(iter(bones.values())))
    lines = [f"length {ends} {true_length} {unit}" if true_length else f"unit {unit}"] if unit else []
    lines += [f"known {name} {x} {y}" for name, (x, y) in known.items()]
    lines += [f"bone {bone} {a} {b}" for bone, (a, b) in bones.items()]
    lines += ["total all " + " ".join(reversed(bones))] if has_total else []
    for photo, clicks in photos.items():
        lines += [f"photo {photo}"] + [f"click {name} {x} {y}" for name, (x, y) in clicks.items()]
        for name, pixels in ((name, pixels) for on, name, pixels in traces if on == photo):
            lines.append(f"trace {name} " + " ".join(f"{x} {y}" for x, y in pixels))
    command = [os.environ["PROGRAM"], *options]
    return subprocess.run(command, input="\n".join(lines), capture_output=True, encoding="utf-8")


def run(survey, *options):
    done = execute(survey, ["--digits", str(DIGITS), *options])
    rows = [re.split(" {2,}", line) for line in done.stdout.splitlines()]
    return done.returncode, {row[0]: row[1:] for row in rows}


def compare_fours(survey):
    code, rows = run(survey)
    try:
        _, gaps, plan = fresh_run(survey)
    except Refused:
        assert code == 2, survey
        return "refused"
    assert code in (0, 1), survey
    shown = [(name, cells[0]) for name, cells in rows.items() if name in survey.photos]
    assert shown == [(photo, ", ".join(four)) for photo, (four, _) in plan.items()], survey
    assert [name for name in rows if re.fullmatch(r"\w+ in \w+", name)] == list(gaps), survey
    return "solved"


def model_photo_flags(survey):
    places, _, plan = fresh_run(survey)
    first, is_first_turned = next(iter(plan)), None
    for photo, (four, _) in plan.items():
        clicks = survey.photos[photo]
        pixels, targets = quad(clicks, four), quad(places, four)
        for name, pixel in clicks.items():
            if not solve(pixels, targets)(*pixel):
                yield f"{name} is on or beyond the slab's horizon in {photo}, so it isn't measured there."
        is_turned = winding(*pixels[:3]) * winding(*targets[:3]) < 0
        if photo == first:
            is_first_turned = is_turned
        if is_turned != is_first_turned:
            yield f"{photo} is a mirror image of {first}. Were its points named in reverse order?"
        if is_thin(pixels):
            yield (
                f"Three of the four points that define {photo} are nearly on one line,"
                " so don't trust that photo."
            )


def compare_photo_flags(survey):
    """Returns the kinds of flag that the survey's photos get."""
    kind = re.compile("beyond the slab's horizon|mirror image|nearly on one line")
    flags = list(filter(kind.search, execute(survey, []).stdout.splitlines()))
    assert flags == list(model_photo_flags(survey)), survey
    return {kind.search(flag)[0] for flag in flags}


def compare_figures(survey, moves):
    rows, exact_rows = run(survey)[1], run(survey, "--exact")[1]
    last_place, float_error = 10**-DIGITS, 1e-10
    for name, value in fresh_run(survey)[0].items():
        cells, largest = rows[name], max(moves[name].values())
        if not value:
            assert cells == ["not measured"], (name, survey)
            continue
        for cell, number in zip(cells, value):
            assert abs(float(cell) - number) <= last_place / 2 + float_error, (name, survey)
        if len(value) == 2:
            assert exact_rows[name][:2] == [str(number) for number in value], (name, survey)
        move, *click = cells[len(value) :]
        if largest == math.inf:
            assert move == "unbounded", (name, survey)
        else:
            assert -float_error <= float(move) - largest <= last_place + float_error, (name, survey)
        furthest = [each for each, moved in moves[name].items() if moved >= largest - float_error]
        assert click == (furthest[:1] if largest > float_error else []), (name, survey)


def model_verdicts(survey, moves):
    _, gaps, plan = fresh_run(survey)
    for name, offset in gaps.items():
        photo, allowed = name.split(" in ")[1], 2 * sum(moves[name].values())
        pixels = quad(survey.photos[photo], plan[photo][0])
        squared_span = max((a - c) ** 2 + (b - d) ** 2 for (a, b), (c, d) in combinations(pixels, 2))
        if not offset or math.hypot(*offset) > allowed:
            yield name, "DISAGREES"
        elif allowed == math.inf or sum((10 * each) ** 2 for each in offset) > squared_span:
            yield name, "can't tell"
        else:
            yield name, "agrees"


def compare_chain(survey):
    moves, _ = model_moves(survey)
    compare_figures(survey, moves)
    (code, rows), verdicts = run(survey), dict(model_verdicts(survey, moves))
    for name, offset in fresh_run(survey)[1].items():
        gap, allowed = math.hypot(*offset), 2 * sum(moves[name].values())
        assert rows[name] == [f"{gap:.2f}", f"{allowed:.2f}", verdicts[name]], (name, rows[name])
    assert code == (1 if "DISAGREES" in verdicts.values() else 0)
    return verdicts.values()


def compare_untidy(survey):
    (moves, events), (_, rows) = model_moves(survey), run(survey)
    compare_figures(survey, moves)
    plain, full = execute(survey, [], has_total=False), execute(survey, [])
    rest = re.sub(r"Totals, in mm\ntotal .*\nall .*\n\n", "", full.stdout)
    assert (plain.returncode, plain.stdout) == (full.returncode, rest), survey
    for name, verdict in model_verdicts(survey, moves):
        assert rows[name][2] == verdict, (name, survey)
        allowed, cell = 2 * sum(moves[name].values()), rows[name][1]
        assert cell == "-" if allowed == math.inf else abs(float(cell) - allowed) < 0.00501, survey
    return events


def decimal(number):
    return Decimal(number.numerator) / number.denominator


def winding(a, b, c):
    return (b[0] - a[0]) * (c[1] - a[1]) - (c[0] - a[0]) * (b[1] - a[1])


def model_drawing(survey, traces, unit, scale, digits):
    """Returns the page's size, each group's elements as numbers and text, and the traces' flags."""
    places, _, plan = fresh_run(survey)
    quads = {p: (quad(survey.photos[p], four), quad(places, four)) for p, (four, _) in plan.items()}
    clicked = [name for clicks in survey.photos.values() for name in clicks]
    points = {name: places[name] for name in [*survey.known, *clicked] if places[name]}
    bones = {n: quad(points, ends) for n, ends in survey.bones.items() if points.keys() >= {*ends}}
    pieces, flags = [], []
    for photo, name, pixels in traces:
        landed = [solve(*quads[photo])(*pixel) for pixel in pixels]
        runs = [list(run) for is_on_slab, run in groupby(landed, bool) if is_on_slab]
        pieces += [(name, run) for run in runs if len(run) > 1]
        if None in landed:
            flags.append(
                f"The trace {name} in {photo} reaches the slab's horizon, so it isn't all drawn."
            )

    xs, ys = zip(*points.values(), *(place for _, run in pieces for place in run))
    sides = max(xs) - min(xs), max(ys) - min(ys)
    in_photo, on_slab = next(iter(quads.values()))
    top = min(ys) if winding(*in_photo[:3]) * winding(*on_slab[:3]) > 0 else max(ys)
    per_unit = unit and MILLIMETRES[unit] * scale
    square = Fraction(per_unit or Fraction(180) / max(sides)) ** 2
    if unit and survey.true_length:
        squared_length = sum((a - b) ** 2 for a, b in zip(*next(iter(bones.values()))))
        square *= Fraction(survey.true_length**2) / squared_length

    def on_page(length):
        return decimal(length**2 * square).sqrt()

    def rounded(*numbers):
        last_place = Decimal(1).scaleb(-digits)
        return [f"{Decimal(n).quantize(last_place, ROUND_HALF_UP):f}" for n in numbers]

    def at(*some):
        return [n for x, y in some for n in rounded(20 + on_page(x - min(xs)), 20 + on_page(y - top))]

    height = 40 + on_page(sides[1])
    middles = {n: [Fraction(a + b) / 2 for a, b in zip(*ends)] for n, ends in bones.items()}
    groups = {
        "traces": [(at(*run), name) for name, run in pieces],
        "bones": [(at(*ends), "") for ends in bones.values()],
        "points": [(at(place), "") for place in points.values()],
        "names": [(at(place), name) for name, place in (points | middles).items()],
        "scale": [(rounded(20, height - 10), "Shape only: no length is known.")],
    }
    if unit:
        lengths = [digit * Fraction(10) ** power for digit in (1, 2, 5) for power in range(-9, 9)]
        bar = max(length for length in lengths if length * per_unit <= 50)
        groups["scale"] = [
            (rounded(20, height - 10, 20 + decimal(bar * per_unit), height - 10), ""),
            (rounded(20, height - 10), f"{decimal(bar):f} {unit}"),
        ]
    return rounded(max(90, 40 + on_page(sides[0])), height), groups, flags


def read_element(element):
    numbers = [element.get(key, "") for key in "points x1 y1 x2 y2 cx cy x y".split()]
    return " ".join(numbers).replace(",", " ").split(), "".join(element.itertext())


def compare_drawing(survey, rng):
    def pixel():
        return rng.randint(-300, 300), Fraction(rng.randint(-900, 900), rng.randint(1, 3))

    if rng.random() < 0.5:
        survey = survey._replace(known={name: (x, -y) for name, (x, y) in survey.known.items()})
    traces = [
        (photo, name, [pixel() for _ in range(rng.randint(2, 9))])
        for photo in survey.photos
        for name in rng.sample(["n1", "one", "<a&b>", "]]>", "'\"", "&amp;", "côte"], 2)
    ]
    unit, digits = rng.choice([None, *MILLIMETRES]), rng.choice([0, 1, 3, 12])
    scale = Fraction(rng.randint(1, 30), rng.choice([1, 4, 300]))
    options = ["--svg", "--digits", str(digits)] + (["--scale", str(scale)] if unit else [])
    done, report = execute(survey, options, unit, traces), execute(survey, [], unit, traces)
    size, groups, flags = model_drawing(survey, traces, unit, scale, digits)
    svg = ElementTree.fromstring(done.stdout)
    assert [svg.get("width"), svg.get("height")] == [f"{side}mm" for side in size], survey
    assert svg.get("viewBox").split() == ["0", "0", *size], survey
    drawn = [(group.get("id"), list(map(read_element, group))) for group in svg]
    assert drawn == list(groups.items()), survey

    tables, _, all_flags = report.stdout.partition("\nFlags\n")
    assert (done.returncode, done.stderr) == (report.returncode, all_flags), survey
    plain_tables, _, plain_flags = execute(survey, [], unit).stdout.partition("\nFlags\n")
    assert tables == plain_tables, survey
    assert all_flags.splitlines() == plain_flags.splitlines() + flags, survey
    return bool(flags)


seen = set()
for seed in range(4):
    photos = random_photos(random.Random(seed))
    seen.update(compare_chain(Survey(KNOWN, photos, BONES, 75 if seed % 2 else None)))
assert seen == {"agrees", "DISAGREES"}, "the surveys should try both verdicts"

rng = random.Random(1)
surveys = [untidy_survey(rng, size, count) for size, count in [(4, 9)] * 150 + [(6, 30)] * 30]
solved = [survey for survey in surveys if compare_fours(survey) == "solved"]
assert 0 < len(solved) < len(surveys), "some surveys should be solved, and some refused"

assert len(set().union(*map(compare_photo_flags, solved))) == 3, "each kind should be flagged"

seen = set().union(*map(compare_untidy, solved[:36]))
assert seen == {"same order", "other order", "refused"}, seen

assert {compare_drawing(survey, rng) for survey in solved} == {True, False}, "some should break"
