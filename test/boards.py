#!/usr/bin/env python3
"""Checks that photos which don't depend on each other take about as long together as apart.

A checkerboard is the hard case, since its best fours tie, and many slips then change a four.
"""
import hashlib
import os
import subprocess

BOARD = {f"k{x}-{y}": (x, y) for y in range(0, 60, 10) for x in range(0, 90, 10)}
CARD = {"c1": (-20, -20), "c2": (100, -20), "c3": (100, 80), "c4": (-20, 80)}


def known(board):
    return [f"known {name} {x} {y}" for name, (x, y) in board.items()]


def shot(name, slant, points):
    lines = [f"photo {name}"]
    for point, (x, y) in points.items():
        depth = 1 + y / (400 + 7 * slant)
        lines.append(f"click {point} {round(500 + 12.3 * x / depth)} {round(500 + 11.7 * y / depth)}")
    return lines


def vertebra(i, references):
    ends = {f"a{i}": (10, 70), f"b{i}": (70, 70)}
    return shot(f"p{i}", i, references | ends) + [f"bone v{i} a{i} b{i}"]


def with_close_up(i, board):
    marks = {f"m{i}.{j}": (x / 4, 15 + y / 4) for j, (x, y) in enumerate(CARD.values())}
    return shot(f"wide{i}", 2 * i, board | marks) + vertebra(i, marks)


def run(lines, code=0):
    """Returns the report and its processor time, which depends little on what else is running."""
    start = os.times()
    command = [os.environ["PROGRAM"]]
    done = subprocess.run(command, input="\n".join(lines), capture_output=True, text=True)
    assert done.returncode == code, (done.returncode, done.stderr, done.stdout[-500:])
    end = os.times()
    seconds = end.children_user + end.children_system - start.children_user - start.children_system
    return done.stdout, seconds


def rows(report):
    return {" ".join(line.split()) for line in report.splitlines()}


def compare(shared, photos, code=0):
    report, together = run(shared + sum(photos, []), code)
    singles = [run(shared + photo, code) for photo in photos]
    assert set().union(*(rows(single) for single, _ in singles)) <= rows(report)
    apart = sum(seconds for _, seconds in singles)
    assert together < 2 * apart, f"{together:.1f} s together, and {apart:.1f} s apart"


# Solving only the photos that a slip reaches must give just what solving them all did. This is the
# SHA-256 of the 545-line report that the program printed for 40 vertebrae when it solved them all.
# To read that report, see the output on line 7 of `git show 7c5b4b7:ticket.jsonl`.
FORTY_VERTEBRAE = "c76bf4a91791b961ad448ea82ee28dd9e4aaa31b9e3eacacf22c925b504f6a58"

twelve = dict(list(BOARD.items())[:12])
report, _ = run(["unit mm"] + known(twelve) + sum((vertebra(i, twelve) for i in range(40)), []))
assert hashlib.sha256(report.encode()).hexdigest() == FORTY_VERTEBRAE, report

compare(["unit mm"] + known(BOARD), [vertebra(i, BOARD) for i in range(100)])

# The same holds whatever else the photos have in common, and whatever depends on each of them.
photos = [vertebra(i, twelve) for i in range(1, 31)]
compare(["length a0 b0 6 cm"] + known(twelve) + vertebra(0, twelve), photos)
with_skies = [photo + [f"click sky{i} 500 90000"] for i, photo in enumerate(photos)]
compare(["unit mm"] + known(twelve), with_skies, code=1)
compare(["unit mm"] + known(CARD) + shot("overview", 0, CARD | twelve), photos)
compare(["unit mm"] + known(twelve), [with_close_up(i, twelve) for i in range(30)])
