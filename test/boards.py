#!/usr/bin/env python3
"""Checks that photos which don't depend on each other take about as long together as apart.

A checkerboard is the hard case, since its best fours tie, and many slips then change a four.
"""
import hashlib
import os
import subprocess

BOARD = {f"k{x}-{y}": (x, y) for y in range(0, 60, 10) for x in range(0, 90, 10)}


def known(board):
    return [f"known {name} {x} {y}" for name, (x, y) in board.items()]


def vertebra(i, board):
    """Returns the lines for a photo of one bone beside the board. Each has its own slant."""
    lines = [f"photo p{i}", f"bone v{i} a{i} b{i}"]
    for name, (x, y) in (board | {f"a{i}": (10, 70), f"b{i}": (70, 70)}).items():
        depth = 1 + y / (400 + 7 * i)
        lines.append(f"click {name} {round(500 + 12.3 * x / depth)} {round(500 + 11.7 * y / depth)}")
    return lines


def run(lines):
    """Returns the report and its processor time, which depends little on what else is running."""
    start = os.times()
    command = [os.environ["PROGRAM"]]
    done = subprocess.run(command, input="\n".join(lines), capture_output=True, text=True)
    assert done.returncode == 0, (done.returncode, done.stderr, done.stdout[-500:])
    end = os.times()
    seconds = end.children_user + end.children_system - start.children_user - start.children_system
    return done.stdout, seconds


def rows(report):
    return {" ".join(line.split()) for line in report.splitlines()}


def compare(shared, photos):
    report, together = run(shared + sum(photos, []))
    singles = [run(shared + photo) for photo in photos]
    assert set().union(*(rows(single) for single, _ in singles)) <= rows(report)
    apart = sum(seconds for _, seconds in singles)
    assert together < 2 * apart, f"{together:.1f} s together, and {apart:.1f} s apart"


# The ticket gave this survey's whole report.
twelve = dict(list(BOARD.items())[:12])
report, _ = run(["unit mm"] + known(twelve) + sum((vertebra(i, twelve) for i in range(40)), []))
digest = "c76bf4a91791b961ad448ea82ee28dd9e4aaa31b9e3eacacf22c925b504f6a58"
assert hashlib.sha256(report.encode()).hexdigest() == digest, report

compare(["unit mm"] + known(BOARD), [vertebra(i, BOARD) for i in range(100)])
