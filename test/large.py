#!/usr/bin/env python3
# Runs the built program on very large and lopsided files. None may crash it,
# take long or print far more than it holds.
import json
import os
import re
import subprocess
import time


def check(name, width, height, fields, first_line, seconds=60, options=()):
    head = {"version": "http://ipuz.org/v2", "kind": ["http://ipuz.org/crossword#1"]}
    source = json.dumps({**head, "dimensions": {"width": width, "height": height}, **fields})
    started = time.monotonic()
    run = subprocess.run(
        [os.environ["PROGRAM"], *options, "-"], input=source.encode(), capture_output=True, timeout=seconds
    )
    print(f"{name}: {len(source)} bytes in, {len(run.stdout)} out, {time.monotonic() - started:.1f} s")
    assert run.returncode == (0 if first_line == "No faults." else 1), (name, run.stderr)
    assert run.stdout.split(b"\n", 1)[0].decode() == first_line, (name, run.stdout[:200])
    assert len(run.stdout) < 100 * len(source), name

    # The faults that are listed, and those that are counted, add up to the first line's number.
    listed = run.stdout.split(b"\n\n", 1)[0].decode().split("\n")[1:]
    counted = [re.search(r" \(and ([\d,]+) more like it\)$", line) for line in listed]
    total = len(listed) + sum(int(match[1].replace(",", "")) for match in counted if match)
    assert first_line.split()[0] == (f"{total:,}" if total else "No"), (name, total)
    return listed


def open_grid(side):
    """A sound square grid with no blocks."""
    puzzle = [list(range(1, side + 1))] + [[side + row] + [0] * (side - 1) for row in range(1, side)]
    across = [1] + [side + row for row in range(1, side)]
    return {
        "puzzle": puzzle,
        "solution": [["A"] * side] * side,
        "clues": {
            "Across": [{"number": n, "clue": "Scream", "answer": "A" * side} for n in across],
            "Down": [[n, "Scream"] for n in range(1, side + 1)],
        },
    }


def one_row(length, clues, value="A"):
    return {"puzzle": [[1] + [0] * (length - 1)], "solution": [[value] * length], "clues": {"Across": clues}}


check("sound", 500, 500, open_grid(500), "No faults.")
check("every square faulty", 500, 500, {**open_grid(500), "puzzle": [[True] * 500] * 500}, "250,999 faults:")
check("huge dimensions", 10**18, 10**18, {"puzzle": [["#"]]}, "3 faults:")
check("one long row and many empty ones", 50000, 50001, {"puzzle": [["#"] * 50000] + [[]] * 50000}, "50,001 faults:")
check(
    "a large style on every square",
    200,
    200,
    {
        "styles": {"photo": {"imagebg": "x" * 10**6}},
        "puzzle": [[{"cell": "#", "style": "photo"}] * 200] * 200,
        "solution": [["#"] * 200] * 200,
    },
    "No faults.",
)
check("a long answer", 100000, 1, one_row(100000, [{"number": 1, "clue": "a", "answer": "A" * 100000}]), "No faults.")
check("many clues for one answer", 500, 1, one_row(500, [{"number": 1, "clue": "a", "answer": "A" * 500}] * 500), "1 fault:")

unfilled = {**open_grid(500), "solution": [["?", " 0", 0.0, "# "] * 125] * 500}
listed = check("a placeholder in every square", 500, 500, unfilled, "250,000 faults:")
assert listed == ["  row 1, column 1: has no solution (and 187,499 more like it)"] + [
    f"  row {row}, column {column}: is playable in the puzzle, but a block in the solution"
    for row in range(1, 501)
    for column in range(4, 501, 4)
], listed[:3]

# Each of 50,000 undefined styles is on five squares or six, which are far apart.
for copies, lines in [(5, 250000), (6, 50000)]:
    styled = {
        "puzzle": [[{"cell": "#", "style": f"s{n}"} for n in range(50000)]] * copies,
        "solution": [["#"] * 50000] * copies,
    }
    listed = check(f"many sets of {copies} alike faults", 50000, copies, styled, f"{50000 * copies:,} faults:", seconds=20)
    assert len(listed) == lines, len(listed)

numbered = {**one_row(100000, [[1, "a"]], 1.5), "block": "1.5" + "0" * 10**6 + "1"}
check("many numbers and a huge mark", 100000, 1, numbered, "No faults.", seconds=20)

for piece, first_line in [("<i> &#160;&shy;</i>", "1 fault:"), ("<i", "No faults."), ("&#0", "No faults.")]:
    check(f"a huge clue of {piece}", 2, 1, one_row(2, [[1, piece * 10**6]]), first_line, seconds=20)

details = {"clue": "a", "answer": "A", "enumeration": "1", "cells": [[1, 1]]}
repeated = {"number": 1, "continued": [{"number": 1, "direction": "Across"}] * 29999, **details}
check("a clue that repeats a long answer", 30000, 1, one_row(30000, [repeated]), "3 faults:")
check("a clue that repeats its number", 30000, 1, one_row(30000, [{"numbers": [1] * 30000, **details}]), "1 fault:")
check("a clue that repeats a wrong number", 30000, 1, one_row(30000, [{"numbers": [1] + [9] * 29999, **details}]), "29,999 faults:")

heading = "Across:a" + "\u0301" * 20000
check("a heading of one huge letter", 2, 1, {**one_row(2, []), "clues": {heading: [[9, "a"]] * 5000}}, "5,001 faults:")

# Square 1 begins a short answer, and square 2 a long one that the clue names 5,000 times.
optional = {
    "puzzle": [[1, 0, "#", 2] + [0] * 999],
    "solution": [["A", "A", "#"] + [["-", "A"]] * 1000],
    "clues": {"Across": [{"number": "1" + "/2" * 5000, "clue": "a", "answer": "A" * 10000 + "B"}]},
}
check("a clue that repeats an answer of optional letters", 1003, 1, optional, "1 fault:")

# Whatever an answer's squares hold, and however often it's named, a wrong detail is found quickly.
fills = {
    "letters": ["A"] * 50000,
    "hyphens": ["-"] * 50000,
    "optional letters": [["-", "A"]] * 50000,
    "one letter or two": [["A", "AA"]] * 50000,
    "a few optional letters": [["-", "A"]] * 20 + ["-"] * 50000,
    "many alternatives": [[f"A{n:06}" for n in range(200000)], "A"],
}
for fill, squares in fills.items():
    grid = {"puzzle": [[1, 0, "#", 2] + [0] * (len(squares) - 1)], "solution": [["A", "A", "#"] + squares]}
    for detail in [{"answer": "AAAB"}, {"enumeration": 10**12}]:
        for naming, clues, first_line in [
            ("many clues", [[1, "a"]] + [{"number": 2, "clue": "a", **detail}] * 50000, "50,001 faults:"),
            ("many parts", [{"number": "1" + "/2" * 50000, "clue": "a", **detail}], "1 fault:"),
        ]:
            fields = {**grid, "clues": {"Across": clues}}
            check(f"{fill}, {naming}, {detail}", len(squares) + 3, 1, fields, first_line, seconds=20)


def proofread(name, width, height, fields, first_line):
    check(f"proofread: {name}", width, height, fields, first_line, seconds=20, options=["--proofread"])


proofread("sound", 500, 500, open_grid(500), "No faults.")

for piece, count, first_line in [
    ("<i> &#160;&shy;</i>", 10**6, "1 fault:"),
    ("<i", 10**6, "No faults."),
    ("&#0", 10**6, "No faults."),
    ("(1,", 10**6, "No faults."),
    ("9", 10**6, "No faults."),
    ("1-, ", 10**6, "No faults."),
    ("1-Across 2-Down ", 10**5, "1 fault:"),
]:
    proofread(f"a huge clue of {piece}", 2, 1, one_row(2, [[1, piece * count]]), first_line)

shared = "".join(f"{n}-, " for n in range(2, 200002)) + "1-Across"
proofread("many wrong mentions", 2, 1, one_row(2, [[1, shared]]), "200,000 faults:")
proofread("a huge length", 2, 1, one_row(2, [[1, "a (" + "1," * 10**6 + "1)"]]), "1 fault:")

# Only the last of 100,000 word breaks is in the wrong place.
broken = {"number": 1, "answer": "A " * 10**5 + "AA", "enumeration": "1–" * 99999 + "2–1", "clue": "a (" + "1," * 99999 + "2,1)"}
proofread("many words", 10**5 + 2, 1, one_row(10**5 + 2, [broken]), "2 faults:")

# However long an answer is, and however often it's named, the sheet stays short.
for fill, squares in {**fills, "one huge letter": ["A" + "\u0301" * 10**5, "A"]}.items():
    grid = {"puzzle": [[1, 0, "#", 2] + [0] * (len(squares) - 1)], "solution": [["A", "A", "#"] + squares]}
    for naming, clues, first_line in [
        ("many clues", [[1, "a"]] + [[2, "2-Across (99)"]] * 50000, "50,001 faults:"),
        ("many parts", [["1" + "/2" * 50000, "a (99)"]], "1 fault:"),
    ]:
        proofread(f"{fill}, {naming}", len(squares) + 3, 1, {**grid, "clues": {"Across": clues}}, first_line)
