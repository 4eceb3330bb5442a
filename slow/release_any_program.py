#!/usr/bin/env python3
"""Draws programs that add the package, and checks that each is proved, is released and works.

What a program has to prove, and whether the search finds it, depends on its calls, its cells and
its own claims. Each starts with an empty cache, so this takes about ten minutes. To draw other
programs, give it a seed.
"""

import pathlib
import random
import sys
import tempfile

sys.path.insert(0, str(pathlib.Path(__file__).resolve().parent.parent / "test"))

from support import calls, importer

CELLS = [
    calls.BYTES,
    calls.TEXTS,
    ("Int", "-1", "2"),
    ("u64", "1", "2"),
    ("F64", "0.5", "2.0"),
    ("Bool", "true", "false"),
    ("Int?", "none", "some(2)"),
    ("List<u8>", "[]", "[2]"),
    ("[u8; 2]", "[1, 1]", "[2, 2]"),
    ("(u16, Text)", '(1, "a")', '(2, "b")'),
    ("Map<Int, Text>", "Map()", 'Map.of_pairs([(2, "b")])'),
    ("Span", "Span { start: 0, end: 1 }", "Span { start: 0, end: 2 }"),
]

rng = random.Random(int(sys.argv[1]) if len(sys.argv) > 1 else 1)

# Every call leads one program, and is often alone in it.
problems = []
for first in calls.CALLS:
    names = [first, *rng.sample(list(calls.CALLS), rng.choice([0, 0, 2, 8]))]
    cell, has_claims = rng.choice(CELLS), rng.random() < 0.5
    name = f"{names} on {cell[0]}, {'with' if has_claims else 'without'} claims"
    with tempfile.TemporaryDirectory() as cache:
        found = importer.problems(name, *calls.program(names, [cell], has_claims), cache)

    print("FAILED" if found else "ok", name, flush=True)
    problems += found

if problems:
    sys.exit("\n".join(problems))
