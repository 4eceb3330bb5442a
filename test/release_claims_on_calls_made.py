#!/usr/bin/env python3
"""Checks that a user's true claims are proved and released, and that a false one isn't.

Each program has one claim, and outside it, never resolves an address or reads a cell. All of
them take about a minute, so the gate tries three, and slow/release_all_claims.sh passes --all.
"""

import sys
import tempfile

from support import importer

PROGRAM = """import local/mapspace { Space, Window }

fn poke(edit bus: Space<%(cell)s>, at: Int) {
  claim %(claim)s

  %(call)s
}

fn main() {
  var bus = Space<%(cell)s>.new(16)
  bus.map(Window { array: bus.add_array([0]), at: 0, size: 1 })
  poke(edit bus, 0)
}
"""

SET = "bus.set(at, 1)"
WRITE = "bus.write(at, [1])"

ACCESSES = [
    "bus.copy(at, 0, 1)",
    SET,
    WRITE,
    "_ = bus.get_live(at, _ => 0)",
    "bus.set_live(at, 1, (_, _) => {})",
    "_ = bus.read_live(at, 1, _ => 0)",
    "var buffer = [%(cell)s(0)]; bus.read_into_live(at, edit buffer, _ => 0)",
    "bus.write_live(at, [1], (_, _) => {})",
    "var n = 0; bus.copy_live(at, 0, 1, edit n, (_, _) => 0, (_, _, _) => {})",
]

# Each claim, and the call that it's about.
TRUE = [
    ("if succeeds { bus.resolve(at) is not none }", SET),
    ("if fails { bus.get(at) == (old bus).get(at) }", WRITE),
    *(("every a: Int { bus.resolve(a) == (old bus).resolve(a) }", call) for call in ACCESSES),
]


def program(cell, claim, call):
    return PROGRAM % {"cell": cell, "claim": claim, "call": call % {"cell": cell}}


problems = []
with tempfile.TemporaryDirectory() as cache:
    for cell in ("u8", "Int"):
        for claim, call in TRUE if "--all" in sys.argv else TRUE[:3]:
            name = f"`{claim}` of `{call}` on {cell}"
            problems += importer.problems(name, program(cell, claim, call), [], cache)

    false = program("u8", "if succeeds { bus.resolve(at) is none }", SET)
    refusal = "".join(importer.problems("the false claim", false, [], cache))
    if "It couldn't prove `bus.resolve(at) is none`" not in refusal:
        problems.append(f"The prover should have tried the false claim, and failed:\n{refusal}")

if problems:
    sys.exit("\n".join(problems))
