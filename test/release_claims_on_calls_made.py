#!/usr/bin/env python3
"""Checks that a user's true claims are proved and released, and that a false one isn't.

Each program has one claim, on a function that makes one access, and makes no other. All of them
take over a minute, so the gate tries three, and slow/release_all_claims.sh passes --all.
"""

import sys
import tempfile

from support import accesses, importer

PROGRAM = """import local/mapspace { Space, Window }

fn poke(edit bus: Space<%(cell)s>, at: Int) {
  claim %(claim)s

  %(call)s
}

fn main() {
  var bus = Space<%(cell)s>.new(16)
  bus.map(Window { array: bus.add_array([0]), at: 0, size: 1 })
  poke(edit bus, 0)
}
"""

RESOLVES_ALIKE = "every a: Int { bus.resolve(a) == (old bus).resolve(a) }"

# Each claim, and the name of the access that it's about.
SOME = [
    ("if succeeds { bus.resolve(at) is not none }", "set"),
    ("if fails { bus.get(at) == (old bus).get(at) }", "write"),
    (RESOLVES_ALIKE, "copy"),
]

ALL = SOME + [(RESOLVES_ALIKE, access.name) for access in accesses.ALL if access.name != "copy"]


def program(cell, claim, name):
    call = accesses.BY_NAME[name].code("bus", "at", f"{cell}(1)")
    return PROGRAM % {"cell": cell, "claim": claim, "call": call}


problems = []
with tempfile.TemporaryDirectory() as cache:
    for cell in ("u8", "Int"):
        for claim, call in ALL if "--all" in sys.argv else SOME:
            name = f"`{claim}` of `{call}` on {cell}"
            problems += importer.problems(name, program(cell, claim, call), [], cache)

    false = program("u8", "if succeeds { bus.resolve(at) is none }", "set")
    refusal = "".join(importer.problems("the false claim", false, [], cache))
    if "It couldn't prove `bus.resolve(at) is none`" not in refusal:
        problems.append(f"The prover should have tried the false claim, and failed:\n{refusal}")

if problems:
    sys.exit("\n".join(problems))
