#!/usr/bin/env python3
"""Checks that a claim about any call is proved and released in a program that makes no calls.

Such a program builds none of the package's code, so Stet confirms less of it.
"""

import sys
import tempfile

from support import accesses, importer

HEAD = """import local/mapspace {
  AccessError, ArrayId, Cell, Group, GroupId, MapError, Register, Space, Window, WindowId,
}

pub data Given {
  at: Int, value: u8, array: ArrayId, cell: Cell, register: Register,
  window: Window, group: Group, window_id: WindowId, group_id: GroupId,
}

fn main() {}
"""

CLAIM = """
pub proof fn claim_%(n)d(space: Space<u8>, given: Given) {
  claim %(claim)s
}
"""

# A claim can't edit anything, so it makes such a call through a spec function.
AFTER = """
spec fn after_%(n)d(space: Space<u8>, given: Given) -> Space<u8> fails AccessError | MapError {
  var s = space
  %(call)s
  s
}
"""

READS = [
    "Space<u8>.new(space.size()).resolve(given.at) is none",
    "(space.resolve(given.at) is not none) == space.is_mapped(given.at)",
    *(access.claim_with for access in accesses.ALL if access.claim_with),
    "if space.addresses_of(given.cell).first() is some(at) { space.resolve(at) is not none }",
    "if space.addresses_of_register(given.register).first() is some(at) { space.is_mapped(at) }",
    "if space.size() == 0 { space.regions().is_empty() and not space.is_mapped(given.at) }",
    "if space.stored(given.cell) is some(value) "
    "{ space.array(given.cell.array)[given.cell.index] == value }",
]

RESOLVES_ALIKE = "every at: Int { s.resolve(at) == space.resolve(at) }"
STORES_ALIKE = "s.size() == space.size() and s.stored(given.cell) == space.stored(given.cell)"

# Each call that edits, and what's claimed of the space that it leaves.
EDITS = [
    ("_ = s.add_array([given.value])", "s.size() == space.size()"),
    ("_ = s.add_device(max(given.at, 0))", "s.size() == space.size()"),
    *(
        (access.code("s", "given.at", "given.value"), access.claim_after)
        for access in accesses.ALL if access.claim_after
    ),
    ("_ = s.map(given.window, given.group_id)", STORES_ALIKE),
    ("_ = s.map_all([given.window])", STORES_ALIKE),
    ("_ = s.add_group(given.group)", RESOLVES_ALIKE),
    ("_ = s.switch_bank(given.window_id, given.array, given.at)", STORES_ALIKE),
    *(
        (f"_ = s.{call % member}", STORES_ALIKE)
        for member in ("given.window_id", "given.group_id")
        for call in (
            "enable(%s)", "disable(%s)", "move(%s, given.at)", "set_priority(%s, 1)",
            "set_read_only(%s, true)", "unmap(%s)",
        )
    ),
]

# Stet can't follow a spec function that passes a closure with no result, to any function at all.
# test/release_claims_on_calls_made.py has claims on code that makes these calls.
LEFT_OUT = ["set_live", "write_live"]


def program():
    source = HEAD
    for n, (call, fact) in enumerate(EDITS):
        claim = f"if after_{n}(space, given) returns s {{ {fact} }}"
        source += (AFTER + CLAIM) % {"n": n, "call": call, "claim": claim}

    for n, claim in enumerate(READS, len(EDITS)):
        source += CLAIM % {"n": n, "claim": claim}

    return source


with tempfile.TemporaryDirectory() as cache:
    problems = importer.problems("claims on calls not made", program(), [], cache)

for method in importer.methods():
    if f".{method}(" not in program() and method not in LEFT_OUT:
        problems.append(f"No claim here is about Space.{method}")

if problems:
    sys.exit("\n".join(problems))
