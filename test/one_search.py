#!/usr/bin/env python3
"""Checks that an access hardly takes more work when there are 256 times as many windows.

A binary search takes 8 more steps then, and a scan takes thousands.
"""

import sys

from support import accesses, work

FEW, MANY = 64, 16384

# Each address has a window of its own, which shows an array or a device.
SETUP = (
    "var space = Space<u8>.new({count}); array = space.add_array([0]); "
    "device = space.add_device(1); "
    "space.map_all(List.filled_by({count}, at => Window {{ {shown}, at, size: 1 }})); 0"
)

LIVE = [access for access in accesses.ALL if access.is_live]


def measure(count, shown, tried):
    """Returns each call and its work, at the start, the middle and the end of a space."""
    calls = []
    for at in (0, count // 2, count - 2):
        calls.append(f"space.resolve({at})")
        calls += [access.code("space", at, "u8(0)", count=2, source=at) for access in tried]

    return list(zip(calls, work.measure(SETUP.format(count=count, shown=shown), calls)))


problems = [
    f"{call} took {large} units of work with {MANY} {shown} windows, and {small} with {FEW}"
    for shown, tried in [("array", accesses.ALL), ("device", LIVE)]
    for (_, small), (call, large) in zip(*(measure(n, shown, tried) for n in (FEW, MANY)))
    if not 0 < large <= 2 * small
]

if problems:
    sys.exit("\n".join(problems))
