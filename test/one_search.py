#!/usr/bin/env python3
"""Checks that an access hardly takes more work when there are 256 times as many windows.

A binary search takes 8 more steps then, and a scan takes thousands.
"""

import sys

from support import work

FEW, MANY = 64, 16384

# Each address has a window of its own, which shows an array or a device.
SETUP = (
    "var space = Space<u8>.new({count}); array = space.add_array([0]); "
    "device = space.add_device(1); "
    "space.map_all(List.filled_by({count}, at => Window {{ {shown}, at, size: 1 }})); 0"
)

PLAIN = [
    "space.resolve({at})",
    "space.get({at})",
    "space.set({at}, 0)",
    "space.read({at}, 2)",
    "var buffer = [u8(0); 2]; space.read_into({at}, edit buffer)",
    "space.write({at}, [0, 0])",
    "space.copy({at}, {at}, 2)",
]

LIVE = [
    "space.get_live({at}, _ => 0)",
    "space.set_live({at}, 0, (_, _) => {{}})",
    "space.read_live({at}, 2, _ => 0)",
    "var buffer = [u8(0); 2]; space.read_into_live({at}, edit buffer, _ => 0)",
    "space.write_live({at}, [0, 0], (_, _) => {{}})",
    "var unused = 0; space.copy_live({at}, {at}, 2, edit unused, (_, _) => 0, (_, _, _) => {{}})",
]


def measure(count, shown, accesses):
    """Returns each access and its work, at the start, the middle and the end of a space."""
    calls = [access.format(at=at) for access in accesses for at in (0, count // 2, count - 2)]
    return list(zip(calls, work.measure(SETUP.format(count=count, shown=shown), calls)))


problems = [
    f"{call} took {large} units of work with {MANY} {shown} windows, and {small} with {FEW}"
    for shown, accesses in [("array", PLAIN + LIVE), ("device", LIVE)]
    for (_, small), (call, large) in zip(*(measure(n, shown, accesses) for n in (FEW, MANY)))
    if not 0 < large <= 2 * small
]

if problems:
    sys.exit("\n".join(problems))
