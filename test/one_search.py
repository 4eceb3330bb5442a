#!/usr/bin/env python3
"""Checks that an access hardly takes more work when there are 256 times as many windows.

A binary search takes 8 more steps then, and a scan takes thousands. The work is counted by
`stet eval --cost` and isn't timed, so a slow or busy machine gets the same answer.
"""

import re
import subprocess
import sys

FEW, MANY = 64, 16384

# Each address has a window of its own.
SETUP = (
    "var space = Space<u8>.new({count}); array = space.add_array([0]); "
    "space.map_all(List.filled_by({count}, at => Window {{ array, at, size: 1 }})); 0"
)

ACCESSES = [
    "space.resolve({at})",
    "space.get({at})",
    "space.set({at}, 0)",
    "space.read({at}, 2)",
    "var buffer = [u8(0); 2]; space.read_into({at}, edit buffer)",
    "space.write({at}, [0, 0])",
]


def measure(count):
    """Returns each access and its work, at the start, the middle and the end of a space."""
    calls = [access.format(at=at) for access in ACCESSES for at in (0, count // 2, count - 2)]

    # An indented line continues from the setup, and its cost includes the setup's.
    lines = "\n  ".join([SETUP.format(count=count), *calls])
    command = ["stet", "eval", "mapspace.stet", "--cost"]
    run = subprocess.run(command, input=lines + "\n", capture_output=True, text=True)
    costs = [int(units) for units in re.findall(r"cost: (\d+) units of work", run.stdout)]
    if run.returncode != 0 or len(costs) != 1 + len(calls) or re.search("fails|PANIC", run.stdout):
        sys.exit(f"The accesses didn't all run:\n{run.stdout}{run.stderr}")

    return [(call, cost - costs[0]) for call, cost in zip(calls, costs[1:])]


problems = [
    f"{call} took {large} units of work with {MANY} windows, and {small} with {FEW}"
    for (_, small), (call, large) in zip(measure(FEW), measure(MANY))
    if not 0 < large <= 2 * small
]

if problems:
    sys.exit("\n".join(problems))
