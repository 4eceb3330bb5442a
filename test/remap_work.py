#!/usr/bin/env python3
"""Checks that a remapping of several places is never much more work than another way to do it.

It mustn't flatten all the windows that lie between a few places, and nor must it look through
them all again for each of many places.
"""

import random
import sys

from support import work

COUNT = 8192
SIZE = 4 * COUNT
PATCHES = f"List.filled_by({COUNT}, i => Window {{ array, at: 4 * i, size: 1 }})"

# Every fourth address has a window. There's also a window and a group to move, and adding them
# leaves room in the lists for more.
SETUP = (
    f"var space = Space<u8>.new({SIZE}); array = space.add_array([0]); "
    f"_ = space.map_all({PATCHES}); "
    "lone = space.map(Window { array, at: 2, size: 1 }).window; "
    "group = space.add_group(Group { at: 6, size: 1 }); "
    "_ = space.map(Window { array, at: 0, size: 1 }, into: group)"
)

rng = random.Random(1)


def scattered(count):
    return [rng.randrange(SIZE) for _ in range(count)]


def at_both_ends(count):
    return [rng.randrange(400) + i % 2 * (SIZE - 400) for i in range(count)]


def batches():
    """Yields the name and the windows of batches of many sizes and shapes."""
    for count in (2, 3, 10, 30, 60, 100, 400):
        for draw in (scattered, at_both_ends):
            for fields in ("size: 1", "size: 0", "size: 1, is_enabled: false"):
                windows = f"{draw(count)}.map(at => Window {{ array, at, {fields} }})"
                yield f"map_all of {count} windows ({draw.__name__}, {fields})", windows


def comparisons():
    """Yields a name, a remapping, and other ways to reach the same map."""
    for name, windows in batches():
        singly = f"for window in {windows} {{ space.map(window) }}"
        afresh = (
            f"var fresh = Space<u8>.new({SIZE}); _ = fresh.add_array([0]); "
            f"_ = fresh.map_all({PATCHES} + {windows})"
        )
        yield name, f"_ = space.map_all({windows})", [singly, afresh]

    for member in ("lone", "group"):
        for at in [*scattered(4), SIZE - 1]:
            move = f"_ = space.move({member}, {at})"
            hidden = f"_ = space.disable({member}); {move}; _ = space.enable({member})"
            yield f"moving {member} to {at}", move, [hidden]


cases = list(comparisons())
calls = [call for _, remapping, others in cases for call in (remapping, *others)]
cost = dict(zip(calls, work.measure(SETUP, calls)))

problems = [
    f"{name} took {cost[remapping]} units of work, and another way takes {least}"
    for name, remapping, others in cases
    if cost[remapping] > 3 * (least := min(cost[other] for other in others))
]

if problems:
    sys.exit("\n".join(problems))
