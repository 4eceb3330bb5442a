#!/usr/bin/env python3
"""Checks that a remapping doesn't flatten the windows that lie between its places."""

import sys

import work

COUNT = 8192
SIZE = 4 * COUNT

# Every fourth address has a window. The last `map` leaves room in the lists for more.
SETUP = (
    f"var space = Space<u8>.new({SIZE}); array = space.add_array([0]); "
    f"_ = space.map_all(List.filled_by({COUNT}, i => Window {{ array, at: 4 * i, size: 1 }})); "
    "_ = space.map(Window { array, at: 2, size: 1 })"
)

ENDS = f"[1, {SIZE - 1}].map(at => Window {{ array, at, size: 1 }})"

together, singly = work.measure(
    SETUP, [f"_ = space.map_all({ENDS})", f"for window in {ENDS} {{ space.map(window) }}"]
)

if together > 2 * singly:
    sys.exit(f"A patch at each end took {together} units of work by map_all, and {singly} by map")
