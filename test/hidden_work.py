#!/usr/bin/env python3
"""Checks that a remapping of what's disabled takes no more work among many windows than among few.

It tries each remapping inside a disabled group, at several depths, and on a disabled window.
"""

import sys

from support import work

FEW, MANY = 16, 4096
SIZE = 4 * MANY

# The other windows are spread over the space. Half are in the space itself, and half in a group.
OTHERS = (
    "var space = Space<u8>.new({size}); array = space.add_array([0, 0]); "
    "others = List.filled_by({count} / 2, i => Window {{ array, at: 2 * {size} / {count} * i, "
    "size: 1 }}); "
    "_ = space.map_all(others); "
    "_ = space.map_all(others.map(other => Window {{ ..other, at: other.at + 2 }}), "
    "space.add_group(Group {{ at: 0, size: {size} }})); "
)

# `hidden` is the innermost of some nested groups. It holds a wide window, and a group with another.
NESTED = (
    "var hidden = space.add_group(Group {{ at: 0, size: {size} }}); "
    "for is_enabled in {flags} "
    "{{ hidden = space.add_group(Group {{ at: 0, size: {size}, is_enabled }}, hidden) }}; "
    "wide = Window {{ array, at: 0, size: 1, repeats: {size} - 1 }}; "
    "window = space.map(wide, hidden).window; "
    "group = space.add_group(Group {{ at: 0, size: {size} - 1 }}, hidden); "
    "_ = space.map(wide, group); "
    "lone = space.map(Window {{ ..wide, is_enabled: false }}).window; 0"
)

# Which of the nested groups are enabled, from the outermost in.
NESTINGS = ["[false]", "[false, true]", "[true, false, true, true, true, true, true, true]"]

CHANGES = [
    "move(%s, 1)", "set_priority(%s, 1)", "set_read_only(%s, true)", "disable(%s)", "unmap(%s)",
]

CALLS = [
    "map(wide, hidden)",
    "map(Window { array, at: 5, size: 1 }, group)",
    "map(Window { ..wide, is_enabled: false })",
    *(
        f"map_all(List.filled_by({n}, i => Window {{ array, at: {SIZE // n} * i, size: 1 }}), "
        "hidden)"
        for n in (2, 50, 100)
    ),
    f"add_group(Group {{ at: 0, size: {SIZE} }}, hidden)",
    "switch_bank(window, array, 1)",
    "switch_bank(lone, array, 1)",
    "enable(window)",
    "enable(group)",
    *(change % member for change in CHANGES for member in ("window", "group", "lone")),
]


def measure(count, flags):
    setup = (OTHERS + NESTED).format(size=SIZE, count=count, flags=flags)
    return work.measure(setup, [f"_ = space.{call}" for call in CALLS])


problems = [
    f"{call} in {flags} took {large} units of work among {MANY} windows, and {small} among {FEW}"
    for flags in NESTINGS
    for call, small, large in zip(CALLS, measure(FEW, flags), measure(MANY, flags))
    if not 0 < large <= 2 * small
]

if problems:
    sys.exit("\n".join(problems))
