#!/usr/bin/env python3
"""Checks that the compiler refuses the mistakes that the README says a caller mustn't make.

They're device code that fails or uses the space, a negative count, and a window that names both an
array and a device, or neither.
"""

import pathlib
import subprocess
import sys

PROGRAM = """import mapspace { Space, Window }

fn main() {
  var space = Space<u8>.new(4)
  device = space.add_device(4)
  space.map(Window { device, at: 0, size: 4 })
  %s
}
"""

COPY = "var n = 0; space.copy_live(0, 1, 1, edit n, (_, _) => %s, (_, _, _) => %s)"

# Each line, and the code of the error that it gets. The first shows that the rest of it compiles.
CASES = [
    ("_ = space.get_live(0, _ => 0)", None),
    ("_ = space.get_live(0, _ => space.get(1) else 0)", "edit-overlap"),
    ("_ = space.read_live(0, 1, _ => space.get(1) else 0)", "edit-overlap"),
    ("var b = [u8(0)]; space.read_into_live(0, edit b, _ => u8(space.size()))", "edit-overlap"),
    ("space.set_live(0, 0, (_, _) => _ = space.add_device(1))", "edit-overlap"),
    ("space.write_live(0, [0], (_, _) => _ = space.add_device(1))", "edit-overlap"),
    ("space.set_live(0, 0, (_, _) => fail mapspace.MapError.removed)", "undeclared-error"),
    (COPY % ("0", "{}"), None),
    (COPY % ("u8(space.size())", "{}"), "edit-overlap"),
    (COPY % ("0", "_ = space.size()"), "edit-overlap"),
    (COPY % ("0", "fail mapspace.MapError.removed"), "undeclared-error"),
    ("space.copy_live(0, 1, 1, edit space, (_, _) => 0, (_, _, _) => {})", "edit-overlap"),
    ("space.copy(0, 1, -1)", "unproved"),
    ("var n = 0; space.copy_live(0, 1, -1, edit n, (_, _) => 0, (_, _, _) => {})", "unproved"),
    ("space.map(Window { at: 0, size: 1 })", "unproved"),
    ("space.map(Window { array: space.add_array([0]), device, at: 0, size: 1 })", "unproved"),
    ("_ = space.add_device(-1)", "unproved"),
]

path = pathlib.Path("tmp/misuse.stet")
path.parent.mkdir(exist_ok=True)
problems = []
for line, code in CASES:
    path.write_text(PROGRAM % line)
    run = subprocess.run(["stet", "check", path], capture_output=True, text=True)
    output = run.stdout + run.stderr
    if not (run.returncode == 0 if code is None else f"error: {code}:" in output):
        problems.append(f"{line}\nshould give {code or 'no error'}, but gave:\n{output}")

path.unlink()
if problems:
    sys.exit("\n".join(problems))
