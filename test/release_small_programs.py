#!/usr/bin/env python3
"""Checks that small programs which add the package are proved, are released and work."""

import subprocess
import sys
import tempfile

from support import importer

PROGRAM = """import local/mapspace { Space, Span, Window }

fn show(spans: [Span]) {
  Console.print(spans.map(span => "{span.start}..{span.end}").join(" "))
}

pub fn show_bytes(bytes: [u8]) { Console.print(bytes.map(byte => "{byte}").join(", ")) }

fn main() {%s}
"""

TWO_WINDOWS = """
  var space = Space<u8>.new(16)
  a = space.map(Window { array: space.add_array([1, 2]), at: 0, size: 2, repeats: 2 }).window
  b = space.map(Window { array: space.add_array([7, 8]), at: 2, size: 2 }).window"""

DISABLE = """
  var space = Space<u8>.new(16)
  window = space.map(Window { array: space.add_array([0]), at: 0, size: 1 }).window
  show(space.disable(window))
  Console.print("unmapped: {space.resolve(0) is none}")
"""

ENABLE = """
  _ = a
  show(space.disable(b))
  show_bytes(space.read(0, 4))
  show(space.enable(b))
  show_bytes(space.read(0, 4))
"""

MOVE = """
  _ = a
  show(space.move(b, 8))
  show_bytes(space.read(8, 2))
"""

PROTECT = """
  _ = b
  show(space.set_priority(a, 1))
  show(space.set_read_only(a, true))
  space.write(2, [0]) catch e { Console.print("{e}") }
"""

BATCH = """
  var space = Space<u8>.new(200)
  array = space.add_array([7])
  show(space.map_all(List.filled_by(100, i => Window { array, at: 2 * i, size: 1 })).changed)
  show_bytes(space.read(198, 1))
  Console.print("unmapped: {space.resolve(199) is none}")
"""

EVEN_ADDRESSES = " ".join(f"{at}..{at + 1}" for at in range(0, 200, 2))

# Each program's name, the body of its main, and what it prints.
CASES = [
    ("disabling", DISABLE, ["0..1", "unmapped: true"]),
    ("enabling", TWO_WINDOWS + ENABLE, ["2..4", "1, 2, 1, 2", "2..4", "1, 2, 7, 8"]),
    ("moving", TWO_WINDOWS + MOVE, ["2..4 8..10", "7, 8"]),
    ("protecting", TWO_WINDOWS + PROTECT, ["2..4", "0..4", "address 2 is read-only"]),
    ("a batch", BATCH, [EVEN_ADDRESSES, "7", "unmapped: true"]),
]

programs = [(name, PROGRAM % body, expected) for name, body, expected in CASES]

# demo/main.tests says what the demo prints inside the package.
demo = importer.PACKAGE / "demo/main.stet"
inside = subprocess.run(["stet", "run", demo], capture_output=True, text=True, check=True)
programs.append(("the demo", demo.read_text(), inside.stdout.splitlines()))

# A release runs the program's own tests, and these generate ids.
id_tests = (importer.PACKAGE / "tests/ids.tests").read_text()
programs.append(("generated ids", id_tests + "\nfn main() {}\n", []))

with tempfile.TemporaryDirectory() as cache:
    problems = [problem for program in programs for problem in importer.problems(*program, cache)]

if problems:
    sys.exit("\n".join(problems))
