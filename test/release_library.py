#!/usr/bin/env python3
"""Checks that a library built on the package can pass its errors on to other languages."""

import pathlib
import subprocess
import sys
import tempfile

import importer

LIBRARY = """pub module

import local/mapspace { AccessError, MapError, Space, Window }

export fn peek(address: Int) -> Int fails AccessError {
  var space = Space<Int>.new(16)
  space.map(Window { array: space.add_array([7]), at: 0, size: 1 }) catch _ { panic("it fits") }
  space.read(address, 1)[0]
}

export fn place(at: Int) fails MapError {
  var space = Space<Int>.new(16)
  space.map(Window { array: space.add_array([7]), at, size: 1 })
}
"""

HOST = """import stet_bus as bus

for call, argument in [(bus.peek, 0), (bus.peek, 1), (bus.place, 15), (bus.place, 16)]:
    try:
        print(call(argument))
    except bus.AccessError as error:
        print("AccessError:", error)
    except bus.MapError as error:
        print("MapError:", error)
"""

EXPECTED = [
    "7",
    "AccessError: address 1 is unmapped",
    "None",
    "MapError: it doesn't fit inside its group or the space",
]


def run(*command, cwd):
    done = subprocess.run(command, cwd=cwd, capture_output=True, text=True)
    if done.returncode != 0:
        sys.exit(f"`{' '.join(command)}` failed:\n{done.stdout}{done.stderr}")

    return done.stdout


with tempfile.TemporaryDirectory() as folder:
    library = pathlib.Path(folder)
    run("stet", "new", ".", "package", "empty", "--name", "bus", cwd=library)
    run("stet", "add", str(importer.PACKAGE), "local/mapspace", cwd=library)
    (library / "bus.stet").write_text(LIBRARY)
    run("stet", "release", "--lib", "python", "bus.stet", "-o", "dist", cwd=library)
    printed = run(sys.executable, "-c", HOST, cwd=library / "dist").splitlines()
    if printed != EXPECTED:
        sys.exit(f"Python printed {printed}, and not {EXPECTED}")
