#!/usr/bin/env python3
"""Checks that a library built on the package can pass its errors on to other languages.

The same goes for each of its other types that could be exported if it were the library's own.
"""

import re
import sys
import tempfile
import zipfile

from support import importer

LIBRARY = """pub module

import local/mapspace { AccessError, MapError, Space, Window }

export fn peek(address: Int) -> Int fails AccessError {
  var space = Space<Int>.new(16)
  space.map(Window { array: space.add_array([7]), at: 0, size: 1 }) catch _ { panic("it fits") }
  space.read(address, 1)[0]
}

export fn place(at: Int) fails MapError {
  var space = Space<Int>.new(16)
  space.map(Window { array: space.add_array([7]), at, size: 1 })
}
"""

HOST = """import stet_bus as bus

for call, argument in [(bus.peek, 0), (bus.peek, 1), (bus.place, 15), (bus.place, 16)]:
    try:
        print(call(argument))
    except bus.AccessError as error:
        print("AccessError:", error)
    except bus.MapError as error:
        print("MapError:", error)
"""

EXPECTED = [
    "7",
    "AccessError: address 1 is unmapped",
    "None",
    "MapError: it doesn't fit inside its group or the space",
]

LANGUAGES = "c,python,js,wasm,rust,go,swift,kotlin"

# These have private fields, or hold an id, which does. No language can take such a type from
# another package.
NOT_DATA = {
    "Addresses", "ArrayId", "Cell", "DeviceId", "GroupId", "Location", "Mapped", "MappedAll",
    "Region", "Register", "Space", "Target", "Window", "WindowId",
}


def public_types():
    sources = [file.read_text() for file in importer.PACKAGE.glob("*.stet")]
    public = [text for text in sources if re.search("(?m)^(pub module|part of mapspace)", text)]
    return set(re.findall(r"(?m)^pub (?:type|data) (\w+)", "".join(public)))


with tempfile.TemporaryDirectory() as cache, importer.new_project("package", "bus", cache) as bus:
    (bus.folder / "bus.stet").write_text(LIBRARY)
    bus.run("stet", "release", "--lib", "python", "bus.stet", "-o", "dist")
    zipfile.ZipFile(next(bus.folder.glob("dist/*.whl"))).extractall(bus.folder / "dist")
    (bus.folder / "dist/host.py").write_text(HOST)
    printed = bus.run(sys.executable, "dist/host.py")
    if printed != EXPECTED:
        sys.exit(f"Python printed {printed}, and not {EXPECTED}")

    (bus.folder / "bus.stet").write_text(LIBRARY + "".join(
        f"\nexport fn echo_{n}(value: mapspace.{name}) -> mapspace.{name} {{ value }}\n"
        for n, name in enumerate(sorted(public_types() - NOT_DATA))
    ))
    bus.run("stet", "check", "--lib", LANGUAGES)
