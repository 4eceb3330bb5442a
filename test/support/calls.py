"""Writes programs that make any of the package's calls, on cells of any type."""

from . import accesses

# Each call gets a space of its own. The window shows a, b, a, b at the addresses from 8 up to 12.
FUNCTION = """
fn %(name)s<T: Copy + Owned + Equal>(a: T, b: T) -> Bool {
  var space = Space<T>.new(16)%(variables)s
  array = space.add_array([a, b])
  device = space.add_device(2)
  group = space.add_group(Group { at: 8, size: 4 })
  window = space.map(Window { array, at: 0, size: 2, repeats: 2 }, into: group).window
  space.map(Window { device, at: 12, size: 2 })
  _ = window
  %(body)s
}
"""

VARIABLES = {"buffer": "[a, a]", "log": "List<(Int, T)>()"}


def spans(*pairs):
    return "[%s]" % ", ".join(f"Span {{ start: {start}, end: {end} }}" for start, end in pairs)


ITS_SPAN = spans((8, 12))

# Each call's name, and code that makes it and says whether it gave the right answer.
CALLS = {
    "size": "space.size() == 16",
    "array": "space.array(array)[0] = b; space.array(array)[0] == b",
    "resolve": "space.resolve(8)?.window == window",
    "regions": f"space.regions().map(region => region.span) == {spans((8, 12), (12, 14))}",
    "addresses_of": "space.addresses_of(Cell { array, index: 1 }).list() == [9, 11]",
    "addresses_of_register":
        "space.addresses_of_register(Register { device, index: 1 }).list() == [13]",
    **{access.name: access.example for access in accesses.ALL},
    "map": f"space.map(Window {{ array, at: 0, size: 2 }}).changed == {spans((0, 2))}",
    "map_all": f"space.map_all([Window {{ array, at: 0, size: 2 }}]).changed == {spans((0, 2))}",
    "map_all_into":
        f"space.map_all([Window {{ array, at: 0, size: 2 }}], group).changed == {spans((8, 10))}",
    "add_group": "space.add_group(Group { at: 0, size: 2 }, into: group) != group",
    "switch_to_array": f"space.switch_bank(window, space.add_array([b, a]), 0) == {ITS_SPAN}",
    "switch_to_device": f"space.switch_bank(window, device, 0) == {ITS_SPAN}",
}

for member in ("window", "group"):
    CALLS |= {
        f"enable_{member}": f"space.enable({member}).is_empty()",
        f"disable_{member}": f"space.disable({member}) == {ITS_SPAN}",
        f"set_priority_{member}": f"space.set_priority({member}, 1).is_empty()",
        f"set_read_only_{member}": f"space.set_read_only({member}, true) == {ITS_SPAN}",
        f"unmap_{member}": f"space.unmap({member}) == {ITS_SPAN}",
    }

CALLS["move_window"] = "space.move(window, 0).is_empty()"
CALLS["move_group"] = f"space.move(group, 0) == {spans((0, 4), (8, 12))}"

# A type of cell, and two values of it.
BYTES = ("u8", "1", "2")
TEXTS = ("Text", '"a"', '"b"')


def in_any_outcome(access):
    code = access.code("space", "at", "value", count=2, source=9, has_buffer=True)
    return f"{code} catch _ {{}}" if access.can_fail else code


# A program proves more of the package's claims once it has any of its own, and those of the
# accesses only if its own rest on them, as these do.
CLAIMS = """
fn access_every_way<T: Copy + Owned>(edit space: Space<T>, at: Int, edit buffer: [T], value: T) {
  claim never panics
  claim space.size() == (old space).size()

  _ = space.resolve(at)
  """ + "\n  ".join(map(in_any_outcome, accesses.ALL)) + """
}

fn is_protected<T: Copy + Owned>(edit space: Space<T>, window: Window, at: Int, value: T) -> Bool {
  claim if succeeds { result }

  id = space.map(window).window
  space.set_read_only(id, true)
  if space.resolve(at)?.window != id { return true }
  space.set(at, value) catch _ { return true }
  false
}
"""

WITH_CLAIMS = (
    "access_every_way(edit space, 8, edit buffer, a); "
    "is_protected(edit space, Window { array, at: 0, size: 2 }, 0, a)"
)


def program(names, cells, has_claims):
    """Returns a program that makes some calls on each type of cell, and what it should print."""
    bodies = {name: CALLS[name] for name in names}
    source = "import local/mapspace { Cell, Group, Register, Space, Span, Window }\n"
    if has_claims:
        bodies["claims"] = WITH_CLAIMS
        source += CLAIMS

    for name, body in bodies.items():
        variables = "".join(f", {var} = {start}" for var, start in VARIABLES.items() if var in body)
        source += FUNCTION % {"name": f"try_{name}", "variables": variables, "body": body}

    runs = [(f"{name} of {cell}", f"try_{name}<{cell}>({a}, {b})")
            for cell, a, b in cells for name in bodies]
    source += "\nfn main() {\n"
    for label, call in runs:
        source += f'  Console.print(`{label}: ` + if {call} {{ "right" }} else {{ "wrong" }})\n'

    return source + "}\n", [f"{label}: right" for label, _ in runs]
