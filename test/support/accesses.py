"""The one list of the package's accesses. Each script that tries them all gets them from here."""

import dataclasses
import sys

from . import importer


@dataclasses.dataclass
class Access:
    name: str

    # The call's arguments. A `buffer` holds `count` values, and a live copy lends `state`.
    arguments: str

    # Code that makes the call in one of calls.py's programs, and says whether its answer is right.
    example: str

    # What a user may claim once the call has turned `space` into `s`, and what they may claim by
    # making the call in the claim itself. In both, `given.at` is the call's address.
    claim_after: str | None = None
    claim_with: str | None = None

    @property
    def is_live(self):
        return self.name.endswith("_live")

    @property
    def can_fail(self):
        return not self.name.startswith("get")

    def code(self, space, at, value, count=1, source=0, has_buffer=False):
        """Returns a line that makes the call. It declares the buffer, unless there's one."""
        line = ""
        if "buffer" in self.arguments and not has_buffer:
            line += "var " * ("edit buffer" in self.arguments) + f"buffer = [{value}; {count}]; "

        if "state" in self.arguments:
            line += "var state = 0; "

        arguments = self.arguments % {"at": at, "value": value, "count": count, "source": source}
        return f"{line}_ = {space}.{self.name}({arguments})"


ON_READ = "from => { log.push((from.index, b)); b }"
ON_WRITE = "(to, value) => log.push((to.index, value))"

# A live copy lends the log to its two closures.
LENT_ON_READ = "(edit lent, from) => { lent.push((from.index, a)); a }"
LENT_ON_WRITE = "(edit lent, to, value) => lent.push((to.index, value))"

ALL = [
    Access(
        "get", "%(at)s",
        example="space.get(9) == some(b)",
        claim_with="(space.get(given.at) is not none) == space.is_readable(given.at)",
    ),
    Access(
        "set", "%(at)s, %(value)s",
        example="space.set(10, b); space.array(array)[0] == b",
        claim_after="s.is_writable(given.at)",
    ),
    Access(
        "read", "%(at)s, %(count)s",
        example="space.read(9, 2) == [b, a]",
        claim_with="if space.read(given.at, 1) returns values { space.get(given.at) == values[0] }",
    ),
    Access(
        "read_into", "%(at)s, edit buffer",
        example="space.read_into(9, edit buffer); buffer == [b, a]",
        claim_after="s.is_readable(given.at)",
    ),
    Access(
        "write", "%(at)s, buffer",
        example="space.write(9, [a, b]); space.array(array) == [b, a]",
        claim_after="s.is_writable(given.at) and s.get(given.at) == given.value",
    ),
    Access(
        "copy", "%(source)s, %(at)s, %(count)s",
        example="space.copy(8, 9, 2); space.array(array) == [b, a]",
        claim_after="s.is_writable(given.at)",
    ),
    Access(
        "get_live", "%(at)s, _ => %(value)s",
        example=f"space.get_live(13, {ON_READ}) == some(b) and log == [(1, b)]",
        claim_after="every at: Int { s.resolve(at) == space.resolve(at) }",
    ),
    Access(
        "set_live", "%(at)s, %(value)s, (_, _) => {}",
        example=f"space.set_live(13, a, {ON_WRITE}); log == [(1, a)]",
    ),
    Access(
        "read_live", "%(at)s, %(count)s, _ => %(value)s",
        example=f"space.read_live(10, 3, {ON_READ}) == [a, b, b] and log == [(0, b)]",
        claim_after="s.is_mapped(given.at)",
    ),
    Access(
        "read_into_live", "%(at)s, edit buffer, _ => %(value)s",
        example=f"space.read_into_live(11, edit buffer, {ON_READ}); "
        "buffer == [b, b] and log == [(0, b)]",
        claim_after="s.is_mapped(given.at)",
    ),
    Access(
        "write_live", "%(at)s, buffer, (_, _) => {}",
        example=f"space.write_live(11, [b, a, b], {ON_WRITE}); log == [(0, a), (1, b)]",
    ),
    Access(
        "copy_live",
        "%(source)s, %(at)s, %(count)s, edit state, (_, _) => %(value)s, (_, _, _) => {}",
        example=f"space.copy_live(11, 12, 2, edit log, {LENT_ON_READ}, {LENT_ON_WRITE}); "
        "log == [(0, a), (0, b), (1, a)]",
        claim_after="s.is_mapped(0) and s.is_mapped(given.at)",
    ),
]

BY_NAME = {access.name: access for access in ALL}

if missing := set(importer.methods("accesses.stet")) - set(BY_NAME):
    sys.exit(f"test/support/accesses.py doesn't list {sorted(missing)}")
