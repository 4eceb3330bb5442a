#!/usr/bin/env python3
"""Checks that only the package's generic functions have a `proved require`.

Stet doesn't confirm another's in a program that doesn't build it, and then refuses every claim of
that program's that rests on it. The programs that the other scripts release may not meet them all.
"""

import re
import sys

from support import importer

problems = []
for file in sorted(importer.PACKAGE.glob("*.stet")):
    for function in re.split(r"(?m)^[a-z ]*fn ", file.read_text())[1:]:
        name = re.match(r"[\w.<]+", function)[0]
        is_generic = name.startswith("Space.") or "<" in name
        if re.search("(?m)^ *proved require", function) and not is_generic:
            problems.append(f"{name} has a `proved require`. Write `claim if … {{ … }}`.")

if problems:
    sys.exit("\n".join(problems))
