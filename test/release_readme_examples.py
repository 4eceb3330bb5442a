#!/usr/bin/env python3
"""Checks that each of the README's examples is released as it stands, and prints what it says.

A line that prints ends in a comment with what it prints.
"""

import re
import sys
import tempfile

from support import importer

readme = (importer.PACKAGE / "README.md").read_text()
examples = re.findall(r"(?ms)^```stet\n(.*?)^```", readme)
problems = [] if examples else ["README.md has no examples"]
with tempfile.TemporaryDirectory() as cache:
    for number, source in enumerate(examples, 1):
        expected = re.findall(r"Console\.print.*  // (.*)", source)
        problems += importer.problems(f"example {number}", source, expected, cache)

if problems:
    sys.exit("\n".join(problems))
