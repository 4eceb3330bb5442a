#!/usr/bin/env python3
"""Checks that a program which makes every call is proved and released, with or without claims.

slow/release_any_program.py draws many more such programs.
"""

import sys
import tempfile

from support import calls, importer

problems = []
with tempfile.TemporaryDirectory() as cache:
    for has_claims in (False, True):
        source, expected = calls.program(calls.CALLS, [calls.BYTES, calls.TEXTS], has_claims)
        name = f"every call, {'with' if has_claims else 'without'} claims"
        problems += importer.problems(name, source, expected, cache)

for method in importer.methods():
    if f".{method}(" not in source:
        problems.append(f"test/support/calls.py never calls Space.{method}")

if problems:
    sys.exit("\n".join(problems))
