#!/usr/bin/env python3
"""Runs bench/loads.stet, which checks the spans and the time of a second load at its full size."""

import subprocess
import tempfile

with tempfile.TemporaryDirectory() as folder:
    subprocess.run(["stet", "build", "bench/loads.stet", "-o", f"{folder}/loads"], check=True)

    # It takes a few seconds, and a load that's slowed down takes minutes.
    subprocess.run([f"{folder}/loads"], check=True, timeout=120)
