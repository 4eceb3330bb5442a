"""Counts the work of calls by `stet eval --cost`.

Nothing is timed, so a slow or busy machine gets the same answer.
"""

import re
import subprocess
import sys


def measure(setup, calls):
    """Returns the work of each call, when it's made straight after the setup."""

    # An indented line continues from the setup, and its cost includes the setup's.
    lines = "\n  ".join([setup, *calls])
    command = ["stet", "eval", "mapspace.stet", "--cost"]
    run = subprocess.run(command, input=lines + "\n", capture_output=True, text=True)
    costs = [int(units) for units in re.findall(r"cost: (\d+) units of work", run.stdout)]
    if run.returncode != 0 or len(costs) != 1 + len(calls) or re.search("fails|PANIC", run.stdout):
        sys.exit(f"The calls didn't all run:\n{run.stdout}{run.stderr}")

    return [cost - costs[0] for cost in costs[1:]]
