"""Proves, releases and runs a new program that has done nothing but add this package."""

import os
import pathlib
import re
import subprocess
import tempfile

PACKAGE = pathlib.Path(__file__).resolve().parents[2]


def methods(files="*.stet"):
    """Returns the name of each of a Space's public methods, in all of its files or in some."""
    sources = "".join(file.read_text() for file in PACKAGE.glob(files))
    return re.findall(r"(?m)^pub fn Space\.(\w+)", sources)


def problems(name, source, expected, cache):
    """Returns what's wrong with a program, which should print the expected lines.

    The cache is a folder that started empty, since a user has none of this machine's proofs.
    """
    with tempfile.TemporaryDirectory() as folder:
        program = pathlib.Path(folder)
        steps = [
            ["stet", "new", ".", "tool", "empty", "--name", "importer"],
            ["stet", "add", str(PACKAGE), "local/mapspace"],
            ["stet", "prove"],
            ["stet", "release"],
            ["out/main"],
        ]

        for step in steps:
            if step == ["stet", "prove"]:
                text = re.sub("(?m)^import mapspace", "import local/mapspace", source)
                (program / "src/main.stet").write_text(text)

            environment = {**os.environ, "STET_CACHE": cache}
            run = subprocess.run(step, cwd=program, env=environment, capture_output=True, text=True)
            if run.returncode != 0:
                return [f"{name}: `{' '.join(step)}` failed:\n{run.stdout}{run.stderr}"]

        # Stet saves a proof that took a long search, and a slightly different program may miss it.
        if saved := sorted(file.name for file in program.glob("proofs/found/*")):
            return [f"{name} only just passed, as these proofs need more steps: {saved}"]

    printed = run.stdout.splitlines()
    return [] if printed == expected else [f"{name} printed {printed}, and not {expected}"]
