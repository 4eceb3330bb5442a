"""Makes new programs and libraries that have done nothing but add this package."""

import contextlib
import os
import pathlib
import re
import subprocess
import tempfile

PACKAGE = pathlib.Path(__file__).resolve().parents[2]


def methods(files="*.stet"):
    """Returns the name of each of a Space's public methods, in all of its files or in some."""
    sources = "".join(file.read_text() for file in PACKAGE.glob(files))
    return re.findall(r"(?m)^pub fn Space\.(\w+)", sources)


class CommandFailed(Exception):
    pass


class Project:
    """A folder to run commands in. The cache started empty, as a user has no proofs of ours."""

    def __init__(self, folder, cache):
        self.folder = pathlib.Path(folder)
        self.environment = {**os.environ, "STET_CACHE": cache}

    def run(self, *command):
        """Returns the lines that a command prints there, or raises CommandFailed."""
        done = subprocess.run(
            command, cwd=self.folder, env=self.environment, capture_output=True, text=True
        )
        if done.returncode != 0:
            raise CommandFailed(f"`{' '.join(command)}` failed:\n{done.stdout}{done.stderr}")

        return done.stdout.splitlines()


@contextlib.contextmanager
def new_project(kind, name, cache):
    """Yields an empty "tool" or "package" that has added this one, and then removes it."""
    with tempfile.TemporaryDirectory() as folder:
        project = Project(folder, cache)
        project.run("stet", "new", ".", kind, "empty", "--name", name)
        project.run("stet", "add", str(PACKAGE), "local/mapspace")
        yield project


def problems(name, source, expected, cache):
    """Proves, releases and runs a program, and returns what's wrong. It should print some lines."""
    with new_project("tool", "importer", cache) as program:
        text = re.sub("(?m)^import mapspace", "import local/mapspace", source)
        (program.folder / "src/main.stet").write_text(text)
        try:
            program.run("stet", "prove")
            program.run("stet", "release")
            printed = program.run("out/main")
        except CommandFailed as failure:
            return [f"{name}: {failure}"]

        # Stet saves a proof that took a long search, and a slightly different program may miss it.
        if saved := sorted(file.name for file in program.folder.glob("proofs/found/*")):
            return [f"{name} only just passed, as these proofs need more steps: {saved}"]

    return [] if printed == expected else [f"{name} printed {printed}, and not {expected}"]
