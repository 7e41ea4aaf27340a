#!/usr/bin/env python3
"""Plants each mistake in mistakes.txt in a copy of the project, and says what catches it.

Run it from the project's top. Each mistake can take a few minutes, and a whole run takes hours, so
give it some words to plant only those whose names have one of them. It fails if a mistake gets
past, or can't be planted.
"""
import pathlib
import re
import shutil
import subprocess
import sys
import tempfile


def read_mistakes():
    text = pathlib.Path("slow/mistakes.txt").read_text()
    found = re.findall(r"^(.+): (\S+)\n- (.*)\n\+ (.*)$", text, re.MULTILINE)
    return [[field.replace("\\n", "\n") for field in mistake] for mistake in found]


def copy_project(folder):
    command = ["git", "ls-files", "--cached", "--others", "--exclude-standard"]
    for name in subprocess.check_output(command, text=True).splitlines():
        (folder / name).parent.mkdir(parents=True, exist_ok=True)
        shutil.copy(name, folder / name)


def first_failure(folder):
    """Returns the command that fails in this folder and its verdict, or None if they all pass."""
    for command in ["check", "test", "prove"]:
        run = subprocess.run(["stet", command], cwd=folder, capture_output=True, text=True)
        if run.returncode != 0:
            verdicts = re.findall(rf"^{command}: (.*)", run.stdout + run.stderr, re.MULTILINE)
            return command, verdicts[-1] if verdicts else "no verdict"
    return None


def try_mistake(folder, file, right, wrong):
    """Returns whether the mistake was caught, and how."""
    path = folder / "site/src" / file
    source = path.read_text()
    if source.count(right) != 1:
        return False, "NOT PLANTED: its text isn't there just once"
    path.write_text(source.replace(right, wrong))
    failure = first_failure(folder)
    path.write_text(source)
    if failure is None:
        return False, "GOT PAST"

    # Failing to compile isn't being caught, unless it's by a `never uses` claim.
    command, verdict = failure
    if command == "check" and "other-route" not in verdict:
        return False, f"NOT PLANTED: {verdict}"
    return True, f"caught by {command}: {verdict}"


def main(words):
    missed = 0
    with tempfile.TemporaryDirectory() as temporary:
        folder = pathlib.Path(temporary)
        copy_project(folder)
        if failure := first_failure(folder):
            return f"The project fails with no mistake planted: {failure}"
        for name, file, right, wrong in read_mistakes():
            if not words or any(word in name for word in words):
                is_caught, outcome = try_mistake(folder, file, right, wrong)
                missed += not is_caught
                print(f"{name}: {outcome}", flush=True)
    return f"{missed} weren't caught." if missed else 0


sys.exit(main(sys.argv[1:]))
