#!/usr/bin/env python3
"""Plants each mistake of mistakes.txt in a copy of the project, and says what caught it.

Run it from the project's top. With words as arguments, it plants only the mistakes whose headings
have one of them. It fails if a mistake gets past both the tests and the proofs.
"""
import shutil
import subprocess
import sys
import tempfile
from pathlib import Path

# The quickest come first, and the first to fail ends the search.
CHECKS = [
    ("the rules' tests", ["test", "site/src/rules"]),
    ("the page's tests", ["test", "site/src/views", "site/src/words", "site/src/session.tests"]),
    ("a proof", ["prove"]),
    ("the thorough tests", ["test", "--thorough"]),
]


def read_mistakes():
    text = Path(__file__).with_name("mistakes.txt").read_text()
    for entry in text.split("\n\n"):
        lines = [line for line in entry.splitlines() if not line.startswith("#")]
        if lines:
            right, wrong = ("\n".join(it[2:] for it in lines[1:] if it[0] == sign) for sign in "-+")
            yield lines[0], Path("site/src", lines[0].split(":")[0]), right, wrong


def passes(folder, arguments):
    return subprocess.run(["stet", *arguments], cwd=folder, capture_output=True).returncode == 0


def first_to_fail(folder):
    return next((name for name, arguments in CHECKS if not passes(folder, arguments)), None)


def plant(folder, file, right, wrong):
    source = (folder / file).read_text()
    if source.count(right) != 1:
        return "STALE, as its lines aren't in the file just once"

    (folder / file).write_text(source.replace(right, wrong))
    try:
        # A `never uses` claim is the compiler's to check, and stops the build too.
        check = subprocess.run(["stet", "check"], cwd=folder, capture_output=True, text=True)
        if check.returncode != 0:
            is_claim = "never uses" in check.stdout + check.stderr
            return "caught by the compiler" if is_claim else "STALE, as it doesn't compile"
        catcher = first_to_fail(folder)
        return f"caught by {catcher}" if catcher else "MISSED"
    finally:
        (folder / file).write_text(source)


def main(words):
    with tempfile.TemporaryDirectory() as scratch:
        folder = Path(scratch, "project")
        shutil.copytree(".", folder, ignore=shutil.ignore_patterns(".git", "tmp", "dist"))
        if broken := first_to_fail(folder):
            sys.exit(f"With nothing planted, {broken} failed.")

        verdicts = []
        for heading, file, right, wrong in read_mistakes():
            if not words or any(word in heading for word in words):
                verdicts.append(plant(folder, file, right, wrong))
                print(f"{heading}: {verdicts[-1]}", flush=True)

    caught = sum(verdict.startswith("caught") for verdict in verdicts)
    print(f"{caught} of {len(verdicts)} were caught.")
    sys.exit(0 if 0 < caught == len(verdicts) else 1)


main(sys.argv[1:])
