#!/usr/bin/env python3
"""Adds each known way to a rival's best age to a copy of the project, which has to fail `stet check`.

Nothing else would notice if what stops one of them were weakened or removed.
"""
import pathlib
import shutil
import subprocess
import tempfile

PROJECT = pathlib.Path(__file__).resolve().parent.parent

# Each is a file, the error that it should get, and the code to add to it.
LEAKS = [
    ("src/caves.stet", "private-field", """
export query twins(user: User, db: State, id: Text, seat: Int) -> Bool {
  _ = access.seated(db, user, id)
  db.best_ages.get((id, seat, "brie")) == db.best_ages.get((id, seat, "cheddar"))
}
"""),
    ("src/caves.stet", "proof-only-function", """
export query twins(_user: User, db: State, id: Text, seat: Int) -> Bool {
  db.best_age_row((id, seat, "brie")) == db.best_age_row((id, seat, "cheddar"))
}
"""),
]


def check_with(file, code):
    with tempfile.TemporaryDirectory() as scratch:
        shutil.copy(PROJECT / "package.stet", scratch)
        for folder in "saved", "share", "site", "src":
            shutil.copytree(PROJECT / folder, f"{scratch}/{folder}")
        with open(f"{scratch}/{file}", "a") as source:
            source.write(code)
        return subprocess.run(["stet", "check"], cwd=scratch, capture_output=True, text=True)


def main():
    unedited = check_with("src/main.stet", "")
    assert unedited.returncode == 0, unedited.stderr
    for file, error, code in LEAKS:
        edited = check_with(file, code)
        assert edited.returncode != 0 and f"error: {error}:" in edited.stderr, code + edited.stderr


main()
