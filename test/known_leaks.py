#!/usr/bin/env python3
"""Adds each known way to a rival's best age to a copy of the project, which has to fail `stet check`.

Nothing else would notice if what stops one of them were weakened or removed.
"""
import pathlib
import shutil
import subprocess
import tempfile

PROJECT = pathlib.Path(__file__).resolve().parent.parent


def trial(push):
    return """
export mutation try_out(user: User, edit db: State, edit tx: Tx, id: Text, seen: Int, move: Move) -> Int? {
  var other = copy db
  %s
  other.caves.get(id)?.play?.game.turns.last()?.sale?.best_age
}
""" % push


# Each is a file, the error that it should get, and the code to add to it.
LEAKS = [
    ("src/caves.stet", "private-field", """
export query twins(user: User, db: State, id: Text, seat: Int) -> Bool {
  _ = access.seated(db, user, id)
  db.best_ages.get((id, 1, seat, "brie")) == db.best_ages.get((id, 1, seat, "cheddar"))
}
"""),
    ("src/caves.stet", "proof-only-function", """
export query twins(_user: User, db: State, id: Text, seat: Int) -> Bool {
  db.best_age_row((id, 1, seat, "brie")) == db.best_age_row((id, 1, seat, "cheddar"))
}
"""),
    ("src/turns.stet", "over-limits", trial("push(user, edit other, edit tx, id, seen, move)")),
    ("src/turns.stet", "other-route", trial("push_if_legal(user, edit other, edit tx, id, seen, move, 1)")),
    ("src/turns.stet", "other-route",
        trial("play_turn(edit other, tx.now, id, access.seated(db, user, id).0, move, false)")),
    # This one needs no copy, since a refusal undoes the push.
    ("src/turns.stet", "over-limits", """
export mutation regret(user: User, edit db: State, edit tx: Tx, id: Text, seen: Int, move: Move) {
  push(user, edit db, edit tx, id, seen, move)
  fail calls.invalid("{db.caves.get(id)?.play?.game.turns.last()?.sale?.best_age else 0}")
}
"""),
]


def check_with(file, code):
    with tempfile.TemporaryDirectory() as scratch:
        shutil.copy(PROJECT / "package.stet", scratch)
        for folder in "saved", "share", "site", "src":
            shutil.copytree(PROJECT / folder, f"{scratch}/{folder}")
        with open(f"{scratch}/{file}", "a") as source:
            source.write(code)
        return subprocess.run(["stet", "check"], cwd=scratch, capture_output=True, text=True)


def main():
    unedited = check_with("src/main.stet", "")
    assert unedited.returncode == 0, unedited.stderr
    for file, error, code in LEAKS:
        edited = check_with(file, code)
        assert edited.returncode != 0 and f"error: {error}:" in edited.stderr, code + edited.stderr


main()
