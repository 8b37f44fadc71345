#!/usr/bin/env python3
"""Two people play 500 games in a row through the built server, and can't then open another cave.

That's a game every three minutes for a whole day, so nobody who is really playing gets there. The
last of them begins a match, which neither that limit nor the one of 20 caves may hold up.
"""
import json
import urllib.error

from built_server import Person, Server, in_turn_order, setup, start_game

SETUP = setup("quick")
VARIETIES = ["brie", "gouda", "stilton", "comte"]


def play(people, cave, number=1):
    """Eleven pushes onto one rack make the shortest game."""
    players = in_turn_order(people, cave)
    for turn in range(11):
        seat = (number - 1 + turn) % 2
        load = {"cheese": {"seat": seat, "variety": VARIETIES[turn // 2]}} if turn < 8 else "crate"
        move = {"load": load, "rack": "warm"}
        players[seat].call("turns/push", id=cave, turns_seen=turn, move=move, game_seen=number)
    return cave


def refusal(person, export, **arguments):
    try:
        person.call(export, **arguments)
    except urllib.error.HTTPError as reply:
        return json.load(reply).get("message", f"status {reply.code}")
    return "accepted"


def main():
    with Server():
        ann, bo, cy = Person("ann"), Person("bo"), Person("cy")
        caves = [play([ann, bo], start_game([ann, bo], SETUP)) for _ in range(499)]
        match = start_game([ann, bo], setup("quick", "whole_match"))
        others = [ann.call("lobby/open", setup=SETUP) for _ in range(19)]
        play([ann, bo], match)

        code = cy.stage(cy.call("lobby/open", setup=SETUP))["waiting"]
        assert "20 caves" in refusal(ann, "lobby/open", setup=SETUP)
        assert "20 caves" in refusal(ann, "lobby/join", code=code)
        assert "Finish this match" in refusal(ann, "rematch/join", id=match)
        assert "500 games" in refusal(bo, "lobby/open", setup=SETUP)
        for person in ann, bo:
            person.call("breaks/ready", id=match, after_game=1)
        play([ann, bo], match, number=2)
        ann.call("lobby/join", code=code)

        ann.call("lobby/close", id=others[0])
        for said in refusal(ann, "lobby/open", setup=SETUP), refusal(ann, "rematch/join", id=caves[-1]):
            assert "500 games" in said, said

        # Someone else can still host her.
        play([cy, ann], start_game([cy, ann], SETUP))
        played = [outcome["played"] for outcome in ann.call("record/all")]
        assert len(played) == 503 and played.count("whole_match") == 1


main()
