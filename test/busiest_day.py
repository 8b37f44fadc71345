#!/usr/bin/env python3
"""Two people play 500 games in a row through the built server, and can't then open another cave.

That's a game every three minutes for a whole day, so nobody who is really playing gets there.
"""
import json
import urllib.error

from largest_game import Person, in_turn_order, start_server, wait_for_server

SETUP = {"name": "Again", "length": "quick", "pace": "daily"}
VARIETIES = ["brie", "gouda", "stilton", "comte"]


def play(host, guest):
    """Eleven pushes onto one rack make the shortest game."""
    cave = host.call("lobby/open", setup=SETUP)
    guest.call("lobby/join", code=host.stage(cave)["waiting"])
    seats = host.call("caves/one", id=cave)["seats"]
    host.call("dealing/start", id=cave, players=[seat["player"] for seat in seats])
    players = in_turn_order([host, guest], cave)
    for turn in range(11):
        seat = turn % 2
        load = {"cheese": {"seat": seat, "variety": VARIETIES[turn // 2]}} if turn < 8 else "crate"
        move = {"load": load, "rack": "warm"}
        players[seat].call("turns/push", id=cave, turns_seen=turn, move=move)
    return cave


def refusal(person, export, **arguments):
    try:
        person.call(export, **arguments)
    except urllib.error.HTTPError as reply:
        return json.load(reply).get("message", f"status {reply.code}")
    return "accepted"


def main():
    server = start_server()
    try:
        wait_for_server()
        ann, bo, cy = Person("ann"), Person("bo"), Person("cy")
        caves = [play(ann, bo) for _ in range(500)]
        for said in refusal(ann, "lobby/open", setup=SETUP), refusal(ann, "rematch/join", id=caves[-1]):
            assert "500 games" in said, said

        # Someone else can still host her.
        play(cy, ann)
        assert len(ann.call("record/all")) == 501
    finally:
        server.kill()
        server.wait()


main()
