#!/usr/bin/env python3
"""Plays the largest game and match through the built server.

Five people sign up and play eight cheeses each, and the server is killed partway through. This
script keeps racks of its own, and checks every sale against them.
"""
import random

from built_server import Person, Server, in_turn_order, setup, start_game

SPEEDS = {"cool": 1, "mild": 2, "warm": 3}
PLAYERS, ROOM = 5, 6


def play(people, cave, restart, number=1):
    """Makes random pushes until the game is over, and returns the scores that they should earn."""
    hands = [person.stage(cave)["playing"]["secrets"] for person in people]
    racks = {rack: [] for rack in SPEEDS}
    scores, turn, chance = [0] * PLAYERS, 0, random.Random(number)

    def racks_with_cheese():
        return [rack for rack, shelf in racks.items() if any(shelf)]

    while any(hands) or racks_with_cheese():
        if turn == 25:
            restart()
        seat = (number - 1 + turn) % PLAYERS
        piece = {**hands[seat].pop(), "age": 0} if hands[seat] else None  # None is a crate.
        rack = chance.choice(list(racks) if piece else racks_with_cheese())
        load = {"cheese": piece["cheese"]} if piece else "crate"
        move = {"load": load, "rack": rack}
        people[seat].call("turns/push", id=cave, turns_seen=turn, move=move, game_seen=number)

        racks[rack].insert(0, piece)
        sold = racks[rack].pop() if len(racks[rack]) > ROOM else None
        told = people[seat].stage(cave)["playing"]["game"]["turns"][-1].get("sale")
        assert told == sold, f"turn {turn} sold {told}, and not {sold}"
        if sold:
            scores[sold["cheese"]["seat"]] += max(0, 10 - abs(sold["age"] - sold["best_age"]))

        turn += 1
        if turn % PLAYERS == 0:
            for name, shelf in racks.items():
                for cheese in filter(None, shelf):
                    cheese["age"] += SPEEDS[name]
    return scores


def play_match(people, restart):
    cave = start_game(people, setup("long", "whole_match"))
    people = in_turn_order(people, cave)
    games = []
    for number in range(1, PLAYERS + 1):
        games.append(play(people, cave, restart, number))
        for person in people if number < PLAYERS else []:
            person.call("breaks/ready", id=cave, after_game=number)

    ranks = [
        (sum(scores[seat] for scores in games), sum(scores[seat] == max(scores) for scores in games))
        for seat in range(PLAYERS)
    ]
    for seat, person in enumerate(people):
        whole, *parts = [outcome for outcome in person.call("record/all") if outcome["id"] == cave]
        assert [part["score"] for part in reversed(parts)] == [scores[seat] for scores in games], parts
        assert whole["score"] == ranks[seat][0], whole
        assert whole["place"] == 1 + sum(other > ranks[seat] for other in ranks), whole


def main():
    with Server() as server:
        people = [Person(f"player{number}") for number in range(PLAYERS)]
        cave = start_game(people, setup("long"))
        people = in_turn_order(people, cave)
        scores = play(people, cave, server.restart)
        for person, score in zip(people, scores):
            [outcome] = person.call("record/all")
            assert (outcome["score"], outcome["sales"]) == (score, 8), outcome
            assert outcome["place"] == 1 + sum(other > score for other in scores), outcome
        play_match(people, server.restart)


main()
