#!/usr/bin/env python3
"""Changes the device's clock during a turn, in Chromium, and compares the time left with the server's.

A page test's clocks can't be moved apart, so only this shows which of them the page goes by.
"""
import datetime
import re
import time

from built_server import Person, Server, in_turn_order, setup, start_game
from chromium import Chromium

HOUR = 3600

# `skew.wall` is added to the time of day, and `skew.steady` to the monotonic clock.
SKEWED_CLOCKS = """
window.skew = { wall: %d, steady: 0 }
const wall = Date.now, steady = performance.now.bind(performance)
Date.now = () => wall() + 1000 * skew.wall
performance.now = () => steady() + 1000 * (3600 + skew.steady)
""" % HOUR


def error_in(tab, deadline):
    """How many seconds more the page shows than there are."""
    shown = tab.evaluate("document.querySelector('.time-left').textContent")
    found = re.fullmatch(r"(\d+):(\d\d) left", shown)
    assert found, shown
    return 60 * int(found[1]) + int(found[2]) - (deadline - time.time())


def main():
    with Server():
        people = [Person("ann"), Person("bo")]
        cave = start_game(people, setup("long", pace="live"))
        mover = in_turn_order(people, cave)[0]
        due = mover.stage(cave)["playing"]["deadline"].replace("Z", "+00:00")
        deadline = datetime.datetime.fromisoformat(due).timestamp()
        with Chromium(mover) as tab:
            tab.send("Page.addScriptToEvaluateOnNewDocument", source=SKEWED_CLOCKS)
            tab.visit(f"/caves/{cave}")
            tab.wait_for(".time-left")

            # It starts an hour fast. Many devices stop their monotonic clock while they sleep.
            for change in "", "skew.wall = 0", f"skew.wall = {-HOUR}", "skew.steady -= 30":
                tab.evaluate(change)
                time.sleep(5)

                # It's rounded up to a second, and redrawn once a second.
                assert -1 < (error := error_in(tab, deadline)) < 3, f"{error} seconds out after {change!r}"


main()
