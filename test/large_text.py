#!/usr/bin/env python3
"""Enlarges the text on a phone of 390 pixels, in Chromium, and checks that every age shows whole.

src/ages_page.tests does the same for narrow screens, but a page test can't set the size of text.
"""
from built_server import Person, Server, in_turn_order, setup, start_game
from chromium import Chromium

# Returns what's wrong with the screen, once the pieces have slid into place.
FAULTS = """{
  document.getAnimations().forEach(animation => animation.finish())
  const all = selector => [...document.querySelectorAll(selector)]
  const overlap = (first, second) => {
    const a = first.getBoundingClientRect(), b = second.getBoundingClientRect()
    return first != second && a.left < b.right && b.left < a.right && a.top < b.bottom && b.top < a.bottom
  }
  const clashes = (below, above) => all(below).flatMap(it =>
    all(above).filter(cover => overlap(it, cover)).map(cover => `"${cover.textContent}" covers "${it.textContent}"`))
  const page = document.documentElement
  ;[
    ...clashes(".wheel b", ".rack :is(.wheel b, .token, .tag, .earned, .worth, .label, .basket, .heading, .push)"),
    ...clashes(".wheel .token", ".wheel .token"),
    ...page.scrollWidth > page.clientWidth ? ["the page scrolls sideways"] : [],
  ]
}"""


def check(tab, screen):
    tab.wait_for(".wheel b")
    for size in 16, 24, 32:
        tab.send("Page.setFontSizes", fontSizes={"standard": size})
        assert tab.evaluate("getComputedStyle(document.documentElement).fontSize") == f"{size}px"
        assert not (faults := tab.evaluate(FAULTS)), f"{screen}, with text of {size} pixels: {faults}"


def push(players, cave, turn, racks):
    """Pushes onto the first of the racks that can take this turn's piece. Returns False if none can."""
    mover = players[turn % len(players)]
    game = mover.stage(cave)["playing"]["game"]
    hand = [cheese for cheese in game["in_hand"] if cheese["seat"] == turn % len(players)]
    for rack in racks:
        if hand or any(piece["load"] != "crate" for piece in game[rack]):
            move = {"load": {"cheese": hand[0]} if hand else "crate", "rack": rack}
            mover.call("turns/push", id=cave, turns_seen=turn, move=move)
            return True
    return False


def check_game(tab, people):
    cave = start_game(people, setup("long"))
    players, room = in_turn_order(people, cave), len(people) + 1

    # These fill every rack, and sell a cheese at 12 from the warm one.
    crowding = ["warm"] * room + ["mild"] * room + ["cool"] * (2 * room - 4) + ["warm", "cool", "cool"]
    for turn, rack in enumerate(crowding):
        push(players, cave, turn, [rack])
    tab.visit(f"/caves/{cave}")
    tab.wait_for(".rack-warm .sold")
    check(tab, f"a game for {len(people)}")

    turn = len(crowding)
    while push(players, cave, turn, ["warm", "mild", "cool"]):
        turn += 1
    tab.wait_for("[role=tab]")
    tab.evaluate("document.querySelectorAll('[role=tab]')[1].click()")
    tab.wait_for("[type=range]")
    tab.evaluate("""{
      const slider = document.querySelector('[type=range]')
      slider.value = %d
      slider.dispatchEvent(new Event('input', { bubbles: true }))
    }""" % len(crowding))
    tab.wait_for(".rack-warm .sold")
    check(tab, f"the replay of a game for {len(people)}")


def main():
    with Server():
        people = [Person(f"wilhelmina{number}") for number in range(5)]
        with Chromium(people[0]) as tab:
            tab.send("Emulation.setDeviceMetricsOverride", width=390, height=800, deviceScaleFactor=1, mobile=False)
            tab.send("Emulation.setScrollbarsHidden", hidden=True)
            for count in 2, 3, 5:
                check_game(tab, people[:count])
            tab.visit("/rules")
            tab.wait_for(".example")
            check(tab, "How to play")


main()
