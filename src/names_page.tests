// A person chooses their own name, and it's drawn on other people's screens.
import test_tabs { css }
import server/scenarios { TestClient, wait }
import ../share/setup { Setup }
import ./account { joined, joined_as, signed_in }
import ./breaks { all_ready, in_first_break }
import ./dealing { started, starting }
import ./finishing { finish_by_pushing }
import ./lobby { code_of, friday, gathered }
import ./main { play }
import ./turns { push_onto }

with scenarios, test_tabs

test "a rival's name can't make the rest of a sentence read backwards" {
  play(() => {
    (eve, bo) = (joined_as("Eve\u{202e}"), joined("bo"))
    id = started(eve, [copy bo])
    for player in [copy eve, copy bo, copy eve] { push_onto(player, id, :warm) }
    tab = bo.open_tab("/caves/{id}")
    expect tab.texts(css(".rack-warm .forecast")) == ["Next push sells Eve's Brie at age 3"]
  })
}

test "a phone still fits the game while it's waiting for someone with a long name" {
  play(() => {
    (eve, bo) = (joined_as("W".repeat(100)), joined("bo"))
    tab = bo.open_tab("/caves/{started(eve, [copy bo])}")
    tab.resize(390, 800)
    expect not tab.overflows_horizontally(css("html"))
  })
}

fn expect_fits(viewer: TestClient, addresses: [Text]) {
  for address in addresses {
    tab = viewer.open_tab(address)
    for width in [320, 1280] {
      tab.resize(width, 800)
      expect not tab.overflows_horizontally(css("html"))
    }

    tab.close()
  }
}

test "every screen fits, at each stage of a game, with the longest names there can be" {
  set_time_limit(3m)
  play(() => {
    (eve, bo) = (joined_as("W".repeat(100)), joined("bo"))
    id = gathered(eve, [], setup: Setup { ..friday, name: "W".repeat(40) })
    expect_fits(bo, ["/join/{code_of(eve, id)}"])
    _ = bo.send(Server.lobby.join(code_of(eve, id)))
    screens: [Text] = ["/", "/caves/{id}"]
    for viewer in [copy eve, copy bo] { expect_fits(viewer, screens) }

    eve.send(starting(eve, id))
    for turn in 0..4 {
      push_onto(if turn % 2 == 0 { eve } else { bo }, id, :warm)
    }

    for viewer in [copy eve, copy bo] { expect_fits(viewer, screens) }

    finish_by_pushing([copy eve, copy bo], id, rack: :cool)
    expect_fits(bo, screens + ["/record"])
    expect_fits(signed_in("admin"), ["/people"])
  })
}

test "a match's screens fit too, with the longest names there can be" {
  set_time_limit(3m)
  play(() => {
    players = [joined_as("W".repeat(100)), joined("bo")]
    (bo, id) = (players[1], in_first_break(players))
    expect_fits(bo, ["/", "/caves/{id}"])
    all_ready(players, id)
    expect_fits(bo, ["/caves/{id}", "/caves/{id}?game=1"])
    finish_by_pushing(players, id)
    expect_fits(bo, ["/", "/caves/{id}", "/record"])
  })
}

test "a name that reads from right to left doesn't split the time that follows it" {
  play(() => {
    (eve, bo, cy) = (joined_as("דנה"), joined("bo"), joined("cy"))
    for rival in [eve, cy] {
      finish_by_pushing([copy bo, copy rival], started(bo, [copy rival]))
    }

    wait(5m)
    [after_cy, after_eve] = bo.open_tab("/").bounding_boxes(css(".finished time")) else never
    expect (after_eve.width - after_cy.width).abs() < 1.0
  })
}

test "two names that read from right to left keep their places in the order of play" {
  play(() => {
    (dana, omar) = (joined_as("דנה"), joined_as("عمر", user: "omar"))
    tab = dana.open_tab("/caves/{started(dana, [omar])}")
    [first, second] = tab.bounding_boxes(css(".order bdi")) else never
    expect first.x < second.x
  })
}
