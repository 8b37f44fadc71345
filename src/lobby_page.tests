// The lobby, through the page.
import test_tabs { css, open_tab }
import server/scenarios { becomes_true, wait }
import ./account { join_by_form, joined }
import ./lobby { code_of, gathered, names_in, player_at }
import ./main { play }
import ./caves

with scenarios, test_tabs

test "a newcomer follows the host's link, signs up and takes a seat" {
  play(() => {
    ann = joined("ann")
    host = ann.open_tab("/caves/{gathered(ann, [])}")
    expect host.is_visible("4 free seats") and host.is_visible("4 cheeses each · 1 day for a turn")
    host.click("Copy the link")
    link = host.copied() else ""
    expect link.starts_with("http") and link == host.value("Invitation link")

    guest = open_tab("/join/{link.cut_last('/').1 else ""}", browser: "phone")
    join_by_form(guest, "bo")
    guest.click("Take a seat")
    expect guest.texts(css(".seat-name")) == ["ann", "bo"]
    expect guest.is_visible("The order of play will be drawn when the game starts.")
    expect not guest.is_visible("Add a computer player") and not guest.is_visible("Remove bo")
    expect becomes_true(5s, () => host.is_visible("3 free seats"))

    guest.click("Leave the cave")
    expect guest.is_visible("You aren't in a cave right now")
  })
}

test "the host fills the cave, removes a friend and closes it" {
  play(() => {
    (ann, bo) = (joined("ann"), joined("bo"))
    id = gathered(ann, [copy bo])
    (host, guest) = (ann.open_tab("/caves/{id}"), bo.open_tab("/caves/{id}"))
    for _ in 0..3 { host.click("Add a computer player") }
    expect not host.is_visible("Add a computer player")
    expect host.is_visible("This cave is full") and not host.is_visible("Invite your friends")
    latecomer = joined("cy").open_tab("/join/{code_of(ann, id)}")
    expect latecomer.is_visible("Every seat in this cave is taken.")

    host.click("Remove Nibbles")
    expect host.is_visible("Invite your friends") and not host.is_visible("This cave is full")
    host.click("Remove bo")
    host.click(css("dialog button", text: "Remove"))
    expect names_in(ann, id) == ["ann", "Pip", "Crumb"]
    expect becomes_true(
      5s,
      () => guest.is_visible("That cave has closed, or you don't have a seat in it."),
    )

    host.click("Close the cave")
    host.click("Close it")
    expect host.is_visible("You aren't in a cave right now")
  })
}

test "the game doesn't start if a stranger takes a seat while the host's press is on its way" {
  play(() => {
    (ann, bo, eve) = (joined("ann"), joined("bo"), joined("eve"))
    id = gathered(ann, [bo])
    (host, code) = (ann.open_tab("/caves/{id}"), code_of(ann, id))
    host.set_network(:late_request(2s))
    host.click("Start the game")
    _ = eve.send(Server.lobby.join(code))
    wait(10s)
    expect ann.send(Server.caves.one(id)).stage is :waiting(_)
    expect host.has_text(css("body"), "The players have changed")

    host.set_network(:ok)
    host.click("Start the game")
    expect host.texts(css(".scores .seat-name")) == ["ann (you)", "bo", "eve"]
  })
}

// What can happen to the seats behind the host's back. The last two are from their other device.
type SeatChange = bo_joins | bo_leaves | cy_joins | cy_leaves | add_computer | remove_last
type SeatChanges = List<SeatChange> where it.size <= 4

test "a game starts exactly when its players are still those that the host was shown" (
  changes: SeatChanges,
) {
  set_time_limit(2m)
  play(() => {
    (ann, bo, cy) = (joined("ann"), joined("bo"), joined("cy"))
    id = gathered(ann, [copy bo])
    ann.send(Server.lobby.add_computer(id))
    host = ann.open_tab("/caves/{id}")
    shown = host.texts(css(".seat-name"))
    host.set_network(:late_request(3s))
    host.click("Start the game")
    for change in changes {
      (code, last) = (code_of(ann, id), player_at(ann, id, names_in(ann, id).size - 1))
      _ = match change {
        :bo_joins => bo.post_call(Server.lobby.join(code))
        :bo_leaves => bo.post_call(Server.lobby.leave(id))
        :cy_joins => cy.post_call(Server.lobby.join(code))
        :cy_leaves => cy.post_call(Server.lobby.leave(id))
        :add_computer => ann.post_call(Server.lobby.add_computer(id))
        :remove_last => ann.post_call(Server.lobby.remove(id, last))
      }
    }

    wait(10s)
    expect (ann.send(Server.caves.one(id)).stage is :playing(_)) == (names_in(ann, id) == shown)
  })
}
