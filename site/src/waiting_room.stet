// A cave before its game starts.
import browser { window }
import calls { Seen }
import icons { Icon }
import router
import widgets/dialog
import widgets/toasts
import ../../share/game { max_players, min_players }
import ../../share/player { Seat }
import ../../src/caves { CaveView }
import ../../src/dealing
import ../../src/lobby
import ./token { Token }

pub view WaitingRoom(cave: CaveView, invitation: Str) {
  live free_seats = max_players - cave.seats.size

  <div class="columns">
    <section class="card stack wide">
      <h2>"Players"</h2>
      <p class="muted">
        "The order of play will be drawn when the {cave.setup.format.noun} starts."
      </p>
      <ul class="list seats" tabindex="-1">
        for seat, occupant in cave.seats {
          <SeatRow seat={seat} occupant={occupant}>
            if cave.is_host and not occupant.is_host {
              <RemoveButton cave_id={cave.id} occupant={occupant}/>
            }
          </SeatRow>
        }
      </ul>
      <div class="row">
        <p class="muted">{@free_seats.with_noun("free seat", "free seats")}</p>
        if cave.is_host and @free_seats > 0 {
          <button class="end" on.click={await Server.lobby.add_computer(cave.id)}>
            <Icon name={icons.rat}/>"Add a computer player"
          </button>
        }
      </div>
    </section>
    if @free_seats > 0 {
      <InvitationCard invitation={invitation}/>
    } else {
      <section class="card stack">
        <h2>"This cave is full"</h2>
        <p class="muted">"Every seat is taken. Nobody else can join unless one is freed."</p>
      </section>
    }
  </div>
  <div class="row">
    if cave.is_host { <HostButtons cave={cave}/> } else { <GuestButtons cave={cave}/> }
  </div>
}

pub view SeatRow(seat: Int, occupant: Seat, children: view()) {
  <li>
    <Token seat={seat} occupant={occupant}/>
    <div class="seat-name">{occupant.name}</div>
    if occupant.is_host { <span class="badge">"Host"</span> }
    if occupant.player is :computer(_) { <span class="badge">"Computer"</span> }
    children()
  </li>
}

view RemoveButton(cave_id: Str, occupant: Seat) {
  <button
    class="ghost small"
    aria-label="Remove {occupant.name}"
    on.click={
      detail = "The invitation will change, so send the new one to anyone who hasn't joined yet."
      if occupant.player is :computer(_)
          or await dialog.confirm("Remove {occupant.name}?", detail: detail, accept: "Remove") {
        await Server.lobby.remove(cave_id, occupant.player)
      }
    }
  >
    "Remove"
  </button>
}

view InvitationCard(invitation: Str) {
  var origin = ""
  live link = "{@origin}/join/{invitation}"

  // The server draws this view too, and has no window to ask.
  task find_origin { @origin = window.origin }

  <section class="card stack">
    <h2>"Invite your friends"</h2>
    <p class="muted">"Anyone who has this link can take a free seat."</p>
    <input aria-label="Invitation link" readonly value={@link}/>
    <button
      on.click={
        if await Clipboard.write(@link) {
          toasts.show("The link has been copied.", kind: :success)
        } else {
          toasts.show("The link couldn't be copied. Select it and copy it yourself.", kind: :error)
        }
      }
    >
      <Icon name={icons.link}/>"Copy the link"
    </button>
    <p class="muted">"Or read out the code " <code>{invitation}</code></p>
  </section>
}

view HostButtons(cave: CaveView) {
  live is_alone = cave.seats.size < min_players

  // allow(unchecked-edit): the host is here to watch people arrive
  live players = Seen.of(cave.seats.map(it => it.player))

  <button
    class="primary"
    disabled={@is_alone}
    on.click={await Server.dealing.start(cave.id, @players)}
  >
    "Start the {cave.setup.format.noun}"
  </button>
  if @is_alone {
    <p class="muted">"Invite a friend or add a computer player first."</p>
  }
  <button
    class="ghost end"
    on.click={
      question = "Close {cave.setup.name}?"
      detail = "Everyone in it loses their seat."
      if await dialog.confirm(question, detail: detail, accept: "Close it", is_destructive: true) {
        await Server.lobby.close(cave.id)
        router.replace("/")
      }
    }
  >
    "Close the cave"
  </button>
}

view GuestButtons(cave: CaveView) {
  <p class="status warning">"Waiting for the host to start the {cave.setup.format.noun}"</p>
  <button
    class="ghost end"
    on.click={
      await Server.lobby.leave(cave.id)
      router.replace("/")
    }
  >
    "Leave the cave"
  </button>
}
