// Opening a cave, and filling its seats.
import calls
import server/backend { After, Tx, User }
import ../share/player { Mouse, Player, Seat }
import ../share/setup { Setup }
import ./access
import ./cave { Cave, already_started }
import ./cave_rules { max_games_a_day }
import ./invitation
import ./seats
import ./state { State }

// This keeps a person's list short enough to read. With `max_games_a_day`, it limits how fast they
// can fill the server.
const max_unfinished = 20

fn check_may_take_seat(db: State, user: User) {
  if access.unfinished_caves(db, user).size >= max_unfinished {
    fail calls.invalid("You're in {max_unfinished} caves already. Finish or leave one first.")
  }
}

// A transaction can't draw a random code, so that's done first, and `save` is the transaction.
export mutation open(_user: User, setup: Setup) -> After<Opening, Text> {
  After(Opening { setup, invitation: invitation.new_code() })
}

data Opening { setup: Setup, invitation: Text }

Opening is backend.Change {
  fn save(self, user: User, edit db: State, edit tx: Tx) -> Text {
    open_cave(edit db, edit tx, user, @setup, @invitation, [])
  }
}

// Returns the new cave's id.
pub fn open_cave(
  edit db: State,
  edit tx: Tx,
  host: User,
  setup: Setup,
  code: Str,
  computers: [Player],
) -> Text {
  check_may_take_seat(db, host)
  if cave_rules.has_played_enough(db, host.id, tx.now) {
    fail calls.invalid("You've played {max_games_a_day} games in a day. Open another tomorrow.")
  }

  id = tx.new_id()
  players = [Player.person(host.id)] + computers
  prove not cave_rules.has_played_enough(db, host.id, tx.now)
  db.caves.insert(id, Cave { setup, host_id: host.id, invitation: code, players })
  id
}

// `my_cave` is the cave's id, if the user has a seat there. `refusal` is why they can't take one.
pub data Invitation { setup: Setup, seats: List<Seat>, my_cave: Text?, refusal: Text? }

export query preview(user: User, db: State, code: Text) -> Invitation {
  (id, cave) = access.by_invitation(db, code)
  Invitation {
    setup: cave.setup,
    seats: seats.of(db, Cave { ..cave, play: none }),  // Who is away is for its players to know.
    my_cave: if cave.seat_of(user.id) is none { none } else { id },
    refusal: seating_refusal(cave),
  }
}

fn seating_refusal(cave: Cave) -> Text? {
  if cave.play is not none { return already_started }
  if cave.is_full() { "Every seat in this cave is taken." } else { none }
}

export mutation join(user: User, edit db: State, code: Text) -> Text {
  claim if succeeds {
    db.caves.row(result) is some(cave)
      and cave.invitation == code.lower_ascii()
      and cave.players.has(:person(user.id))
  }

  (id, cave) = access.by_invitation(db, code)
  take_seat(edit db, user, id, cave)
  id
}

pub fn take_seat(edit db: State, user: User, id: Str, cave: Cave) {
  if cave.seat_of(user.id) is none {
    check_may_take_seat(db, user)
    add_player(edit db, id, cave, :person(user.id))
  }
}

export mutation add_computer(user: User, edit db: State, id: Text) {
  cave = access.hosted(db, user, id)
  mouse = Mouse.all.first_where(it => not cave.players.has(:computer(it)))
    else fail calls.invalid("Every seat in this cave is taken.")
  add_player(edit db, id, cave, :computer(mouse))
}

fn add_player(edit db: State, id: Str, take cave: Cave, player: Player) {
  if seating_refusal(cave) is some(reason) { fail calls.invalid(reason) }
  cave.players.push(player)
  db.caves.put(id, cave)
}

export mutation leave(user: User, edit db: State, id: Text) {
  (cave, _) = access.seated(db, user, id)
  db.caves.put(id, without(cave, :person(user.id)))
}

export mutation remove(_user: User, id: Text, player: Player) -> After<Unseating, ()> {
  After(Unseating { id, player, new_invitation: invitation.new_code() })
}

data Unseating { id: Text, player: Player, new_invitation: Text }

Unseating is backend.Change {
  fn save(self, user: User, edit db: State, edit _tx: Tx) {
    was = access.hosted(db, user, @id)
    var cave = without(was, @player)
    if @player is :person(id) {
      // Someone who has only just left is listed too, but a made-up id isn't kept.
      is_real = was.players.has(@player) or db.names.has(id)
      cave.bar(if is_real { id } else { none }, @new_invitation)
    }

    db.caves.put(@id, cave)
  }
}

fn without(take cave: Cave, player: Player) -> Cave {
  cave.check_waiting()
  if player == :person(cave.host_id) {
    fail calls.invalid("The host can't leave, but can close the cave.")
  }

  cave.players.retain(other => other != player)
  cave
}

export mutation close(user: User, edit db: State, id: Text) {
  access.hosted(db, user, id).check_waiting()
  db.caves.remove(id)
}
