// Playing again. The first player to ask hosts a new cave, and the others join it by asking too.
import calls
import server/backend { After, Tx, User }
import ../share/player { Mouse, Player }
import ./access
import ./cave { Cave, NextCave }
import ./invitation
import ./lobby
import ./state { State }

// Returns the new cave's id.
export mutation join(_user: User, id: Text) -> After<Rematch, Text> {
  After(Rematch { id, invitation: invitation.new_code() })
}

data Rematch { id: Text, invitation: Text }

Rematch is backend.Change {
  fn save(self, user: User, edit db: State, edit tx: Tx) -> Text {
    (cave, _) = access.seated(db, user, @id)
    if not cave.is_finished() {
      fail calls.invalid("Finish this {cave.setup.format.noun} first.")
    }

    if waiting(db, cave) is some((next, rematch)) {
      access.check_may_join_rematch(user, next, rematch)
      lobby.take_seat(edit db, user, next.id, rematch)
      return next.id
    }

    // The last game's draw doesn't carry over to the new waiting room.
    computers = Mouse.all.map(mouse => Player.computer(mouse)).filter(it => cave.players.has(it))
    id = lobby.open_cave(edit db, edit tx, user, cave.setup, @invitation, computers)
    db.caves.put(@id, Cave { ..cave, rematch: NextCave { id, invitation: @invitation } })
    id
  }
}

// A cave's link to its rematch, and the rematch itself, if that has neither started nor closed.
pub fn waiting(db: State, cave: Cave) -> (NextCave, Cave)? {
  next = try cave.rematch
  rematch = try db.caves.get(next.id)
  if rematch.play is none { (next, rematch) } else { none }
}

// Asking for a waiting rematch leads nowhere else, and gives no seat to anyone who was removed.
// As a claim of `save`, this would hide its edits from the proofs of `State.rules`.
pub fn asking_leads_only_to_the_waiting_rematch(
  edit db: State,
  user: User,
  edit tx: Tx,
  id: Text,
  invitation: Text,
) -> ProofOnly<Bool> fails nothing {
  claim result

  next = db.caves.get(id)?.rematch else return proof_only(true)
  was = db.caves.get(next.id) else return proof_only(true)
  if was.play is not none { return proof_only(true) }

  me = Player.person(user.id)
  led_to = Rematch { id, invitation }.save(user, edit db, edit tx) catch _ {
    return proof_only(true)
  }

  proof_only(
    led_to == next.id
      and db.caves.get(next.id)?.players.has(me) == true
      and (was.players.has(me) or was.removals?.person_ids.has(user.id) != true)
  )
}
