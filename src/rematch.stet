// Playing again. The first player to ask hosts a new cave, and the others join it by asking too.
import calls
import server/backend { After, Tx, User }
import ../share/player { Mouse, Player }
import ./access
import ./cave { Cave, NextCave }
import ./invitation
import ./lobby
import ./state { State }

// Returns the new cave's id.
export mutation join(_user: User, id: Text) -> After<Rematch, Text> {
  After(Rematch { id, invitation: invitation.new_code() })
}

data Rematch { id: Text, invitation: Text }

Rematch is backend.Change {
  fn save(self, user: User, edit db: State, edit tx: Tx) -> Text {
    (cave, _) = access.seated(db, user, @id)
    if not cave.is_finished() {
      fail calls.invalid("Finish this {cave.setup.format.noun} first.")
    }

    if waiting_invitation(db, cave) is some(code) { return lobby.take_seat(edit db, user, code) }

    // The last game's draw doesn't carry over to the new waiting room.
    computers = Mouse.all.map(mouse => Player.computer(mouse)).filter(it => cave.players.has(it))
    id = lobby.open_cave(edit db, edit tx, user, cave.setup, @invitation, computers)
    db.caves.put(@id, Cave { ..cave, rematch: NextCave { id, invitation: @invitation } })
    id
  }
}

// The invitation to a cave's rematch, if that game hasn't started. It stops working, as any
// invitation does, if the host removes someone.
pub fn waiting_invitation(db: State, cave: Cave) -> Text? {
  NextCave { id, invitation: code } = try cave.rematch
  next = try db.caves.get(id)
  if next.play is none and next.invitation == code { code } else { none }
}
