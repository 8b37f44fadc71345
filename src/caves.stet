// Opening a cave, and the list of one's own.
import calls
import server/backend { Tx, User }
import ../share/setup { Setup }
import ./access
import ./cave { Cave }
import ./state { State }

// This keeps one person from filling the server, and their list short enough to read.
const max_unfinished = 20

pub data Summary { key id: Text, setup: Setup }

export query mine(user: User, db: State) -> List<Summary> {
  access.unfinished_caves(db, user).map(((id, cave)) => Summary { id, setup: cave.setup })
}

export mutation open(user: User, edit db: State, edit tx: Tx, setup: Setup) -> Text {
  if access.unfinished_caves(db, user).size >= max_unfinished {
    fail calls.invalid("You're in {max_unfinished} caves already. Finish or leave one first.")
  }

  id = tx.new_id()
  db.caves.insert(id, Cave { setup, host_id: user.id })
  id
}
