// Who may see and do what. Queries and mutations get their rows from these functions, and don't
// test the user themselves.
import server/backend { User }
import ./cave { Cave }
import ./state { State }

// The user's caves that are waiting or being played, with their ids, newest first.
pub fn unfinished_caves(db: State, user: User) -> List<(Text, Cave)> {
  db.caves.all_with_key(it => it.unfinished, user.id).reversed().to_list()
}
