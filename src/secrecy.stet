// The proof that no query gives away a best age. Nothing calls it.
import server/backend { User }
import server/private_rows { Private }
import ../share/cheese { BestAge }
import ./caves
import ./lobby
import ./state { CheeseKey, State }

type Outcome<T, E> = replied(T) | refused(E)

// A refusal could give a secret away too, so it's compared like a reply.
fn outcome<T, E>(ask: fn() -> T fails E) -> Outcome<T, E> {
  :replied(ask() catch failure { return :refused(failure) })
}

// Changing the best age of anyone else's cheese makes no difference to what a user is told,
// whichever cave or invitation they ask about.
pub fn queries_keep_secrets(
  edit db: State,
  user: User,
  asked: Text,
  key: CheeseKey,
  other_age: BestAge,
) -> ProofOnly<Bool> fails nothing {
  claim result

  secret = db.best_ages.get(key) else return proof_only(true)
  if secret.owner == user.id { return proof_only(true) }

  before = (
    outcome(() => caves.one(user, db, asked)),
    outcome(() => lobby.preview(user, db, asked)),
    outcome(() => caves.mine(user, db)),
  )
  db.best_ages.put(key, Private(secret.owner, other_age))
  after = (
    outcome(() => caves.one(user, db, asked)),
    outcome(() => lobby.preview(user, db, asked)),
    outcome(() => caves.mine(user, db)),
  )

  proof_only(identical(before, after))
}
