// The proofs that a best age stays secret until its cheese is sold. Nothing calls them. Each does
// something twice, with one best age changed in between, and compares what comes of it.
import server/backend { User }
import server/private_rows { Private }
import ../share/cheese { BestAge }
import ../share/game { Game, Move }
import ./cave { Cave }
import ./caves
import ./lobby
import ./access
import ./state { CheeseKey, State }
import ./turns

type Outcome<T, E> = replied(T) | refused(E)

// A refusal could give a secret away too, so it's compared like a reply.
fn outcome<T, E>(ask: fn() -> T fails E) -> Outcome<T, E> {
  :replied(ask() catch failure { return :refused(failure) })
}

// Changing the best age of anyone else's cheese makes no difference to what a user is told,
// whichever cave or invitation they ask about.
pub fn queries_keep_secrets(
  edit db: State,
  user: User,
  asked: Text,
  key: CheeseKey,
  other_age: BestAge,
) -> ProofOnly<Bool> fails nothing {
  claim result

  secret = db.best_ages.get(key) else return proof_only(true)
  if secret.owner == user.id { return proof_only(true) }

  before = (
    outcome(() => caves.one(user, db, asked)),
    outcome(() => lobby.preview(user, db, asked)),
    outcome(() => caves.mine(user, db)),
  )
  db.best_ages.put(key, Private(secret.owner, other_age))
  after = (
    outcome(() => caves.one(user, db, asked)),
    outcome(() => lobby.preview(user, db, asked)),
    outcome(() => caves.mine(user, db)),
  )

  proof_only(identical(before, after))
}

// A turn changes its cave in the same way whatever the best age of any cheese but the one it sells.
pub fn a_turn_reveals_only_its_sale(
  db: State,
  now: Moment,
  id: Text,
  cave: Cave,
  move: Move,
  is_automatic: Bool,
  key: CheeseKey,
  other_age: BestAge,
) -> ProofOnly<Bool> fails nothing {
  claim result

  (some(play), some(secret)) = (cave.play, db.best_ages.get(key)) else return proof_only(true)
  leaving = play.game.at_the_edge(move.rack)?.load
  if leaving is some(:cheese(sold)) and state.key_of(id, sold) == key { return proof_only(true) }

  var one = copy db, other = copy db

  // allow(lost-edit): these copies are only compared
  other.best_ages.put(key, Private(secret.owner, other_age))

  // allow(lost-edit): these copies are only compared
  turns.play_turn(edit one, now, id, cave, move, is_automatic)
  turns.play_turn(edit other, now, id, cave, move, is_automatic)
  proof_only(identical(one.caves.get(id), other.caves.get(id)))
}

// The computer picks a move from the game and these secrets alone, and they are the same whatever
// the best ages of the other seats' cheeses.
pub fn the_computer_does_not_peek(
  edit db: State,
  id: Text,
  game: Game,
  key: CheeseKey,
  other_age: BestAge,
) -> ProofOnly<Bool> fails nothing {
  claim result

  secret = db.best_ages.get(key) else return proof_only(true)
  if key.0 == id and key.1 == game.seat_to_move() { return proof_only(true) }

  before = access.secrets_of_mover(db, id, game)
  db.best_ages.put(key, Private(secret.owner, other_age))
  proof_only(identical(before, access.secrets_of_mover(db, id, game)))
}
