// The proofs that a best age stays secret until its cheese is sold. Nothing calls them. Each does
// something twice, with one best age changed in between, and compares what comes of it.
import server/backend { User }
import server/private_rows { Private }
import ../share/cheese { BestAge }
import ../share/game { Game, Move }
import ./access
import ./cave { Cave }
import ./caves
import ./lobby
import ./record
import ./state { CheeseKey, State }
import ./turns

type Outcome<T, E> = replied(T) | refused(E)

// A refusal could give a secret away too, so it's compared like a reply.
fn outcome<T, E>(ask: fn() -> T fails E) -> Outcome<T, E> {
  :replied(ask() catch failure { return :refused(failure) })
}

// Another best age for one cheese.
pub data Swap { key: CheeseKey, best_age: BestAge }

// Whether a swap of anyone else's best age makes no difference to what `ask` tells the user.
fn hides<T: Owned, E: Owned>(
  edit db: State,
  user: User,
  swap: Swap,
  ask: fn(State) -> T fails E,
) -> ProofOnly<Bool> {
  secret = db.best_ages.get(swap.key) else return proof_only(true)
  if secret.owner == user.id { return proof_only(true) }

  before = outcome(() => ask(db))
  db.best_ages.put(swap.key, Private(secret.owner, swap.best_age))
  after = outcome(() => ask(db))
  proof_only(identical(before, after))
}

// ## Queries
// A new query about caves needs a function here.

pub fn hidden_in_one_cave(edit db: State, user: User, swap: Swap, id: Text) -> ProofOnly<Bool>
    fails nothing {
  claim result

  hides(edit db, user, swap, it => caves.one(user, it, id))
}

pub fn hidden_in_my_caves(edit db: State, user: User, swap: Swap) -> ProofOnly<Bool> fails nothing {
  claim result

  hides(edit db, user, swap, it => caves.mine(user, it))
}

pub fn hidden_in_preview(edit db: State, user: User, swap: Swap, code: Text) -> ProofOnly<Bool>
    fails nothing {
  claim result

  hides(edit db, user, swap, it => lobby.preview(user, it, code))
}

pub fn hidden_in_record(edit db: State, user: User, swap: Swap) -> ProofOnly<Bool> fails nothing {
  claim result

  hides(edit db, user, swap, it => record.all(user, it))
}

pub fn hidden_in_recent_games(edit db: State, user: User, swap: Swap) -> ProofOnly<Bool>
    fails nothing {
  claim result

  hides(edit db, user, swap, it => record.recent(user, it))
}

// ## Turns

// A turn changes its cave in the same way whatever the best age of any cheese but the one it sells.
pub fn a_turn_reveals_only_its_sale(
  db: State,
  now: Moment,
  id: Text,
  cave: Cave,
  move: Move,
  is_automatic: Bool,
  swap: Swap,
) -> ProofOnly<Bool> fails nothing {
  claim result

  (some(play), some(secret)) = (cave.play, db.best_ages.get(swap.key)) else return proof_only(true)
  leaving = play.game.at_the_edge(move.rack)?.load
  if leaving is some(:cheese(sold)) and state.key_of(id, sold) == swap.key {
    return proof_only(true)
  }

  var one = copy db, other = copy db

  // allow(lost-edit): these copies are only compared
  other.best_ages.put(swap.key, Private(secret.owner, swap.best_age))

  // allow(lost-edit): these copies are only compared
  turns.play_turn(edit one, now, id, cave, move, is_automatic)
  turns.play_turn(edit other, now, id, cave, move, is_automatic)
  proof_only(identical(one.caves.get(id), other.caves.get(id)))
}

// The computer picks a move from the game and these secrets alone, and they are the same whatever
// the best ages of the other seats' cheeses.
pub fn the_computer_does_not_peek(
  edit db: State,
  id: Text,
  game: Game,
  swap: Swap,
) -> ProofOnly<Bool> fails nothing {
  claim result

  secret = db.best_ages.get(swap.key) else return proof_only(true)
  if swap.key.0 == id and swap.key.1 == game.seat_to_move() { return proof_only(true) }

  before = access.secrets_of_mover(db, id, game)
  db.best_ages.put(swap.key, Private(secret.owner, swap.best_age))
  proof_only(identical(before, access.secrets_of_mover(db, id, game)))
}
