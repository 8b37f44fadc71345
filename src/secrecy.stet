// The proofs that a best age stays secret until its cheese is sold. Nothing calls them. Each does
// something twice, with one best age changed in between, and compares what comes of it.
import server/backend { Tx, User }
import server/private_rows { Private }
import ../share/cheese { BestAge }
import ../share/game { Move }
import ./access
import ./cave { Cave, NextCave, Play }
import ./caves
import ./lobby
import ./record
import ./stand_in
import ./state { CheeseKey, State }
import ./turns

type Outcome<T, E> = replied(T) | refused(E)

// A refusal could give a secret away too, so it's compared like a reply.
fn outcome<T, E>(ask: fn() -> T fails E) -> Outcome<T, E> {
  :replied(ask() catch failure { return :refused(failure) })
}

// Another best age for one cheese.
pub data Swap { key: CheeseKey, best_age: BestAge }

// Whether a swap makes no difference to what `ask` tells the user, unless it's of their own cheese
// in its cave's latest game.
fn hides<T: Owned, E: Owned>(
  edit db: State,
  user: User,
  swap: Swap,
  ask: fn(State) -> T fails E,
) -> ProofOnly<Bool> {
  owner = db.owner_of(swap.key) else return proof_only(true)
  is_in_latest_game = db.caves.get(swap.key.0)?.play?.game.number == swap.key.1
  if owner == user.id and is_in_latest_game { return proof_only(true) }

  before = outcome(() => ask(db))
  db.swap_best_age(swap.key, Private(owner, swap.best_age))
  after = outcome(() => ask(db))
  proof_only(identical(before, after))
}

// ## Queries
// A new query about caves needs a function here.

pub fn hidden_in_one_cave(edit db: State, user: User, swap: Swap, id: Text) -> ProofOnly<Bool>
    fails nothing {
  claim result

  hides(edit db, user, swap, it => caves.one(user, it, id))
}

pub fn hidden_in_my_caves(edit db: State, user: User, swap: Swap) -> ProofOnly<Bool> fails nothing {
  claim result

  hides(edit db, user, swap, it => caves.mine(user, it))
}

pub fn hidden_in_preview(edit db: State, user: User, swap: Swap, code: Text) -> ProofOnly<Bool>
    fails nothing {
  claim result

  hides(edit db, user, swap, it => lobby.preview(user, it, code))
}

pub fn hidden_in_record(edit db: State, user: User, swap: Swap) -> ProofOnly<Bool> fails nothing {
  claim result

  hides(edit db, user, swap, it => record.all(user, it))
}

pub fn hidden_in_recent_games(edit db: State, user: User, swap: Swap) -> ProofOnly<Bool>
    fails nothing {
  claim result

  hides(edit db, user, swap, it => record.recent(user, it))
}

// ## Strangers

// Asking for someone else's cave gets the same answer as asking for one that doesn't exist.
pub fn a_cave_is_hidden_from_strangers(edit db: State, user: User, id: Text) -> ProofOnly<Bool>
    fails nothing {
  claim result

  cave = db.caves.get(id) else return proof_only(true)
  if cave.players.has(:person(user.id)) { return proof_only(true) }

  before = outcome(() => caves.one(user, db, id))
  db.caves.remove(id)
  after = outcome(() => caves.one(user, db, id))
  proof_only(identical(before, after))
}

// An invitation shows that a game has started, and nothing about how it's going.
pub fn a_game_is_hidden_from_the_invited(
  edit db: State,
  user: User,
  code: Text,
  other_play: Play,
  other_rematch: NextCave?,
) -> ProofOnly<Bool> fails nothing {
  claim result

  (id, cave) = access.by_invitation(db, code) catch _ { return proof_only(true) }
  if cave.play is none or other_play.game.players != cave.players.size { return proof_only(true) }

  before = outcome(() => lobby.preview(user, db, code))
  db.caves.put(id, Cave { ..cave, play: other_play, rematch: other_rematch })
  after = outcome(() => lobby.preview(user, db, code))
  proof_only(identical(before, after))
}

// ## Turns

// No best age makes a difference to whether a push is refused, or why. No code may call
// `turns.push`, so this calls the function that it's proved to be the same as.
pub fn hidden_in_refused_pushes(
  db: State,
  user: User,
  edit tx: Tx,
  swap: Swap,
  id: Text,
  turns_seen: Int,
  move: Move,
  game_seen: Int,
) -> ProofOnly<Bool> fails nothing {
  claim result

  owner = db.owner_of(swap.key) else return proof_only(true)
  var one = copy db, other = copy db

  // allow(lost-edit): these copies are only compared
  other.swap_best_age(swap.key, Private(owner, swap.best_age))

  // allow(lost-edit): these copies are only compared
  first =
    outcome(() => turns.push_if_legal(user, edit one, edit tx, id, turns_seen, move, game_seen))
  second =
    outcome(() => turns.push_if_legal(user, edit other, edit tx, id, turns_seen, move, game_seen))
  proof_only(identical(first, second))
}

// A turn leaves every cave and name the same, whatever the best age of any cheese that it doesn't
// sell.
pub fn a_turn_reveals_only_its_sale(
  db: State,
  now: Moment,
  id: Text,
  cave: Cave,
  move: Move,
  is_automatic: Bool,
  swap: Swap,
  any_id: Text,
) -> ProofOnly<Bool> fails nothing {
  claim result

  (some(play), some(owner)) = (cave.play, db.owner_of(swap.key)) else return proof_only(true)
  leaving = play.game.at_the_edge(move.rack)?.load
  if leaving is some(:cheese(sold)) and state.key_of(id, play.game.number, sold) == swap.key {
    return proof_only(true)
  }

  var one = copy db, other = copy db

  // allow(lost-edit): these copies are only compared
  other.swap_best_age(swap.key, Private(owner, swap.best_age))

  // allow(lost-edit): these copies are only compared
  turns.play_turn(edit one, now, id, cave, move, is_automatic)
  turns.play_turn(edit other, now, id, cave, move, is_automatic)
  proof_only(
    identical(one.caves.get(any_id), other.caves.get(any_id)) and identical(one.names, other.names)
  )
}

// The computer makes the same move whether a cheese is best at one age or at another. The only
// exception is a computer player's own cheese in this game, when one of the ages is under 8 and the
// other isn't.
pub fn the_computer_neither_peeks_nor_tells(
  db: State,
  edit tx: Tx,
  id: Text,
  swap: Swap,
  other_age: BestAge,
) -> ProofOnly<Bool> fails nothing {
  claim result

  (some(cave), some(owner)) = (db.caves.get(id), db.owner_of(swap.key)) else return proof_only(true)
  game = cave.play?.game else return proof_only(true)
  seat = game.seat_to_move()
  is_its_own = cave.players[seat] is :computer(_)
    and swap.key.0 == id
    and swap.key.1 == game.number
    and swap.key.2 == seat
  if is_its_own and (swap.best_age < 8) != (other_age < 8) { return proof_only(true) }

  var one = copy db, other = copy db

  // allow(lost-edit): these copies are only compared
  one.swap_best_age(swap.key, Private(owner, swap.best_age))

  // allow(lost-edit): these copies are only compared
  other.swap_best_age(swap.key, Private(owner, other_age))
  prove access.hints_for_mover(one, id, cave) == access.hints_for_mover(other, id, cave)
  stand_in.play_due_turn(edit one, edit tx, id)
  stand_in.play_due_turn(edit other, edit tx, id)
  proof_only(turns.last_move(one, id, game.number) == turns.last_move(other, id, game.number))
}
