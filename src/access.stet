// Who may see and do what. Queries and mutations get their rows from these functions, and don't
// test the user themselves.
import calls
import server/backend { User }
import server/private_rows
import server/private_rows { Private }
import ../share/cheese { BestAge, Cheese, Secret, Variety }
import ../share/game { Game }
import ../share/rack { Rack }
import ./cave { Cave, NextCave }
import ./hint { Hint }
import ./state { State }

// The user's caves that are waiting or being played, with their ids, newest first.
pub fn unfinished_caves(db: State, user: User) -> List<(Text, Cave)> {
  claim every (_, cave) in result { cave.players.has(:person(user.id)) }

  db.caves.all_with_key(it => it.unfinished, user.id).reversed().to_list()
}

// The same for those whose games are over, starting with the last to end.
pub fn finished_caves(db: State, user: User, limit: Size) -> List<(Text, Cave)> {
  db.caves.all_by(it => it.finished).under(user.id).reversed().limit(limit).to_list()
}

// Returns a cave and the user's seat in it. A stranger gets the same answer as for a cave that
// doesn't exist.
pub fn seated(db: State, user: User, id: Str) -> (Cave, Int) {
  claim succeeds == (db.caves.row(id) is some(cave) and cave.players.has(:person(user.id)))

  if db.caves.get(id) is some(cave) and cave.seat_of(user.id) is some(seat) { return (cave, seat) }
  fail calls.not_found("That cave has closed, or you don't have a seat in it.")
}

pub fn is_host(user: User, cave: Cave) -> Bool { cave.host_id == user.id }

pub fn hosted(db: State, user: User, id: Str) -> Cave {
  (cave, _) = seated(db, user, id)
  if not is_host(user, cave) { fail calls.forbidden("Only the host can do that.") }
  cave
}

// Returns the cave that a code invites people to, with its id. Having the code is all it takes.
pub fn by_invitation(db: State, code: Str) -> (Text, Cave) {
  claim if succeeds {
    db.caves.row(result.0) == result.1 and result.1.invitation == code.lower_ascii()
  }

  db.caves.find(it => it.invitation, code.lower_ascii())
    else fail calls.not_found("That invitation doesn't work. Ask the host for a new one.")
}

// A player of the last game needs no invitation to its rematch, unless they may have been removed.
pub fn check_may_join_rematch(user: User, next: NextCave, rematch: Cave) {
  if rematch.seat_of(user.id) is not none { return }
  if rematch.bars(user.id) {
    fail calls.forbidden("The host removed you from this rematch.")
  }

  // An old rematch may not list everyone who was removed from it.
  if rematch.bars_unlisted(next.invitation) {
    fail calls.forbidden(
      "The host removed someone from this rematch, so ask for its new invitation."
    )
  }
}

// ## Best ages

// The best ages of the cheeses that were dealt to a seat in this game, if it's the user's.
pub fn own_secrets(db: State, user: User, id: Str, game: Game, seat: Int) -> List<Secret> {
  secrets = Variety.all.map(variety => own_secret(db, user, id, game, Cheese { seat, variety }))
  secrets.filter_map(secret => secret)
}

pub fn own_secret(db: State, user: User, id: Str, game: Game, cheese: Cheese) -> Secret? {
  claim if result is not none {
    db.best_age_row(state.key_of(id, game.number, cheese))?.owner == user.id
  }

  best_age = try db.best_age(state.key_of(id, game.number, cheese), private_rows.read_as(user.id))
  Secret { cheese, best_age }
}

// The best age of the cheese that a push onto this rack sells, if it sells one. Only a push may
// ask.
pub fn best_age_for_sale(db: State, id: Str, game: Game, rack: Rack) -> BestAge? {
  :cheese(cheese) = try game.at_the_edge(rack)?.load else return none
  any_secret(db, id, game.number, cheese)?.best_age else panic("every cheese is dealt a best age")
}

// What the computer may know when it plays a turn. Everyone sees the move that it makes, so it's
// told nothing about a person's cheeses, even when it plays for them.
pub fn hints_for_mover(db: State, id: Str, cave: Cave) -> List<Hint> {
  game = cave.play?.game else return []
  seat = game.seat_to_move()
  if cave.players[seat] is :person(_) { return [] }

  hints = Variety.all.map(variety => hint_about(db, id, game.number, Cheese { seat, variety }))
  hints.filter_map(hint => hint)
}

fn hint_about(db: State, id: Str, number: Int, cheese: Cheese) -> Hint? {
  spec row = db.best_age_row(state.key_of(id, number, cheese))
  claim (result is none) == (row is none)
  claim if result is some(hint) and row is some(stored) {
    hint.cheese == cheese and every age: BestAge {
      if stored == Private(stored.owner, age) { (hint.ripening is :early) == (age < 8) }
    }
  }

  Hint.of(try any_secret(db, id, number, cheese))
}

fn any_secret(db: State, id: Str, number: Int, cheese: Cheese) -> Secret? {
  key = state.key_of(id, number, cheese)
  Secret { cheese, best_age: try db.best_age(key, private_rows.read_as(try db.owner_of(key))) }
}
