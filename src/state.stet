// What the server saves, and the rules that it follows. Rows are held in memory, and each change is
// synced to a log on disk before the reply is sent.
import server/members
import server/private_rows { Private, Reader }
import server/saved_state
import server/store
import ../share/cheese { BestAge, Cheese, Variety }
import ./cave { Cave, CaveIndexes }
import ./cave_rules
import ./roles { Role }

// A form shows the message that follows each `where`.
pub type UserName = Text
  where not it.is_blank() and it.char_count() <= 100, "Enter a name of up to 100 characters."

// A cave's id, a game's number, a seat and a variety's name.
pub type CheeseKey = (Text, Int, Int, Text)

pub fn key_of(cave_id: Str, number: Int, cheese: Cheese) -> CheeseKey {
  // No two cheeses have the same key.
  claim result.0 == cave_id and result.1 == number and result.2 == cheese.seat
  claim every variety: Variety { (result.3 == variety.name) == (variety == cheese.variety) }

  (cave_id, number, cheese.seat, cheese.variety.name)
}

pub type State {
  // By user id. Show these to others, and not email addresses.
  pub names: store.Table<Text, UserName> = store.Table(),
  pub caves: store.Table<Text, Cave, store.InMemory, CaveIndexes> = store.Table(),  // by id

  // The game's only secrets. Code that has two of these rows can compare them, so none may leave
  // this file.
  best_ages: store.Table<CheeseKey, Private<BestAge>> = store.Table(),
}

pub State is store.Tables { best_ages as store.key_version(2, by: in_first_game) }

// Before there were matches, a key had no game's number.
fn in_first_game(key: (Text, Int, Text)) -> CheeseKey? { (key.0, 1, key.1, key.2) }

// Returns none unless the reader is for the cheese's owner.
pub fn State.best_age(self, key: CheeseKey, reader: Reader) -> BestAge? {
  stored = try @best_ages.get(key)
  try stored.read(reader)
}

pub fn State.owner_of(self, key: CheeseKey) -> Text? { @best_ages.get(key)?.owner }

pub fn State.add_best_age(edit self, key: CheeseKey, row: Private<BestAge>) {
  @best_ages.insert(key, row)
}

// This tests a guess, so main.stet limits who can make a row to ask about.
pub fn State.has_best_age(self, key: CheeseKey, row: Private<BestAge>) -> Bool {
  @best_ages.get(key) == row
}

// For the proofs in secrecy.stet. `State.rules` stops this from being saved.
pub fn State.swap_best_age(edit self, key: CheeseKey, row: Private<BestAge>) {
  @best_ages.put(key, row)
}

// Only claims can call this.
pub spec fn State.best_age_row(self, key: CheeseKey) -> Private<BestAge>? { @best_ages.row(key) }

pub const database = saved_state.Database<State>.new()

// Users sign in with an email address that they've shown is theirs. Their session is in a cookie.
pub const store_options: saved_state.Options = saved_state.Options {
  members: members.Options {
    token_transport: :cookie,
    names: :confirmed_emails,
    // So that an admin who leaves can be removed by another. Any admin can then demote or disable
    // the rest, so say that in your README.
    top_role: Role.admin.rank(),
  },
}

pub State is saved_state.Stored {
  keeps_members = true
  keeps_jobs = true
  staff_role = Role.staff.rank()  // The lowest rank for an export that takes `Staff`.

  // This runs after every change, whichever mutation, job or sign-up made it. If a rule is broken,
  // nothing is saved. state.tests breaks each rule on purpose.
  //
  // `keeps_rule` tests a rule at each save, and the `proved require` after it makes every route and
  // job prove it too. That pair can't move to a helper, since this function would then have to
  // prove the rule itself, for any two states at all.
  fn rules(before: State, after: State, edit tx: saved_state.Tx) {
    State { names, caves: _, best_ages } = after  // A new table has to be listed here.
    (edits, user_id, now) = (CaveEdits { before, after }, copy tx.user_id, tx.now)

    // Names
    only_own_name = names.all_changes(before.names, (member_id, _, _) => member_id == tx.user_id)
    tx.guard_rule(
      "only staff can set someone else's name",
      only_own_name or tx.role >= Role.staff.rank(),
    )

    // Turns
    kept_by_pushing = tx.keeps_rule(
      "a game only changes by one legal push at a time",
      edits.all((_, was, changed) => cave_rules.only_moves_by_pushing(was, changed)),
    )
    proved require kept_by_pushing

    kept_in_turn = tx.keeps_rule(
      "only the player whose turn it is pushes, until their time is up",
      edits.all((_, was, changed) => cave_rules.is_played_by_mover(was, changed, user_id, now)),
    )
    proved require kept_in_turn

    kept_fair_time = tx.keeps_rule(
      "nobody can cut another player's time short, or say that they're back",
      edits.all((_, was, changed) => cave_rules.leaves_time_to_move(was, changed, user_id, now)),
    )
    proved require kept_fair_time

    // Matches
    kept_game_by_game = tx.keeps_rule(
      "a match plays each of its games once, in order",
      edits.all((_, was, changed) => cave_rules.goes_game_by_game(was, changed, now)),
    )
    proved require kept_game_by_game

    kept_on_time = tx.keeps_rule(
      "a break ends once everyone is ready or away, or its time is up",
      edits.all((_, was, changed) => cave_rules.ends_break_on_time(was, changed, now)),
    )
    proved require kept_on_time

    kept_by_choice = tx.keeps_rule(
      "only a player says that they're ready, in that break, and for good",
      edits.all((_, was, changed) => cave_rules.is_ready_by_choice(was, changed, user_id)),
    )
    proved require kept_by_choice

    // Best ages
    kept_dealt_right = tx.keeps_rule(
      "each player is dealt a full hand, whose best ages are theirs",
      edits.all((id, was, changed) => cave_rules.deals_to_its_players(after, id, was, changed)),
    )
    proved require kept_dealt_right

    kept_as_dealt = tx.keeps_rule(
      "a sale is scored by the best age that was dealt",
      edits.all((id, was, changed) => cave_rules.sells_as_dealt(before, id, was, changed)),
    )
    proved require kept_as_dealt

    kept_ages_are_fixed = tx.keeps_rule(
      "a best age never changes",
      best_ages.all_old_rows(before.best_ages, _ => false),
    )
    proved require kept_ages_are_fixed

    // Seats
    kept_all_drawn = tx.keeps_rule(
      "a game starts with the players who were waiting",
      edits.all((_, was, changed) => cave_rules.starts_with_its_players(was, changed)),
    )
    proved require kept_all_drawn

    kept_same_players = tx.keeps_rule(
      "a game keeps its players, their order and its settings",
      edits.all((_, was, changed) => cave_rules.keeps_its_players(was, changed)),
    )
    proved require kept_same_players

    kept_by_host = tx.keeps_rule(
      "only the host starts or closes a cave, or changes someone else's seat",
      edits.all((_, was, changed) => cave_rules.respects_host(was, changed, user_id)),
    )
    proved require kept_by_host

    kept_fair_seats = tx.keeps_rule(
      "a person takes their own seat, and nobody has two",
      edits.all((_, was, changed) => cave_rules.seats_fairly(was, changed, user_id)),
    )
    proved require kept_fair_seats

    kept_host_first = tx.keeps_rule(
      "the host keeps the first seat until the start",
      edits.all((_, was, changed) => cave_rules.keeps_host_first(was, changed)),
    )
    proved require kept_host_first

    // Rematches
    kept_remembered = tx.keeps_rule(
      "a cave remembers whom its host removed",
      edits.all((_, was, changed) => cave_rules.remembers_removals(was, changed, user_id)),
    )
    proved require kept_remembered

    kept_same_rematch = tx.keeps_rule(
      "a rematch isn't replaced while it's waiting",
      edits.all((_, was, changed) => cave_rules.keeps_waiting_rematch(before, was, changed)),
    )
    proved require kept_same_rematch

    // A day's games
    kept_within_limit = tx.keeps_rule(
      "nobody opens a cave after 500 games in a day",
      edits.all((_, was, changed) => cave_rules.opens_within_limit(before, was, changed, now)),
    )
    proved require kept_within_limit
  }
}

// What one change has done to the caves.
data CaveEdits { before: read State, after: read State }

// Whether a rule holds of every cave that was added, edited or removed. It gets the cave's id too.
inline fn CaveEdits.all(self, rule: fn(Str, Cave?, Cave?) -> Bool) -> Bool {
  @after.caves.all_changes(@before.caves, (id, was, changed) => rule(id, was, changed))
}
