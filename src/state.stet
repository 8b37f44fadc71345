// What the server saves, and the rules that it follows. Rows are held in memory, and each change is
// synced to a log on disk before the reply is sent.
import server/members
import server/private_rows { Private }
import server/saved_state
import server/store
import ../share/cheese { BestAge, Cheese }
import ./cave { Cave, CaveIndexes }
import ./roles { Role }

// A form shows the message that follows each `where`.
pub type UserName = Text
  where not it.is_blank() and it.char_count() <= 100, "Enter a name of up to 100 characters."

// A cave's id, a seat and a variety's name.
pub type CheeseKey = (Text, Int, Text)

pub fn key_of(cave_id: Str, cheese: Cheese) -> CheeseKey {
  (cave_id, cheese.seat, cheese.variety.name)
}

pub type State {
  // By user id. Show these to others, and not email addresses.
  pub names: store.Table<Text, UserName> = store.Table(),
  pub caves: store.Table<Text, Cave, store.InMemory, CaveIndexes> = store.Table(),  // by id

  // The game's only secrets. Just access.stet can look inside these rows.
  pub best_ages: store.Table<CheeseKey, Private<BestAge>> = store.Table(),
}

pub State is store.Tables

pub const database = saved_state.Database<State>.new()

// Users sign in with an email address that they've shown is theirs. Their session is in a cookie.
pub const store_options: saved_state.Options = saved_state.Options {
  members: members.Options {
    token_transport: :cookie,
    names: :confirmed_emails,
    // So that an admin who leaves can be removed by another. Any admin can then demote or disable
    // the rest, so say that in your README.
    top_role: Role.admin.rank(),
  },
}

pub State is saved_state.Stored {
  keeps_members = true
  keeps_jobs = true
  staff_role = Role.staff.rank()  // The lowest rank for an export that takes `Staff`.

  // This runs after every change, whichever mutation, job or sign-up made it. If a rule is broken,
  // nothing is saved. state.tests breaks each rule on purpose.
  fn rules(before: State, after: State, edit tx: saved_state.Tx) {
    State { names, caves, best_ages } = after

    only_own_name = names.all_changes(before.names, (member_id, _, _) => member_id == tx.user_id)
    tx.guard_rule(
      "only staff can set someone else's name",
      only_own_name or tx.role >= Role.staff.rank(),
    )

    is_host = caves.all_new_values(before.caves, cave => cave.host_id, id => id == tx.user_id)
    tx.guard_rule("nobody opens a cave in someone else's name", is_host)

    ages_are_fixed = best_ages.all_old_rows(before.best_ages, _ => false)
    tx.guard_rule("a best age never changes", ages_are_fixed)
  }
}
