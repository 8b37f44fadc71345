// Starts the server, which embeds the built page. Its settings are HOST, PORT, HOSTS, DATA,
// STET_BEHIND_PROXY, ADMIN_EMAIL, ADMIN_PASSWORD and those in mail_settings.stet.

import cores
import settings
import system
import server/backend
import server/built_page
import server/compression
import server/config
import server/earlier_pages
import server/http
import server/private_rows
import server/saved_state
import ../share/progress
import ./access
import ./cave_rules
import ./caves
import ./dealing
import ./people
import ./routes
import ./secrecy
import ./stand_in
import ./state { database }
import ./turns

// A best age is only read for its owner, for the push that sells its cheese, and for the hint that
// a computer player gets about its own cheese.
claim never uses private_rows.read_as except [
  access.own_secret,
  access.best_age_for_sale,
  access.hints_for_mover,
]

// An index can read a row with no Reader, and any query can search an index.
claim never uses private_rows.Private.read_for_index

// Otherwise code could guess at a best age, by comparing its row with one that it has made up.
claim never uses private_rows.Private.new except [dealing.Deal.save, cave_rules.sells_as_dealt]
claim never uses cave_rules.sells_as_dealt except [state.State.rules]

// Each way to a best age ends at a function that has a proof in secrecy.stet. Give a new one its
// own.
claim never uses access.own_secret except [caves.one]
claim never uses turns.play_turn except [turns.push, stand_in.play_due_turn]
claim never uses access.best_age_for_sale except [turns.play_turn]
claim never uses access.hints_for_mover except [stand_in.play_due_turn]

// Otherwise code could play a turn on a copy of the data, and read the sale without making it.
// package.stet does the same for `turns.push`.
claim never uses stand_in.play_due_turn except [stand_in.play_due_turns]

fn main() {
  system.private_file_modes()  // so that this machine's other users can't read what it saves
  host = settings.host("HOST") else "127.0.0.1"
  port = settings.port("PORT") else 8080
  routes.config().validate(host)  // so that a bad setting stops it before it upgrades the data
  var page = built_page.load()
  with saved_state.Store = database.open(state.store_options) {
    // After a deploy, a returning visitor then downloads only what has changed in the scripts.
    earlier_pages.remember(edit page, database.upload_folder().path)
    people.add_first_admin()

    // Up to four cores serve requests. They share what's provided above, and each has its own
    // copy of anything that's created inside this call (stet doc SERVICE.cores).
    cores.each(config.core_count(port), _ => {
      http.serve(
        host,
        port,
        routes.config(),
        routes.identify,
        backend.error_response,
        store: database.upkeep(),
        router => {
          routes.add(edit router)

          router.public_page("GET /*", page)
          router.health("/healthz", () => true)
        },
        order: compression.Gzipped(),
      )
    })
  }
}
