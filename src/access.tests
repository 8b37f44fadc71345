import server/access_test { Customer }
import server/request_search
import server/scenarios { TestClient, anonymous, wait }
import server/two_worlds
import ../share/setup { Setup }
import ./account { joined, signed_in }
import ./breaks { all_ready, in_first_break, live_match }
import ./dealing { started, starting, table_of }
import ./finishing { finish_by_pushing }
import ./lobby { gathered, player_at }
import ./main { play }
import ./people { id_of, invited }
import ./rematch
import ./stand_in
import ./turns { push_onto }

// This fails if a user can see or change what's another's, or use what's only for staff. It finds
// each export by itself, so list here only what the app is meant to share.
test "each route keeps users apart" with scenarios {
  set_time_limit(5m)
  access_test.run(play, name => set_up_users(name, has_match: true), [
    :shared("/_calls/account/join"),
    :shared("/_calls/reset/*"),

    // An invitation works for whoever has it, and a seat then lets them see the cave.
    :shared("/_calls/lobby/preview"),
    :shared_input("/_calls/lobby/join", "code"),
    :grants_access("/_calls/lobby/join"),
  ])
}

// The test above lets a `:shared` route send anything. This one plays a scene twice, changing only
// a secret, and fails if any route then sends an outsider something different.
test "only staff can tell what a member's email address is" with scenarios {
  set_time_limit(5m)
  two_worlds.run(play, worlds => {
    (admin, (bo, _)) = (signed_in("admin"), invited("bo"))
    _ = worlds.secretly_either(
      owner: admin,
      outsiders: [copy bo, anonymous()],
      () => admin.post_call(Server.people.invite("Ann", "ann@example.com", :member)),
      () => admin.post_call(Server.people.invite("Ann", "amy@example.com", :member)),
    )

    // The test can't make up these calls, since they need a seat.
    bo.send(Server.lobby.leave(gathered(admin, [copy bo])))
    bo.send(Server.lobby.remove(gathered(bo, []), :computer(:pip)))
    id = started(bo, [copy admin])
    push_onto(bo, id, :cool)
    bo.send(Server.stand_in.set_away(id, false))
    players = [copy bo, copy admin]
    their_match = in_first_break(players)
    all_ready(players, their_match)
    finish_by_pushing(players, their_match)
    _ = bo.send(Server.rematch.join(their_match))
  })
}

test "no request breaks a rule or crashes" (seed: request_search.Seed) with scenarios {
  set_time_limit(5m)

  // These need a whole game first, so rematch.tests has a search of its own.
  after_a_game: [Str] = ["POST /_calls/rematch/join", "POST /_calls/breaks/ready"]
  request_search.run(play, seed, name => set_up_users(name), except: after_a_game, requests: 300)
}

// List what a lower role may use after `except`, so that a route that's added later is refused too.
const only_for_admins = """
  /_calls/people/* except /_calls/people/list /_calls/people/invite /_calls/people/withdraw
  /_calls/people/set_disabled
  """

// This is called for each of two users, on one server. If the test can't make an export work, it
// prints a line to add here, and a release waits for that.
fn set_up_users(name: Str, has_match: Bool = false) -> Customer {
  (user, signed_out, admin) = (joined(name), joined("old-{name}"), signed_in("admin"))
  expect signed_out.post("/_calls/sign_out", "").status() == 204
  ((clerk, _), (leaver, leaver_id)) =
    (invited("clerk-{name}", :staff), invited("left-{name}", :staff))
  use_caves(user, leaver)
  if has_match { press_ready(user, leaver) }
  admin.send(Server.people.invite("late-{name}", "late-{name}@example.com", :member))
  latecomer = id_of(admin, "late-{name}")
  admin.send(Server.people.set_role(latecomer, :staff))
  admin.send(Server.people.withdraw(latecomer))
  Customer {
    people: [user],
    staff: [copy admin, copy clerk],  // They may see every user's data.
    staff_only: ["/_calls/people/*"],
    refused: [(signed_out, "/_calls/account/my_name"), (clerk, only_for_admins)],
    leavers: [(leaver, admin.new_call(Server.people.set_disabled(leaver_id, true)))],
  }
}

// The first game ends by everyone's time running out, and the break then waits for the friend.
fn press_ready(user: TestClient, friend: TestClient) {
  _ = gathered(user, [], setup: Setup { ..live_match, length: :long, pace: :weekly })
  id = started(user, [copy friend], setup: live_match)
  while not table_of(user, id).game.is_over() { wait(1m) }
  user.send(Server.breaks.ready(id, 1))
}

// Sends the requests that the test can't make up by itself.
fn use_caves(user: TestClient, friend: TestClient) {
  hosted = gathered(user, [copy friend])
  user.send(Server.lobby.add_computer(hosted))
  user.send(Server.lobby.remove(hosted, player_at(user, hosted, 2)))
  user.send(Server.lobby.leave(gathered(friend, [copy user])))
  _ = gathered(friend, [copy user])
  push_onto(user, started(user, [copy friend]), :cool)

  // The search can't replay a start that names the friend, so this one has only a computer player.
  practice = gathered(user, [])
  user.send(Server.lobby.add_computer(practice))
  user.send(starting(user, practice))
  push_onto(user, practice, :cool)
  user.send(Server.stand_in.set_away(practice, false))

  finished = started(user, [copy friend])
  for player in [copy user, copy friend] { player.send(Server.stand_in.set_away(finished, true)) }
  wait(1m)
  _ = user.send(Server.rematch.join(finished))
}
