import server/scenarios
import server/two_worlds
import ../share/setup { Setup }
import ./account { joined, signed_in }
import ./breaks { all_ready, in_first_break, live_match }
import ./dealing { starting }
import ./finishing { finish_by_pushing }
import ./lobby { friday, gathered }
import ./main { play_dealt }
import ./order { as_joined }
import ./rematch
import ./turns { push_onto }

// The proofs cover the exports that they name. This finds every export by itself.
test "no export tells a rival or an admin anything of an unsold best age" with scenarios {
  set_time_limit(5m)

  // These are three deals. Every cheese is best at 10, except for Ann's Brie in the last.
  best_ages = List.filled_by(600, index => if index == 400 { 12 } else { 10 })
  two_worlds.run(
    scene => play_dealt(as_joined, best_ages, scene),
    worlds => {
      (ann, bo, admin) = (joined("ann"), joined("bo"), signed_in("admin"))

      // The test can't make up these calls.
      bo.send(Server.lobby.leave(gathered(admin, [copy bo])))
      bo.send(Server.lobby.remove(gathered(bo, []), :computer(:pip)))
      outsiders = [copy bo, copy admin]
      their_match = in_first_break(outsiders)
      all_ready(outsiders, their_match)
      finish_by_pushing(outsiders, their_match)
      _ = bo.send(Server.rematch.join(their_match))

      id = gathered(ann, [copy bo], setup: Setup { ..friday, length: :long })
      (start, refused_start) = (starting(ann, id), starting(ann, gathered(ann, [])))
      _ = worlds.secretly_either(
        owner: ann,
        outsiders: [copy bo, copy admin],
        () => ann.post_call(start),
        () => {
          _ = ann.post_call(refused_start)  // This uses up the second deal.
          ann.post_call(start)
        },
      )

      // It's then Bo's turn, and he could sell her Brie.
      for player in [copy ann, copy bo, copy ann] { push_onto(player, id, :cool) }
    },
    except: ["POST /_calls/turns/push"],
  )
}

test "no export tells even its owner anything of a best age in the next game" with scenarios {
  set_time_limit(5m)

  // These are two deals, which differ in every best age of game 2.
  best_ages = List.filled_by(400, index => if index >= 240 { 12 } else { 10 })
  two_worlds.run(
    scene => play_dealt(as_joined, best_ages, scene),
    worlds => {
      (ann, bo, admin) = (joined("ann"), joined("bo"), signed_in("admin"))
      id = gathered(ann, [copy bo], setup: Setup { ..live_match, pace: :weekly })
      (start, refused_start) = (starting(ann, id), starting(ann, gathered(ann, [])))
      _ = worlds.secretly_either(
        owner: ann,
        outsiders: [copy bo, copy admin],
        () => ann.post_call(start),
        () => {
          _ = ann.post_call(refused_start)  // This uses up the first deal.
          ann.post_call(start)
        },
      )

      // The break then waits for Ann, whatever Bo does.
      finish_by_pushing([copy ann, copy bo], id)
      bo.send(Server.breaks.ready(id, 1))
    },
  )
}
