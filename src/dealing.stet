// Starting a game or a match, which draws the order of play and gives each cheese its secret. All
// of a match's games are dealt now, so that a later one can begin in any change, and can't fail to.
import calls { Seen }
import server/backend { After, Tx, User }
import server/private_rows { Private }
import ../share/cheese { BestAge, Cheese, Variety, oldest_best, youngest_best }
import ../share/game { Game, PlayerCount, max_players }
import ../share/player { Player }
import ./access
import ./cave { Cave, Play }
import ./order
import ./state { CheeseKey, State }

const draws_for_a_game = max_players * Variety.all.size

// Which draw goes to the cheese at this index in this game. Each game has 40, for five hands of
// eight. This spells that out, so that a slip in `draws_for_a_game` is noticed.
spec fn spec_draw_for(number: Int, index: Int) -> Int { (number - 1) * 40 + index }

// The transaction can't draw random numbers, so this draws enough for the largest match. Each is
// drawn by itself, so no game, hand, sale or order of play tells anything about another cheese.
export mutation start(_user: User, id: Text, players: Seen<List<Player>>) -> After<Deal, ()> {
  // Each of the 200 cheeses has a draw of its own, among all ten ages. The last is for the order.
  claim if succeeds {
    result.value.id == id
      and result.value.players.value == players.value
      and result.value.best_ages.size == 200
      and Random.below.calls.size == 201
      and every i, draw in Random.below.calls {
        if i < 200 {
          draw.args.n == 10 and draw.result == result.value.best_ages[i] - 3
        } else {
          draw.args.n == 120 and draw.result == result.value.order_draw
        }
      }
  }

  best_ages = List.filled_by(max_players * draws_for_a_game, _ => draw_best_age())
  After(Deal { id, players, best_ages, order_draw: Random.below(order.draw_count) })
}

fn draw_best_age() -> BestAge {
  youngest_best + Random.below(oldest_best - youngest_best + 1)
}

const players_changed = "The players have changed, so the game hasn't started. Check who is here."

data Deal {
  id: Text,
  players: Seen<List<Player>>,
  best_ages: List<BestAge>,
  order_draw: order.Draw,
}

Deal is backend.Change {
  fn save(self, user: User, edit db: State, edit tx: Tx) {
    // A game can't be undone, so it's only played by those whom the host saw, each once.
    claim if succeeds {
      db.caves.row(@id) is some(started) and is_permutation(started.players, @players.value)
    }

    // Their order comes from its own draw, and from no best age.
    claim if succeeds {
      db.caves.row(@id)?.players == order.drawn(@players.value, @order_draw)
    }

    // No two cheeses share a draw, or one's best age would give away the other's.
    claim if succeeds {
      db.caves.row(@id) is some(started)
        and started.play is some(play)
        and every number in 1..=started.game_count() {
          every index, cheese in play.game.in_hand {
            db.best_age_row(state.key_of(@id, number, cheese)) == Private(
              started.players[cheese.seat].owner_id(),
              @best_ages[spec_draw_for(number, index)],
            )
          }
        }
    }

    // The draws go nowhere else. A copy of one, in the cave or in a rival's row, wouldn't be
    // secret.
    claim if succeeds {
      (old db).caves.row(@id) is some(was)
        and db.caves.row(@id) is some(started)
        and started == Cave { ..was, players: started.players, play: started.play }
        and every key: CheeseKey {
          db.best_age_row(key) == (old db).best_age_row(key)
            or (started.play is some(play)
              and 1 <= key.1 <= started.game_count()
              and any cheese in play.game.in_hand { key == state.key_of(@id, key.1, cheese) })
        }
    }

    claim every other: Text {
      other == @id or db.caves.row(other) == (old db).caves.row(other)
    }

    claim identical(db.names, (old db).names)

    var cave = access.hosted(db, user, @id)
    cave.check_waiting()
    @players.check_unchanged(cave.players, message: players_changed)
    players = PlayerCount.of(cave.players.size) else fail calls.invalid(
      "A game takes two players. Invite a friend, or add a computer player."
    )

    // Everything in a game goes by seat, so the players take their seats before the deal.
    cave.players = order.drawn(cave.players, @order_draw)
    game = Game(players, cave.setup.length.hand_size)
    for number in 1..=cave.game_count() {
      invariant every done in 1..number {
        every index, cheese in game.in_hand {
          cave.players.get(cheese.seat) is some(player)
            and db.best_age_row(state.key_of(@id, done, cheese))
              == Private(player.owner_id(), @best_ages[spec_draw_for(done, index)])
        }
      }

      invariant every key: CheeseKey {
        db.best_age_row(key) == (old db).best_age_row(key)
          or (1 <= key.1 < number
            and any cheese in game.in_hand { key == state.key_of(@id, key.1, cheese) })
      }

      // The last game to be dealt had enough draws, so the first invariant's index is in range.
      // Without this, `State.rules` can't prove that every hand is dealt.
      invariant number == 1 or spec_draw_for(number - 1, game.in_hand.size) <= @best_ages.size

      best_ages = @best_ages[(number - 1) * draws_for_a_game..]
      deal_game(edit db, @id, number, cave.players, game.in_hand, best_ages)
    }

    cave.play = Play { game, turn_began: tx.now }
    db.caves.put(@id, cave)
  }
}

fn deal_game(
  edit db: State,
  id: Str,
  number: Int,
  players: [Player],
  cheeses: [Cheese],
  best_ages: [BestAge],
) {
  claim cheeses.size <= best_ages.size
  claim every index, cheese in cheeses {
    players.get(cheese.seat) is some(player)
      and db.best_age_row(state.key_of(id, number, cheese))
        == Private(player.owner_id(), best_ages[index])
  }

  claim every key: CheeseKey {
    db.best_age_row(key) == (old db).best_age_row(key)
      or any cheese in cheeses { key == state.key_of(id, number, cheese) }
  }

  for index, cheese in cheeses {
    invariant index <= best_ages.size

    owner = players[cheese.seat].owner_id()
    db.add_best_age(state.key_of(id, number, cheese), Private(owner, best_ages[index]))
  }
}
