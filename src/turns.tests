import tasks
import server/scenarios { TestClient, anonymous, kill, start }
import ../share/cheese { Cheese, Variety }
import ../share/rack { Load, Rack }
import ./account { joined, signed_in }
import ./dealing { started, table_of }
import ./finishing { finish_by_pushing }
import ./lobby { gathered }
import ./main { play }

with scenarios

fn move_of(seat: Int, variety: Variety, rack: Rack = :cool) -> Move {
  Move { load: :cheese(Cheese { seat, variety }), rack }
}

// The player pushes the first cheese in their hand, or else a crate.
pub fn push_onto(player: TestClient, id: Str, rack: Rack) {
  game = table_of(player, id).game
  next = game.hand(game.seat_to_move()).first()
  load = next.map(cheese => Load.cheese(cheese)) else :crate
  player.send(Server.turns.push(id, game.turns.size, Move { load, rack }, game_seen: game.number))
}

pub fn best_ages_of(player: TestClient, id: Str) -> List<Int> {
  table_of(player, id).secrets.map(secret => Int(secret.best_age))
}

test "a push sells a rival's cheese, and reveals just that best age" {
  play(() => {
    (ann, bo) = (joined("ann"), joined("bo"))
    id = started(ann, [copy bo])
    for player in [copy ann, copy bo, copy ann] { push_onto(player, id, :warm) }
    expect table_of(bo, id).game.sales().is_empty()
    push_onto(bo, id, :warm)

    best_age = best_ages_of(ann, id)[0]
    seen_by_bo = table_of(bo, id)
    [sale] = seen_by_bo.game.sales() else panic("one cheese has been sold")
    expect sale.cheese == Cheese { seat: 0, variety: :brie }
    expect sale.age == 3 and sale.best_age == best_age
    expect seen_by_bo.game.score(0) == 13 - best_age and seen_by_bo.game.score(1) == 0
    expect seen_by_bo.secrets.all(secret => secret.cheese.seat == 1)
  })
}

test "a whole game is scored by the best ages that were dealt, and then takes no more pushes" {
  play(() => {
    players = ["ann", "bo", "cy"].map(name => joined(name))
    id = started(players[0], players[1..])
    dealt = players.map(player => best_ages_of(player, id))
    finish_by_pushing(players, id, rack: :cool)

    game = table_of(players[0], id).game
    expect game.sales().size == 12
    expect game.sales().all(it => it.best_age == dealt[it.cheese.seat][Int(it.cheese.variety)])
    expect push_onto(players[1], id, :cool) fails e and e.message == "This game is over."
  })
}

test "a push is refused out of turn, from another hand, or by a stranger" {
  play(() => {
    (ann, bo) = (joined("ann"), joined("bo"))
    id = started(ann, [copy bo])
    for move in [move_of(0, :brie), move_of(1, :brie)] {
      expect bo.send(Server.turns.push(id, 0, move)) fails e and e.message == "It isn't your turn."
    }

    for move in [move_of(1, :brie), move_of(0, :tomme), move_of(-1, :brie)] {
      expect ann.send(Server.turns.push(id, 0, move)) fails e
        and e.message == "That cheese isn't in your hand."
    }

    expect ann.send(Server.turns.push(id, 0, Move { load: :crate, rack: :cool })) fails e
      and e.message.contains("while you still have a cheese")

    first = Server.turns.push(id, 0, move_of(0, :brie))
    expect signed_in("admin").send(first) fails e and e.kind is :not_found
    expect anonymous().send(first) fails e and e.kind is :signed_out
    expect ann.send(Server.turns.push(gathered(ann, []), 0, move_of(0, :brie))) fails e
      and e.message.contains("hasn't started")
    expect table_of(ann, id).game.turns.is_empty()
  })
}

test "a push from a screen that's a round behind is refused, though it's that player's turn" {
  play(() => {
    (ann, bo) = (joined("ann"), joined("bo"))
    id = started(ann, [copy bo])
    for player in [copy ann, bo] { push_onto(player, id, :cool) }
    expect ann.send(Server.turns.push(id, 0, move_of(0, :feta))) fails e
      and e.message.contains("moved on since you saw it")
  })
}

test "of three pushes that one player sends at once, exactly one is made" {
  play(() => {
    simulate(only: [], () => {
      (ann, bo) = (joined("ann"), joined("bo"))
      id = started(ann, [bo])
      replies = tasks.map_index(3, i => {
        ann.post_call(Server.turns.push(id, 0, move_of(0, Variety.all[i], Rack.all[i])))
      })

      expect replies.count(reply => reply.status() == 200) == 1
      expect table_of(ann, id).game.turns.size == 1
    })
  })
}

test "a game and its secrets outlast a crash, and a push that's sent again is made once" {
  play(() => {
    (ann, bo) = (joined("ann"), joined("bo"))
    id = started(ann, [copy bo])
    same_call = ann.with_header("idempotency-key", "k1")
    same_call.send(Server.turns.push(id, 0, move_of(0, :brie)))
    before = table_of(bo, id)
    kill()
    start([])
    same_call.send(Server.turns.push(id, 0, move_of(0, :brie)))
    expect table_of(bo, id) == before
  })
}
