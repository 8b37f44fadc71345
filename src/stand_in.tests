import test_tabs { css }
import server/scenarios { TestClient, becomes_true, kill, start, wait }
import ../share/game { Move }
import ../share/setup { Pace, Setup }
import ./account { joined }
import ./caves { Table }
import ./dealing { started, starting, table_of }
import ./finishing { finish_by_computer }
import ./hint { Hint }
import ./lobby { friday, gathered }
import ./main { play }
import ./turns { push_onto }

with scenarios

const live_game = Setup { ..friday, pace: :live }

// For each turn so far, whether the computer played it.
fn automatic(player: TestClient, id: Str) -> List<Bool> {
  table_of(player, id).game.turns.map(turn => turn.is_automatic)
}

test "computer players take their turns, and then wait for the person" {
  play(() => {
    ann = joined("ann")
    id = gathered(ann, [])
    for _ in 0..2 { ann.send(Server.lobby.add_computer(id)) }
    ann.send(starting(ann, id))
    push_onto(ann, id, :cool)
    wait(1m)
    expect automatic(ann, id) == [false, true, true]
  })
}

test "a turn is played for someone when their time runs out, and not before" with test_tabs {
  play(() => {
    (ann, bo) = (joined("ann"), joined("bo"))
    id = started(ann, [copy bo], setup: live_game)
    wait(100s)
    push_onto(ann, id, :cool)
    tab = ann.open_tab("/caves/{id}")
    wait(110s)
    expect automatic(ann, id) == [false]
    expect becomes_true(2s, () => tab.is_visible("0:09 left"))
    wait(15s)
    expect automatic(ann, id) == [false, true]
    expect tab.has_text(css(".entry", showing: "bo pushed"), "(by the computer)")
    expect bo.send(Server.turns.push(id, 1, Move { load: :crate, rack: :cool })) fails e
      and e.message.contains("moved on")
  })
}

test "at each pace, the computer steps in within a second of the time that the host was shown" {
  (pace, title, limit) =
    each((Pace.live, "2 minutes", 2m), (Pace.daily, "1 day", 24h), (Pace.weekly, "1 week", 168h))
  expect pace.title == title
  play(() => {
    ann = joined("ann")
    id = started(ann, [joined("bo")], setup: Setup { ..friday, pace })
    wait(limit - 1s)
    expect automatic(ann, id).is_empty()
    wait(2s)
    expect automatic(ann, id) == [true]
  })
}

test "of a push and the computer's move at the time limit, exactly one is made" {
  play(() => {
    (ann, bo) = (joined("ann"), joined("bo"))
    var outcomes = Set<Bool>()
    for lateness in [-50ms, -1ms, 0ms, 1ms, 10ms, 50ms, 100ms, 250ms, 500ms, 1s] {
      id = started(ann, [copy bo], setup: live_game)
      Table { game, deadline, .. } = table_of(ann, id)
      wait((deadline else never) - Clock.now() + lateness)
      was_made = ann.post_call(Server.turns.push(id, 0, game.legal_moves()[0])).status() == 200
      wait(5s)
      expect automatic(ann, id) == [not was_made]
      outcomes.add(was_made)
    }

    expect outcomes.size == 2  // Each side has won the race.
  })
}

test "after a long outage, just the overdue turn is played, and the next player gets their time" {
  play(() => {
    ann = joined("ann")
    id = started(ann, [joined("bo")], setup: live_game)
    kill()
    wait(3h)
    start([])
    wait(1m)
    expect automatic(ann, id) == [true]
  })
}

test "the computer plays for someone who is away, until they're back" with test_tabs {
  play(() => {
    (ann, bo) = (joined("ann"), joined("bo"))
    id = started(ann, [copy bo])
    (anns, bos) = (ann.open_tab("/caves/{id}"), bo.open_tab("/caves/{id}"))
    bos.click("Let the computer play for me")
    expect becomes_true(5s, () => anns.texts(css(".scores .badge")) == ["Away"])
    push_onto(ann, id, :cool)
    wait(10s)
    expect automatic(ann, id) == [false, true]

    bos.click("Let the computer play for me")
    push_onto(ann, id, :cool)
    wait(10m + 5s)
    expect automatic(ann, id) == [false, true, false]
    expect anns.texts(css(".time-left")) == ["23 h 50 min left"]
    expect joined("cy").send(Server.stand_in.set_away(id, true)) fails e and e.kind is :not_found
  })
}

test "saying that they're back doesn't give a player more time" {
  play(() => {
    ann = joined("ann")
    id = started(ann, [joined("bo")], setup: live_game)
    wait(110s)
    ann.send(Server.stand_in.set_away(id, false))
    wait(15s)
    expect automatic(ann, id) == [true]
  })
}

test "the computer makes the same moves for people who are away, whatever they were dealt" {
  play(() => {
    people = [joined("ann"), joined("bo")]
    games = List.filled_by(4, _ => finish_by_computer(people, started(people[0], people[1..])))
    for game in games[1..] {
      expect game.sales().map(sale => sale.best_age) != games[0].sales().map(sale => sale.best_age)
      expect game.turns.map(turn => turn.move) == games[0].turns.map(turn => turn.move)
    }
  })
}

test "a computer player goes by which of its cheeses are early and late, and by nothing finer" {
  play(() => {
    ann = joined("ann")
    id = gathered(ann, [], setup: Setup { ..friday, length: :long })
    for _ in 0..2 { ann.send(Server.lobby.add_computer(id)) }
    ann.send(starting(ann, id))
    game = finish_by_computer([ann], id)

    var hints_have_mattered = false
    for count, turn in game.turns {
      sales = game.sales().filter(sale => turn.seat != 0 and sale.cheese.seat == turn.seat)
      hints = sales.map(sale => Hint {
        cheese: sale.cheese,
        ripening: if sale.best_age < 8 { :early } else { :late },
      })

      board = game.as_it_was(count)
      expect turn.move == strategy.choose(board, hints)
      if turn.move != strategy.choose(board, []) { hints_have_mattered = true }
    }

    expect game.is_over() and hints_have_mattered
  })
}

test "a game that everyone has left plays itself out" {
  play(() => {
    (ann, bo) = (joined("ann"), joined("bo"))
    id = started(ann, [copy bo])
    expect finish_by_computer([copy ann, bo], id).is_over() and table_of(ann, id).deadline is none
  })
}
