// Runs generated actions on the server and on a plain model of NOTES.md, and compares the two.
import calls { CallError, Seen }
import server/scenarios { TestClient, kill, start, wait }
import ../share/player { Player }
import ../share/setup { Format, Setup }
import ./account { joined, signed_in }
import ./dealing { table_of }
import ./finishing { finish_by_computer }
import ./lobby { code_of, friday, names_in }
import ./main { play_by_chance }
import ./record
import ./rematch { removed_you }

type Person = ann | bo | cy | admin

// Picks a cave, a seat or an invitation, counting back from the last.
type Pick = Int where 0 <= it <= 2

type Request = leave | add_computer | remove(seat: Pick) | close | start | rematch

type Action =
  | open(Person, Format)
  | join(Person, Pick)
  | ask(Person, Pick, Request)
  | finish(Pick)
  | crash

type Actions = List<Action> where it.size <= 30

type Phase = waiting | playing | finished | closed

// `names` is as they joined, and from the start as they were drawn. `rematch` is a cave's id.
data ModelCave {
  id: Text,
  host: Person,
  names: List<Text>,
  code: Text,
  format: Format,
  phase: Phase = :waiting,
  rematch: Text = "",
  removed: List<Text> = [],
}

// `codes` has every invitation so far, whether or not it still works.
data Model { clients: List<TestClient>, caves: List<ModelCave> = [], codes: List<Text> = [] }

const mice: [Str] = ["Pip", "Nibbles", "Crumb", "Squeak"]

fn Person.shown(self) -> Text {
  if self is :admin { "Admin" } else { @name }
}

fn picked(size: Int, pick: Pick) -> Int { (size - 1 - pick).floor_mod(size) }

// Returns how a call ended, as "ok" or the kind of its refusal.
fn ending(call: fn() fails CallError) -> Text {
  call() catch refusal { return refusal.kind.name }
  "ok"
}

fn Model.add_cave(edit self, host: Person, id: Text, format: Format, computers: List<Text>) {
  expect not @caves.any(cave => cave.id == id)
  code = @new_code(host, id)
  @caves.push(ModelCave { id, host, names: [host.shown()] + computers, code, format })
}

fn Model.new_code(edit self, host: Person, id: Str) -> Text {
  code = code_of(@clients[Int(host)], id)
  expect not @codes.has(code)
  @codes.push(code)
  code
}

// `send` is the call that should seat them, and returns the cave's id.
fn Model.join(edit self, person: Person, code: Str, send: fn() -> Text fails CallError) {
  index = @caves.find_where(cave => cave.code == code and cave.phase != :closed) else {
    expect send() fails e and e.kind is :not_found
    return
  }

  edit cave = @caves[index]
  if cave.names.has(person.shown()) or (cave.phase == :waiting and cave.names.size < 5) {
    expect send() == cave.id
    if not cave.names.has(person.shown()) { cave.names.push(person.shown()) }
  } else {
    expect send() fails e and e.kind is :invalid
  }
}

// How a request should end, if it isn't for a rematch that's already open.
fn verdict(cave: ModelCave, person: Person, request: Request) -> Str {
  if cave.phase == :closed or not cave.names.has(person.shown()) { return "not_found" }
  is_host = cave.host == person
  if not is_host and request is not (:leave | :rematch) { return "forbidden" }

  is_waiting = cave.phase == :waiting
  is_allowed = match request {
    :leave => is_waiting and not is_host
    :add_computer => is_waiting and cave.names.size < 5
    :remove(seat) => is_waiting and picked(cave.names.size, seat) != 0
    :close => is_waiting
    :start => is_waiting and cave.names.size >= 2
    :rematch => cave.phase == :finished
  }

  if is_allowed { "ok" } else { "invalid" }
}

fn Model.send(self, person: Person, cave: ModelCave, request: Request) {
  (client, id) = (@clients[Int(person)], cave.id)
  match request {
    :leave => client.send(Server.lobby.leave(id))
    :add_computer => client.send(Server.lobby.add_computer(id))
    :remove(seat) =>
      client.send(Server.lobby.remove(id, @players(cave)[picked(cave.names.size, seat)]))
    :close => client.send(Server.lobby.close(id))
    :start => client.send(Server.dealing.start(id, Seen.of(@players(cave))))
    :rematch => _ = client.send(Server.rematch.join(id))
  }
}

fn Model.people_in(self, cave: ModelCave) -> List<TestClient> {
  Person.all.filter(it => cave.names.has(it.shown())).map(it => @clients[Int(it)])
}

fn Model.players(self, cave: ModelCave) -> List<Player> {
  if cave.phase == :closed { return cave.names.map(_ => Player.computer(:pip)) }
  @people_in(cave)[0].send(Server.caves.one(cave.id)).seats.map(it => it.player)
}

fn Model.ask(edit self, person: Person, index: Int, request: Request) {
  cave = copy @caves[index]
  expected = verdict(cave, person, request)
  if request is :rematch and expected == "ok" { return @rematch(person, index) }

  expect ending(() => @send(person, cave, request)) == expected
  if expected != "ok" { return }
  match request {
    :leave => @caves[index].names.retain(name => name != person.shown())
    :add_computer => @caves[index].names.push(mice.filter(name => not cave.names.has(name))[0])
    :remove(seat) => {
      removed = @caves[index].names.remove(picked(cave.names.size, seat))
      if mice.has(removed) { return }
      @caves[index].code = @new_code(person, cave.id)
      @caves[index].removed.push(removed)
    }
    :close => @caves[index].phase = :closed
    :start => {
      drawn = names_in(@clients[Int(person)], cave.id)
      expect drawn.sorted() == cave.names.sorted()
      @caves[index] = ModelCave { ..cave, names: drawn, phase: :playing }
    }
    :rematch => never
  }
}

fn Model.rematch(edit self, person: Person, index: Int) {
  (client, cave) = (copy @clients[Int(person)], copy @caves[index])
  waiting = copy @caves.first_where(it => it.id == cave.rematch and it.phase == :waiting)
  if waiting is some(next) {
    if next.names.has(person.shown()) or not next.removed.has(person.shown()) {
      return @join(person, next.code, () => client.send(Server.rematch.join(cave.id)))
    }

    expect client.send(Server.rematch.join(cave.id)) fails e and e.message == removed_you
    return
  }

  id = client.send(Server.rematch.join(cave.id))
  @add_cave(
    person,
    id,
    cave.format,
    mice.filter(name => cave.names.has(name)).map(name => Text(name)),
  )
  @caves[index].rematch = id
}

fn Model.act(edit self, action: Action) {
  match action {
    :open(host, format) => {
      id = @clients[Int(host)].send(Server.lobby.open(Setup { ..friday, format }))
      @add_cave(host, id, format, [])
    }
    :join(person, pick) => {
      (client, code) = (copy @clients[Int(person)], copy @codes[picked(@codes.size, pick)])
      @join(person, code, () => client.send(Server.lobby.join(code)))
    }
    :ask(person, pick, request) => @ask(person, picked(@caves.size, pick), request)
    :finish(pick) => {
      index = picked(@caves.size, pick)
      if @caves[index].phase != :playing { return }
      (people, id) = (@people_in(@caves[index]), copy @caves[index].id)
      _ = finish_by_computer(people, id)
      if @caves[index].format is :whole_match { wait(6m) }
      expect table_of(people[0], id).game.is_over()
      @caves[index].phase = :finished
    }
    :crash => {
      kill()
      start([])
    }
  }
}

fn Model.check(self) {
  for person in Person.all {
    client = @clients[Int(person)]
    theirs = @caves.reversed().filter(cave => cave.names.has(person.shown()))
    expect client.send(Server.caves.mine())
        .map(it => (it.id, it.seats.map(occupant => Text(occupant.name)), it.status is :gathering))
      == theirs
        .filter(cave => cave.phase is :waiting | :playing)
        .map(cave => (cave.id, cave.names, cave.phase == :waiting))
    expect client.send(Server.record.all()).map(it => it.id).sorted()
      == theirs.filter(cave => cave.phase == :finished).flat_map(cave => in_record(cave)).sorted()
  }
}

// A match is in the record once for each of its games, and once for itself.
fn in_record(cave: ModelCave) -> List<Text> {
  List.filled(if cave.format is :one_game { 1 } else { cave.names.size + 1 }, cave.id)
}

// Every run starts just after Ann and Bo have finished a game or a match with a computer player.
fn agrees_with_model(format: Format, actions: [Action]) {
  opening: [Action] = [
    :open(:ann, format),
    :join(:bo, 0),
    :ask(:ann, 0, :add_computer),
    :ask(:ann, 0, :start),
    :finish(0),
  ]

  play_by_chance(() => {
    var model = Model { clients: [joined("ann"), joined("bo"), joined("cy"), signed_in("admin")] }
    for action in opening { model.act(action) }
    for action in actions {
      model.act(action)
      model.check()
    }
  })
}

test "seats, invitations and rematches match a plain model" (format: Format, actions: Actions)
    with scenarios {
  set_time_limit(2m)
  agrees_with_model(format, actions)
}

test "the next to ask joins a rematch, and only opens another once it has started or closed"
    with scenarios {
  agrees_with_model(each(Format.one_game, :whole_match), [
    :ask(:ann, 0, :rematch),
    :join(:cy, 0),
    :ask(:ann, 0, each(Request.start, :close, :remove(0), :remove(1), :add_computer)),
    :ask(:bo, 1, :rematch),
    :ask(:ann, 2, :rematch),
    :join(:admin, 1),
  ])
}

// The actions above seldom get as far as a removal from a rematch, so these begin with one.
type Move = ask(Person) | use_code(Person, Pick) | leave(Person) | remove(seat: Pick)
type Moves = List<Move> where it.size <= 12

test "whoever is removed from a waiting rematch, it keeps them out and takes the others" (
  moves: Moves,
) with scenarios {
  set_time_limit(2m)
  opening: List<Action> = [
    :ask(:ann, 0, :rematch), :ask(:bo, 1, :rematch), :ask(:ann, 0, :remove(0)),
  ]
  agrees_with_model(
    :one_game,
    opening + moves.map(move => match move {
      :ask(person) => Action.ask(person, 1, :rematch)
      :use_code(person, pick) => :join(person, pick)
      :leave(person) => :ask(person, 0, :leave)
      :remove(seat) => :ask(:ann, 0, :remove(seat))
    }),
  )
}
