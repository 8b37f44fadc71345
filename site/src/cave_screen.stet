// One cave, from its lobby to its final scores.
import ../../src/caves
import ./game_table { GameTable }
import ./keep_up { KeepUp }
import ./layout { Shell }
import ./results { Results }
import ./waiting_room { WaitingRoom }
import ./words

view CaveScreen(id: Text) at "/caves/{id}" in Shell {
  live cave = await Server.caves.one(id)
  live company = words.Company { seats: @cave.seats, my_seat: @cave.my_seat }
  live is_my_turn = @cave.stage is :playing(table)
    and not table.game.is_over()
    and table.game.seat_to_move() == @cave.my_seat

  <KeepUp/>
  <title>{@cave.setup.name}</title>
  if @is_my_turn { <title>"Your turn · {@cave.setup.name}"</title> }
  <hgroup class="cave-title">
    <h1>{@cave.setup.name}</h1>
    <p>{words.setup(@cave.setup)}</p>
  </hgroup>
  match @cave.stage {
    :waiting(invitation) => <WaitingRoom cave={@cave} invitation={invitation}/>
    :playing(table) if table.game.is_over() => <Results
      id={id}
      game={table.game}
      company={@company}
      has_rematch={table.has_rematch}
    />
    :playing(table) => <GameTable id={id} table={table} company={@company}/>
  }
}
