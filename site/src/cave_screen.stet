// One cave, from its lobby to its final scores.
import ../../src/caves
import ./layout { Shell }
import ./waiting_room { WaitingRoom }
import ./words

view CaveScreen(id: Text) at "/caves/{id}" in Shell {
  live cave = await Server.caves.one(id)

  task live { await Server.follow_changes() }

  <title>{@cave.setup.name}</title>
  <header>
    <hgroup>
      <h1>{@cave.setup.name}</h1>
      <p>{words.setup(@cave.setup)}</p>
    </hgroup>
  </header>
  match @cave.stage {
    :waiting(invitation) => <WaitingRoom cave={@cave} invitation={invitation}/>
    :playing(table) => <p>"Round {table.game.round()}"</p>
  }
}
