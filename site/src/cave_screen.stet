// One cave, from its lobby to its final scores.
import ../../share/tally { Tally }
import ../../src/caves { Table }
import ./break_panel { BreakPanel }
import ./game_table { GameTable }
import ./keep_up { KeepUp }
import ./layout { Shell }
import ./match_table { MatchTable }
import ./needed { CaveTitle }
import ./results { Finale, GameFinale, PlayAgain, SalesAndReplay }
import ./waiting_room { WaitingRoom }
import ./words
import ./words { Company }

// `game` is the number of a match's finished game, to show in place of what's happening now.
view CaveScreen(id: Text, game: Int? = none) at "/caves/{id}" in Shell {
  live cave = await Server.caves.one(id)
  live company = Company { seats: @cave.seats, my_seat: @cave.my_seat }
  live playing = if @cave.stage is :playing(table) { some(table) } else { none }
  live tally = if @cave.setup.is_match() { @playing.map(table => tally_of(table)) } else { none }
  live opened = @tally?.games.first_where(it => it.number == game and it.is_over())
  live need = if @playing is some(table) { needed.at_table(table, @cave.my_seat) } else { none }

  <KeepUp/>
  <CaveTitle name={@cave.setup.name} need={@need}/>
  <hgroup class="cave-title">
    <h1>{@cave.setup.name}</h1>
    if @tally is some(tally) {
      <p class="badge primary">
        {words.game_of(@opened?.number else tally.games.size, tally.players)}
      </p>
    } else if @playing is none {
      <p class="badge">{@cave.setup.format.title}</p>
    }
    <p>{words.setup(@cave.setup)}</p>
  </hgroup>
  match (@cave.stage, @tally) {
    (:waiting(invitation), _) => <WaitingRoom cave={@cave} invitation={invitation}/>
    (:playing(table), none) => <SingleGame id={id} table={table} company={@company}/>
    (:playing(table), some(tally)) => if @opened is some(opened) {
      <div class="game">
        <GameFinale game={opened} company={@company} is_in_match={true}>
          if @need is some(need) { <p class="badge primary" role="status">{need.label}</p> }
          <a class="button primary" href="/caves/{id}">"Back to the match"</a>
        </GameFinale>
        <MatchTable id={id} tally={tally} company={@company}/>
      </div>
      <SalesAndReplay key={opened.number} game={opened} company={@company}/>
    } else {
      <Match key={table.game.number} id={id} table={table} tally={tally} company={@company}/>
    }
  }
}

view SingleGame(id: Str, table: Table, company: Company) {
  if table.game.is_over() {
    <GameFinale game={table.game} company={company} is_in_match={false}>
      <PlayAgain id={id} has_rematch={table.has_rematch}/>
    </GameFinale>
    <SalesAndReplay game={table.game} company={company}/>
  } else {
    <GameTable id={id} table={table} company={company}></GameTable>
  }
}

view Match(id: Str, table: Table, tally: Tally, company: Company) {
  if not table.game.is_over() {
    <GameTable id={id} table={table} company={company}>
      <MatchTable id={id} tally={tally} company={company}/>
    </GameTable>
  } else if table.game.number < tally.players {
    <BreakPanel id={id} table={table} company={company}/>
    <div class="game">
      <GameFinale game={table.game} company={company} is_in_match={true}></GameFinale>
      <MatchTable id={id} tally={tally} company={company}/>
    </div>
    <SalesAndReplay game={table.game} company={company}/>
  } else {
    <div class="game">
      <Finale tally={tally} contest="the match" company={company}>
        <PlayAgain id={id} has_rematch={table.has_rematch}/>
      </Finale>
      <MatchTable id={id} tally={tally} company={company}/>
    </div>
  }
}

fn tally_of(table: Table) -> Tally {
  Tally { players: table.game.players, games: table.earlier + [table.game] }
}
