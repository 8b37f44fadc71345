// The caves on the first screen.
import widgets/relative_time { RelativeTime }
import ../../src/caves { Summary }
import ../../src/record { Outcome }
import ./countdown { Countdown }
import ./needed
import ./token { Token }
import ./words

pub view CaveCard(cave: Summary) {
  live need = needed.in_summary(cave)

  <li class="card cave-card" class.my-turn={@need is not none}>
    <div>
      <h3><a href="/caves/{cave.id}">{cave.setup.name}</a></h3>
      <p class="muted">{cave.seats.map(it => it.name).join(", ")}</p>
      if cave.setup.is_match() {
        <p class="muted">
          {cave.game_number.map(it => words.game_of(it, cave.seats.size)) else "A match"}
        </p>
      }
    </div>
    <span class="tokens wide-only">
      for seat, occupant in cave.seats { <Token seat={seat} occupant={occupant}/> }
    </span>
    <span class="state">
      match cave.status {
        :gathering => <span class="badge">"Not started"</span>
        :their_turn(name) => <span class="badge">"Waiting for {name}"</span>
        :between_games => <span class="badge">"Between games"</span>
        :my_turn(deadline) | :my_ready(deadline) => {
          if @need is some(need) { <span class="badge primary">{need.label}</span> }
          <small class="muted"><Countdown deadline={deadline}/></small>
        }
      }
    </span>
  </li>
}

pub view FinishedCard(outcome: Outcome) {
  <li class="card cave-card finished">
    <div>
      <h3><a href="/caves/{outcome.id}">{outcome.name}</a></h3>
      <p class="muted">
        if outcome.played is :whole_match { "Match against " } else { "Against " }
        <bdi>{outcome.rivals.join(", ")}</bdi> " · "
        <RelativeTime at={outcome.ended} is_past={true}/>
      </p>
    </div>
    <span class="badge" class.success={outcome.place == 1}>
      "{words.place(outcome.place)}, {words.points(outcome.score)}"
    </span>
  </li>
}
