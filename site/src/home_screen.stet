// The first screen has a person's caves, and the form that opens another.
import calls { Seen }
import icons { Icon }
import router
import ../../share/setup { Format, Length, Pace, Setup }
import ../../src/caves
import ../../src/dealing
import ../../src/lobby
import ../../src/record
import ./cave_cards { CaveCard, FinishedCard }
import ./code_form { CodeForm }
import ./keep_up { KeepUp }
import ./layout { Field, Shell }
import ./needed

view HomeScreen() at "/" in Shell {
  live mine = await Server.caves.mine()
  live recent = await Server.record.recent()

  <KeepUp/>
  <header>
    <h1>"Your caves"</h1>
    <button on.click={practice()}><Icon name={icons.rat}/>"Play the computer"</button>
  </header>
  <div class="home">
    <div class="stack">
      if @mine.is_empty() {
        <div class="empty">
          <img src="/cheese.svg" alt="" width="64" height="64"/>
          <h2>"You aren't in a cave right now"</h2>
          <p>"Open one and invite your friends, or learn the game against the computer."</p>
        </div>
      } else {
        <ul class="cave-cards">
          for cave in @mine.sorted_by(it => needed.in_summary(it) is none) {
            <CaveCard cave={cave}/>
          }
        </ul>
      }
      if not @recent.is_empty() {
        <h2 class="recent">"Just finished"</h2>
        <ul class="cave-cards">
          for outcome in @recent key outcome.id { <FinishedCard outcome={outcome}/> }
        </ul>
      }
    </div>
    <aside class="stack"><OpenForm/><CodeForm/></aside>
  </div>
}

// If this is cut short, it leaves an ordinary cave that its host can start or close.
action practice() {
  skip if running

  id = await Server.lobby.open(Setup { name: "Practice", length: :quick, pace: :daily })
  for _ in 0..2 { await Server.lobby.add_computer(id) }
  cave = await Server.caves.one(id)

  // allow(unchecked-edit): nobody else has had this cave's invitation
  await Server.dealing.start(id, Seen.of(cave.seats.map(it => it.player)))
  router.push("/caves/{id}")
}

view OpenForm() {
  <form
    class="card"
    on.submit={
      id = await Server.lobby.open(form)
      form.reset()
      router.push("/caves/{id}")
    }
  >
    <h2>"Open a cave"</h2>
    <Field
      label="Cave name"
      name="name"
      placeholder="Friday fondue club"
      required
      autocomplete="off"
    />
    <label>
      "Games"
      <select name="format" value="one_game">
        for format in Format.all { <option value={format.name}>{format.title}</option> }
      </select>
    </label>
    <label>
      "Length"
      <select name="length" value="classic">
        for length in Length.all {
          <option value={length.name}>"{length.title}: {length.hand_size} cheeses each"</option>
        }
      </select>
    </label>
    <label>
      "Time for a turn"
      <select name="pace" value="daily">
        for pace in Pace.all { <option value={pace.name}>{pace.title}</option> }
      </select>
    </label>
    <button class="primary">"Open the cave"</button>
  </form>
}
