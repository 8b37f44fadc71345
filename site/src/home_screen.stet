// The first screen has a person's caves, and the form that opens another.
import ../../share/setup { Length, Pace }
import ../../src/caves { Summary }
import ../../src/lobby
import ./layout { Field, Shell }

view HomeScreen() at "/" in Shell {
  live mine = await Server.caves.mine()

  task live { await Server.follow_changes() }

  <h1>"Your caves"</h1>
  <div class="home">
    if @mine.is_empty() {
      <div class="empty">
        <img src="/cheese.svg" alt="" width="64" height="64"/>
        <h2>"You aren't in a cave yet"</h2>
        <p>"Open one and invite your friends."</p>
      </div>
    } else {
      <ul class="cave-cards">
        for cave in @mine { <CaveCard cave={cave}/> }
      </ul>
    }
    <aside class="stack"><OpenForm/></aside>
  </div>
}

view CaveCard(cave: Summary) {
  <li class="card cave-card"><h3>{cave.setup.name}</h3></li>
}

view OpenForm() {
  <form class="card" on.submit={_ = await Server.lobby.open(form)}>
    <h2>"Open a cave"</h2>
    <Field
      label="Cave name"
      name="name"
      placeholder="Friday fondue club"
      required
      autocomplete="off"
    />
    <label>
      "Length"
      <select name="length" value="classic">
        for length in Length.all {
          <option value={length.name}>"{length.title}: {length.hand_size} cheeses each"</option>
        }
      </select>
    </label>
    <label>
      "Time for a turn"
      <select name="pace" value="daily">
        for pace in Pace.all { <option value={pace.name}>{pace.title}</option> }
      </select>
    </label>
    <button class="primary">"Open the cave"</button>
  </form>
}
