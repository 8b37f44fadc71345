// The first screen has a person's caves, and the form that opens another.
import router
import ../../share/setup { Length, Pace }
import ../../src/caves { Summary }
import ../../src/lobby
import ./layout { Field, Shell }
import ./token { Token }

view HomeScreen() at "/" in Shell {
  live mine = await Server.caves.mine()

  task live { await Server.follow_changes() }

  <h1>"Your caves"</h1>
  <div class="home">
    if @mine.is_empty() {
      <div class="empty">
        <img src="/cheese.svg" alt="" width="64" height="64"/>
        <h2>"You aren't in a cave yet"</h2>
        <p>"Open one and invite your friends."</p>
      </div>
    } else {
      <ul class="cave-cards">
        for cave in @mine { <CaveCard cave={cave}/> }
      </ul>
    }
    <aside class="stack"><OpenForm/><CodeForm/></aside>
  </div>
}

view CaveCard(cave: Summary) {
  <li class="card cave-card">
    <div>
      <h3><a href="/caves/{cave.id}">{cave.setup.name}</a></h3>
      <p class="muted">{cave.seats.map(seat => seat.name).join(", ")}</p>
    </div>
    <span class="tokens">
      for number, seat in cave.seats { <Token seat={seat} number={number}/> }
    </span>
  </li>
}

view OpenForm() {
  <form
    class="card"
    on.submit={
      id = await Server.lobby.open(form)
      form.reset()
      router.push("/caves/{id}")
    }
  >
    <h2>"Open a cave"</h2>
    <Field
      label="Cave name"
      name="name"
      placeholder="Friday fondue club"
      required
      autocomplete="off"
    />
    <label>
      "Length"
      <select name="length" value="classic">
        for length in Length.all {
          <option value={length.name}>"{length.title}: {length.hand_size} cheeses each"</option>
        }
      </select>
    </label>
    <label>
      "Time for a turn"
      <select name="pace" value="daily">
        for pace in Pace.all { <option value={pace.name}>{pace.title}</option> }
      </select>
    </label>
    <button class="primary">"Open the cave"</button>
  </form>
}

view CodeForm() {
  fn look_up(code: Text) { router.push("/join/{code_in(code)}") }

  <form class="card" on.submit={look_up(form)}>
    <h2>"Join a friend's"</h2>
    <Field
      label="Invitation code"
      name="code"
      placeholder="k7qm-2x9d-ht4b"
      required
      autocomplete="off"
      autocapitalize="none"
    />
    <button>"Find the cave"</button>
  </form>
}

// People paste the whole link too, or type spaces for the hyphens.
fn code_in(typed: Str) -> Text {
  (before, after) = typed.trim().cut_last('/')
  (after else before).replace(" ", "-")
}
