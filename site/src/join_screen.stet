// Where an invitation's link leads.
import router
import ../../src/lobby
import ./layout { Shell }
import ./needed { Title }
import ./waiting_room { SeatRow }
import ./words

view JoinScreen(code: Text) at "/join/{code}" in Shell {
  live invitation = await Server.lobby.preview(code)

  <Title name="Join {@invitation.setup.name}"/>
  <div class="card stack invitation">
    <hgroup>
      <p>"You're invited to"</p>
      <h1>{@invitation.setup.name}</h1>
      <p>{@invitation.setup.format.title}</p>
      <p>{words.setup(@invitation.setup)}</p>
    </hgroup>
    <ul class="list">
      for seat, occupant in @invitation.seats {
        <SeatRow seat={seat} occupant={occupant}></SeatRow>
      }
    </ul>
    if @invitation.my_cave is some(id) {
      <a class="button primary" href="/caves/{id}">"Go to your seat"</a>
    } else if @invitation.refusal is some(reason) {
      <p class="alert warning">{reason}</p>
    } else {
      <button
        class="primary"
        on.click={
          id = await Server.lobby.join(code)
          router.replace("/caves/{id}")
        }
      >
        "Take a seat"
      </button>
    }
  </div>
}
