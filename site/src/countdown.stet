// How long is left for a turn.
import ../../src/server_time

// How far the server's clock is ahead of this device's.
var server_lead = 0s

action compare_clocks() {
  skip if running

  asked = Clock.now()

  // The page already reports an outage, and the next turn asks again.
  told = await Server.server_time.now() catch _ { return }
  @server_lead = lead(asked, told, Clock.now())
}

// The server read its clock at some time between the question and the answer. This is the least
// difference that explains what it said, so a slow reply doesn't move a clock that's right.
fn lead(asked: Moment, told: Moment, answered: Moment) -> Duration {
  if told > answered { told - answered } else { min(told - asked, 0s) }
}

pub view Countdown(deadline: Moment) {
  var now = Clock.now()

  task tick {
    restart on deadline

    compare_clocks()
    loop {
      @now = Clock.now()
      await sleep(1s)
    }
  }

  <span class="time-left" role="timer">"{time_left(deadline - (@now + @server_lead))} left"</span>
}

fn time_left(time: Duration) -> Text {
  seconds = max(time.ms(), 0).ceil_div(1000)
  minutes = seconds.ceil_div(60)
  if seconds < 600 { return "{seconds / 60}:{(seconds % 60).zero_pad(2)}" }
  if minutes < 60 { return "{minutes} min" }
  if minutes <= 48 * 60 and minutes % 60 == 0 { return "{minutes / 60} h" }
  if minutes <= 48 * 60 { return "{minutes / 60} h {minutes % 60} min" }
  "{minutes / (24 * 60)} days"
}
