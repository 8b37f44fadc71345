// How long is left for a turn or a break.
import tab
import ../../src/server_time

// What the server's clock said at some time on the device's monotonic clock, which nobody can set.
data Reading { server_time: Moment, at: MonotonicTime }

fn Reading.time_at(self, now: MonotonicTime) -> Moment { @server_time + (now - @at) }

var reading: Reading? = none

// The monotonic clock may stop while the device sleeps, with no sign that it did, so each countdown
// keeps calling this. However many there are, it asks once in two or three seconds.
action compare_clocks() {
  skip if running

  asked = Clock.monotonic()

  // The page already reports an outage.
  told = await Server.server_time.now() catch _ { return }
  answered = Clock.monotonic()

  // The first reading takes the reply to have been slow, so as not to promise time that isn't
  // there.
  last = @reading else Reading { server_time: told, at: asked }
  correction = lead(last.time_at(asked), told, last.time_at(answered))
  @reading = Reading { ..last, server_time: last.server_time + correction }
  await sleep(2s)
}

// The server read its clock at some time between the question and the answer. This is the least
// difference that explains what it said, so a slow reply doesn't move a clock that's right.
fn lead(asked: Moment, told: Moment, answered: Moment) -> Duration {
  if told > answered { told - answered } else { min(told - asked, 0s) }
}

pub view Countdown(deadline: Moment) {
  var now = Clock.monotonic()

  task tick {
    restart on deadline

    compare_clocks()
    loop {
      @now = Clock.monotonic()
      await sleep(1s)
      if tab.visible { compare_clocks() }
    }
  }

  if @reading is some(reading) {
    <span class="time-left" role="timer">"{time_left(deadline - reading.time_at(@now))} left"</span>
  }
}

fn time_left(time: Duration) -> Text {
  seconds = max(time.ms(), 0).ceil_div(1000)
  minutes = seconds.ceil_div(60)
  if seconds < 600 { return "{seconds / 60}:{(seconds % 60).zero_pad(2)}" }
  if minutes < 60 { return "{minutes} min" }
  if minutes <= 48 * 60 and minutes % 60 == 0 { return "{minutes / 60} h" }
  if minutes <= 48 * 60 { return "{minutes / 60} h {minutes % 60} min" }
  "{minutes / (24 * 60)} days"
}
