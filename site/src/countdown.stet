// How long is left for a turn.

pub view Countdown(deadline: Moment) {
  var now = Clock.now()

  task tick {
    restart on deadline

    loop {
      @now = Clock.now()
      await sleep(1s)
    }
  }

  <span class="time-left" role="timer">"{time_left(deadline - @now)} left"</span>
}

fn time_left(time: Duration) -> Text {
  seconds = max(time.ms(), 0).ceil_div(1000)
  minutes = seconds.ceil_div(60)
  if seconds < 600 { return "{seconds / 60}:{(seconds % 60).zero_pad(2)}" }
  if minutes < 60 { return "{minutes} min" }
  if minutes <= 48 * 60 and minutes % 60 == 0 { return "{minutes / 60} h" }
  if minutes <= 48 * 60 { return "{minutes / 60} h {minutes % 60} min" }
  "{minutes / (24 * 60)} days"
}
