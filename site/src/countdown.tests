import test_server { Server, TestRequest, TestResponse, event_stream }
import test_tabs { css, open_tab, wait }

test "the time that's left is given in a unit that suits it" {
  expect time_left(-5s) == "0:00" and time_left(65s) == "1:05" and time_left(10m) == "10 min"
  expect time_left(90m) == "1 h 30 min" and time_left(24h) == "24 h" and time_left(100h) == "4 days"
}

test "a slow reply doesn't move a clock that's right" {
  asked = Clock.now()
  expect lead(asked, asked + each(0s, 2s, 5s), asked + 5s) == 0s
  expect lead(asked, asked + 95s, asked + 5s) == 90s
    and lead(asked, asked - 90s, asked + 5s) == -90s
}

// In a scene, a tab shares the server's clock. This server's is `ahead` of the tab's, and has one
// cave, where it's the reader's turn. At each of the `jumps`, it gets that much further ahead, just
// as if the device's clocks had been put back, or had stopped while it slept.
data OtherClock { ahead: Duration, deadline: Moment, jumps: List<Jump> = [] }

data Jump { at: Moment, by: Duration }

fn OtherClock.now(self) -> Moment {
  var now = Clock.now() + @ahead
  for jump in @jumps {
    if jump.at <= Clock.now() { now += jump.by }
  }

  now
}

OtherClock is Server {
  fn handle(self, request: TestRequest) -> TestResponse? {
    setup = `{"name": "Friday", "length": "quick", "pace": "live"}`
    status = "\{\"my_turn\": \"{@deadline}\"}"
    body: Text = match request.path.cut('?').0 {
      "/_calls/account/my_name" => `"ann"`
      "/_calls/caves/mine" =>
        "[\{\"id\": \"1\", \"setup\": {setup}, \"seats\": [], \"status\": {status}}]"
      "/_calls/record/recent" => "[]"
      "/_calls/server_time/now" => "\"{@now()}\""
      else => return event_stream()
    }

    TestResponse { status: 200, body, headers: [("content-type", "application/json")] }
  }
}

// What the page says ten seconds into a turn of two minutes.
fn shown_when_server_is(ahead: Duration) -> List<Text> {
  with Server = OtherClock { ahead, deadline: Clock.now() + ahead + 2m } {
    tab = open_tab("/")
    wait(10.5s)
    tab.texts(css(".time-left"))
  }
}

test "a device whose clock is slow doesn't promise time that the player hasn't got" with test_tabs {
  expect shown_when_server_is(each(0s, 90s)) == ["1:50 left"]
}

test "the time that's left is the server's, however wrong the device's clock is" (seconds: i32)
    with test_tabs {
  expect shown_when_server_is(1s * (Int(seconds) / 4)) == ["1:50 left"]
}

test "the time that's left is right again after the device sets its clock, or sleeps"
    with test_tabs {
  (ahead, after, by, asleep) = each(
    (-1h, 20s, 1h, 0s),
    (1h, 20s, -1h, 0s),
    (0s, 20s, 1h, 0s),
    (0s, 20s, -1h, 0s),
    (0s, 5s, 30s, 30s),
  )

  // A change to the device's clock moves the deadline too, as the device sees it.
  began = Clock.now()
  deadline = began + ahead + 2m + by - asleep
  with Server = OtherClock { ahead, deadline, jumps: [Jump { at: began + after, by }] } {
    tab = open_tab("/")
    wait(43.5s - asleep)
    expect tab.texts(css(".time-left")) == ["1:17 left"]
  }
}

// The device's clocks stay as they are for five seconds and `quiet_ms`, and then jump.
data Change { quiet_ms: QuietMs, by_ms: i32 }

type QuietMs = Int where 0 <= it <= 5000
type Changes = List<Change> where 1 <= it.size <= 4

test "five seconds after any jump of the device's clocks, the time that's left is the server's" (
  changes: Changes,
  is_hidden_meanwhile: Bool,
) with test_tabs {
  var jumps = List<Jump>(), at = Clock.now()
  for change in changes {
    at += 5s + 1ms * change.quiet_ms
    jumps.push(Jump { at, by: 1ms * Int(change.by_ms) })
  }

  // The deadline is a minute or so after the last jump, when the page shows every second.
  server = OtherClock {
    ahead: 0s,
    deadline: at + 1m + 1ms * changes.sum(it => Int(it.by_ms)),
    jumps,
  }

  with Server = copy server {
    tab = open_tab("/")
    if is_hidden_meanwhile { tab.hide() }
    wait(at - Clock.now())
    if is_hidden_meanwhile { tab.show() }
    wait(5s)
    for _ in 0..5 {
      left = server.deadline - server.now()
      [shown] = tab.texts(css(".time-left")) else panic("there's one cave")
      expect [left, left + 1s].any(time => shown == "{time_left(time)} left")
      wait(1700ms)
    }
  }
}
