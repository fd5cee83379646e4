// A Driver against a plain list of Homes that take turns as NOTES.md says, with a card that says
// anything. plain.tests checks the Homes themselves.
import ratepicker {
  Burst, BurstIds, Card, CardFault, Driver, FrameSize, Home, HomeId, Percent, Report, Settings,
  WindowSize,
}

const home_count = 3

type Which = Int where 0 <= it < home_count

// An answer's bits are the frames that were lost.
type Behavior = answers(u64) | is_silent | never_sends | misreports

type Step =
  | enqueue(Which, FrameSize, u8)
  | reset(Which, WindowSize, u16, Percent)
  | serve(Behavior, u8)

fn Behavior.report(self, burst: Burst) -> Report {
  unsent = Report { burst_id: burst.id, attempts: [0; 4], arrived: 0 }
  match self {
    :answers(lost) => Report {
      ..unsent,
      attempts: [1, 0, 0, 0],
      arrived: burst.frames.bits & ~lost,
    }
    :is_silent => {
      var report = unsent
      for index, stage in burst.chain.stages { report.attempts[index] = stage.tries }
      report
    }
    :never_sends => unsent
    :misreports => Report { ..unsent, attempts: [9, 0, 0, 0], arrived: 1 }
  }
}

// Writes down the last burst that it was given.
type ScriptedCard { behavior: Behavior, sent: (Int, Burst)? = none }

ScriptedCard is Card {
  fn transmit(edit self, home: HomeId, burst: Burst) -> Report {
    @sent = (Int(home), burst)
    @behavior.report(burst)
  }
}

type Model {
  homes: List<Home>,
  line: List<Int> = [],
  silent: List<Int> = [],
  silent_credit_ns: Int = 0,
  ids: BurstIds = BurstIds(),
}

fn Model.are_silent_due(self) -> Bool { not @silent.is_empty() and @silent_credit_ns > 0 }

fn Model.next_home(self) -> Int? {
  if @are_silent_due() or @line.is_empty() { @silent.first() } else { @line.first() }
}

fn Model.withdraw(edit self, which: Int) {
  @line.retain(other => other != which)
  @silent.retain(other => other != which)
}

fn Model.end_turn(edit self, which: Int, cost_ns: Int) {
  was_silent = @silent.has(which)
  @withdraw(which)
  if not was_silent {
    @silent_credit_ns += cost_ns
    if @silent.is_empty() and @silent_credit_ns > 0 { @silent_credit_ns = 0 }
  } else if @line.is_empty() {
    @silent_credit_ns -= (9 * cost_ns).clamp(0, max(@silent_credit_ns, 0))
  } else {
    @silent_credit_ns -= 9 * cost_ns
  }

  if @homes[which].totals.unanswered_run >= 4 {
    @silent.push(which)
  } else if @homes[which].missing().count() > 0 {
    @line.push(which)
  }
}

// Serves one turn in both, and expects the same burst on the air and the same outcome.
fn Model.serve(edit self, edit driver: Driver, behavior: Behavior) {
  var card = ScriptedCard { behavior }
  which = @next_home() else {
    with Card = edit card { expect driver.serve_next() is none }
    expect card.sent is none
    return
  }

  edit home = @homes[which]
  burst = home.start_burst(edit @ids) else panic("it has a frame to send")
  airtime_before_ns = home.totals.airtime_ns
  if behavior is :misreports {
    home.cancel_burst()
    with Card = edit card {
      expect driver.serve_next() fails CardFault { home: blamed, reason: :too_many_attempts }
        and Int(blamed) == which
    }
  } else {
    delivered = home.finish_burst(behavior.report(burst))
    turn = with Card = edit card { driver.serve_next() }
    expect turn.map(served => (Int(served.home), served.delivered)) == (which, delivered)
  }

  expect card.sent == (which, burst)
  cost_ns = match behavior {
    :answers(_) | :is_silent => home.totals.airtime_ns - airtime_before_ns
    :never_sends | :misreports => burst.chain.worst_case_ns(burst.bytes)
  }

  @end_turn(which, cost_ns)
}

test "a driver agrees with a plain list of homes" (steps: List<Step>) {
  var driver = Driver()
  ids = List.filled_by(home_count, _ => driver.add_home())
  var model = Model { homes: List.filled(home_count, Home()) }
  for step in steps {
    match step {
      :enqueue(which, size, count) => for _ in 0..=count % 70 {
        was_idle = model.homes[which].missing().count() == 0
        number = model.homes[which].enqueue(size)
        expect driver.enqueue(ids[which], size) == number
        if was_idle { model.line.push(which) }
      }
      :reset(which, window, extra_us, probe_percent) => {
        settings = Settings { window, time_limit_us: 16_000 + 4 * u32(extra_us), probe_percent }
        expect driver.reset_home(ids[which], settings) == model.homes[which].missing()
        model.homes[which] = Home(settings)
        model.withdraw(which)
      }
      :serve(behavior, turns) => for _ in 0..=turns { model.serve(edit driver, behavior) }
    }

    for which, id in ids { expect driver.home(id) == model.homes[which] }
  }
}
