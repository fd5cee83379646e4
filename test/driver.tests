// A Driver against a plain list of Homes that take turns as NOTES.md says, with a card that says
// anything. plain.tests checks the Homes themselves.
import ratepicker {
  Burst, BurstIds, Card, CardFault, Driver, FrameSize, Home, HomeId, Percent, Report, Settings,
  Weight, WindowSize,
}
import ./helpers { one_try }

const home_count = 4

type Which = Int where 0 <= it < home_count

// An answer's bits are the frames that were lost.
type Behavior = answers(u64) | never_answers | never_sends | misreports

type Step =
  | enqueue(Which, FrameSize, u8)
  | reset(Which, WindowSize, u16, Percent)
  | set_weight(Which, Weight)
  | set_window(Which, WindowSize)
  | serve(Behavior, u8)
  | trickle(Which, FrameSize, u8)  // A frame is queued before each of some turns.

fn Behavior.report(self, burst: Burst) -> Report {
  unsent = Report { burst_id: burst.id, attempts: [0; 4], arrived: 0 }
  match self {
    :answers(lost) => one_try(burst.id, burst.frames.bits & ~lost)
    :never_answers => {
      var report = unsent
      for index, stage in burst.chain.stages { report.attempts[index] = stage.tries }
      report
    }
    :never_sends => unsent
    :misreports => Report { ..unsent, attempts: [9, 0, 0, 0], arrived: 1 }
  }
}

// Writes down the last burst that it was given.
type ScriptedCard { behavior: Behavior, sent: (Int, Burst)? = none }

ScriptedCard is Card {
  fn transmit(edit self, home: HomeId, burst: Burst) -> Report {
    @sent = (Int(home), burst)
    @behavior.report(burst)
  }
}

type Model {
  homes: List<Home>,
  weights: List<Int>,
  balances_ns: List<Int> = List.filled(home_count, 16_000_000),
  light: List<Int> = [],
  this_round: List<Int> = [],
  next_round: List<Int> = [],
  silent: List<Int> = [],
  busy_lead_ns: Int = 0,
  ids: BurstIds = BurstIds(),
}

fn Model.are_silent_due(self) -> Bool { not @silent.is_empty() and @busy_lead_ns > 0 }

fn Model.pass_round(edit self) {
  for which, weight in @weights {
    @balances_ns[which] = min(@balances_ns[which] + weight * 1_000_000, 16_000_000)
  }
}

fn Model.has_busy_home(self) -> Bool { not (@light + @this_round + @next_round).is_empty() }

fn Model.next_home(edit self) -> Int? {
  if not @light.is_empty() { return @light.first() }
  if @are_silent_due() or not @has_busy_home() { return @silent.first() }
  loop {
    while not @this_round.is_empty() {
      which = @this_round.remove(0)
      if @balances_ns[which] >= 0 { return which }
      @next_round.push(which)
    }

    @pass_round()
    @this_round = replace(edit @next_round, [])
  }
}

fn Model.withdraw(edit self, which: Int) {
  @light.retain(other => other != which)
  @this_round.retain(other => other != which)
  @next_round.retain(other => other != which)
  @silent.retain(other => other != which)
}

fn Model.end_turn(edit self, which: Int, cost_ns: Int) {
  was_silent = @silent.has(which)
  @withdraw(which)
  if not was_silent {
    @balances_ns[which] -= cost_ns
    if not @has_busy_home() and not @are_silent_due() {
      while @balances_ns[which] + @weights[which] * 1_000_000 <= 16_000_000 { @pass_round() }
    }

    // The silent homes save up at most 16 ms of their own, which is nine times as much of this.
    @busy_lead_ns = min(@busy_lead_ns + cost_ns, 9 * 16_000_000)
    if @silent.is_empty() and @busy_lead_ns > 0 { @busy_lead_ns = 0 }
  } else if @has_busy_home() {
    @busy_lead_ns -= 9 * cost_ns
  } else {
    @busy_lead_ns -= (9 * cost_ns).clamp(0, max(@busy_lead_ns, 0))
    for _ in 0..cost_ns by 1_000_000 { @pass_round() }
  }

  if @homes[which].totals.unanswered_run >= 4 {
    @silent.push(which)
  } else if @homes[which].missing().count() > 0 {
    if @balances_ns[which] < 0 { @next_round.push(which) } else { @this_round.push(which) }
  }
}

fn Model.enqueue(edit self, edit driver: Driver, id: HomeId, size: FrameSize) {
  which = Int(id)
  if @homes[which].missing().count() == 0 {
    if @balances_ns[which] < 0 { @next_round.push(which) } else { @light.push(which) }
  }

  expect driver.enqueue(id, size) == @homes[which].enqueue(size)
}

// Serves one turn in both, and expects the same burst on the air and the same outcome.
fn Model.serve(edit self, edit driver: Driver, behavior: Behavior) {
  var card = ScriptedCard { behavior }
  which = @next_home() else {
    with Card = edit card { expect driver.serve_next() is none }
    expect card.sent is none
    return
  }

  edit home = @homes[which]
  burst = home.start_burst(edit @ids) else panic("it has a frame to send")
  airtime_before_ns = home.totals.airtime_ns
  if behavior is :misreports {
    home.cancel_burst()
    with Card = edit card {
      expect driver.serve_next() fails CardFault { home: blamed, reason: :too_many_attempts }
        and Int(blamed) == which
    }
  } else {
    delivered = home.finish_burst(behavior.report(burst))
    turn = with Card = edit card { driver.serve_next() }
    expect turn.map(served => (Int(served.home), served.delivered)) == (which, delivered)
  }

  expect card.sent == (which, burst)
  cost_ns = match behavior {
    :answers(_) | :never_answers => home.totals.airtime_ns - airtime_before_ns
    :never_sends | :misreports => burst.chain.worst_case_ns(burst.bytes)
  }

  @end_turn(which, cost_ns)
}

fn compare_with_model(weights: [Weight; home_count], steps: [Step]) {
  var driver = Driver()
  ids = weights.map(weight => driver.add_home(weight: weight))
  var model = Model {
    homes: List.filled(home_count, Home()),
    weights: weights.map(weight => Int(weight)),
  }

  for step in steps {
    match step {
      :enqueue(which, size, count) => for _ in 0..=count % 70 {
        model.enqueue(edit driver, ids[which], size)
      }
      :reset(which, window, extra_us, probe_percent) => {
        settings = Settings { window, time_limit_us: 16_000 + 4 * u32(extra_us), probe_percent }
        expect driver.reset_home(ids[which], settings) == model.homes[which].missing()
        model.homes[which] = Home(settings)
        model.withdraw(which)
      }
      :set_weight(which, weight) => {
        driver.set_weight(ids[which], weight)
        model.weights[which] = weight
      }
      :set_window(which, window) => {
        driver.set_window(ids[which], window)
        model.homes[which].set_window(window)
      }
      :serve(behavior, turns) => for _ in 0..=turns { model.serve(edit driver, behavior) }
      :trickle(which, size, turns) => for _ in 0..=turns {
        model.enqueue(edit driver, ids[which], size)
        model.serve(edit driver, :answers(0))
      }
    }

    for which, id in ids {
      expect driver.home(id) == model.homes[which] and driver.weight(id) == model.weights[which]
    }
  }
}

test "a driver agrees with a plain list of homes" (
  weights: [Weight; home_count],
  steps: List<Step>,
) {
  compare_with_model(weights, steps)
}

// Drawn steps seldom give the silent homes more than they can save up, so these lead up to that.
test "a driver agrees with the plain list when silent homes wait behind long bursts" (
  weights: [Weight; home_count],
  sizes: [FrameSize; 2],
  extra_us: u16,
) {
  compare_with_model(weights, [
    :enqueue(0, sizes[0], 0),
    :enqueue(1, sizes[1], 0),
    :serve(:never_answers, 20),
    :reset(2, 64, extra_us, 0),
    :enqueue(2, 2304, 63),
    :serve(:never_sends, 255),
  ])
}
