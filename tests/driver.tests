// A Driver against a plain list of Homes that take turns as NOTES.md says, with a card that says
// anything. plain.tests checks the Homes themselves.
import ratepicker {
  Burst, BurstIds, Card, CardFault, Driver, FrameSize, Home, HomeId, Percent, Report, Settings,
  WindowSize,
}

const home_count = 3

type Which = Int where 0 <= it < home_count

// An answer's bits are the frames that were lost.
type Behavior = answers(u64) | is_silent | never_sends | misreports

type Step =
  | enqueue(Which, FrameSize, u8)
  | reset(Which, WindowSize, u16, Percent)
  | serve(Behavior, u8)

fn Behavior.report(self, burst: Burst) -> Report {
  unsent = Report { burst_id: burst.id, attempts: [0; 4], arrived: 0 }
  match self {
    :answers(lost) => Report {
      ..unsent,
      attempts: [1, 0, 0, 0],
      arrived: burst.frames.bits & ~lost,
    }
    :is_silent => {
      var report = unsent
      for index, stage in burst.chain.stages { report.attempts[index] = stage.tries }
      report
    }
    :never_sends => unsent
    :misreports => Report { ..unsent, attempts: [9, 0, 0, 0], arrived: 1 }
  }
}

// Writes down the last burst that it was given.
type ScriptedCard { behavior: Behavior, sent: (Int, Burst)? = none }

ScriptedCard is Card {
  fn transmit(edit self, home: HomeId, burst: Burst) -> Report {
    @sent = (Int(home), burst)
    @behavior.report(burst)
  }
}

type Model {
  homes: List<Home>,
  line: List<Int> = [],
  sitting_out: List<Int>,
  ids: BurstIds = BurstIds(),
}

// Takes homes from the line until one has its turn and something to send.
fn Model.next_home(edit self) -> Int? {
  while not @line.is_empty() {
    which = @line.remove(0)
    if @sitting_out[which] > 0 {
      @sitting_out[which] -= 1
      @line.push(which)
    } else if @homes[which].missing().count() > 0 {
      return which
    }
  }

  none
}

// Serves one turn in both, and expects the same burst on the air and the same outcome.
fn Model.serve(edit self, edit driver: Driver, behavior: Behavior) {
  var card = ScriptedCard { behavior }
  which = @next_home() else {
    with Card = edit card { expect driver.serve_next() is none }
    expect card.sent is none
    return
  }

  edit home = @homes[which]
  burst = home.start_burst(edit @ids) else panic("it has a frame to send")
  if behavior is :misreports {
    home.cancel_burst()
    with Card = edit card {
      expect driver.serve_next() fails CardFault { home: blamed, reason: :too_many_attempts }
        and Int(blamed) == which
    }
  } else {
    delivered = home.finish_burst(behavior.report(burst))
    turn = with Card = edit card { driver.serve_next() }
    expect turn.map(served => (Int(served.home), served.delivered)) == (which, delivered)
    @sitting_out[which] = min(home.totals.unanswered_run, 32)
  }

  expect card.sent == (which, burst)
  if home.missing().count() > 0 { @line.push(which) }
}

test "a driver agrees with a plain list of homes" (steps: List<Step>) {
  var driver = Driver()
  ids = List.filled_by(home_count, _ => driver.add_home())
  var model = Model {
    homes: List.filled(home_count, Home()),
    sitting_out: List.filled(home_count, 0),
  }

  for step in steps {
    match step {
      :enqueue(which, size, count) => for _ in 0..=count % 70 {
        number = model.homes[which].enqueue(size)
        expect driver.enqueue(ids[which], size) == number
        if number is not none { model.line.push_unique(which) }
      }
      :reset(which, window, extra_us, probe_percent) => {
        settings = Settings { window, time_limit_us: 16_000 + 4 * u32(extra_us), probe_percent }
        expect driver.reset_home(ids[which], settings) == model.homes[which].missing()
        model.homes[which] = Home(settings)
        model.sitting_out[which] = 0
      }
      :serve(behavior, turns) => for _ in 0..=turns { model.serve(edit driver, behavior) }
    }

    for which, id in ids { expect driver.home(id) == model.homes[which] }
  }
}
