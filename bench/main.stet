// Times the driver alone, against a card that does next to no work. The cost of a frame should
// stay the same as the run gets longer, and nearly the same as homes are added.
import ratepicker { Burst, Card, Driver, HomeId, Report, Settings, TimeLimit }

// Answers each first try, and loses about one frame in eight.
type QuickCard { noise: u64 = 1 }

QuickCard is Card {
  fn transmit(edit self, _home: HomeId, burst: Burst) -> Report {
    @noise = @noise *% 6364136223846793005 +% 1442695040888963407
    lost = @noise.rotate_left(17) & @noise.rotate_left(32) & @noise.rotate_left(49)
    Report { burst_id: burst.id, attempts: [1, 0, 0, 0], arrived: burst.frames.bits & ~lost }
  }
}

// Each home's queue is kept at `depth` frames, as far as its window allows.
fn measure(homes: Int, depth: Int, frames: Int) {
  var driver = Driver(), card = QuickCard {}, delivered = 0, bursts = 0
  for _ in 0..homes {
    id = driver.add_home()
    for _ in 0..depth { _ = driver.enqueue(id, 1500) }
  }

  start = Clock.monotonic()
  with Card = edit card {
    while delivered < frames {
      turn = driver.serve_next() else panic("every home has frames queued")
      delivered += turn.delivered.count()
      bursts += 1
      home = driver.home(turn.home)
      wanted = min(depth - home.missing().count(), home.room())
      for _ in 0..wanted { _ = driver.enqueue(turn.home, 1500) }
    }
  }

  ns = (Clock.monotonic() - start).float_seconds() * 1e9
  Console.print(
    "{homes} homes, queues of {depth}, {frames.with_commas()} frames: "
      + "{(ns / F64(delivered)).to_fixed(1)} ns a frame, {(ns / F64(bursts)).to_fixed(0)} ns a burst"
  )
}

// Never makes a try, so each burst counts as if it had used every retry.
type StuckCard {}

StuckCard is Card {
  fn transmit(self, _home: HomeId, burst: Burst) -> Report {
    Report { burst_id: burst.id, attempts: [0; 4], arrived: 0 }
  }
}

// The worst case for one call. Every burst costs all that the time limit allows, so the homes pay
// off their debts together, and one call goes through the whole line once for each millisecond.
fn measure_debts(homes: Int, time_limit_us: TimeLimit) {
  var driver = Driver(), longest = List<F64>(), total_ns = 0.0
  for _ in 0..homes {
    id = driver.add_home(Settings { time_limit_us })
    while driver.enqueue(id, 2304) is not none {}
  }

  rounds = 50
  with Card = StuckCard {} {
    for _ in 0..rounds {
      var longest_ns = 0.0
      for _ in 0..homes {
        start = Clock.monotonic()
        _ = driver.serve_next()
        ns = (Clock.monotonic() - start).float_seconds() * 1e9
        longest_ns = max(longest_ns, ns)
        total_ns += ns
      }

      longest.push(longest_ns)
    }
  }

  longest.sort_by(ns => ns)
  Console.print(
    "{homes} homes, stuck card, limit of {time_limit_us} us: "
      + "{(total_ns / F64(rounds * homes)).to_fixed(0)} ns a burst, "
      + "and {(longest[rounds / 2] / 1000.0).to_fixed(0)} us for a typical round's longest call"
  )
}

fn main() {
  measure(1, 64, 1_000_000)
  measure(1, 64, 100_000_000)
  measure(100, 64, 100_000_000)
  measure(10_000, 64, 100_000_000)
  measure(100, 1, 10_000_000)
  for homes in [100, 1000, 10_000] {
    for time_limit_us in [50_000, 1_000_000] { measure_debts(homes, TimeLimit(time_limit_us)) }
  }
}
