import ./test/helpers { first_arrived, one_try }

// Delivers just the oldest frame of each burst, on the first try.
type OneFrameCard {}

OneFrameCard is Card {
  fn transmit(self, _home: HomeId, burst: Burst) -> Report { first_arrived(burst.id) }
}

with Card = OneFrameCard {}

fn Driver.home_with(edit self, frames: Int) -> HomeId {
  id = @add_home()
  for number in 0..frames { expect @enqueue(id, 100) == number }
  id
}

// Serves until nothing is queued, and returns the homes in the order of their turns.
fn Driver.drain(edit self) -> List<Int> {
  var order = List<Int>()
  while @serve_next() is some(turn) { order.push(Int(turn.home)) }
  order
}

test "busy homes take turns, and idle ones get none" {
  var driver = Driver()
  expect driver.drain() == []
  ids = [3, 0, 1, 2].map(frames => driver.home_with(frames))
  expect driver.drain() == [0, 2, 3, 0, 3, 0]
  expect driver.enqueue(ids[2], 100) == 1
  expect driver.drain() == [2]
  expect ids.map(id => driver.home(id).totals.delivered) == [3, 0, 2, 2]
}

test "a home's weight is 1 unless it's given one" {
  var driver = Driver()
  ids = [driver.add_home(), driver.add_home(weight: 16), driver.add_home(Settings {}, 3)]
  expect ids.map(id => Int(driver.weight(id))) == [1, 16, 3]
}

test "a bad report costs its home a turn, and no frames" {
  var driver = Driver()
  first = driver.home_with(1)
  _ = driver.home_with(1)
  Card.transmit.answer_next(Report { burst_id: 0, attempts: [9, 0, 0, 0], arrived: 1 })
  expect driver.serve_next() fails CardFault { reason: :too_many_attempts, .. }
  expect driver.drain() == [1, 0]
  expect driver.home(first).totals.delivered == 1
}

test "a fault names the home whose report was refused" {
  var driver = Driver()
  ids = List.filled_by(3, _ => driver.home_with(2))
  for id in ids {
    Card.transmit.answer_next(first_arrived(7))
    expect driver.serve_next() fails fault and fault.home == id
  }
}

test "a fault gives the first thing that's wrong with a report, in words" {
  var driver = Driver()
  _ = driver.home_with(0)
  id = driver.home_with(1)
  cases = [
    (7, u8(3), "the report isn't about the burst that's in flight"),
    (1, 3, "the report has more attempts than the retry chain allowed"),
    (2, 1, "the report acknowledges a frame that wasn't sent"),
  ]
  for (burst_id, tries, why) in cases {
    Card.transmit.answer_next(Report { burst_id, attempts: [tries, 0, 0, 0], arrived: 0b11 })
    expect driver.serve_next() fails fault
      and "{fault}" == "the card misreported a burst to home 1: {why}"
  }

  expect Card.transmit.calls.map(call => call.args.burst.id) == [0, 1, 2]
  expect driver.home(id).missing().numbers().list() == [0]
  expect driver.home(id).totals
    == Totals { bursts: 3, delivered: 0, resent: 2, unanswered_run: 0, airtime_ns: 0 }
}

fn repeat_first_report() {
  Card.transmit.answer_next(Card.transmit.calls[0].result else panic("the card has reported"))
}

test "one home's report can't acknowledge another home's frames" {
  var driver = Driver()
  _ = driver.home_with(1)
  other = driver.home_with(1)
  _ = driver.serve_next()
  repeat_first_report()
  expect driver.serve_next() fails CardFault { reason: :not_in_flight, .. }
  expect driver.home(other).missing().has(0)
}

test "a report from before a reset can't acknowledge the frames that came after" {
  var driver = Driver()
  id = driver.home_with(1)
  _ = driver.serve_next()
  _ = driver.reset_home(id, Settings {})
  _ = driver.enqueue(id, 100)
  repeat_first_report()
  expect driver.serve_next() fails CardFault { reason: :not_in_flight, .. }
  expect driver.home(id).missing().has(0)
}

test "a turn names the frames that it delivered, and not those that come after" {
  var driver = Driver()
  _ = driver.home_with(6)
  for burst_id, (arrived, numbers) in [(u64(0b10011), [0, 1, 4]), (0b1011, [2, 3, 5])] {
    Card.transmit.answer_next(one_try(burst_id, arrived))
    expect driver.serve_next()?.delivered.numbers().list() == numbers
  }
}

test "a burst of the largest frames counts every byte against the time limit" {
  var driver = Driver()
  id = driver.add_home()
  while driver.enqueue(id, 2304) is not none {}
  _ = driver.serve_next()

  // Five tries of three such frames take 44.8 ms, and of four they'd take 59.2 ms.
  burst = Card.transmit.calls[0].args.burst
  expect burst.frames.count() == 3 and burst.bytes == 3 * 2344
}

test "a reset hands back the missing frames, and starts again at 0" {
  var driver = Driver()
  first = driver.home_with(3)
  _ = driver.home_with(1)
  _ = driver.serve_next()
  expect driver.reset_home(first, Settings { window: 1 }).numbers().list() == [1, 2]
  expect driver.drain() == [1]
  expect driver.enqueue(first, 100) == 0
  expect driver.enqueue(first, 100) is none
  expect driver.drain() == [0]
}

test "a reset takes up each of the new settings, and forgets the rest" {
  var driver = Driver()
  id = driver.home_with(3)
  _ = driver.serve_next()
  settings = Settings { window: 7, time_limit_us: 16_000, probe_percent: 0 }
  _ = driver.reset_home(id, settings)
  expect driver.home(id) == Home(settings)
}

test announced_window {
  Int.min_value() => none
  -1              => none
  0               => none
  1               => 1
  63              => 63
  64              => 64
  65              => 64
  256             => 64
  Int.max_value() => 64
}

test "a larger window makes room, and the home keeps its frames, weight and other settings" {
  var driver = Driver()
  id = driver.add_home(Settings { window: 8, time_limit_us: 20_000, probe_percent: 10 }, weight: 3)
  for number in 0..8 { expect driver.enqueue(id, 1500) == number }
  expect driver.enqueue(id, 1500) is none

  driver.set_window(id, 32)
  home = driver.home(id)
  expect home.settings == Settings { window: 32, time_limit_us: 20_000, probe_percent: 10 }
  expect driver.weight(id) == 3
  expect home.missing().numbers().list() == [0, 1, 2, 3, 4, 5, 6, 7] and home.room() == 24
  expect driver.enqueue(id, 1500) == 8
}

test "a home keeps its place in the order of turns when its window is set" {
  var driver = Driver()
  ids = [3, 0, 1, 2].map(frames => driver.home_with(frames))
  driver.set_window(ids[each(0..4)], each(1, 64))
  expect driver.drain() == [0, 2, 3, 0, 3, 0]
}

// Never hears from home 0, and delivers the oldest frame of each burst to any other, unless it's
// stuck and makes no tries for those.
type DeadLinkCard { are_others_stuck: Bool = false }

DeadLinkCard is Card {
  fn transmit(self, home: HomeId, burst: Burst) -> Report {
    if Int(home) == 0 {
      return Report { burst_id: burst.id, attempts: [2, 1, 1, 1], arrived: 0 }
    }

    if @are_others_stuck {
      return Report { burst_id: burst.id, attempts: [0; 4], arrived: 0 }
    }

    first_arrived(burst.id)
  }
}

// Keeps the other home busy until home 0 has had a turn, and returns how many it had meanwhile.
fn Driver.turns_of_other(edit self, other: HomeId) -> Int {
  var turns = 0
  loop {
    _ = @enqueue(other, 100)
    turn = with Card = DeadLinkCard {} { @serve_next() }
    if turn?.home != other { return turns }
    turns += 1
  }
}

test "a silent home gets a tenth of the air" {
  var driver = Driver()
  silent = driver.home_with(1)
  other = driver.add_home(Settings { window: 1 })
  for _ in 0..100 { _ = driver.turns_of_other(other) }

  // Both send one frame at a time, but the silent home makes five tries of it, and the other one.
  before = [silent, other].map(id => driver.home(id).totals.airtime_ns)
  for _ in 0..100 { expect driver.turns_of_other(other) >= 45 }
  silent_ns = driver.home(silent).totals.airtime_ns - before[0]
  other_ns = driver.home(other).totals.airtime_ns - before[1]
  expect (other_ns - 9 * silent_ns).abs() < 1_000_000
}

test "behind the longest bursts, a silent home has only the turns that it could save up for" {
  var driver = Driver()
  silent = driver.add_home()
  _ = driver.enqueue(silent, 1)
  for _ in 0..4 {
    _ = with Card = DeadLinkCard {} { driver.serve_next() }
  }

  stuck = driver.add_home(Settings { time_limit_us: 1_000_000 })
  while driver.enqueue(stuck, 2304) is not none {}
  var order = ""
  for _ in 0..34 {
    turn = with Card = DeadLinkCard { are_others_stuck: true } { driver.serve_next() }
    order.add_int(Int(turn?.home else panic("both homes have frames")))
  }

  expect order == "1" + "00000000001".repeat(3)
}

test "a silent home stays silent when its window is set" {
  var driver = Driver()
  silent = driver.home_with(1)
  other = driver.add_home(Settings { window: 1 })
  for _ in 0..100 { _ = driver.turns_of_other(other) }
  for window in [1, 64, 64, 8] {
    driver.set_window(silent, window)
    expect driver.turns_of_other(other) >= 45
  }
}

test "a reset lets a silent home have its next turn" {
  var driver = Driver()
  silent = driver.home_with(1)
  other = driver.home_with(1)
  for _ in 0..10 { _ = driver.turns_of_other(other) }
  _ = driver.reset_home(silent, Settings {})
  _ = driver.enqueue(silent, 100)
  expect driver.turns_of_other(other) == 0
}

test "a home keeps its frames through 100,000 unanswered bursts" {
  var driver = Driver()
  silent = driver.home_with(3)
  with Card = DeadLinkCard {} {
    for _ in 0..100_000 { expect driver.serve_next()?.delivered.count() == 0 }
  }

  expect driver.home(silent).totals.unanswered_run == 100_000
  expect driver.home(silent).missing().numbers().list() == [0, 1, 2]
  expect driver.drain() == [0, 0, 0]
}

// Never makes a try, and adds up what each home's bursts would have taken with every retry.
type StuckCard { counted_ns: [Int; 2] = [0; 2] }

StuckCard is Card {
  fn transmit(edit self, home: HomeId, burst: Burst) -> Report {
    @counted_ns[Int(home)] += burst.chain.worst_case_ns(burst.bytes)
    Report { burst_id: burst.id, attempts: [0; 4], arrived: 0 }
  }
}

test "the longest bursts and the most unequal weights keep to README.md's allowance" {
  var driver = Driver(), card = StuckCard {}
  (long_weight, short_weight) = each((1, 16), (16, 1))
  long = driver.add_home(Settings { time_limit_us: u32.max_value() }, long_weight)
  short = driver.add_home(Settings { time_limit_us: 16_000 }, short_weight)
  while driver.enqueue(long, 2304) is not none {}
  _ = driver.enqueue(short, 1)

  allowance_ns = 941_000_000 / long_weight + 32_000_000 / short_weight
  for _ in 0..100_000 {
    _ = with Card = edit card { driver.serve_next() }
    expect (card.counted_ns[0] / long_weight - card.counted_ns[1] / short_weight).abs()
      <= allowance_ns
  }
}
