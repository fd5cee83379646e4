import ./ratepicker { BurstIds, Chain, Driver, FrameSize, Frames, Home, Settings, Stage }
import ./test/helpers { one_try }

fn burst_of(frames: Int) -> Burst {
  var home = Home(), ids = BurstIds()
  for _ in 0..frames { _ = home.enqueue(100) }
  home.start_burst(edit ids) else panic("there's a frame to send")
}

test "the card catches a resend of an acknowledged frame" {
  var driver = Driver(), card = SimulatedCard(1)
  id = driver.add_home()
  card.connect(id, Link { snr_db: 60.0, answer_loss: 0.0 })
  expect card.transmit(id, burst_of(3)) == one_try(0, 7)
  expect card.neighbors.get(id)?.breach(burst_of(1)) == :resent_after_acknowledgment
}

test "the card catches a frame beyond the window" {
  var driver = Driver(), card = SimulatedCard(1)
  id = driver.add_home()
  card.connect(id, Link { snr_db: 60.0 }, window: 2)
  expect card.neighbors.get(id)?.breach(burst_of(2)) is none
  expect card.neighbors.get(id)?.breach(burst_of(3)) == :beyond_window
}

test "the card goes by a receiver's new window" {
  var driver = Driver(), card = SimulatedCard(1)
  id = driver.add_home()
  card.connect(id, Link { snr_db: 60.0 }, window: each(1, 64))
  card.set_window(id, 3)
  expect card.neighbors.get(id)?.breach(burst_of(3)) is none
  expect card.neighbors.get(id)?.breach(burst_of(4)) == :beyond_window
}

test "a receiver keeps its link and its frames, even those beyond its new window" {
  var driver = Driver(), card = SimulatedCard(1)
  id = driver.add_home()
  link = Link { snr_db: 60.0, answer_loss: 0.0 }
  card.connect(id, link)
  six = burst_of(6)
  _ = card.transmit(id, Burst { ..six, frames: Frames { first: 0, bits: 0b111101 } })

  card.set_window(id, 1)
  expect card.received(id) == 1 and card.neighbors.get(id)?.link == link
  expect card.neighbors.get(id)?.breach(burst_of(1)) == :resent_after_acknowledgment
  hole = Burst { ..six, frames: Frames { first: 1, bits: 1 } }
  expect card.transmit(id, hole).arrived == 0b11111 and card.received(id) == 6
}

test "when every answer is lost, the frames arrive but the card uses up the chain" {
  var driver = Driver(), card = SimulatedCard(1)
  id = driver.add_home()
  card.connect(id, Link { snr_db: 60.0, answer_loss: 1.0 })
  expect card.transmit(id, burst_of(3))
    == Report { burst_id: 0, attempts: [2, 1, 1, 1], arrived: 0 }
  expect card.received(id) == 3
}

test "a short frame has a chance at 0 dB, and none just below" {
  expect Link { snr_db: each(0.0, -0.0) }.chance(:mcs0, 100).to_fixed(3) == "0.746"
  expect Link { snr_db: -0.01 }.chance(:mcs0, 100) == 0.0
}

test "below 0 dB no frame arrives, whatever its size or speed" (
  seed: u8,
  snr_db: F64,
  rate: Rate,
  sizes: [FrameSize; 3],
) {
  var lone = Lone(seed)
  for size in sizes { _ = lone.home.enqueue(size) }
  burst = lone.home.start_burst(edit lone.ids) else panic("it has frames")
  stage = Stage { rate, tries: 5 }

  lone.card.set_link(lone.id, Link { snr_db: if snr_db < 0.0 { snr_db } else { -0.01 } })
  report = lone.card.transmit(lone.id, Burst { ..burst, chain: Chain(stage, stage, stage) })
  expect report == Report { burst_id: 0, attempts: [5, 5, 5, 1], arrived: 0 }
  expect lone.card.neighbors.get(lone.id)?.receiver == Receiver { window: 64 }
}

test "a large frame among small ones is lost more often than they are" {
  var large = 0, small = 0
  for seed in 0..10_000 {
    var driver = Driver(), card = SimulatedCard(seed)
    id = driver.add_home(Settings { probe_percent: 0 })
    card.connect(id, Link { snr_db: 3.0, answer_loss: 0.0 })
    for number in 0..10 {
      _ = driver.enqueue(id, if number == 0 { 1500 } else { 60 })
    }

    turn = with Card = edit card { driver.serve_next() }
    delivered = turn?.delivered else panic("the home has frames")
    large += Int(delivered.has(0))
    small += Int(delivered.has(1))
  }

  expect 4800 <= large <= 5200
  expect 9400 <= small <= 9700
}

// The frames that went before put these at any place in the home's ring, and vary their speed.
test "each frame of any burst arrives as often as its own length says" (
  earlier: u8,
  sizes: [FrameSize; 6],
  margin: u8,
) {
  var driver = Driver(), card = SimulatedCard(1), home = Home(), ids = BurstIds()
  id = driver.add_home()
  card.connect(id, Link { snr_db: 60.0, answer_loss: 0.0 })
  for _ in 0..earlier {
    _ = home.enqueue(1500)
    _ = home.finish_burst(
      card.transmit(id, home.start_burst(edit ids) else panic("it has a frame"))
    )
  }

  for size in sizes { _ = home.enqueue(size) }
  burst = home.start_burst(edit ids) else panic("it has frames")
  rate = burst.chain.stages[0].rate
  link = Link { snr_db: threshold_db(rate) + F64(margin % 5) - 2.0, answer_loss: 0.0 }
  card.set_link(id, link)

  // With no answers lost, there's a second try only if no frame arrived on the first.
  var arrivals = [0; 6]
  for seed in 0..1000 {
    var trial = SimulatedCard { ..card, rng: random.new(seed) }
    report = trial.transmit(id, burst)
    if report.attempts != [1, 0, 0, 0] { continue }
    for at in 0..6 { arrivals[at] += Int((report.arrived >> at) & 1) }
  }

  // 80 is five standard deviations, at the most uncertain chance.
  for at in 0..burst.frames.count() {
    expect (F64(arrivals[at]) - 1000.0 * link.chance(rate, Int(sizes[at]) + 40)).abs() < 80.0
  }
}

// A home without a Driver, on the card.
type Lone { card: SimulatedCard, id: HomeId, home: Home = Home(), ids: BurstIds = BurstIds() }

fn Lone.new(seed: Int) -> Lone {
  var lone = Lone { card: SimulatedCard(seed), id: HomeId(0) }
  lone.card.connect(lone.id, Link { snr_db: 28.0, answer_loss: 0.0 })
  lone
}

fn Lone.send(edit self) -> (Burst, Report) {
  burst = @home.start_burst(edit @ids) else panic("it has a frame")
  (burst, @card.transmit(@id, burst))
}

fn Lone.time_out(edit self) {
  @home.cancel_burst()
  @card.discard_report(@id)
}

// Whether the card would stop the program for a resend of this frame.
fn Lone.catches(self, number: Int) -> Bool {
  resend = Burst { ..burst_of(1), frames: Frames { first: number, bits: 1 } }
  @card.neighbors.get(@id)?.breach(resend) == :resent_after_acknowledgment
}

test "a burst that timed out can be sent again, though its frame arrived" {
  var lone = Lone(1)
  _ = lone.home.enqueue(1500)
  _ = lone.home.finish_burst(lone.send().1)
  _ = lone.home.enqueue(1500)
  (_, late) = lone.send()
  expect lone.catches(1)

  lone.time_out()
  expect lone.card.received(lone.id) == 2 and lone.catches(0)
  expect lone.home.finish_burst(late) fails :not_in_flight

  (burst, report) = lone.send()
  expect burst.frames.numbers().list() == [1]
  expect lone.home.finish_burst(report).numbers().list() == [1]
  expect lone.card.received(lone.id) == 2 and lone.catches(1)
}

test "discarding one home's report leaves another's standing, and needs no report before it" {
  var lone = Lone(1)
  other = HomeId(1)
  lone.card.connect(other, Link { snr_db: 28.0 })
  _ = lone.home.enqueue(1500)
  _ = lone.send()
  lone.card.discard_report(other)
  expect lone.catches(0) and lone.card.received(other) == 0
}

// Each burst has a new frame if there's room, on a link that may lose frames or answers.
data Exchange { snr_db: u8, answer_loss: u8, is_accepted: Bool, extra_timeouts: u8 }

test "the card catches a resend of just the frames that an accepted report has named" (
  seed: u8,
  exchanges: List<Exchange>,
) {
  var lone = Lone(seed), acknowledged = Set<Int>()
  for exchange in exchanges {
    snr_db = F64(exchange.snr_db % 8)
    lone.card.set_link(lone.id, Link { snr_db, answer_loss: F64(exchange.answer_loss) / 255.0 })
    _ = lone.home.enqueue(1500)
    (burst, report) = lone.send()
    receiver = lone.card.neighbors.get(lone.id)?.receiver
    if exchange.is_accepted {
      _ = lone.home.finish_burst(report)
      for number in Frames { ..burst.frames, bits: report.arrived }.numbers() {
        acknowledged.add(number)
      }
    } else {
      for _ in 0..=exchange.extra_timeouts % 3 { lone.time_out() }
    }

    expect lone.card.neighbors.get(lone.id)?.receiver == receiver
    for number in 0..=exchanges.size { expect lone.catches(number) == acknowledged.has(number) }
  }
}
