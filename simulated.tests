import ./ratepicker { BurstIds, Chain, FrameSize, Frames, Home, Settings, Stage }
import ./test/helpers { Lone, Village, one_try }

const clear = Link { snr_db: 28.0, answer_loss: 0.0 }
const perfect = Link { snr_db: 60.0, answer_loss: 0.0 }

fn burst_of(frames: Int) -> Burst {
  var home = Home(), ids = BurstIds()
  for _ in 0..frames { _ = home.enqueue(100) }
  home.start_burst(edit ids) else panic("there's a frame to send")
}

fn Lone.send(edit self) -> (Burst, Report) {
  burst = @start()
  (burst, @transmit(burst))
}

fn Lone.time_out(edit self) {
  @home.cancel_burst()
  @card.discard_report(@id)
}

fn Lone.neighbor(self) -> Neighbor { connected(@card.neighbors, @id) }

fn Lone.breach(self, burst: Burst) -> Breach? { @neighbor().breach(burst) }

// Whether the card would stop the program for a resend of this frame.
fn Lone.catches(self, number: Int) -> Bool {
  resend = Burst { ..burst_of(1), frames: Frames { first: number, bits: 1 } }
  @breach(resend) == :resent_after_acknowledgment
}

test "the card catches a resend of an acknowledged frame" {
  var lone = Lone(1, perfect)
  expect lone.transmit(burst_of(3)) == one_try(0, 7)
  expect lone.breach(burst_of(1)) == :resent_after_acknowledgment
}

test "the card catches a frame beyond the window" {
  var lone = Lone(1, Link { snr_db: 60.0 }, window: 2)
  expect lone.breach(burst_of(2)) is none
  expect lone.breach(burst_of(3)) == :beyond_window
}

test "the card goes by a receiver's new window" {
  var lone = Lone(1, Link { snr_db: 60.0 }, window: each(1, 64))
  lone.card.set_window(lone.id, 3)
  expect lone.breach(burst_of(3)) is none
  expect lone.breach(burst_of(4)) == :beyond_window
}

test "a receiver keeps its link and its frames, even those beyond its new window" {
  var lone = Lone(1, perfect)
  six = burst_of(6)
  _ = lone.transmit(Burst { ..six, frames: Frames { first: 0, bits: 0b111101 } })

  lone.card.set_window(lone.id, 1)
  expect lone.card.received(lone.id) == 1 and lone.neighbor().link == perfect
  expect lone.breach(burst_of(1)) == :resent_after_acknowledgment
  hole = Burst { ..six, frames: Frames { first: 1, bits: 1 } }
  expect lone.transmit(hole).arrived == 0b11111 and lone.card.received(lone.id) == 6
}

test "when every answer is lost, the frames arrive but the card uses up the chain" {
  var lone = Lone(1, Link { snr_db: 60.0, answer_loss: 1.0 })
  expect lone.transmit(burst_of(3)) == Report { burst_id: 0, attempts: [2, 1, 1, 1], arrived: 0 }
  expect lone.card.received(lone.id) == 3
}

test "a short frame has a chance at 0 dB, and none just below" {
  expect Link { snr_db: each(0.0, -0.0) }.chance(:mcs0, 100).to_fixed(3) == "0.746"
  expect Link { snr_db: -0.01 }.chance(:mcs0, 100) == 0.0
}

test "below 0 dB no frame arrives, whatever its size or speed" (
  seed: u8,
  snr_db: F64,
  rate: Rate,
  sizes: [FrameSize; 3],
) {
  var lone = Lone(seed, clear)
  for size in sizes { _ = lone.home.enqueue(size) }
  burst = lone.start()
  stage = Stage { rate, tries: 5 }

  lone.card.set_link(lone.id, Link { snr_db: if snr_db < 0.0 { snr_db } else { -0.01 } })
  report = lone.transmit(Burst { ..burst, chain: Chain(stage, stage, stage) })
  expect report == Report { burst_id: 0, attempts: [5, 5, 5, 1], arrived: 0 }
  expect lone.neighbor().arrived == Arrivals {} and lone.neighbor().window == 64
}

test "a large frame among small ones is lost more often than they are" {
  var large = 0, small = 0
  for seed in 0..10_000 {
    var village = Village(seed)
    id = village.add_idle(3.0, Settings { probe_percent: 0 })
    village.card.set_link(id, Link { snr_db: 3.0, answer_loss: 0.0 })
    for number in 0..10 {
      _ = village.driver.enqueue(id, if number == 0 { 1500 } else { 60 })
    }

    delivered = village.serve().delivered
    large += Int(delivered.has(0))
    small += Int(delivered.has(1))
  }

  expect 4800 <= large <= 5200
  expect 9400 <= small <= 9700
}

// The frames that went before put these at any place in the home's ring, and vary their speed.
test "each frame of any burst arrives as often as its own length says" (
  earlier: u8,
  sizes: [FrameSize; 6],
  margin: u8,
) {
  var lone = Lone(1, perfect)
  for _ in 0..earlier { _ = lone.send_frame() }
  for size in sizes { _ = lone.home.enqueue(size) }
  burst = lone.start()
  rate = burst.chain.stages[0].rate
  link = Link { snr_db: threshold_db(rate) + F64(margin % 5) - 2.0, answer_loss: 0.0 }
  lone.card.set_link(lone.id, link)

  // With no answers lost, there's a second try only if no frame arrived on the first.
  var arrivals = [0; 6]
  for seed in 0..1000 {
    var trial = SimulatedCard { ..lone.card, rng: random.new(seed) }
    report = trial.transmit(lone.id, burst)
    if report.attempts != [1, 0, 0, 0] { continue }
    for at in 0..6 { arrivals[at] += Int((report.arrived >> at) & 1) }
  }

  // 80 is five standard deviations, at the most uncertain chance.
  for at in 0..burst.frames.count() {
    expect (F64(arrivals[at]) - 1000.0 * link.chance(rate, Int(sizes[at]) + 40)).abs() < 80.0
  }
}

test "a burst that timed out can be sent again, though its frame arrived" {
  var lone = Lone(1, clear)
  _ = lone.send_frame()
  _ = lone.home.enqueue(1500)
  (_, late) = lone.send()
  expect lone.catches(1)

  lone.time_out()
  expect lone.card.received(lone.id) == 2 and lone.catches(0)
  expect lone.home.finish_burst(late) fails :not_in_flight

  (burst, report) = lone.send()
  expect burst.frames.numbers().list() == [1]
  expect lone.home.finish_burst(report).numbers().list() == [1]
  expect lone.card.received(lone.id) == 2 and lone.catches(1)
}

test "discarding one home's report leaves another's standing, and needs no report before it" {
  var lone = Lone(1, clear)
  other = HomeId(1)
  lone.card.connect(other, Link { snr_db: 28.0 })
  _ = lone.home.enqueue(1500)
  _ = lone.send()
  lone.card.discard_report(other)
  expect lone.catches(0) and lone.card.received(other) == 0
}

test "connecting a home again empties its receiver, and leaves no report to discard" {
  var lone = Lone(1, perfect)
  expect lone.send_frame() == [0] and lone.send_frame() == [1]
  lone.card.connect(lone.id, perfect)
  lone.card.discard_report(lone.id)
  expect lone.card.received(lone.id) == 0 and lone.card.elapsed_ns == 4_390_768

  lone.home = Home()
  expect lone.send_frame() == [0] and lone.card.received(lone.id) == 1
}

test "the card times each try by its own formula, which a home's airtime rounds up" {
  var village = Village(1)
  id = village.add_idle(60.0)
  village.card.set_link(id, perfect)
  _ = village.driver.enqueue(id, 1500)
  _ = village.serve()
  expect village.card.elapsed_ns == 2_195_384
  expect village.driver.home(id).totals.airtime_ns == 2_195_740

  village.card.set_link(id, Link { ..perfect, snr_db: -1.0 })
  _ = village.driver.enqueue(id, 1500)
  _ = village.serve()
  expect village.card.elapsed_ns == 13_172_304
  expect village.driver.home(id).totals.airtime_ns == 13_174_440
}

// Each burst has a new frame if there's room, on a link that may lose frames or answers.
data Exchange { snr_db: u8, answer_loss: u8, is_accepted: Bool, extra_timeouts: u8 }

test "the card catches a resend of just the frames that an accepted report has named" (
  seed: u8,
  exchanges: List<Exchange>,
) {
  var lone = Lone(seed, clear), acknowledged = Set<Int>()
  for exchange in exchanges {
    snr_db = F64(exchange.snr_db % 8)
    lone.card.set_link(lone.id, Link { snr_db, answer_loss: F64(exchange.answer_loss) / 255.0 })
    _ = lone.home.enqueue(1500)
    (burst, report) = lone.send()
    arrived = lone.neighbor().arrived
    if exchange.is_accepted {
      _ = lone.home.finish_burst(report)
      for number in Frames { ..burst.frames, bits: report.arrived }.numbers() {
        acknowledged.add(number)
      }
    } else {
      for _ in 0..=exchange.extra_timeouts % 3 { lone.time_out() }
    }

    expect lone.neighbor().arrived == arrived and lone.neighbor().window == 64
    for number in 0..=exchanges.size { expect lone.catches(number) == acknowledged.has(number) }
  }
}
