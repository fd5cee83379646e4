// The driver against the simulated card, as a user of the package would run them.
import ratepicker { Card, Driver, FrameSize, Frames, HomeId, Percent, Rate, Settings, WindowSize }
import ratepicker/simulated { Link, SimulatedCard }

// Frames 0, spacing, 2 * spacing and so on have one size, and the rest have another.
data Traffic { spacing: Int, size: FrameSize, rest: FrameSize }

fn Traffic.size_of(self, number: Int) -> FrameSize {
  if number % @spacing == 0 { @size } else { @rest }
}

fn all_of(size: FrameSize) -> Traffic { Traffic { spacing: 1, size, rest: size } }

type Rig {
  driver: Driver,
  card: SimulatedCard,
  home: HomeId,
  traffic: Traffic = all_of(1500),
  queued: Int = 0,
}

fn Rig.new(seed: Int, snr_db: F64, settings: Settings = Settings {}) -> Rig {
  var driver = Driver(), card = SimulatedCard(seed)
  home = driver.add_home(settings)
  card.connect(home, Link { snr_db }, settings.window)
  Rig { driver, card, home }
}

// Serves one burst, and returns the frames that it delivered.
fn Rig.serve(edit self) -> Frames {
  turn = with Card = edit @card { @driver.serve_next() }
  turn?.delivered else Frames { first: 0, bits: 0 }
}

// Keeps the queue full for some milliseconds of airtime, and returns the Mbit/s that were
// delivered.
fn Rig.run(edit self, snr_db: F64, ms: Int) -> F64 {
  @card.set_link(@home, Link { snr_db })
  start = @card.elapsed_ns
  var bytes = 0
  while @card.elapsed_ns < start + ms * 1_000_000 {
    while @driver.enqueue(@home, @traffic.size_of(@queued)) is not none { @queued += 1 }
    for number in @serve().numbers() { bytes += @traffic.size_of(number) }
  }

  F64(bytes * 8) * 1000.0 / F64(@card.elapsed_ns - start)
}

// What the best single speed would deliver to a driver that knew the link, and had no overhead.
fn ideal(snr_db: F64) -> F64 {
  var best = 0.0
  for rate in Rate.all {
    best = max(best, Link { snr_db }.chance(rate, 1540) * F64(rate.kbps) / 1000.0)
  }

  best
}

test "on a steady link it delivers over 70% of the ideal" {
  snr_db = F64(each(4..=28))
  var rig = Rig(each(1, 2), snr_db)
  _ = rig.run(snr_db, 2000)
  expect rig.run(snr_db, 5000) > 0.7 * ideal(snr_db)
}

// The Mbit/s of payload in ten seconds on a steady link, after three to settle.
fn settled(seed: Int, snr_db: F64, traffic: Traffic, settings: Settings = Settings {}) -> F64 {
  var rig = Rig { ..Rig(seed, snr_db, settings), traffic }
  _ = rig.run(snr_db, 3000)
  rig.run(snr_db, 10_000)
}

test "full frames among short ones get most of what the best fixed speed would" {
  (snr_db, least) = each((4.0, 3.8), (8.0, 8.3), (20.0, 24.5))
  expect settled(each(1..=3), snr_db, Traffic { spacing: 10, size: 1500, rest: 60 }) >= least
}

test "full frames alone get most of what the best fixed speed would" {
  (snr_db, least) = each((4.0, 4.5), (8.0, 10.3), (20.0, 32.0))
  expect settled(each(1..=3), snr_db, all_of(1500)) >= least
}

test "short frames alone get most of what the best fixed speed would" {
  (snr_db, least) = each((4.0, 4.7), (8.0, 6.7), (20.0, 16.3))
  expect settled(each(1..=3), snr_db, all_of(60)) >= least
}

// README.md says how the choice of speed falls short for rarer frames, and on weaker links.
type Spacing = Int where 1 <= it <= 30
type WeakLink = Int where 4 <= it <= 9

test "on a weak link, learning costs a mix of sizes under a fifth of what the slowest speed gives" (
  seed: u8,
  snr_db: WeakLink,
  spacing: Spacing,
  size: FrameSize,
  rest: FrameSize,
) {
  traffic = Traffic { spacing, size, rest }
  unlearned = settled(seed, F64(snr_db), traffic, Settings { probe_percent: 0 })
  expect settled(seed, F64(snr_db), traffic) > 0.8 * unlearned
}

test "within two seconds it follows a cloudburst down, and the clear sky back up" {
  var rig = Rig(each(0..10), 28.0)
  for snr_db in [28.0, 8.0, 28.0, 15.0] {
    _ = rig.run(snr_db, 2000)
    expect rig.run(snr_db, 1000) > 0.7 * ideal(snr_db)
  }
}

test "it loses no frame to an outage, and recovers afterward" {
  var rig = Rig(each(0..10), 28.0)
  _ = rig.run(28.0, 2000)
  expect rig.run(-20.0, 5000) == 0.0
  expect rig.driver.home(rig.home).best_rate() == :mcs0
  _ = rig.run(28.0, 2000)
  expect rig.run(28.0, 1000) > 0.7 * ideal(28.0)

  home = rig.driver.home(rig.home)
  expect home.missing().first <= rig.card.received(rig.home)
}

test "no short frame gets through an outage, and all of them do afterward" {
  var rig = Rig(1, each(-0.5, -20.0, -60.0))
  size = each<FrameSize>(60, 1)
  for _ in 0..64 { _ = rig.driver.enqueue(rig.home, size) }
  while rig.card.elapsed_ns < 10_000_000_000 { expect rig.serve().count() == 0 }
  totals = rig.driver.home(rig.home).totals
  expect rig.card.received(rig.home) == 0 and totals.unanswered_run == totals.bursts

  rig.card.set_link(rig.home, Link { snr_db: 28.0 })
  for _ in 0..64 { _ = rig.serve() }
  expect rig.driver.home(rig.home).totals.delivered == 64 and rig.card.received(rig.home) == 64
}

test "a home that's out of reach leaves most of the air to one that works" {
  var rig = Rig(each(0..5), 28.0)
  dead = rig.driver.add_home()
  rig.card.connect(dead, Link { snr_db: -20.0 })
  while rig.driver.enqueue(dead, 1500) is not none {}
  _ = rig.run(28.0, 3000)
  expect rig.run(28.0, 3000) > 0.7 * ideal(28.0)
}

data Spell { snr_db: u8, answer_loss: u8, size: FrameSize, frames_a_turn: u8, turns: u8 }

test "in any weather, the limits hold and every frame gets there" (
  seed: u8,
  window: WindowSize,
  extra_us: u16,
  probe_percent: Percent,
  spells: List<Spell>,
) {
  time_limit_us = 16_000 + 4 * u32(extra_us)
  var rig = Rig(seed, 0.0, Settings { window, time_limit_us, probe_percent })
  var queued = 0, delivered = 0
  for spell in spells {
    link = Link { snr_db: F64(spell.snr_db % 32), answer_loss: F64(spell.answer_loss) / 255.0 }
    rig.card.set_link(rig.home, link)
    for _ in 0..spell.turns {
      for _ in 0..spell.frames_a_turn {
        if rig.driver.enqueue(rig.home, spell.size) is none { break }
        queued += 1
      }

      before = rig.card.elapsed_ns
      delivered += rig.serve().count()
      expect rig.card.elapsed_ns - before <= Int(time_limit_us) * 1000
      home = rig.driver.home(rig.home)
      expect home.probe_airtime_ns() * 100 <= home.totals.airtime_ns * probe_percent
      expect rig.card.elapsed_ns <= home.totals.airtime_ns <= rig.card.elapsed_ns * 101 / 100
    }
  }

  rig.card.set_link(rig.home, Link { snr_db: 60.0, answer_loss: 0.0 })
  for _ in 0..64 { delivered += rig.serve().count() }
  expect delivered == queued and rig.card.received(rig.home) == queued
}
