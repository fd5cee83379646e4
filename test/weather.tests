// The driver against the simulated card, as a user of the package would run them.
import ratepicker { FrameSize, HomeId, Percent, Rate, Settings, WindowSize }
import ratepicker/simulated { Link }
import ./helpers { Traffic, Village, all_of }

// Gives a home some seconds of this weather, and returns the Mbit/s that it was delivered.
fn Village.mbits_at(edit self, id: HomeId, snr_db: F64, seconds: Int) -> F64 {
  @card.set_link(id, Link { snr_db })
  @run(seconds).mbits(id)
}

// Asks for a turn, and returns how many frames that delivered.
fn Village.deliver(edit self) -> Int { @try_serve()?.delivered.count() else 0 }

// What the best single speed would deliver to a driver that knew the link, and had no overhead.
fn ideal(snr_db: F64) -> F64 {
  var best = 0.0
  for rate in Rate.all {
    best = max(best, Link { snr_db }.chance(rate, 1540) * F64(rate.kbps) / 1000.0)
  }

  best
}

test "the run in README.md's first example has these exact totals" {
  var village = Village(1), queued = 0
  id = village.add_idle(19.0, Settings { window: 32 })
  loop {
    while queued < 5000 and village.driver.enqueue(id, 1500) is not none { queued += 1 }
    if village.try_serve() is none { break }
  }

  home = village.driver.home(id)
  expect home.totals.bursts == 442 and home.totals.delivered == 5000 and home.totals.resent == 52
  expect home.totals.airtime_ns == 1_969_539_740 and village.card.elapsed_ns == 1_962_678_834
  expect home.probes() == 56 and home.probe_airtime_ns() == 97_939_520
}

test "on a steady link it delivers over 70% of the ideal" {
  snr_db = F64(each(4..=28))
  var village = Village(each(1, 2))
  id = village.add(snr_db)
  _ = village.run(2)
  expect village.run(5).mbits(id) > 0.7 * ideal(snr_db)
}

// The Mbit/s of payload in ten seconds on a steady link, after three to settle.
fn settled(seed: Int, snr_db: F64, traffic: Traffic, settings: Settings = Settings {}) -> F64 {
  var village = Village(seed, traffic)
  id = village.add(snr_db, settings)
  _ = village.run(3)
  village.run(10).mbits(id)
}

test "full frames among short ones get most of what the best fixed speed would" {
  (snr_db, least) = each((4.0, 3.8), (8.0, 8.3), (20.0, 24.5))
  expect settled(each(1..=3), snr_db, Traffic { spacing: 10, size: 1500, rest: 60 }) >= least
}

test "full frames alone get most of what the best fixed speed would" {
  (snr_db, least) = each((4.0, 4.5), (8.0, 10.3), (20.0, 32.0))
  expect settled(each(1..=3), snr_db, all_of(1500)) >= least
}

test "short frames alone get most of what the best fixed speed would" {
  (snr_db, least) = each((4.0, 4.7), (8.0, 6.7), (20.0, 16.3))
  expect settled(each(1..=3), snr_db, all_of(60)) >= least
}

// README.md says how the choice of speed falls short for rarer frames, and on weaker links.
type Spacing = Int where 1 <= it <= 30
type WeakLink = Int where 4 <= it <= 9

test "on a weak link, learning costs a mix of sizes under a fifth of what the slowest speed gives" (
  seed: u8,
  snr_db: WeakLink,
  spacing: Spacing,
  size: FrameSize,
  rest: FrameSize,
) {
  traffic = Traffic { spacing, size, rest }
  unlearned = settled(seed, F64(snr_db), traffic, Settings { probe_percent: 0 })
  expect settled(seed, F64(snr_db), traffic) > 0.8 * unlearned
}

test "within two seconds it follows a cloudburst down, and the clear sky back up" {
  var village = Village(each(0..10))
  id = village.add(28.0)
  for snr_db in [28.0, 8.0, 28.0, 15.0] {
    _ = village.mbits_at(id, snr_db, 2)
    expect village.mbits_at(id, snr_db, 1) > 0.7 * ideal(snr_db)
  }
}

test "it loses no frame to an outage, and recovers afterward" {
  var village = Village(each(0..10))
  id = village.add(28.0)
  _ = village.mbits_at(id, 28.0, 2)
  expect village.mbits_at(id, -20.0, 5) == 0.0
  expect village.driver.home(id).best_rate() == :mcs0
  _ = village.mbits_at(id, 28.0, 2)
  expect village.mbits_at(id, 28.0, 1) > 0.7 * ideal(28.0)

  home = village.driver.home(id)
  expect home.missing().first <= village.card.received(id)
}

test "no short frame gets through an outage, and all of them do afterward" {
  var village = Village(1)
  id = village.add_idle(each(-0.5, -20.0, -60.0))
  size = each<FrameSize>(60, 1)
  for _ in 0..64 { _ = village.driver.enqueue(id, size) }
  while village.card.elapsed_ns < 10_000_000_000 { expect village.deliver() == 0 }
  totals = village.driver.home(id).totals
  expect village.card.received(id) == 0 and totals.unanswered_run == totals.bursts

  village.card.set_link(id, Link { snr_db: 28.0 })
  for _ in 0..64 { _ = village.deliver() }
  expect village.driver.home(id).totals.delivered == 64 and village.card.received(id) == 64
}

test "a home that's out of reach leaves most of the air to one that works" {
  var village = Village(each(0..5))
  id = village.add(28.0)
  dead = village.add_idle(-20.0)
  while village.driver.enqueue(dead, 1500) is not none {}
  _ = village.run(3)
  expect village.run(3).mbits(id) > 0.7 * ideal(28.0)
}

data Spell { snr_db: u8, answer_loss: u8, size: FrameSize, frames_a_turn: u8, turns: u8 }

test "in any weather, the limits hold and every frame gets there" (
  seed: u8,
  window: WindowSize,
  extra_us: u16,
  probe_percent: Percent,
  spells: List<Spell>,
) {
  time_limit_us = 16_000 + 4 * u32(extra_us)
  var village = Village(seed), queued = 0, delivered = 0
  id = village.add_idle(0.0, Settings { window, time_limit_us, probe_percent })
  for spell in spells {
    link = Link { snr_db: F64(spell.snr_db % 32), answer_loss: F64(spell.answer_loss) / 255.0 }
    village.card.set_link(id, link)
    for _ in 0..spell.turns {
      for _ in 0..spell.frames_a_turn {
        if village.driver.enqueue(id, spell.size) is none { break }
        queued += 1
      }

      before = village.card.elapsed_ns
      delivered += village.deliver()
      expect village.card.elapsed_ns - before <= Int(time_limit_us) * 1000
      home = village.driver.home(id)
      expect home.probe_airtime_ns() * 100 <= home.totals.airtime_ns * probe_percent
      expect village.card.elapsed_ns
        <= home.totals.airtime_ns
        <= village.card.elapsed_ns * 101 / 100
    }
  }

  village.card.set_link(id, Link { snr_db: 60.0, answer_loss: 0.0 })
  for _ in 0..64 { delivered += village.deliver() }
  expect delivered == queued and village.card.received(id) == queued
}
