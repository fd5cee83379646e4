// How homes share the air on the simulated card.
import ratepicker { Burst, Card, HomeId, Report, Settings }
import ratepicker/simulated { Link, SimulatedCard }
import ./helpers { Stretch, Village, one_try }

// Ten seconds, after five to settle.
fn Village.measure(edit self) -> Stretch {
  _ = @run(5)
  @run(10)
}

// On a weak link, a burst then holds the air for about a tenth of a second.
const long_bursts = Settings { time_limit_us: 500_000 }

test "ten silent homes share a tenth of the air, and one that answers leaves them" {
  var village = Village(each(1..=3))
  near = village.add(28.0)
  dark = List.filled_by(10, _ => village.add(-20.0, weight: 16))
  stretch = village.measure()
  expect 88.0 <= stretch.percent(near) <= 92.0 and stretch.mbits(near) >= 46.0
  for id in dark {
    expect stretch.of(id).bursts >= 7 and village.driver.home(id).missing().count() == 64
  }

  back = dark[each(0, 9)]
  village.card.set_link(back, Link { snr_db: 28.0 })
  start_ns = village.card.elapsed_ns
  while village.driver.home(back).totals.delivered == 0 {
    _ = village.serve()
    expect village.card.elapsed_ns - start_ns <= 2_000_000_000
  }

  _ = village.run(3)
  expect 82.0 <= village.run(10).percent(back) <= 88.0
}

test "a lone silent home gets every turn" {
  var village = Village(1)
  _ = village.add_idle(28.0)
  dark = village.add_idle(-20.0)
  _ = village.driver.enqueue(dark, 1500)
  for turns in 1..=1000 {
    expect village.serve().home == dark and village.driver.home(dark).totals.bursts == turns
  }

  expect village.driver.home(dark).missing().numbers().list() == [0]
}

test "a near home and a distant one each get half of the air" {
  var village = Village(each(1..=3))
  near = village.add(28.0)
  far = village.add(4.0)
  stretch = village.measure()
  expect [near, far].all(id => 48.0 <= stretch.percent(id) <= 52.0)
  expect stretch.mbits(near) >= 25.0 and stretch.mbits(far) >= 2.1
}

test "a clinic gets air by its weight, which can change and outlasts a reset" {
  var village = Village(each(1..=3))
  clinic = village.add(10.0, weight: 4)
  houses = [village.add(28.0), village.add(4.0)]
  weighted = village.measure()
  expect 64.0 <= weighted.percent(clinic) <= 69.0
  expect houses.all(id => 15.0 <= weighted.percent(id) <= 19.0)

  before = copy village.driver.home(clinic)
  village.driver.set_weight(clinic, 1)
  expect village.driver.home(clinic) == before and village.driver.weight(clinic) == 1
  _ = village.run(1)
  even = village.run(10)
  expect [clinic, houses[0], houses[1]].all(id => 31.0 <= even.percent(id) <= 36.0)

  village.driver.set_weight(clinic, 7)
  village.reset(clinic, 10.0)
  expect village.driver.weight(clinic) == 7
}

test "a home's window and time limit make no difference to its share" {
  var village = Village(each(1..=3))
  ids = [
    village.add(28.0, Settings { window: 1 }),
    village.add(28.0),
    village.add(4.0, long_bursts),
  ]
  _ = village.run(5)
  stretch = village.run(30)
  expect ids.all(id => 30.0 <= stretch.percent(id) <= 37.0)
}

test "a home saves up nothing in an idle minute, and the other owes nothing for it" {
  var village = Village(each(1..=3))
  first = village.add(28.0)
  second = village.add(28.0)
  _ = village.run(2)
  village.refilled = [first]
  _ = village.run(60)
  village.refilled = [first, second]
  stretch = village.run(1)
  expect [first, second].all(id => 45.0 <= stretch.percent(id) <= 55.0)
}

test "a home owes nothing for a long burst that it sent while it was alone" {
  var village = Village(each(1..=3))
  far = village.add(4.0, long_bursts)
  _ = village.run(5)
  _ = village.add(28.0)
  expect [village.serve(), village.serve()].any(turn => turn.home == far)
}

test "a debt is paid off while its home is idle, even if just one other home uses the air" {
  var village = Village(each(1..=3))
  far = village.add(4.0, long_bursts)
  near = village.add(each(28.0, -20.0))
  _ = village.run(2)
  while village.serve().home != far {}
  village.reset(far, 4.0)
  village.refilled = [near]
  _ = village.run(1)
  village.refilled = [far, near]
  expect [village.serve(), village.serve()].any(turn => turn.home == far)
}

test "a reset or a new weight after each burst doesn't wipe out what a home owes" {
  var village = Village(each(1..=3))
  far = village.add(4.0, long_bursts)
  _ = village.add(28.0)
  var far_ns = 0
  while village.card.elapsed_ns < 10_000_000_000 {
    if village.serve().home == far {
      far_ns += village.driver.home(far).totals.airtime_ns
      village.driver.set_weight(far, 16)
      village.reset(far, 4.0)
      village.driver.set_weight(far, 1)
    }
  }

  expect 4_800_000_000 <= far_ns <= 5_200_000_000
}

// Quotes the wrong burst in every report for one home, and counts that home's bursts with every
// retry.
type MisquotingCard { card: SimulatedCard, victim: HomeId, bursts: Int = 0, counted_ns: Int = 0 }

MisquotingCard is Card {
  fn transmit(edit self, home: HomeId, burst: Burst) -> Report {
    if home != @victim {
      return with Card = edit @card { Card.transmit(home, burst) }
    }

    @bursts += 1
    @counted_ns += burst.chain.worst_case_ns(burst.bytes)
    one_try(burst.id + 1, burst.frames.bits)
  }
}

test "a burst whose report is refused counts with every retry, but not in the statistics" {
  var village = Village(each(1..=3))
  first = village.add(28.0)
  second = village.add(28.0)
  var card = MisquotingCard { card: village.card, victim: second }, faults = 0
  for (seconds, is_measured) in [(5, false), (10, true)] {
    card.counted_ns = 0
    end_ns = village.driver.home(first).totals.airtime_ns + seconds * 1_000_000_000
    while village.driver.home(first).totals.airtime_ns < end_ns {
      village.refill()
      with Card = edit card {
        _ = village.driver.serve_next() catch fault {
          expect fault.home == second
          faults += 1
        }
      }
    }

    if is_measured { expect 9_500_000_000 <= card.counted_ns <= 10_500_000_000 }
  }

  home = village.driver.home(second)
  expect faults == card.bursts and home.totals.airtime_ns == 0
  expect home.missing().first == 0 and home.missing().count() == 64
}

test "a call's frames wait little behind thirty busy homes" {
  var village = Village(each(1..=3))
  for _ in 0..30 { _ = village.add(10.0) }
  caller = village.add_idle(28.0)

  // Frame n falls due at n * 20 ms. Frames 1,000 to 1,999 are measured.
  var queued = 0, on_time = 0
  while village.card.elapsed_ns < 40_100_000_000 {
    while queued * 20_000_000 <= village.card.elapsed_ns {
      expect village.driver.enqueue(caller, 200) == queued
      queued += 1
    }

    turn = village.serve()
    if turn.home != caller { continue }
    for number in turn.delivered.numbers() {
      waited_ns = village.card.elapsed_ns - number * 20_000_000
      if 1000 <= number < 2000 and waited_ns <= 12_000_000 { on_time += 1 }
    }
  }

  expect on_time >= 950
}

test "light homes go first in the order of their frames, whoever else wants the air" {
  var village = Village(1)
  for snr_db in each<List<F64>>([], [4.0, 28.0], [-20.0], [4.0, -20.0]) { _ = village.add(snr_db) }
  callers = List.filled_by(3, _ => village.add_idle(28.0))
  for round in 0..300 {
    if not village.refilled.is_empty() {
      for _ in 0..5 { _ = village.serve() }
    }

    order = List.filled_by(3, place => callers[(round - place).floor_mod(3)])
    for id in order { _ = village.driver.enqueue(id, 200) }
    for id in order { expect village.serve().home == id }
  }
}

test "a home that's reset is light again, wherever it was in line" {
  var village = Village(1)
  for _ in 0..5 { _ = village.add(10.0) }
  rejoined = village.add(-20.0)
  _ = village.run(5)
  village.reset(rejoined, 28.0)
  expect village.serve().home == rejoined
}

test "homes that empty their queues at each turn leave the silent homes their tenth" {
  var village = Village(1)
  for _ in 0..each(1, 5) { _ = village.add(28.0, Settings { window: 1 }) }
  dark = village.add(-20.0)
  expect 9.5 <= village.measure().percent(dark) <= 10.5
}

test "after a rush of new homes, a silent one has two bursts in a row at most, and then its tenth" {
  (homes, seconds) = each((100, 15), (1000, 30))
  var village = Village(1)
  dark = village.add_idle(-20.0)
  _ = village.driver.enqueue(dark, 1500)
  for _ in 0..6 { _ = village.serve() }
  for _ in 0..homes {
    _ = village.driver.enqueue(village.add_idle(28.0, Settings { window: 1 }), 1500)
  }

  end_ns = village.card.elapsed_ns + seconds * 1_000_000_000
  var in_a_row = 0, most_in_a_row = 0, dark_ns = 0
  while village.card.elapsed_ns < end_ns {
    start_ns = village.card.elapsed_ns
    served = village.serve().home
    if served != dark { _ = village.driver.enqueue(served, 1500) }
    in_a_row = if served == dark { in_a_row + 1 } else { 0 }
    most_in_a_row = max(most_in_a_row, in_a_row)
    if served == dark and start_ns >= end_ns - 10_000_000_000 {
      dark_ns += village.card.elapsed_ns - start_ns
    }
  }

  expect most_in_a_row <= 2
  expect 900_000_000 <= dark_ns <= 1_100_000_000
}
