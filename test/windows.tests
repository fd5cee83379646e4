// What a new window does to a home on the simulated card.
import ratepicker { Card, Rate, Settings, WindowSize }
import ratepicker/simulated { Link }
import ./helpers { Village }

test "a home keeps its statistics and its frame numbers when its window shrinks" {
  var village = Village(each(1..=3)), queued = 0
  id = village.add_idle(28.0)
  while village.driver.home(id).totals.delivered < 5000 {
    while queued < 5000 and village.driver.enqueue(id, 1500) is not none { queued += 1 }
    _ = village.serve()
  }

  before = copy village.driver.home(id)
  village.set_window(id, 4)
  after = village.driver.home(id)
  expect after.totals == before.totals and after.probes() == before.probes()
  expect after.probe_airtime_ns() == before.probe_airtime_ns()
  expect Rate.all.all(rate => after.estimate(rate) == before.estimate(rate))

  for number in 5000..5004 { expect village.driver.enqueue(id, 1500) == number }
  expect village.driver.enqueue(id, 1500) is none
  while village.driver.home(id).missing().count() > 0 { _ = village.serve() }
  expect village.driver.home(id).totals.delivered == 5004 and village.card.received(id) == 5004
}

test "a larger window is put to use in the very next second" {
  var village = Village(each(1..=3))
  id = village.add(28.0, Settings { window: 1 })
  expect village.run(7).mbits(id) < 25.0
  village.set_window(id, 64)
  expect village.run(1).mbits(id) >= 45.0
}

test "setting the window that a home already has changes no burst and no turn" {
  seed = each(1..=3)
  var plain = Village(seed), set = Village(seed)
  for snr_db in [28.0, 4.0] { expect set.add(snr_db) == plain.add(snr_db) }
  far = set.refilled[1]
  for _ in 0..10_000 {
    set.set_window(far, 64)
    expect set.serve() == plain.serve()
  }

  // The two runs took turns at the Card port.
  expect Card.transmit.calls.size == 20_000
  for pair in Card.transmit.calls.chunks(2) { expect pair[0].args.burst == pair[1].args.burst }
}

test "a new window leaves a run of unanswered bursts, and a reset takes its own window" {
  var village = Village(1)
  id = village.add_idle(-20.0, Settings { window: 8 })
  _ = village.driver.enqueue(id, 1500)
  for _ in 0..6 { _ = village.serve() }
  expect village.driver.home(id).totals.unanswered_run == 6

  village.set_window(id, 64)
  expect village.driver.home(id).totals.unanswered_run == 6
  expect village.driver.reset_home(id, Settings { window: 16 }).numbers().list() == [0]
  expect village.driver.home(id).settings.window == 16
}

// The card panics at any frame that's beyond its receiver's window, or that it has acknowledged.
test "a full queue drains through a window that has shrunk, with frames and answers being lost" {
  var village = Village(each(1..=3))
  id = village.add(12.0)
  village.card.set_link(id, Link { snr_db: 12.0, answer_loss: 0.4 })
  _ = village.run(2)
  village.refill()
  village.refilled = []
  end = village.driver.home(id).missing().first + 64

  village.set_window(id, each(1, 4, 63))
  expect village.driver.enqueue(id, 1500) is none
  while village.driver.home(id).missing().count() > 0 { _ = village.serve() }
  expect village.driver.home(id).totals.delivered == end and village.card.received(id) == end
}

test "a new window before every turn doesn't change a home's share" {
  var village = Village(each(1..=3)), restless_ns = 0
  restless = village.add(each(28.0, 4.0))
  _ = village.add(28.0, weight: 3)
  windows = each<List<WindowSize>>([1, 64], [64, 1, 1, 1, 1, 1, 1, 1], [2, 33, 7])
  var turns = 0
  while village.card.elapsed_ns < 10_000_000_000 {
    village.set_window(restless, windows[turns % windows.size])
    start_ns = village.card.elapsed_ns
    if village.serve().home == restless { restless_ns += village.card.elapsed_ns - start_ns }
    turns += 1
  }

  expect 2_400_000_000 <= restless_ns <= 2_600_000_000
}
