import ./ratepicker { BurstIds, Driver, Home, Settings }

fn burst_of(frames: Int) -> Burst {
  var home = Home(), ids = BurstIds()
  for _ in 0..frames { _ = home.enqueue(100) }
  home.start_burst(edit ids) else panic("there's a frame to send")
}

test "the card catches a resend of an acknowledged frame" {
  var driver = Driver(), card = SimulatedCard(1)
  id = driver.add_home()
  card.connect(id, Link { snr_db: 60.0, answer_loss: 0.0 })
  expect card.transmit(id, burst_of(3))
    == Report { burst_id: 0, attempts: [1, 0, 0, 0], arrived: 7 }
  expect card.neighbors.get(id)?.breach(burst_of(1)) == :resent_after_acknowledgment
}

test "the card catches a frame beyond the window" {
  var driver = Driver(), card = SimulatedCard(1)
  id = driver.add_home()
  card.connect(id, Link { snr_db: 60.0 }, window: 2)
  expect card.neighbors.get(id)?.breach(burst_of(2)) is none
  expect card.neighbors.get(id)?.breach(burst_of(3)) == :beyond_window
}

test "when every answer is lost, the frames arrive but the card uses up the chain" {
  var driver = Driver(), card = SimulatedCard(1)
  id = driver.add_home()
  card.connect(id, Link { snr_db: 60.0, answer_loss: 1.0 })
  expect card.transmit(id, burst_of(3))
    == Report { burst_id: 0, attempts: [2, 1, 1, 1], arrived: 0 }
  expect card.received(id) == 3
}

test "a large frame among small ones is lost more often than they are" {
  var large = 0, small = 0
  for seed in 0..10_000 {
    var driver = Driver(), card = SimulatedCard(seed)
    id = driver.add_home(Settings { probe_percent: 0 })
    card.connect(id, Link { snr_db: 3.0, answer_loss: 0.0 })
    for number in 0..10 {
      _ = driver.enqueue(id, if number == 0 { 1500 } else { 60 })
    }

    turn = with Card = edit card { driver.serve_next() }
    delivered = turn?.delivered else panic("the home has frames")
    large += Int(delivered.has(0))
    small += Int(delivered.has(1))
  }

  expect 4800 <= large <= 5200
  expect 9400 <= small <= 9700
}
