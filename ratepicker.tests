// Delivers just the oldest frame of each burst, on the first try.
type OneFrameCard {}

OneFrameCard is Card {
  fn transmit(self, _home: HomeId, burst: Burst) -> Report {
    Report { burst_id: burst.id, attempts: [1, 0, 0, 0], arrived: 1 }
  }
}

with Card = OneFrameCard {}

fn Driver.home_with(edit self, frames: Int) -> HomeId {
  id = @add_home()
  for number in 0..frames { expect @enqueue(id, 100) == number }
  id
}

// Serves until nothing is queued, and returns the homes in the order of their turns.
fn Driver.drain(edit self) -> List<Int> {
  var order = List<Int>()
  while @serve_next() is some(turn) { order.push(Int(turn.home)) }
  order
}

test "busy homes take turns, and idle ones get none" {
  var driver = Driver()
  expect driver.drain() == []
  ids = [3, 0, 1, 2].map(frames => driver.home_with(frames))
  expect driver.drain() == [0, 2, 3, 0, 3, 0]
  expect driver.enqueue(ids[2], 100) == 1
  expect driver.drain() == [2]
  expect ids.map(id => driver.home(id).totals.delivered) == [3, 0, 2, 2]
}

test "a bad report costs its home a turn, and no frames" {
  var driver = Driver()
  first = driver.home_with(1)
  _ = driver.home_with(1)
  Card.transmit.answer_next(Report { burst_id: 0, attempts: [9, 0, 0, 0], arrived: 1 })
  expect driver.serve_next() fails CardFault { reason: :too_many_attempts, .. }
  expect driver.drain() == [1, 0]
  expect driver.home(first).totals.delivered == 1
}

test "a reset hands back the missing frames, and starts again at 0" {
  var driver = Driver()
  first = driver.home_with(3)
  _ = driver.home_with(1)
  _ = driver.serve_next()
  expect driver.reset_home(first, Settings { window: 1 }).numbers().list() == [1, 2]
  expect driver.drain() == [1]
  expect driver.enqueue(first, 100) == 0
  expect driver.enqueue(first, 100) is none
  expect driver.drain() == [0]
}

type Which = Int where 0 <= it < 4
type Step = enqueue(Which) | reset(Which) | serve

test "the line agrees with a plain list" (steps: List<Step>) {
  var driver = Driver(), line = List<Int>(), queued = [0; 4]
  ids = List.filled_by(4, _ => driver.add_home())
  for step in steps {
    match step {
      :enqueue(which) => if driver.enqueue(ids[which], 100) is not none {
        queued[which] += 1
        line.push_unique(which)
      }
      :reset(which) => {
        expect driver.reset_home(ids[which], Settings {}).count() == queued[which]
        queued[which] = 0
      }
      :serve => {
        while line.first() is some(which) and queued[which] == 0 { _ = line.remove(0) }
        expect driver.serve_next().map(turn => Int(turn.home)) == line.first()
        if line.is_empty() { continue }
        served = line.remove(0)
        queued[served] -= 1
        if queued[served] > 0 { line.push(served) }
      }
    }
  }
}

test "a home that doesn't answer sits out more and more turns, until it does" {
  var driver = Driver()
  _ = driver.home_with(2)
  _ = driver.home_with(9)
  for (burst_id, skipped) in [(0, 1), (1, 2)] {
    Card.transmit.answer_next(Report { burst_id, attempts: [2, 1, 1, 1], arrived: 0 })
    expect driver.serve_next().map(turn => Int(turn.home)) == 0
    for _ in 0..=skipped { expect driver.serve_next().map(turn => Int(turn.home)) == 1 }
  }

  expect driver.drain() == [0, 1, 0, 1, 1, 1]
}
