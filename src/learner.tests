// The outcome for frames that all have 1,500 bytes.
fn full_frames(sent: Trials, arrived: Size) -> Outcome {
  Outcome { sent, arrived, sent_bytes: sent * 1540, arrived_bytes: arrived * 1540 }
}

// A learner that has seen 100 frames at each speed, of which the given number arrived.
pub fn taught(percents: [Size]) -> Learner {
  var learner = Learner()
  for index, percent in percents {
    learner.record(Rate.all[index], full_frames(100, percent), 0, 0)
  }

  learner
}

fn speeds(learner: Learner) -> List<Int> { learner.chain().stages.map(stage => Int(stage.rate)) }

expect speeds(Learner()) == [0, 0, 0, 0]
expect speeds(taught([0, 0, 0, 0, 0, 0, 0, 0])) == [0, 0, 0, 0]
expect speeds(taught([100, 100, 100, 100, 100, 100, 100, 100])) == [7, 6, 5, 0]

// 60% of 52 Mbit/s beats 75% of 39, and the third stage passes over the shaky 26.
expect speeds(taught([100, 100, 95, 80, 75, 60, 10, 0])) == [5, 4, 2, 0]

// Half of 13 Mbit/s ties with all of 6.5.
expect taught([100, 50]).best() == :mcs0
expect taught([100, 51]).best() == :mcs1

test "one bad burst dents a long record, and several overturn it" {
  var learner = taught([100, 100])
  learner.record(:mcs1, full_frames(16, 0), 0, 0)
  expect learner.estimate(:mcs1).success_percent() == 80 and learner.best() == :mcs1
  for _ in 0..3 { learner.record(:mcs1, full_frames(16, 0), 0, 0) }
  expect learner.best() == :mcs0
  expect learner.estimate(:mcs1).sent == 164 and learner.estimate(:mcs1).arrived == 100
}

test "short frames that arrive don't hide a record of losing full ones" {
  var learner = taught([100, 0, 0, 0, 0, 0, 0, 0])
  learner.record(
    :mcs7,
    Outcome { sent: 64, arrived: 64, sent_bytes: 6400, arrived_bytes: 6400 },
    0,
    0,
  )
  expect learner.estimate(:mcs7).success_percent() == 6 and learner.best() == :mcs0
}

test "old evidence gives way to one small probe" {
  var learner = taught([100, 0])
  now_ns = each(700_000_000, 1 << 56)
  learner.record(:mcs1, full_frames(4, 4), now_ns, now_ns)
  expect learner.estimate(:mcs1).success == certain
}

test "the average follows a plain one in floating point" (samples: List<(u8, u8, u8)>) {
  var learner = Learner(), mean = 0.0, past = 0, now_ms = 0
  for (arrived, lost, gap_ms) in samples {
    sent = Int(arrived) + Int(lost)
    if sent == 0 { continue }
    now_ms += gap_ms
    for _ in 0..gap_ms / 100 { past /= 2 }
    mean = (mean * F64(past) + F64(arrived)) / F64(past + sent)
    past = min(past + sent, 64)
    learner.record(:mcs3, full_frames(sent, arrived), now_ms * 1_000_000, now_ms * 1_000_000)

    // Each update rounds down by under one unit, and keeps at most 64/65 of the earlier error.
    expect (F64(learner.estimate(:mcs3).success) - mean * 65536.0).abs() <= 65.0
  }
}

// The third stage takes a speed that delivers 90%, and none that falls short of that.
expect speeds(taught([100, 100, 90, 89, 100, 100])) == [5, 4, 2, 0]

// The plain version of the choice: the speed below a limit that delivers most, or the slower in a
// tie.
fn plain_best(learner: Learner, below: Int, min_success: Int) -> Int {
  allowed = List
    .filled_by(below, index => Rate.all[index])
    .filter(rate => rate == :mcs0 or learner.estimate(rate).success >= min_success)
    .sorted_by(rate => -Int(learner.estimate(rate).success) * rate.kbps)
  Int(allowed.first() else Rate.mcs0)
}

type Loss = Int where 0 <= it <= 100

test "the chain agrees with sorting the speeds" (losses: [Loss; 8]) {
  learner = taught(losses.map(loss => Size(100 - loss)))
  best = plain_best(learner, 8, 0)
  second = plain_best(learner, best, 0)
  expect speeds(learner) == [best, second, plain_best(learner, second, 58_982), 0]
}
