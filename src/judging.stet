// Judges the speeds of a burst's chain, by the card's report on it.
import ./burst { Burst, Report, was_tried_at }
import ./learner { Estimate, Learner, Outcome }
import ./rates { Airtime, Rate }

// Each try is blamed for the whole burst, except that the last is credited with what arrived.
pub fn learn(edit learner: Learner, burst: Burst, report: Report, start_ns: Airtime) {
  claim every rate: Rate {
    is_judged_by(rate, burst, report, (old learner).estimate(rate), learner.estimate(rate))
  }

  claim every rate: Rate {
    if not was_tried_at(rate, burst, report) {
      learner.estimate(rate) == (old learner).estimate(rate)
    }
  }

  last = report.attempts.find_last_where(attempts => attempts > 0) else return
  count = burst.frames.count()
  var now_ns = start_ns
  for index, stage in burst.chain.stages {
    invariant every rate: Rate {
      learner.estimate(rate).sent
          == (old learner).estimate(rate).sent + blame(rate, burst, report, index)
        and learner.estimate(rate).arrived
          == (old learner).estimate(rate).arrived + credit(rate, burst, report, index)
    }

    attempts = Int(report.attempts[index])
    if attempts == 0 { continue }
    outcome = Outcome {
      sent: attempts * count,
      arrived: if index == last { burst.arrivals(report) } else { 0 },
      sent_bytes: attempts * burst.bytes,
      arrived_bytes: if index == last { burst.arrived_bytes(report) } else { 0 },
    }

    end_ns = now_ns + attempts * stage.rate.airtime_ns(burst.bytes)
    learner.record(stage.rate, outcome, now_ns, end_ns)
    now_ns = end_ns
  }
}

// Each speed is blamed for the whole burst on each of its tries, and only the speed of the last try
// is credited, with the burst's own frames that arrived.
pub spec fn is_judged_by(
  rate: Rate,
  burst: Burst,
  report: Report,
  before: Estimate,
  after: Estimate,
) -> Bool {
  after.sent == before.sent + blame(rate, burst, report, 4)
    and after.arrived == before.arrived + credit(rate, burst, report, 4)
}

// This and credit count just the first few stages, so that they can follow a loop over them.
spec fn blame(rate: Rate, burst: Burst, report: Report, stages: Int) -> Int {
  var frames = 0
  for index in 0..4 {
    if index < stages and burst.chain.stages[index].rate == rate {
      frames += report.attempts[index] * burst.frames.bits.count_ones()
    }
  }

  frames
}

spec fn credit(rate: Rate, burst: Burst, report: Report, stages: Int) -> Int {
  had_last_try = any index in 0..4 {
    index < stages
      and burst.chain.stages[index].rate == rate
      and report.attempts[index] > 0
      and every later in 0..4 { later <= index or report.attempts[later] == 0 }
  }

  if had_last_try { (burst.frames.bits & report.arrived).count_ones() } else { 0 }
}
