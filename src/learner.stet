// Learns how well each speed works for one home, and ranks the speeds.
import ./rates { Airtime, Chain, Rate, Stage, max_frames, most_robust, rate_count }

// A probability in fixed point, so that a driver needs no floating-point unit.
pub const certain = 1 << 16
pub type Chance = u32 where it <= certain

// A speed that delivers nine bytes in ten is good enough to fall back on.
const reliable = certain * 9 / 10

// The past counts for at most this many frames in an average.
const max_past_frames = 64

// While a speed goes untried, its past counts for half as much after each such stretch of airtime.
// That lets one or two small probes overturn what was learned before the weather changed.
const half_life_ns = 100_000_000

type PastFrames = u16 where it <= max_past_frames

// The frames that one stage of a chain put on the air, counting each of up to 255 tries.
pub type Trials = Int where 1 <= it <= 255 * max_frames

// How one stage of a chain went, in frames and in their bytes on the air.
pub data Outcome { sent: Trials, arrived: Size, sent_bytes: Size, arrived_bytes: Size }
  where arrived <= sent and arrived_bytes <= sent_bytes and (arrived > 0 or arrived_bytes == 0)

// What's known about one speed.
pub type Estimate {
  pub readonly sent: Size = 0,  // Frames that were put on the air, counting each try.
  pub readonly arrived: Size = 0,

  // The moving average of the share of bytes that arrive. It's 0 until the speed has been tried.
  pub readonly success: Chance = 0,

  // The past counts in that average as this many frames, of this mean length.
  past_frames: PastFrames = 0,
  past_mean_bytes: u16 = 0,
  untried_since_ns: Airtime = 0,
}
  claim @arrived <= @sent and (@success == 0 or @arrived > 0)

Estimate is Equal

pub fn Estimate.success_percent(self) -> Int { (Int(@success) * 100 + certain / 2) / certain }

// The average weighs each frame by its length. Short frames get through at speeds that lose nearly
// every long one, so a count of frames would favor speeds that deliver little.
fn Estimate.record(edit self, outcome: Outcome, start_ns: Airtime, end_ns: Airtime) {
  require @untried_since_ns <= start_ns <= end_ns

  half_lives = (start_ns - @untried_since_ns) / half_life_ns
  past = if half_lives < 32 { Int(@past_frames) >> half_lives } else { 0 }
  past_bytes = past * @past_mean_bytes
  frames = past + outcome.sent
  bytes = past_bytes + outcome.sent_bytes
  @success = u32((Int(@success) * past_bytes + outcome.arrived_bytes * certain) / bytes)
  @past_frames = u16(min(frames, max_past_frames))
  @past_mean_bytes = u16(bytes / frames)
  @untried_since_ns = end_ns
  @sent += outcome.sent
  @arrived += outcome.arrived
}

pub type Learner { estimates: [Estimate; rate_count] = [Estimate {}; rate_count] }

Learner is Equal

pub fn Learner.new() -> Learner { Learner {} }

pub fn Learner.estimate(self, rate: Rate) -> Estimate { @estimates[Int(rate)] }

// The times are when the tries began and ended. The clock is the home's own airtime, so it stands
// still while the home is idle.
pub fn Learner.record(edit self, rate: Rate, outcome: Outcome, start_ns: Airtime, end_ns: Airtime) {
  @estimates[Int(rate)].record(outcome, start_ns, end_ns)
}

// What a speed is expected to deliver, in units of 1/certain kbit/s.
pub fn Learner.goodput(self, rate: Rate) -> Int { Int(@estimate(rate).success) * rate.kbps }

// The speed that delivers the most. A tie goes to the slower one.
pub fn Learner.best(self) -> Rate {
  claim every rate: Rate { @goodput(rate) <= @goodput(result) }

  @best_among(_ => true)
}

// Using such a speed isn't an experiment, so it doesn't count as probing.
pub spec fn Learner.has_worked(self, rate: Rate) -> Bool {
  rate == :mcs0 or @estimate(rate).arrived > 0
}

// The best speed that passes a test, or the most robust if none of those does better than it.
fn Learner.best_among(self, is_allowed: fn(Rate) -> Bool) -> Rate {
  claim @has_worked(result)

  var best = most_robust, most = @goodput(most_robust)
  for rate in Rate.all {
    goodput = @goodput(rate)
    if goodput > most and is_allowed(rate) { (best, most) = (rate, goodput) }
  }

  best
}

// The best speed, the best one that's slower, and a reliable one that's slower still. A try that
// goes unanswered suggests a fade, so the chain never falls back to a faster speed.
pub fn Learner.chain(self) -> Chain {
  claim result.stages[0].tries == 2 and result.stages[1].tries == 1 and result.stages[2].tries == 1
  claim result.stages[0].rate == @best()
  claim every stage in result.stages { @has_worked(stage.rate) }

  best = @best()
  second = @best_among(rate => Int(rate) < Int(best))
  safe = @best_among(rate => Int(rate) < Int(second) and @estimate(rate).success >= reliable)
  Chain(
    Stage { rate: best, tries: 2 },
    Stage { rate: second, tries: 1 },
    Stage { rate: safe, tries: 1 },
  )
}
