// Decides which speed to probe, and keeps the airtime that probes take within their share.
import ./learner { Learner, certain }
import ./rates { Airtime, Rate, framing_bytes, max_frame_size, most_robust, rate_count }

pub type Percent = u8 where it <= 100

// A probe is a short burst of real frames, so one that works isn't wasted.
pub const probe_frames = 4

// The budget for probes is in hundredths of a nanosecond, so that earning a percentage of the
// airtime never rounds. A home can save up for the longest probe but no more, or a calm day would
// pay for a storm of them.
const max_budget = 100 * most_robust.airtime_ns(probe_frames * (max_frame_size + framing_bytes))

type Budget = Int where 0 <= it <= max_budget
type RateIndex = u8 where it < rate_count

pub type Prober {
  pub readonly share: Percent,
  pub readonly probes: Size = 0,
  pub readonly spent_ns: Airtime = 0,
  pub readonly budget: Budget = 0,
  next_index: RateIndex = 0,  // Where the search for a speed to probe starts.
}

Prober is Equal

pub fn Prober.new(share: Percent) -> Prober { Prober { share } }

pub fn Prober.earn(edit self, airtime_ns: Size) {
  @budget = min(@budget + airtime_ns * @share, max_budget)
}

// The speeds that are worth a probe take turns. One that's too costly for now keeps its turn, so
// that cheaper ones can't starve it.
pub fn Prober.candidate(self, learner: Learner, best: Rate) -> Rate? {
  to_beat = learner.goodput(best)
  for step in 0..rate_count {
    rate = Rate.all[(Int(@next_index) + step) % rate_count]
    could_win = rate != best and rate.kbps * certain > to_beat
    is_fallback = rate != most_robust and 1 <= Int(best) - Int(rate) <= 2
    if could_win or is_fallback { return rate }
  }

  none
}

// Pays for a probe in advance, or returns false if that would go over the share.
pub fn Prober.pay(edit self, rate: Rate, cost_ns: Size) -> Bool {
  if cost_ns * 100 > @budget { return false }
  @budget -= cost_ns * 100
  @spent_ns += cost_ns
  @probes += 1
  @next_index = u8((Int(rate) + 1) % rate_count)
  true
}
