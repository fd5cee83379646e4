// The driver's state for one neighbor. It builds each burst, and learns from the card's report.
import ./burst { BadReport, Burst, Report }
import ./learner { Estimate, Learner }
import ./prober { Percent, Prober, probe_frames }
import ./rates { Chain, FrameSize, Rate, Stage, max_frames }
import ./window { Frames, Window, WindowSize }

// In microseconds. Below 16 ms, a largest frame couldn't have its five tries at the slowest speed.
pub type TimeLimit = u32 where it >= 16_000

pub data Settings {
  window: WindowSize = 64,            // As the home's receiver announced it.
  time_limit_us: TimeLimit = 50_000,  // For one burst, including all of its retries.
  probe_percent: Percent = 5,         // The share of this home's airtime that probes may take.
}

pub data Totals {
  bursts: Size = 0,          // Those that were finished or canceled.
  delivered: Size = 0,       // Frames that were acknowledged.
  resent: Size = 0,          // The times that a frame was put in a burst after its first.
  unanswered_run: Size = 0,  // The bursts that have gone unanswered since the last answer.
  airtime_ns: Size = 0,
}

pub type Home {
  pub readonly settings: Settings,
  pub readonly totals: Totals = Totals {},
  pub readonly in_flight: Burst? = none,
  window: Window,
  learner: Learner = Learner(),
  prober: Prober,
  sent_end: Size = 0,  // Every frame before this one has been in a burst, and no other has.
}

pub fn Home.new(settings: Settings = Settings {}) -> Home {
  Home { settings, window: Window(settings.window), prober: Prober(settings.probe_percent) }
}

// Queues a frame and returns its number, or returns none if the receiver's window has no room. The
// caller keeps the payload until that number is acknowledged.
pub fn Home.enqueue(edit self, size: FrameSize) -> Size? { @window.push(size) }

// How many more frames can be queued now.
pub fn Home.room(self) -> Int { @window.room() }

// The frames that are queued and aren't acknowledged, including any that are in flight.
pub fn Home.missing(self) -> Frames { @window.missing() }

pub fn Home.best_rate(self) -> Rate { @learner.best() }

pub fn Home.estimate(self, rate: Rate) -> Estimate { @learner.estimate(rate) }

pub fn Home.probes(self) -> Size { @prober.probes }

// The airtime of the tries at probed speeds. A probe counts from the moment that it's started.
pub fn Home.probe_airtime_ns(self) -> Size { @prober.spent_ns }

// Builds the next burst for the card. Returns none if nothing is queued or a burst is in flight.
pub fn Home.start_burst(edit self) -> Burst? {
  if @in_flight is not none or @window.is_empty() { return none }

  chain = @learner.chain()
  burst = if @totals.unanswered_run > 0 {
    // A home that has gone quiet gets one frame at a time, to waste little of the others' air.
    @fitted(chain, 1)
  } else {
    @paid_probe(chain) else @fitted(chain, max_frames)
  }

  // A burst takes the oldest frames, so its new ones are all those from sent_end to its last.
  sent_end = max(@sent_end, burst.frames.first + burst.frames.bits.bit_width())
  @totals.resent += burst.frames.count() - (sent_end - @sent_end)
  @sent_end = sent_end
  @in_flight = burst
  burst
}

// The longest burst of up to max_count frames that keeps to the time limit with this chain.
fn Home.fitted(self, chain: Chain, max_count: Int) -> Burst {
  chosen = @window.select(max_count, chain.capacity(Int(@settings.time_limit_us) * 1000))
  Burst { id: @totals.bursts, frames: chosen.frames, bytes: chosen.bytes, chain }
}

// A probe gets a single try, so its cost is known in advance. Then it falls back on the usual
// chain.
fn Home.paid_probe(edit self, usual: Chain) -> Burst? {
  rate = try @prober.candidate(@learner, usual.stages[0].rate)
  chain = Chain(Stage { rate, tries: 1 }, usual.stages[0], usual.stages[1])
  burst = Burst { ..@fitted(chain, probe_frames), is_probe: true }
  if @prober.pay(rate, rate.airtime_ns(burst.bytes)) { burst } else { none }
}

// Takes the card's report on the burst in flight, and returns the frames that it's the first to
// acknowledge. A report that's refused changes nothing, so the burst is then still in flight.
pub fn Home.finish_burst(edit self, report: Report) -> Frames fails BadReport {
  burst = @in_flight else fail BadReport.not_in_flight
  if report_fault(burst, report, @sent_end) is some(fault) { fail fault }

  airtime_ns = burst.airtime_ns(report)
  @totals.bursts += 1
  @totals.airtime_ns += airtime_ns
  @prober.earn(airtime_ns)
  learn(edit @learner, burst, report, @totals.airtime_ns)
  if report.arrived != 0 {
    @totals.unanswered_run = 0
  } else if was_tried(report) {
    @totals.unanswered_run += 1
  }

  delivered = @window.acknowledge(report.arrived)
  @totals.delivered += delivered.count()
  @in_flight = none
  delivered
}

// Gives up on the burst in flight, as when the card hangs or its report is refused. Its frames stay
// queued, and no speed is judged.
pub fn Home.cancel_burst(edit self) {
  if @in_flight is none { return }
  @totals.bursts += 1
  @in_flight = none
}

fn was_tried(report: Report) -> Bool { report.attempts != [0; 4] }

fn report_fault(burst: Burst, report: Report, sent_end: Size) -> BadReport? {
  if report.burst_id != burst.id { return :not_in_flight }
  for index, stage in burst.chain.stages {
    if report.attempts[index] > stage.tries { return :too_many_attempts }
  }

  if report.arrived == 0 { return none }
  is_sent = was_tried(report) and burst.frames.first + report.arrived.bit_width() <= sent_end
  if is_sent { none } else { :arrived_without_being_sent }
}

// Each try is blamed for the whole burst, except that the last is credited with what arrived.
fn learn(edit learner: Learner, burst: Burst, report: Report, now_ns: Size) {
  last = report.attempts.find_last_where(attempts => attempts > 0) else return
  count = burst.frames.count()
  for index, stage in burst.chain.stages {
    attempts = Int(report.attempts[index])
    if attempts == 0 { continue }
    arrived = if index == last { burst.arrivals(report) } else { 0 }
    learner.record(stage.rate, attempts * count, arrived, now_ns)
  }
}
