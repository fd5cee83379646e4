// The driver's state for one neighbor. It builds each burst, and learns from the card's report.
import ./burst { BadReport, Burst, Report, delivers, was_tried, was_tried_at }
import ./judging { is_judged_by, learn }
import ./learner { Estimate, Learner }
import ./numbering { BurstIds }
import ./prober { Percent, Prober, probe_frames }
import ./promised
import ./rates {
  Airtime, Chain, FrameSize, Rate, Stage, any_frame_fits, capacity_is_exact, max_frames,
}
import ./window { Frames, Window, WindowSize }

// In microseconds. Below 16 ms, a largest frame couldn't have its five tries at the slowest speed.
pub type TimeLimit = u32 where it >= 16_000

pub data Settings {
  window: WindowSize = 64,            // The receiver's, from announced_window.
  time_limit_us: TimeLimit = 50_000,  // For one burst, including all of its retries.
  probe_percent: Percent = 5,         // The share of this home's airtime that probes may take.
}

pub data Totals {
  bursts: Size = 0,          // Those that were finished or canceled.
  delivered: Size = 0,       // Frames that were acknowledged.
  resent: Size = 0,          // The times that a frame was put in a burst after its first.
  unanswered_run: Size = 0,  // The bursts that have gone unanswered since the last answer.
  airtime_ns: Airtime = 0,
}

pub type Home {
  pub readonly settings: Settings,
  pub readonly totals: Totals = Totals {},
  pub readonly in_flight: Burst? = none,
  window: Window,
  learner: Learner = Learner(),
  prober: Prober,
  sent_end: Size = 0,  // Every frame before this one has been in a burst, and no other has.

  // All of this Home's bursts have had lower ids. It's never ahead of the card's numbering, unless
  // the caller wrongly makes a second one. Even then, it keeps this Home from repeating an id.
  id_floor: Size = 0,
}
  claim @window.size == @settings.window and @prober.share == @settings.probe_percent
  claim if @in_flight is some(burst) {
    burst.frames.first == @window.start and not @window.is_empty()
  }

  claim if @in_flight is some(burst) {
    burst.frames.first + burst.frames.bits.bit_width() <= @sent_end
  }

  // No frame is taken as acknowledged before it has been in a burst, and only start_burst sends
  // one.
  claim every number: Int {
    if @is_acknowledged(number) { @was_sent(number) }
  }
  claim @sent_end <= @window.end
  claim every pub method except [start_burst] { @sent_end == old @sent_end }

  claim if @in_flight is some(burst) { @fits_time_limit(burst) }

  // No two bursts share an id, so a late report can't pass for the one on a newer burst.
  claim if @in_flight is some(burst) { burst.id + 1 == @id_floor }
  claim every pub method except [start_burst] { @id_floor == old @id_floor }

  // A burst is counted when it's finished or canceled.
  claim every pub method {
    @totals.bursts
      == old @totals.bursts + Int(old @in_flight is not none and @in_flight != old @in_flight)
  }

  // A frame keeps the size that it was queued with.
  claim every pub method {
    every number: Int {
      if (old self).missing().has(number) { @size_of(number) == (old self).size_of(number) }
    }
  }

  // An acknowledgment is for good.
  claim every pub method {
    every number: Int {
      if (old self).is_acknowledged(number) { @is_acknowledged(number) }
    }
  }

  // Only a report from the card earns airtime or changes what's known about a speed.
  claim every pub method except [finish_burst] {
    @totals.airtime_ns == old @totals.airtime_ns and @learner == old @learner
  }

  // Probing keeps within its share at every moment, even with all that it has saved up.
  claim @prober.spent_ns * 100 + @prober.budget <= @totals.airtime_ns * @settings.probe_percent
  claim every pub method { @prober.spent_ns >= old @prober.spent_ns }

  claim every pub method except [set_window] { @settings == old @settings }

pub fn Home.new(settings: Settings = Settings {}) -> Home {
  claim result.settings == settings and result.totals == Totals {} and result.in_flight is none
  claim result.missing() == Frames { first: 0, bits: 0 } and result.room() == settings.window
  claim not result.was_sent(0) and every rate: Rate { result.estimate(rate).sent == 0 }

  Home { settings, window: Window(settings.window), prober: Prober(settings.probe_percent) }
}

// Takes up a new window, from announced_window. Frames that are now beyond it stay queued, and wait
// for it to reach them. A burst that's in flight is left to finish.
pub fn Home.set_window(edit self, window: WindowSize) {
  spec before = old self

  claim never allocates
  claim terminates
  claim @settings == Settings { ..before.settings, window }
  claim if window == before.settings.window { identical(self, before) }

  // It keeps its frames, its statistics and all that it has learned.
  claim @missing() == before.missing() and @next_number() == before.next_number()
  claim identical(self, Home { ..before, settings: @settings, window: @window })

  @settings.window = window
  @window.resize(window)
}

// Queues a frame and returns its number, or returns none if the receiver's window has no room. The
// caller keeps the payload until that number is acknowledged.
pub fn Home.enqueue(edit self, size: FrameSize) -> Size? {
  claim never allocates
  claim terminates
  claim (result is none) == ((old self).room() == 0)
  claim if result is some(number) {
    number == (old self).next_number() and @size_of(number) == size
  }

  claim every number: Int {
    @missing().has(number) == ((old self).missing().has(number) or result == number)
  }

  @window.push(size)
}

// How many more frames can be queued now.
pub fn Home.room(self) -> Int {
  claim result == max(@missing().first + @settings.window - @next_number(), 0)

  @window.room()
}

// The number that the next frame to be queued will get.
pub spec fn Home.next_number(self) -> Int { @window.end }

// The frames that are queued and aren't acknowledged, including any that are in flight.
pub fn Home.missing(self) -> Frames { @window.missing() }

// The size that a missing frame was queued with.
pub spec fn Home.size_of(self, number: Int) -> Int { @window.size_of(number) }

// The length of some missing frames on the air, from the sizes that they were queued with.
pub spec fn Home.length_of(self, frames: Frames) -> Int { @window.length_of(frames) }

pub fn Home.is_acknowledged(self, number: Int) -> Bool {
  0 <= number < @window.end and not @missing().has(number)
}

// Whether the frame has been in a burst.
pub spec fn Home.was_sent(self, number: Int) -> Bool { 0 <= number < @sent_end }

pub fn Home.best_rate(self) -> Rate { @learner.best() }

pub fn Home.estimate(self, rate: Rate) -> Estimate { @learner.estimate(rate) }

pub fn Home.probes(self) -> Size { @prober.probes }

// The airtime of the tries at probed speeds. A probe counts from the moment that it's started.
pub fn Home.probe_airtime_ns(self) -> Airtime { @prober.spent_ns }

// Builds the next burst for the card. Returns none if nothing is queued or a burst is in flight.
//
// `ids` is the card's numbering, so pass the same one for every Home that uses that card.
pub fn Home.start_burst(edit self, edit ids: BurstIds) -> Burst? {
  claim never allocates
  claim terminates
  claim (result is none) == (old @in_flight is not none or @missing().bits == 0)
  claim @missing() == (old self).missing() and @learner == old @learner
  claim if result is some(burst) { @in_flight == burst and burst.frames.has(@missing().first) }

  // Its id is higher than any that the card's numbering has given, or that this Home has used.
  claim never uses BurstIds.stand_in
  claim if result is some(burst) {
    burst.id == max((old ids).next_id(), old @id_floor) and ids.next_id() == burst.id + 1
  } else {
    @id_floor == old @id_floor and ids.next_id() == (old ids).next_id()
  }

  // It sends only missing frames, and none of them is a whole window ahead of any other.
  claim if result is some(burst) {
    every number: Int {
      if burst.frames.has(number) {
        @missing().has(number) and not @is_acknowledged(number) and every hole: Int {
          if @missing().has(hole) { number < hole + @settings.window }
        }
      }
    }
  }

  claim every number: Int {
    @was_sent(number)
      == ((old self).was_sent(number) or (result is some(burst) and burst.frames.has(number)))
  }

  // The card is told each frame's own length.
  claim if result is some(burst) {
    every number: Int {
      if burst.frames.has(number) {
        burst.frame_bytes(number) == @size_of(number) + promised.framing_bytes
      }
    }
  }

  // Its length is the sum of its frames', and at that length even every retry fits the time limit.
  claim if result is some(burst) {
    burst.bytes == @length_of(burst.frames) and @fits_time_limit(burst)
  }

  // A probe is charged for all of its first stage, and every other burst uses the learned chain.
  claim if result is some(burst) and burst.is_probe {
    burst.chain.stages[0].tries == 1
      and @probe_airtime_ns()
        == (old self).probe_airtime_ns() + burst.chain.stages[0].rate.airtime_ns(burst.bytes)
  }

  claim if result is some(burst) and not burst.is_probe { burst.chain == @learner.chain() }

  // No experiment escapes that charge: every other try is at the most robust speed, or at one that
  // has carried a frame to this home.
  claim if result is some(burst) {
    every index, stage in burst.chain.stages {
      (index == 0 and burst.is_probe) or @learner.has_worked(stage.rate)
    }
  }

  if @in_flight is not none or @window.is_empty() { return none }

  id = ids.draw(@id_floor)
  chain = @learner.chain()
  burst = if @totals.unanswered_run > 0 {
    // Until the home answers again it gets one frame at a time, to waste little of the others' air.
    @fitted(id, chain, 1)
  } else {
    @paid_probe(id, chain) else @fitted(id, chain, max_frames)
  }

  // A burst takes the oldest frames, so its new ones are all those from sent_end to its last.
  sent_end = max(@sent_end, burst.frames.first + burst.frames.bits.bit_width())
  @totals.resent += burst.frames.count() - (sent_end - @sent_end)
  @sent_end = sent_end
  @id_floor = id + 1
  @in_flight = burst
  burst
}

// The burst is a run of the oldest missing frames, with none left out, and it keeps to the limit.
spec fn Home.may_send(self, burst: Burst) -> Bool {
  burst.frames.first == @window.start
    and burst.frames.has(@window.start)
    and (burst.frames.bits & ~@missing().bits) == 0
    and @window.start + burst.frames.bits.bit_width() <= @window.end
    and burst.frames.bits.bit_width() <= @settings.window
    and (every at in 0..64 {
      if at < burst.frames.bits.bit_width() and @missing().has(@window.start + at) {
        burst.frames.has(@window.start + at)
      }
    })
    and burst.sizes == @window.sizes
    and burst.bytes == @length_of(burst.frames)
    and @fits_time_limit(burst)
}

spec fn Home.fits_time_limit(self, burst: Burst) -> Bool {
  burst.chain.worst_case_ns(burst.bytes) <= Int(@settings.time_limit_us) * 1000
}

// The longest burst of up to max_count frames that keeps to the time limit with this chain.
fn Home.fitted(self, id: Size, chain: Chain, max_count: Int) -> Burst {
  proved require chain.tries() <= promised.max_tries and max_count > 0 and not @window.is_empty()
  claim @may_send(result) and result.id == id and result.chain == chain and not result.is_probe

  limit_ns = Int(@settings.time_limit_us) * 1000
  chosen = @window.select(max_count, chain.capacity(limit_ns))
  proof any_frame_fits(chain, limit_ns)
  proof capacity_is_exact(chain, limit_ns, chosen.bytes)
  Burst { id, frames: chosen.frames, sizes: @window.sizes, bytes: chosen.bytes, chain }
}

// A probe gets a single try, so its cost is known in advance. Then it falls back on the usual
// chain.
fn Home.paid_probe(edit self, id: Size, usual: Chain) -> Burst? {
  proved require usual.tries() <= promised.max_tries and not @window.is_empty()
  claim identical(self, Home { ..old self, prober: @prober })
  claim if result is some(burst) {
    @may_send(burst)
      and burst.id == id
      and burst.is_probe
      and burst.chain.stages[0].tries == 1
      and burst.chain.stages[1] == usual.stages[0]
      and burst.chain.stages[2] == usual.stages[1]
      and @prober.spent_ns
        == old @prober.spent_ns + burst.chain.stages[0].rate.airtime_ns(burst.bytes)
  }

  rate = try @prober.candidate(@learner, usual.stages[0].rate)
  chain = Chain(Stage { rate, tries: 1 }, usual.stages[0], usual.stages[1])
  burst = Burst { ..@fitted(id, chain, probe_frames), is_probe: true }
  if @prober.pay(rate, rate.airtime_ns(burst.bytes)) { burst } else { none }
}

// Takes the card's report on the burst in flight, and returns the frames that it's the first to
// acknowledge. A report that's refused changes nothing, so the burst is then still in flight.
pub fn Home.finish_burst(edit self, report: Report) -> Frames fails BadReport {
  spec before = old self

  claim never allocates
  claim terminates
  claim if fails { identical(self, before) } else { @in_flight is none }

  // A report is accepted if it keeps to the burst's chain and frames, and never for another burst.
  claim if before.in_flight is some(burst) and burst.matches(report) { succeeds }
  claim if succeeds {
    before.in_flight is some(burst) and report.burst_id == burst.id
  }

  // The frames that leave the queue are just those in the bitmap, and the caller is told of each.
  claim if succeeds { delivers(report, result, before.missing(), @missing()) }
  claim if succeeds {
    every number: Int {
      @is_acknowledged(number) == (before.is_acknowledged(number) or result.has(number))
    }
  }

  // A speed that wasn't tried is neither credited nor blamed.
  claim if before.in_flight is some(burst) {
    every rate: Rate {
      if not was_tried_at(rate, burst, report) { @estimate(rate) == before.estimate(rate) }
    }
  }

  claim if succeeds and before.in_flight is some(burst) {
    every rate: Rate {
      is_judged_by(rate, burst, report, before.estimate(rate), @estimate(rate))
    }
  }

  claim if succeeds and before.in_flight is some(burst) {
    @totals.airtime_ns == before.totals.airtime_ns + burst.airtime_ns(report)
  }

  // An answer ends a run of unanswered bursts, and without one no frame leaves the queue.
  claim if succeeds and report.arrived != 0 { @totals.unanswered_run == 0 }
  claim if succeeds and report.arrived == 0 {
    @totals.unanswered_run == before.totals.unanswered_run + Int(report.attempts != [0; 4])
      and @missing() == before.missing()
  }

  // Whichever tries the card made, they didn't hold the air for longer than the time limit.
  claim @totals.airtime_ns - before.totals.airtime_ns <= Int(@settings.time_limit_us) * 1000

  burst = @in_flight else fail BadReport.not_in_flight
  prove if (report.arrived & ~burst.frames.bits) == 0 {
    report.arrived.bit_width() <= burst.frames.bits.bit_width()
  } by bits

  if burst.report_fault(report, @sent_end) is some(fault) { fail fault }

  learn(edit @learner, burst, report, @totals.airtime_ns)
  airtime_ns = burst.airtime_ns(report)
  @totals.bursts += 1
  @totals.airtime_ns += airtime_ns
  @prober.earn(airtime_ns)
  if report.arrived != 0 {
    @totals.unanswered_run = 0
  } else if was_tried(report) {
    @totals.unanswered_run += 1
  }

  delivered = @window.acknowledge(report.arrived)
  @totals.delivered += delivered.count()
  @in_flight = none
  delivered
}

// Gives up on the burst in flight, as when the card hangs or its report is refused. Its frames stay
// queued, and no speed is judged.
pub fn Home.cancel_burst(edit self) {
  claim @in_flight is none and @missing() == (old self).missing() and @learner == old @learner

  if @in_flight is none { return }
  @totals.bursts += 1
  @in_flight = none
}
