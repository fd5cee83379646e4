// A Home against plain bookkeeping that's written from the spec, with a card that says anything.
import ratepicker { Burst, BurstIds, FrameSize, Home, Percent, Rate, Report, Settings, WindowSize }

data Frame { number: Int, size: Int, was_sent: Bool = false, is_acknowledged: Bool = false }

// One speed's moving average, and the airtime that has gone to other speeds since its last try.
data Average {
  mean: F64 = 0.0,
  past: List<Int> = [],  // The lengths of the frames that the past counts as.
  rounding: F64 = 0.0,   // How far a Home's average may be from this one, in its own units.
  untried_ns: Int = 0,
}

fn Average.add(edit self, sent: [Int], arrived: [Int]) {
  for _ in 0..@untried_ns / 100_000_000 { @past.truncate(@past.size / 2) }
  all = @past + sent
  kept = F64(@past.sum()) / F64(all.sum())
  @mean = @mean * kept + F64(arrived.sum()) / F64(all.sum())
  @past = List.filled(min(all.size, 64), all.sum() / all.size)
  @untried_ns = 0

  // Each update rounds down by under one unit, and keeps the past's share of the earlier error.
  @rounding = @rounding * kept + 1.0
}

type Books {
  window: Int,
  frames: List<Frame> = [],
  sent: [Int; 8] = [0; 8],
  arrived: [Int; 8] = [0; 8],
  averages: List<Average> = List.filled(8, Average {}),
  resent: Int = 0,
  airtime_ns: Int = 0,
  probes: Int = 0,
  probe_ns: Int = 0,
  was_unanswered: Bool = false,
}

fn Books.missing(self) -> List<Frame> { @frames.filter(frame => not frame.is_acknowledged) }

fn Books.is_in_window(self, number: Int) -> Bool {
  number < (@missing().first()?.number else @frames.size) + @window
}

fn Books.set_window(edit self, edit home: Home, window: WindowSize) {
  home.set_window(window)
  @window = window
}

fn try_ns(rate: Rate, frames: [Frame]) -> Int {
  300_000 + frames.sum(frame => (frame.size + 40) * 8_000_000.ceil_div(rate.kbps))
}

fn worst_ns(burst: Burst, frames: [Frame]) -> Int {
  burst.chain.stages.sum(stage => Int(stage.tries) * try_ns(stage.rate, frames))
}

// Checks that the burst is the longest run of the oldest missing frames that fits, and returns
// those.
fn Books.start(edit self, burst: Burst, settings: Settings) -> List<Frame> {
  var frames =
    copy @missing().first_items(if @was_unanswered { 1 } else if burst.is_probe { 4 } else { 64 })
  frames.retain(frame => @is_in_window(frame.number))
  while worst_ns(burst, frames) > Int(settings.time_limit_us) * 1000 { _ = frames.pop() }
  expect burst.frames.numbers().list() == frames.map(frame => frame.number)
  expect frames.all(frame => burst.frame_bytes(frame.number) == frame.size + 40)
  expect burst.bytes == frames.sum(frame => frame.size + 40)
  expect burst.chain.stages[3].rate == :mcs0

  @resent += frames.count(frame => frame.was_sent)
  for frame in frames { @frames[frame.number].was_sent = true }
  @probes += Int(burst.is_probe)
  if burst.is_probe { @probe_ns += try_ns(burst.chain.stages[0].rate, frames) }
  frames
}

// Replays the tries one at a time, and returns the frames that are newly acknowledged.
fn Books.finish(edit self, frames: [Frame], tries: [Rate], arrived: [Int]) -> List<Int> {
  for rate in tries {
    @sent[Int(rate)] += frames.size
    @airtime_ns += try_ns(rate, frames)
  }

  if tries.last() is some(rate) {
    @arrived[Int(rate)] += frames.count(frame => arrived.has(frame.number))
    @was_unanswered = arrived.is_empty()
  }

  fresh = arrived.filter(number => not @frames[number].is_acknowledged)
  for number in fresh { @frames[number].is_acknowledged = true }
  fresh
}

// Each stage that was tried adds to its speed's average, while the other speeds wait.
fn Books.judge(edit self, burst: Burst, frames: [Frame], attempts: [u8; 4], arrived: [Int]) {
  for index, stage in burst.chain.stages {
    tries = Int(attempts[index])
    if tries == 0 { continue }
    is_last = attempts[index + 1..].all(later => later == 0)
    sent = List.filled(tries, frames.map(frame => frame.size + 40)).flat_map(lengths => lengths)
    credited = frames.filter(frame => is_last and arrived.has(frame.number))
    @averages[Int(stage.rate)].add(sent, credited.map(frame => frame.size + 40))
    for rate in Rate.all {
      if rate != stage.rate {
        @averages[Int(rate)].untried_ns += tries * try_ns(stage.rate, frames)
      }
    }
  }
}

// The card makes some of the chain's tries, and reports whichever frames the noise doesn't hide. A
// wild one may also report frames that were never sent.
data Round {
  size: FrameSize,
  new_frames: u8,
  tries: u8,
  noise: u64,
  is_wild: Bool,
  window_before_burst: WindowSize?,
  window_in_flight: WindowSize?,
}

test "a home agrees with plain bookkeeping" (
  window: WindowSize,
  extra_us: u16,
  probe_percent: Percent,
  rounds: List<Round>,
) {
  settings = Settings { window, time_limit_us: 16_000 + 4 * u32(extra_us), probe_percent }
  var home = Home(settings), ids = BurstIds(), books = Books { window }

  // Going through the rounds several times gives the home long enough to probe and change speed.
  for round in rounds + rounds + rounds {
    for _ in 0..round.new_frames % 80 {
      number = books.frames.size
      has_room = books.is_in_window(number)
      expect home.enqueue(round.size) == if has_room { some(number) } else { none }
      if not has_room { break }
      books.frames.push(Frame { number, size: round.size })
    }

    if round.window_before_burst is some(size) { books.set_window(edit home, size) }
    burst = home.start_burst(edit ids) else {
      expect books.missing().is_empty()
      continue
    }

    frames = books.start(burst, settings)
    if round.window_in_flight is some(size) { books.set_window(edit home, size) }

    var report = Report { burst_id: burst.id, attempts: [0; 4], arrived: 0 }
    var tries = List<Rate>(), arrived = List<Int>(), is_possible = true
    for index, stage in burst.chain.stages {
      while report.attempts[index] < stage.tries and tries.size < (Int(round.tries) + 1) % 6 {
        report.attempts[index] += 1
        tries.push(stage.rate)
      }
    }

    for at in 0..64 {
      number = frames[0].number + at
      could_arrive = not tries.is_empty() and (books.frames.get(number)?.was_sent else false)
      if ((round.noise >> at) & 1) == 0 and (could_arrive or round.is_wild) {
        report.arrived |= u64(1) << at
        arrived.push(number)
        is_possible = is_possible and could_arrive
      }
    }

    if is_possible {
      expect home.finish_burst(report).numbers().list() == books.finish(frames, tries, arrived)
      books.judge(burst, frames, report.attempts, arrived)
    } else {
      expect home.finish_burst(report) fails :arrived_without_being_sent
      home.cancel_burst()
    }

    expect Rate.all.all(rate => home.estimate(rate).sent == books.sent[Int(rate)])
    expect Rate.all.all(rate => home.estimate(rate).arrived == books.arrived[Int(rate)])

    for rate in Rate.all {
      average = books.averages[Int(rate)]
      expect (F64(home.estimate(rate).success) - average.mean * 65536.0).abs() <= average.rounding
    }

    for number in frames[0].number - 1..=books.frames.size {
      expect home.is_acknowledged(number) == (books.frames.get(number)?.is_acknowledged else false)
    }

    expect home.settings == Settings { ..settings, window: books.window }
    expect home.totals.delivered == books.frames.count(frame => frame.is_acknowledged)
    expect home.totals.resent == books.resent and home.totals.airtime_ns == books.airtime_ns
    expect home.probe_airtime_ns() == books.probe_ns and home.probes() == books.probes
    expect books.probe_ns * 100 <= books.airtime_ns * probe_percent
  }
}
