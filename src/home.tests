import ../test/helpers { first_arrived, one_try }
import ./learner { taught }

fn Home.fill(edit self, size: FrameSize) {
  while @enqueue(size) is not none {}
}

fn Home.started(edit self, edit ids: BurstIds) -> Burst {
  @start_burst(edit ids) else panic("there's a frame to send")
}

// Reports on the burst in flight, and returns the frames that were delivered.
fn Home.report(edit self, attempts: [u8; 4], arrived: u64) -> List<Int> {
  burst = @in_flight else panic("a burst is in flight")
  @finish_burst(Report { burst_id: burst.id, attempts, arrived }).numbers().list()
}

// A home with a full queue, which has seen every speed work. Its chain is mcs7, 6, 5 and 0.
fn clear_sky(settings: Settings = Settings {}) -> Home {
  var home = Home(settings)
  home.learner = taught([100; 8])
  home.fill(1500)
  home
}

fn Home.counts(self) -> List<(Int, Int)> {
  Rate.all.map(rate => (@estimate(rate).sent - 100, @estimate(rate).arrived - 100))
}

expect Settings {} == Settings { window: 64, time_limit_us: 50_000, probe_percent: 5 }

test "there's one burst at a time, and none without a frame" {
  var home = Home(), ids = BurstIds()
  expect home.start_burst(edit ids) is none
  expect home.enqueue(100) == 0
  expect home.started(edit ids).chain.stages.all(stage => stage.rate == :mcs0)
  expect home.enqueue(100) == 1
  expect home.start_burst(edit ids) is none
  expect home.report([1, 0, 0, 0], 1) == [0]
  expect home.started(edit ids).frames.numbers().list() == [1]
}

test "a faster chain carries a longer burst" {
  var slow = Home(), fast = clear_sky(), ids = BurstIds()
  slow.fill(1500)

  // 48.5 ms are left after five tries' overhead. A frame takes 9.48 ms of it, or 2.73 ms.
  expect slow.started(edit ids).frames.count() == 5
  expect fast.started(edit ids).frames.count() == 17
}

test "the largest frame fits the shortest limit" {
  var home = Home(Settings { time_limit_us: 16_000 }), ids = BurstIds()
  home.fill(2304)
  expect home.started(edit ids).frames.count() == 1
}

test "only the missing frames are sent again, with new ones behind them" {
  var home = Home(), ids = BurstIds()
  home.fill(1500)
  _ = home.started(edit ids)
  expect home.report([1, 0, 0, 0], 0b10110) == [1, 2, 4]
  expect home.started(edit ids).frames.numbers().list() == [0, 3, 5, 6, 7]
  expect home.totals.delivered == 3 and home.totals.resent == 2
}

test "failed tries are blamed, the last is credited, and later stages are left alone" {
  var home = clear_sky(), ids = BurstIds()
  _ = home.started(edit ids)
  _ = home.report([2, 1, 0, 0], 0b111)
  expect home.counts() == [(0, 0), (0, 0), (0, 0), (0, 0), (0, 0), (0, 0), (17, 3), (34, 0)]
  expect home.totals.airtime_ns == 3 * 300_000 + 17 * 1540 * (2 * 124 + 137)
}

test "a speed's counts are of frames, and its success is the share of bytes that arrived" {
  var home = Home(), ids = BurstIds()
  for size in [u16(1500), 60, 60, 60] { _ = home.enqueue(size) }
  _ = home.started(edit ids)
  expect home.report([1, 0, 0, 0], 0b1110) == [1, 2, 3]
  expect home.estimate(:mcs0).sent == 4 and home.estimate(:mcs0).arrived == 3
  expect home.estimate(:mcs0).success_percent() == 16  // 300 bytes of 1,840.
  expect Rate.all[1..].all(rate => home.estimate(rate) == Home().estimate(rate))
  expect home.started(edit ids).frames.numbers().list() == [0]
}

test "after no answer a home gets one frame, and its answer can acknowledge the burst before" {
  var home = clear_sky(), ids = BurstIds()
  _ = home.started(edit ids)
  expect home.report([2, 1, 1, 1], 0) == []
  expect home.totals.unanswered_run == 1
  burst = home.started(edit ids)
  expect burst.frames.numbers().list() == [0]
  rate = burst.chain.stages[0].rate
  before = home.estimate(rate)

  expect home.report([1, 0, 0, 0], 0b1101) == [0, 2, 3]
  expect home.estimate(rate).arrived == before.arrived + 1
  expect home.started(edit ids).frames.numbers().list()[..3] == [1, 4, 5]
}

test "a report that can't be true is refused, and changes nothing" {
  var home = clear_sky(), ids = BurstIds()
  expect home.finish_burst(one_try(0, 0)) fails :not_in_flight
  _ = home.started(edit ids)
  before = home
  expect home.finish_burst(first_arrived(7)) fails :not_in_flight
  expect home.report([3, 0, 0, 0], 1) fails :too_many_attempts
  expect home.report([2, 1, 1, 2], 1) fails :too_many_attempts
  expect home.report([1, 0, 0, 0], 1 << 17) fails :arrived_without_being_sent
  expect home.report([0, 0, 0, 0], 1) fails :arrived_without_being_sent
  expect home == before
  expect home.report([1, 0, 0, 0], 1 << 16) == [16]
}

test "a burst that never went out judges no speed, and is offered again" {
  var home = clear_sky(), ids = BurstIds()
  first = home.started(edit ids)
  if each(true, false) { home.cancel_burst() } else { _ = home.report([0; 4], 0) }
  expect home.counts().all(count => count == (0, 0))
  expect home.started(edit ids).frames == first.frames
  expect home.finish_burst(first_arrived(first.id)) fails :not_in_flight
}

// A numbering that has given out this many ids.
fn numbering_after(bursts: Int) -> BurstIds {
  var ids = BurstIds()
  for id in 0..bursts { expect ids.draw(0) == id }
  ids
}

// A caller should keep to one numbering, but this one brings a new one to each burst.
test "a burst's id is no lower than the card's next, and never one that the home has used" {
  var home = clear_sky()
  for (next, id) in [(0, 0), (7, 7), (7, 8), (0, 9), (11, 11)] {
    var ids = numbering_after(next)
    expect home.started(edit ids).id == id and ids.draw(0) == id + 1
    home.cancel_burst()
  }

  expect home.totals.bursts == 5
}

test "a speed's past doesn't age while that speed is on the air" {
  var home = Home(Settings { time_limit_us: 1_000_000, probe_percent: 0 }), ids = BurstIds()

  // Each of these tries takes 185 ms, and there's no time between them.
  for arrived in [u64.max_value(), 0] {
    home.fill(2304)
    expect home.started(edit ids).frames.count() == 64
    _ = home.report([1, 0, 0, 0], arrived)
  }

  expect home.estimate(:mcs0).success_percent() == 50
}

test "a window can grow while a burst is in flight" {
  var home = Home(Settings { window: 4 }), ids = BurstIds()
  home.fill(1500)
  expect home.started(edit ids).frames.numbers().list() == [0, 1, 2, 3]
  home.set_window(16)
  expect home.room() == 12
  expect home.report([1, 0, 0, 0], 0b1011) == [0, 1, 3]
  expect home.room() == 14
  expect home.started(edit ids).frames.numbers().list() == [2]
}

test "a burst that's in flight when the window shrinks is still credited with all that arrived" {
  var home = clear_sky(), ids = BurstIds()
  expect home.started(edit ids).frames.count() == 17
  home.set_window(4)
  expect home.report([1, 0, 0, 0], 0b1_0000_0000_0010_0010) == [1, 5, 16]
  expect home.counts()[7] == (17, 3) and home.missing().count() == 61 and home.room() == 0
  expect home.started(edit ids).frames.numbers().list() == [0, 2, 3]
}

test "a bitmap can acknowledge earlier frames that are now beyond the window, but no unsent one" {
  var home = clear_sky(), ids = BurstIds()
  _ = home.started(edit ids)
  home.set_window(2)
  home.cancel_burst()
  expect home.started(edit ids).frames.numbers().list() == [0, 1]
  expect home.report([1, 0, 0, 0], 1 << 17) fails :arrived_without_being_sent
  expect home.report([1, 0, 0, 0], 1 << 16 | 1) == [0, 16]
}

test "setting a window and setting it back leaves a home as it was" {
  var home = clear_sky(Settings { window: 20, time_limit_us: 30_000, probe_percent: 9 })
  var ids = BurstIds()
  _ = home.started(edit ids)
  _ = home.report([2, 1, 0, 0], 0b110)
  if each(false, true) { _ = home.started(edit ids) }
  before = home

  window = WindowSize(each(1, 19, 20, 21, 64))
  home.set_window(window)
  expect home.settings == Settings { window, time_limit_us: 30_000, probe_percent: 9 }
  expect (home == before) == (window == 20)
  home.set_window(20)
  expect home == before
}

// Runs clean bursts until the home starts a probe, and returns that.
fn Home.first_probe(edit self, edit ids: BurstIds, size: FrameSize) -> Burst? {
  for _ in 0..100 {
    @fill(size)
    burst = @started(edit ids)
    if burst.is_probe { return burst }
    _ = @report([1, 0, 0, 0], burst.frames.bits)
  }

  none
}

test "a probe is a short burst with one try at a new speed, and a success is put to use" {
  var home = Home(), ids = BurstIds()
  probe = home.first_probe(edit ids, 1500) else panic("a busy home probes")
  expect probe.frames.count() == 4
  expect probe.chain.stages[0] == Stage { rate: :mcs1, tries: 1 }

  // At 5%, its 4.09 ms have to be earned by 81.9 ms, which takes nine bursts of 9.78 ms.
  expect home.probe_airtime_ns() == 4_094_560 and home.totals.bursts == 9
  _ = home.report([1, 0, 0, 0], 0b1111)
  expect home.best_rate() == :mcs1
}

test "a canceled probe is counted once and stays paid for, but judges no speed" {
  var home = Home(), ids = BurstIds()
  expect home.first_probe(edit ids, 1500) is not none
  home.cancel_burst()
  home.cancel_burst()
  expect home.totals.bursts == 10 and home.totals.delivered == 45
  expect home.totals.airtime_ns == 88_008_300
  expect home.probes() == 1 and home.probe_airtime_ns() == 4_094_560
  expect home.estimate(:mcs1).sent == 0

  next = home.started(edit ids)
  expect not next.is_probe and next.frames.numbers().list() == [45, 46, 47, 48, 49]
  expect next.chain.stages[0].rate == :mcs0 and home.totals.resent == 4
}

test "a probe keeps to a window that has shrunk" {
  var home = Home(), ids = BurstIds()
  for _ in 0..9 {
    home.fill(1500)
    _ = home.report([1, 0, 0, 0], home.started(edit ids).frames.bits)
  }

  home.set_window(2)
  probe = home.started(edit ids)
  expect probe.is_probe and probe.frames.numbers().list() == [45, 46]
}

test "a reported try earns exactly its share of probing time" {
  var home = Home(Settings { probe_percent: 7 }), ids = BurstIds()
  home.fill(1500)
  _ = home.started(edit ids)
  _ = home.report([1, 0, 0, 0], 1)
  expect home.prober.budget == 7 * (300_000 + 5 * 1540 * 1231)
}

test "a share of 0 turns probing off" {
  var home = Home(Settings { probe_percent: 0 }), ids = BurstIds()
  expect home.first_probe(edit ids, 1500) is none
}

test "the largest frame fits a probe under the shortest limit" {
  var home = Home(Settings { time_limit_us: 16_000 }), ids = BurstIds()
  expect home.first_probe(edit ids, 2304)?.frames.count() == 1
}

test "a home keeps working after a century on the air" {
  var home = clear_sky(), ids = BurstIds()
  home.totals.airtime_ns = 100 * 365 * 86_400 * 1_000_000_000
  expect home.first_probe(edit ids, 1500) is not none
}

// A real card works through the chain in order, but nothing here may depend on that.
test "any pattern of tries is refused if it's over the chain's, and is otherwise counted" {
  var home = clear_sky(), ids = BurstIds()
  burst = home.started(edit ids)
  attempts = [u8(each(0..=3)), u8(each(0..=2)), u8(each(0..=2)), u8(each(0..=2))]
  if attempts[0] > 2 or attempts[1..].has(2) {
    expect home.report(attempts, 0) fails :too_many_attempts
    return
  }

  last = attempts.find_last_where(tries => tries > 0) else return
  expect home.report(attempts, 0b101) == [0, 2]
  for index, stage in burst.chain.stages {
    expect home.counts()[Int(stage.rate)]
      == (17 * Int(attempts[index]), if index == last { 2 } else { 0 })
  }
}
