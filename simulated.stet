// A simulated card, with a radio link and a receiver for each home. The same seed gives the same
// run.
//
// It keeps its own books, and panics if the driver resends an acknowledged frame, overruns a
// receiver's window or ends a chain at the wrong speed.

pub module

import random
import ./ratepicker { Airtime, Burst, Card, HomeId, Rate, Report, WindowSize }

// The length on the air of a full-sized frame: 1,500 bytes of payload, and 40 of framing.
const full_frame_bytes = 1540.0

// The signal-to-noise ratio at which half of all full-sized frames arrive.
table threshold_db(rate: Rate) -> F64 {
  :mcs0 => 3.0
  :mcs1 => 6.0
  :mcs2 => 9.0
  :mcs3 => 12.0
  :mcs4 => 16.0
  :mcs5 => 20.0
  :mcs6 => 21.5
  :mcs7 => 23.0
}

// The conditions on the way to one home. Rain and foliage lower snr_db.
pub data Link {
  snr_db: F64,
  answer_loss: F64 = 0.02,  // The chance that the home's bitmap is lost on its way back.
}

// The chance that a frame arrives, given its length on the air. A link below 0 dB is an outage.
pub fn Link.chance(self, rate: Rate, bytes: Int) -> F64 {
  claim if @snr_db < 0.0 { result == 0.0 }

  if @snr_db < 0.0 { return 0.0 }
  full_sized = 1.0 / (1.0 + (1.5 * (threshold_db(rate) - @snr_db)).exp())
  full_sized.pow(F64(bytes) / full_frame_bytes)
}

// A set of frames that have arrived at a home.
type Arrivals {
  start: Int = 0,  // The oldest frame that hasn't arrived.
  held: u64 = 0,   // Bit i is set if frame start + i has arrived.
}

fn Arrivals.has(self, number: Int) -> Bool {
  number < @start or (number - @start < 64 and ((@held >> (number - @start)) & 1) == 1)
}

fn Arrivals.accept(edit self, number: Int) {
  if number < @start { return }
  @held |= u64(1) << (number - @start)
  while (@held & 1) == 1 {
    @held >>= 1
    @start += 1
  }
}

fn Arrivals.bitmap(self, first: Int) -> u64 {
  var bits: u64 = 0
  for at in 0..64 { bits |= u64(Int(@has(first + at))) << at }
  bits
}

type Neighbor {
  link: Link,
  window: WindowSize,
  arrived: Arrivals = Arrivals {},      // What its receiver has.
  told: Arrivals = Arrivals {},         // What it had at the last answer that the driver accepted.
  told_before: Arrivals = Arrivals {},  // What `told` was before the last report, to go back to.
}

fn connected(neighbors: Map<HomeId, Neighbor>, home: HomeId) -> edit Neighbor {
  neighbors.get(home) else panic("that home isn't connected")
}

type Breach = wrong_last_speed | resent_after_acknowledgment | beyond_window

fn Neighbor.breach(self, burst: Burst) -> Breach? {
  if burst.chain.stages[3].rate != :mcs0 { return :wrong_last_speed }
  for number in burst.frames.numbers() {
    if @told.has(number) { return :resent_after_acknowledgment }
    if number >= @arrived.start + @window { return :beyond_window }
  }

  none
}

// Sends the burst once, and returns whether it was answered. A home answers if it heard any frame.
fn Neighbor.try_once(edit self, burst: Burst, rate: Rate, edit rng: random.Rng) -> Bool {
  var heard = false
  for number in burst.frames.numbers() {
    if rng.chance(@link.chance(rate, burst.frame_bytes(number))) {
      @arrived.accept(number)
      heard = true
    }
  }

  heard and not rng.chance(@link.answer_loss)
}

// The card's own formula for one try, which checks the driver's: 300 us, and then the burst's bits.
fn try_ns(burst: Burst, rate: Rate) -> Int { 300_000 + burst.bytes * 8_000_000 / rate.kbps }

pub type SimulatedCard {
  rng: random.Rng,
  neighbors: Map<HomeId, Neighbor> = Map(),
  pub readonly elapsed_ns: Airtime = 0,  // The airtime of every try so far.
}

pub fn SimulatedCard.new(seed: Int) -> SimulatedCard { SimulatedCard { rng: random.new(seed) } }

// Gives a home a link and an empty receiver. Call it again whenever the driver resets that home.
pub fn SimulatedCard.connect(edit self, home: HomeId, link: Link, window: WindowSize = 64) {
  @neighbors[home] = Neighbor { link, window }
}

pub fn SimulatedCard.set_link(edit self, home: HomeId, link: Link) {
  connected(edit @neighbors, home).link = link
}

// The receiver keeps all that it has received, even beyond the new window.
pub fn SimulatedCard.set_window(edit self, home: HomeId, window: WindowSize) {
  connected(edit @neighbors, home).window = window
}

// Tells the card that its last report for this home wasn't accepted, as after a timeout. The
// receiver keeps its frames, but those that only this report acknowledged may be sent again.
pub fn SimulatedCard.discard_report(edit self, home: HomeId) {
  edit neighbor = connected(edit @neighbors, home)
  neighbor.told = neighbor.told_before
}

// How many frames the home has received with none missing before them.
pub fn SimulatedCard.received(self, home: HomeId) -> Int {
  connected(@neighbors, home).arrived.start
}

pub SimulatedCard is Card {
  fn transmit(edit self, home: HomeId, burst: Burst) -> Report {
    edit neighbor = connected(edit @neighbors, home)
    if neighbor.breach(burst) is some(breach) { panic("the driver broke a rule: {breach.name}") }

    neighbor.told_before = neighbor.told
    var report = Report { burst_id: burst.id, attempts: [0; 4], arrived: 0 }
    for index, stage in burst.chain.stages {
      while report.attempts[index] < stage.tries {
        report.attempts[index] += 1
        @elapsed_ns += try_ns(burst, stage.rate)
        if neighbor.try_once(burst, stage.rate, edit @rng) {
          neighbor.told = neighbor.arrived
          return Report { ..report, arrived: neighbor.arrived.bitmap(burst.frames.first) }
        }
      }
    }

    report
  }
}
