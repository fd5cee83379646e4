// The card's speeds, the retry chains made of them, and how long each holds the air.
import ./promised

// Single-stream 802.11n on a 20 MHz channel, slowest first. ns_per_byte is rounded up, so that
// airtime is never underestimated and needs no division.
pub table Rate | kbps: Int | ns_per_byte: Int {
  mcs0         | 6_500     | 1231
  mcs1         | 13_000    | 616
  mcs2         | 19_500    | 411
  mcs3         | 26_000    | 308
  mcs4         | 39_000    | 206
  mcs5         | 52_000    | 154
  mcs6         | 58_500    | 137
  mcs7         | 65_000    | 124
}

claim every rate: Rate { rate.ns_per_byte == 8_000_000.ceil_div(rate.kbps) }

pub const rate_count = 8
pub const most_robust: Rate = :mcs0

// What each try costs whatever it carries: the wait for a clear channel, the preamble, the
// acknowledgment and the round trip to a distant home.
pub const try_overhead_ns = 300_000

// What each frame adds to its payload: a delimiter, a header, a checksum and padding.
pub const framing_bytes = 40

pub const max_frame_size = 2304  // 802.11's largest payload.
pub const max_frames = 64        // The card's bitmap has this many bits.

pub type FrameSize = u16 where 1 <= it <= max_frame_size

// The length of a burst on the air, including its framing.
pub type BurstBytes = Int where 0 <= it <= max_frames * (max_frame_size + framing_bytes)

// A running total of airtime, in nanoseconds. It lasts 292 years, where a Size would last two.
pub type Airtime = Int where it >= 0

// How long one try holds the air.
pub fn Rate.airtime_ns(self, bytes: BurstBytes) -> Int { try_overhead_ns + bytes * @ns_per_byte }

pub type Tries = u8 where it >= 1
pub data Stage { rate: Rate, tries: Tries }

// The card works through the stages in order, and stops at the first try that's answered.
pub type Chain { pub readonly stages: [Stage; 4] }
  claim @stages[3].rate == :mcs0 and @stages[3].tries >= 1

Chain is Equal

// This is the only way to make a chain, so the last stage is never the caller's choice.
pub fn Chain.new(first: Stage, second: Stage, third: Stage) -> Chain {
  claim result.stages[0] == first and result.stages[1] == second and result.stages[2] == third

  Chain { stages: [first, second, third, Stage { rate: most_robust, tries: 1 }] }
}

pub spec fn Chain.tries(self) -> Int {
  Int(@stages[0].tries) + @stages[1].tries + @stages[2].tries + @stages[3].tries
}

// How long a burst holds the air if it needs every try.
pub fn Chain.worst_case_ns(self, bytes: BurstBytes) -> Int {
  var total = 0
  for stage in @stages { total += Int(stage.tries) * stage.rate.airtime_ns(bytes) }
  total
}

// The most bytes whose worst case is within the limit. It's negative if the tries alone are over.
pub fn Chain.capacity(self, limit_ns: Size) -> Int {
  var tries = 0, ns_per_byte = 0
  for stage in @stages {
    tries += stage.tries
    ns_per_byte += Int(stage.tries) * stage.rate.ns_per_byte
  }

  (limit_ns - tries * try_overhead_ns).floor_div(ns_per_byte)
}

pub proof fn any_frame_fits(chain: Chain, limit_ns: Size) {
  require chain.tries() <= promised.max_tries, limit_ns >= promised.min_time_limit_ns
  claim chain.capacity(limit_ns) >= max_frame_size + framing_bytes
}

pub proof fn capacity_is_exact(chain: Chain, limit_ns: Size, bytes: BurstBytes) {
  claim (bytes <= chain.capacity(limit_ns)) == (chain.worst_case_ns(bytes) <= limit_ns)
}
