// What the driver hands to the card, what the card hands back, and what that report means.
import ./promised
import ./rates { BurstBytes, Chain, FrameSize, Rate, framing_bytes, max_frames }
import ./window { Frames }

pub data Burst {
  id: Size,  // Tells it from the card's earlier bursts. The report has to quote it.
  frames: Frames,
  sizes: [FrameSize; max_frames],  // Indexed by a frame's number, modulo 64.
  bytes: BurstBytes,
  chain: Chain,
  is_probe: Bool = false,  // Whether the chain's first stage is an experiment.
}

// The length on the air of one of the burst's frames, including its framing.
pub fn Burst.frame_bytes(self, number: Int) -> Int {
  Int(@sizes[number.floor_mod(max_frames)]) + framing_bytes
}

// The card sends the whole burst on each try, and stops when the home answers with a bitmap. So
// only the last try was answered, and a burst that got no answer has an empty bitmap.
pub data Report {
  burst_id: Size,
  attempts: [u8; 4],  // The tries that were made at each stage of the chain.
  arrived: u64,       // Bit i stands for frame burst.frames.first + i.
}

// Why a report was refused. To believe it would lose a frame or judge a speed that wasn't used.
pub type BadReport = not_in_flight | too_many_attempts | arrived_without_being_sent

pub BadReport is Shown {
  fn text(self) -> Text {
    match self {
      :not_in_flight => "the report isn't about the burst that's in flight"
      :too_many_attempts => "the report has more attempts than the retry chain allowed"
      :arrived_without_being_sent => "the report acknowledges a frame that wasn't sent"
    }
  }
}

pub fn was_tried(report: Report) -> Bool { report.attempts != [0; 4] }

// Why the report can't be true, if it can't. No frame from sent_end on has been in a burst yet.
internal fn Burst.report_fault(self, report: Report, sent_end: Size) -> BadReport? {
  claim (result is none)
    == (report.burst_id == @id
      and (every index in 0..4 { report.attempts[index] <= @chain.stages[index].tries })
      and (report.arrived == 0
        or (was_tried(report) and @frames.first + report.arrived.bit_width() <= sent_end)))

  if report.burst_id != @id { return :not_in_flight }
  for index, stage in @chain.stages {
    if report.attempts[index] > stage.tries { return :too_many_attempts }
  }

  if report.arrived == 0 { return none }
  is_sent = was_tried(report) and @frames.first + report.arrived.bit_width() <= sent_end
  if is_sent { none } else { :arrived_without_being_sent }
}

// How long the burst held the air.
pub fn Burst.airtime_ns(self, report: Report) -> Int {
  claim result == range_list(0, 4).sum(
    index => Int(report.attempts[index])
      * (promised.try_overhead_ns + @bytes * @chain.stages[index].rate.ns_per_byte)
  )

  claim if every index in 0..4 { report.attempts[index] <= @chain.stages[index].tries } {
    result <= @chain.worst_case_ns(@bytes)
  }

  var total = 0
  for index, stage in @chain.stages {
    total += Int(report.attempts[index]) * stage.rate.airtime_ns(@bytes)
  }

  total
}

// How many of the burst's own frames arrived. A bitmap can have others too, from an earlier burst
// whose answer was lost, and those say nothing about this burst's speeds.
pub fn Burst.arrivals(self, report: Report) -> Int { (@frames.bits & report.arrived).count_ones() }

// The length of the burst's own frames that arrived. It visits just the lost ones, usually few.
internal fn Burst.arrived_bytes(self, report: Report) -> Int {
  lost = Frames { ..@frames, bits: @frames.bits & ~report.arrived }
  var bytes = @bytes
  for number in lost.numbers() { bytes -= @frame_bytes(number) }
  bytes
}

// The report is about this burst, and keeps to its chain and its frames.
pub spec fn Burst.matches(self, report: Report) -> Bool {
  report.burst_id == @id
    and (every index in 0..4 { report.attempts[index] <= @chain.stages[index].tries })
    and report.attempts[0] > 0
    and (report.arrived & ~@frames.bits) == 0
}

pub spec fn was_tried_at(rate: Rate, burst: Burst, report: Report) -> Bool {
  any index in 0..4 {
    burst.chain.stages[index].rate == rate and report.attempts[index] > 0
  }
}

// Just the missing frames that are in the report's bitmap left the queue, and were delivered.
pub spec fn delivers(report: Report, delivered: Frames, before: Frames, after: Frames) -> Bool {
  opaque

  reported = Frames { first: before.first, bits: report.arrived }
  every number: Int {
    after.has(number) == (before.has(number) and not reported.has(number))
      and delivered.has(number) == (before.has(number) and reported.has(number))
  }
}
