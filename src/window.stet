// One home's frames, from the moment they're queued until they're acknowledged.
//
// Frames are numbered from 0 and the numbers never wrap, so an old one can't be mistaken for a new
// one. A card that needs 802.11's sequence numbers takes the low 12 bits.
import ./promised
import ./rates { BurstBytes, FrameSize, framing_bytes, max_frames }

// Up to 64 frames. Bit i stands for the frame whose number is first + i.
pub data Frames { first: Size, bits: u64 }

pub fn Frames.has(self, number: Int) -> Bool {
  @first <= number < @first + max_frames and has_bit(@bits, number - @first)
}

pub fn Frames.count(self) -> Int { @bits.count_ones() }

// The frames' numbers, lowest first.
pub fn Frames.numbers(self) -> Numbers {
  claim result.left() == self

  Numbers { first: @first, bits: @bits }
}

pub type Numbers { first: Size, bits: u64 }

// The frames whose numbers haven't been given yet.
pub spec fn Numbers.left(self) -> Frames { Frames { first: @first, bits: @bits } }

pub Numbers is Iterator {
  fn next(edit self) -> Int? {
    spec before = (old self).left()

    // It gives each of the frames once, lowest first, and nothing else.
    claim (result is none) == (before.bits == 0)
    claim if result is some(lowest) {
      before.has(lowest) and every number: Int {
        @left().has(number) == (before.has(number) and number != lowest)
          and (number >= lowest or not before.has(number))
      }
    }

    if @bits == 0 { return none }
    number = @first + @bits.trailing_zeros()
    @bits &= @bits - 1
    number
  }
}

fn has_bit(bits: u64, at: Int) -> Bool { 0 <= at < 64 and ((bits >> at) & 1) == 1 }

// How many frames a receiver can hold, counting from the oldest one that it's missing.
pub type WindowSize = Int where 1 <= it <= max_frames

// The frames that were chosen for a burst, and their length on the air.
pub data Selection { frames: Frames, bytes: BurstBytes }

// A frame is only queued within the receiver's window. But the window may then shrink, and the
// frames that it leaves outside have to wait until it slides up to them.
pub type Window {
  pub readonly size: WindowSize,
  // The oldest frame that isn't acknowledged, or end if there's none.
  pub readonly start: Size = 0,
  pub readonly end: Size = 0,  // The number that the next frame will get.
  waiting: u64 = 0,            // Bit i is set if frame start + i is queued and isn't acknowledged.
  // Indexed by a frame's number, modulo 64.
  pub readonly sizes: [FrameSize; max_frames] = [1; max_frames],
} where start <= end <= start + max_frames
  claim if @waiting == 0 { @start == @end } else { has_bit(@waiting, 0) }
  claim every at in 0..64 {
    if has_bit(@waiting, at) { @start + at < @end }
  }

Window is Equal

pub fn Window.new(size: WindowSize) -> Window { Window { size } }

// Every frame stays queued, even if it's now beyond the window.
pub fn Window.resize(edit self, size: WindowSize) { @size = size }

// The frames that are queued and aren't acknowledged.
pub fn Window.missing(self) -> Frames { Frames { first: @start, bits: @waiting } }

pub fn Window.is_empty(self) -> Bool { @waiting == 0 }

// How many more frames can be queued now.
pub fn Window.room(self) -> Int { max(@start + @size - @end, 0) }

// The size that a missing frame was queued with.
pub spec fn Window.size_of(self, number: Int) -> Int { @sizes[number.floor_mod(max_frames)] }

// The length of some missing frames on the air: each one's size, and its framing.
pub spec fn Window.length_of(self, frames: Frames) -> Int {
  range_list(0, 64).sum(at => @length_at(frames, at))
}

spec fn Window.length_at(self, frames: Frames, at: Int) -> Int {
  if has_bit(frames.bits, at) { @size_of(frames.first + at) + promised.framing_bytes } else { 0 }
}

// Queues a frame and returns its number, or returns none if the window is full.
pub fn Window.push(edit self, size: FrameSize) -> Size? {
  claim if old @end < old @start + @size { result == old @end } else { result is none }
  claim @end == old @end + Int(result is not none) and @start == old @start and @size == old @size
  claim every number: Int {
    @missing().has(number) == ((old self).missing().has(number) or result == number)
  }

  claim if result is some(number) { @size_of(number) == size }
  claim every number: Int {
    if (old self).missing().has(number) { @size_of(number) == (old self).size_of(number) }
  }

  if @room() == 0 { return none }
  number = @end
  @sizes[number % max_frames] = size
  @waiting |= u64(1) << (number - @start)
  @end += 1
  number
}

// Chooses the oldest missing frames, for as long as they keep within the window and both limits. It
// never skips a frame to fit a later one, since the oldest is the one that holds the window back.
pub fn Window.select(self, max_count: Int, max_bytes: Int) -> Selection {
  claim result.frames.first == @start and (result.frames.bits & ~@waiting) == 0
  claim result.bytes == @length_of(result.frames) and result.bytes <= max(max_bytes, 0)
  claim @start + result.frames.bits.bit_width() <= min(@end, @start + @size)
  claim every at in 0..64 {
    if has_bit(@waiting, at) and at < result.frames.bits.bit_width() {
      has_bit(result.frames.bits, at)
    }
  }

  claim if @waiting != 0
      and max_count > 0
      and max_bytes >= promised.max_frame_size + promised.framing_bytes {
    result.frames.has(@start)
  }

  sendable = @waiting & (u64.max_value() >> (max_frames - @size))
  var left = sendable, bytes = 0
  for taken in 0..min(max_count, max_frames) {
    invariant if taken == 0 { left == sendable and bytes == 0 } else { not has_bit(left, 0) }
    invariant (left & ~sendable) == 0
    invariant left == 0 or (sendable & ~left).bit_width() <= left.trailing_zeros()
    invariant bytes == @length_of(Frames { first: @start, bits: sendable & ~left })

    if left == 0 { break }
    longer = bytes + @sizes[(@start + left.trailing_zeros()) % max_frames] + framing_bytes
    if longer > max_bytes { break }
    proof one_more_frame(
      self,
      sendable & ~left,
      sendable & ~(left & (left - 1)),
      left.trailing_zeros(),
    )
    bytes = longer
    left &= left - 1
  }

  Selection { frames: Frames { first: @start, bits: sendable & ~left }, bytes }
}

// Setting one more bit adds that frame's length.
proof fn one_more_frame(window: Window, fewer: u64, more: u64, at: Int) {
  require 0 <= at < 64, not has_bit(fewer, at), more == fewer | (u64(1) << at)

  spec before = Frames { first: window.start, bits: fewer }
  spec after = Frames { first: window.start, bits: more }
  claim window.length_of(after)
    == window.length_of(before) + window.size_of(window.start + at) + promised.framing_bytes

  sum_differs_at(
    range_list(0, 64),
    at,
    i => window.length_at(after, i),
    i => window.length_at(before, i),
  )
}

// Marks frames as acknowledged, where bit i stands for frame start + i, and slides the window up to
// the oldest that's still missing. Returns those that hadn't been acknowledged before.
pub fn Window.acknowledge(edit self, arrived: u64) -> Frames {
  spec reported = Frames { first: old @start, bits: arrived }

  claim @end == old @end and @size == old @size and @sizes == old @sizes
  claim every number: Int {
    @missing().has(number) == ((old self).missing().has(number) and not reported.has(number))
  }

  claim every number: Int {
    result.has(number) == ((old self).missing().has(number) and reported.has(number))
  }

  fresh = Frames { first: @start, bits: @waiting & arrived }
  left = @waiting & ~arrived
  if left == 0 {
    @start = @end
    @waiting = 0
  } else {
    done = left.trailing_zeros()
    @start += done
    @waiting = left >> done
  }

  fresh
}
