fn filled(size: WindowSize) -> Window {
  var window = Window(size)
  for number in 0..size { expect window.push(100) == number }
  window
}

expect Frames { first: 10, bits: 0x8000_0000_0000_0005 }.numbers().list() == [10, 12, 73]

test "a hole holds the window back until it's filled" {
  var window = filled(4)
  expect window.push(100) is none
  expect window.acknowledge(0b1010).numbers().list() == [1, 3]
  expect window.room() == 0
  expect window.select(64, 10_000).frames.numbers().list() == [0, 2]
  expect window.acknowledge(0b0011).numbers().list() == [0]
  expect window.start == 2 and window.room() == 2
}

test "a full window of 64 can be acknowledged at once, or all but its last frame" {
  var window = filled(64)
  expect window.select(64, 64 * 140).frames.count() == 64
  arrived = each(u64.max_value(), u64.max_value() >> 1)
  _ = window.acknowledge(arrived)
  expect window.room() == arrived.count_ones()
}

test "a small frame doesn't overtake a large one that didn't fit" {
  var window = Window(8)
  for size in [u16(100), 2000, 100] { _ = window.push(size) }
  expect window.select(64, 1000) == Selection { frames: Frames { first: 0, bits: 1 }, bytes: 140 }
}

test "frames that a smaller window leaves outside wait until it slides up to them" {
  var window = filled(8)
  _ = window.acknowledge(0b0110)
  window.resize(4)
  expect window.missing().numbers().list() == [0, 3, 4, 5, 6, 7]
  expect window.room() == 0 and window.push(100) is none
  expect window.select(64, 10_000).frames.numbers().list() == [0, 3]

  _ = window.acknowledge(0b0001)
  expect window.room() == 0 and window.select(64, 10_000).frames.numbers().list() == [3, 4, 5, 6]
  _ = window.acknowledge(0b0011)
  expect window.room() == 1 and window.push(100) == 8
}

type Step = push(FrameSize, u8) | acknowledge(u64) | select(u8, u16) | resize(WindowSize)

// The plain version: every frame there has ever been, in a list.
data PlainFrame { number: Int, size: Int, is_acknowledged: Bool = false }

test "a window agrees with a plain list" (first_size: WindowSize, steps: List<Step>) {
  var size = first_size, window = Window(first_size), plain = List<PlainFrame>()
  for step in steps {
    missing = plain.filter(frame => not frame.is_acknowledged)
    oldest = missing.first()?.number else plain.size
    expect window.missing().numbers().list() == missing.map(frame => frame.number)
    expect window.room()
      == (if plain.size < oldest + size { oldest + size - plain.size } else { 0 })

    match step {
      :push(frame_size, count) => for _ in 0..Int(count) % 70 {
        if plain.size < oldest + size {
          expect window.push(frame_size) == plain.size
          plain.push(PlainFrame { number: plain.size, size: frame_size })
        } else {
          expect window.push(frame_size) is none
        }
      }
      :acknowledge(bits) => {
        fresh = missing.map(frame => frame.number).filter(n => ((bits >> (n - oldest)) & 1) == 1)
        expect window.acknowledge(bits).numbers().list() == fresh
        for number in fresh { plain[number].is_acknowledged = true }
      }
      :select(max_count, max_bytes) => {
        var chosen = missing.first_items(max_count).filter(frame => frame.number < oldest + size)
        while chosen.sum(frame => frame.size + 40) > max_bytes { _ = chosen.pop() }
        selection = window.select(max_count, max_bytes)
        expect selection.frames.numbers().list() == chosen.map(frame => frame.number)
        expect selection.bytes == chosen.sum(frame => frame.size + 40)
      }
      :resize(new_size) => {
        window.resize(new_size)
        size = new_size
      }
    }
  }
}
