expect Rate.all.size == rate_count
expect Rate.all.map(rate => rate.kbps).is_sorted()

expect Rate.all.map(rate => rate.kbps)
  == [6500, 13_000, 19_500, 26_000, 39_000, 52_000, 58_500, 65_000]

expect Rate.all[0] == most_robust

// 1,540 bytes at 6.5 Mbit/s take 1,895.4 us.
expect Rate.mcs0.airtime_ns(1540) == 300_000 + 1_895_740

fn sample_chain() -> Chain {
  Chain(
    Stage { rate: :mcs7, tries: 2 },
    Stage { rate: :mcs5, tries: 1 },
    Stage { rate: :mcs3, tries: 1 },
  )
}

expect sample_chain().stages[3] == Stage { rate: :mcs0, tries: 1 }
expect sample_chain().worst_case_ns(1000) == 5 * 300_000 + 1000 * (2 * 124 + 154 + 308 + 1231)

test "a chain's capacity is the last byte that fits" {
  chain = sample_chain()
  limit = chain.worst_case_ns(1000)
  expect chain.capacity(limit) == 1000
  expect chain.capacity(limit - 1) == 999
  expect chain.capacity(5 * 300_000 - 1) < 0
}
