import ./learner { taught }

test "a probe has to be earned in full before it's sent" {
  var prober = Prober(5)
  prober.earn(19_999)
  expect not prober.pay(:mcs1, 1000)
  prober.earn(1)
  expect prober.pay(:mcs1, 1000)
  expect not prober.pay(:mcs2, 1)
  expect prober.spent_ns == 1000 and prober.probes == 1
}

test "a long calm saves up for only one of the longest probes" {
  var prober = Prober(5)
  prober.earn(3_600_000_000_000)
  expect prober.pay(:mcs0, Rate.mcs0.airtime_ns(4 * 2344))
  expect not prober.pay(:mcs1, 1)
}

// The first few speeds that are probed, after seeing these percentages arrive.
fn turns(percents: [Size], count: Int) -> List<Int> {
  learner = taught(percents)
  var prober = Prober(5), rates = List<Int>()
  for _ in 0..count {
    rate = prober.candidate(learner, learner.best()) else break
    expect prober.pay(rate, 0)
    rates.push(Int(rate))
  }

  rates
}

expect turns([], 8) == [1, 2, 3, 4, 5, 6, 7, 1]
expect turns([100, 100, 100, 100, 100], 6) == [2, 3, 5, 6, 7, 2]
expect turns([100, 100, 100, 100, 100, 100, 100, 100], 3) == [5, 6, 5]

// When the best is poor, even the slowest speed could beat it.
expect turns([0, 0, 0, 0, 0, 0, 0, 5], 8) == [0, 1, 2, 3, 4, 5, 6, 0]
