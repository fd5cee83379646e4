// Lemmas for the proof that no home waits for ever.
part of scheduler

proof fn same_balances(before: Scheduler, after: Scheduler) {
  require after.homes() == before.homes()
  require every home in 0..before.homes() { after.balance(home) == before.balance(home) }

  claim after.credit() == before.credit()

  sum_same(
    range_list(0, before.homes()),
    home => after.credit_of(home),
    home => before.credit_of(home),
  )
}

proof fn one_has_paid(before: Scheduler, after: Scheduler, home: Size) {
  require home < before.homes(), after.homes() == before.homes()
  require before.balance(home) >= 0, after.balance(home) < before.balance(home)
  require every other in 0..before.homes() {
    other == home or after.balance(other) == before.balance(other)
  }

  claim after.credit() < before.credit()

  sum_differs_at(
    range_list(0, before.homes()),
    home,
    other => after.credit_of(other),
    other => before.credit_of(other),
  )
}
