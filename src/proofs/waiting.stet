// Terms and lemmas for the proof that no home waits for ever.
part of scheduler

// What stands between a home and its turn. Earlier parts outrank later ones, and none is negative,
// so it can't fall for ever. A silent home waits for those ahead of it, for the silent homes to be
// due, and for the light homes' balances to run out. Any other home waits for its debt to be paid,
// for the others' balances to run out, and for the silent homes to have their due.
pub spec fn Scheduler.wait(self, home: Size) -> (Int, Int, Int) {
  claim result.0 >= 0 and result.1 >= 0 and result.2 >= 0

  place = @silent.order.find(home) else return (@debt(home), @spendable_ns(), max(@busy_lead_ns, 0))
  if @busy_lead_ns > 0 { (place, 0, @spendable_ns()) } else { (place, 1 - @busy_lead_ns, 0) }
}

pub spec fn is_less(a: (Int, Int, Int), b: (Int, Int, Int)) -> Bool {
  a.0 < b.0 or (a.0 == b.0 and (a.1 < b.1 or (a.1 == b.1 and a.2 < b.2)))
}

// No home that's still in line has longer to wait than it had.
pub spec fn Scheduler.delays_none(self, before: Scheduler) -> Bool {
  every home in 0..before.homes() {
    if before.standing(home) != :idle and @standing(home) != :idle {
      not is_less(before.wait(home), @wait(home))
    }
  }
}

// How much the homes would have to spend before all were in debt.
spec fn Scheduler.spendable_ns(self) -> Int {
  claim result >= 0

  range_list(0, @homes()).sum(home => @spendable_by(home))
}

spec fn Scheduler.spendable_by(self, home: Size) -> Int { max(@balance(home) + 1, 0) }

proof fn same_balances(before: Scheduler, after: Scheduler) {
  require after.homes() == before.homes()
  require every home in 0..before.homes() { after.balance(home) == before.balance(home) }

  claim after.spendable_ns() == before.spendable_ns()

  sum_same(
    range_list(0, before.homes()),
    home => after.spendable_by(home),
    home => before.spendable_by(home),
  )
}

proof fn one_has_paid(before: Scheduler, after: Scheduler, home: Size) {
  require home < before.homes(), after.homes() == before.homes()
  require before.balance(home) >= 0, after.balance(home) < before.balance(home)
  require every other in 0..before.homes() {
    other == home or after.balance(other) == before.balance(other)
  }

  claim after.spendable_ns() < before.spendable_ns()

  sum_differs_at(
    range_list(0, before.homes()),
    home,
    other => after.spendable_by(other),
    other => before.spendable_by(other),
  )
}
