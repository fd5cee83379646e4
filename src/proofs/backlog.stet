// Terms and lemmas for the bound on the work of a turn.
part of scheduler

spec fn Scheduler.left_in_round(self) -> Int { @this_round.order.size }

// How many homes are waiting in the rounds' two lines.
pub spec fn Scheduler.in_rounds(self) -> Int { @this_round.order.size + @next_round.order.size }

// The most steps that could be taken with no further burst: one for each millisecond of each debt,
// and one for each home that this round has yet to reach.
pub spec fn Scheduler.backlog(self) -> Int {
  claim result >= 0

  range_list(0, @homes()).sum(home => @steps_owed(home))
}

spec fn Scheduler.steps_owed(self, home: Size) -> Int {
  @debt(home).ceil_div(promised.ns_per_step) + Int(@this_round.order.has(home))
}

// The backlog changes by no more than what one home is owed, if no other is owed more than it was.
proof fn backlog_grows_at(before: Scheduler, after: Scheduler, home: Size) {
  require home < before.homes(), after.homes() == before.homes()
  require every other in 0..before.homes() {
    other == home or after.steps_owed(other) <= before.steps_owed(other)
  }

  claim after.backlog() <= before.backlog() + after.steps_owed(home) - before.steps_owed(home)

  homes = range_list(0, before.homes())
  sum_differs_at(
    homes,
    home,
    other => if other == home { after.steps_owed(other) } else { before.steps_owed(other) },
    other => before.steps_owed(other),
  )
}
