// Lemmas for the bound on the work of a turn.
part of scheduler

// The backlog changes by no more than what one home is owed, if no other is owed more than it was.
proof fn backlog_grows_at(before: Scheduler, after: Scheduler, home: Size) {
  require home < before.homes(), after.homes() == before.homes()
  require every other in 0..before.homes() {
    other == home or after.steps_owed(other) <= before.steps_owed(other)
  }

  claim after.backlog() <= before.backlog() + after.steps_owed(home) - before.steps_owed(home)

  homes = range_list(0, before.homes())
  sum_le(
    homes,
    other => after.steps_owed(other),
    other => if other == home { after.steps_owed(other) } else { before.steps_owed(other) },
  )
  sum_differs_at(
    homes,
    home,
    other => if other == home { after.steps_owed(other) } else { before.steps_owed(other) },
    other => before.steps_owed(other),
  )
}
