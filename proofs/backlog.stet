// Lemmas for the bound on the work of serve_next.
part of ratepicker

proof fn backlog_is_bounded(driver: Driver) {
  claim driver.line.order.size <= driver.backlog() <= 33 * driver.line.order.size

  sum_bounds(driver.line.order, number => 1 + skips(driver.slots, number), 1, 33)
}

// A turn changes the backlog only by what its own home is owed.
proof fn backlog_after_turn(before: Driver, order: [Size], slots: [Slot], number: Size) {
  require before.line.order.first() == number
  require order == before.line.order[1..] or order == before.line.order[1..] + [number]
  require every other: Size {
    other == number or skips(slots, other) == skips(before.slots, other)
  }

  claim steps_owed(order, slots)
    == before.backlog()
      - 1
      - skips(before.slots, number)
      + if order.size == before.line.order.size { 1 + skips(slots, number) } else { 0 }

  rest = before.line.order[1..]
  sum_same(rest, other => 1 + skips(slots, other), other => 1 + skips(before.slots, other))
}
