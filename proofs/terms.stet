// The terms that the Driver's claims use.
part of ratepicker

// Every home is as it was.
spec fn Driver.has_homes_of(self, before: Driver) -> Bool {
  @slots.size == before.slots.size
    and every number, slot in before.slots { identical(@slots[number].home, slot.home) }
}

// Every home but this one is as it was.
spec fn Driver.changed_only(self, before: Driver, id: HomeId) -> Bool {
  @slots.size == before.slots.size and every number, slot in before.slots {
    number == Int(id) or identical(@slots[number].home, slot.home)
  }
}

// The burst has the home's oldest missing frame, and only missing frames that are within its
// window. With every retry, it keeps to the time limit, and the last is at the most robust speed.
spec fn may_go_on_air(burst: Burst, home: Home) -> Bool {
  missing = home.missing()
  burst.frames.first == missing.first
    and burst.frames.has(missing.first)
    and (every number: Int {
      if burst.frames.has(number) {
        missing.has(number) and number < missing.first + home.settings.window
      }
    })
    and burst.bytes == home.length_of(burst.frames)
    and burst.chain.worst_case_ns(burst.bytes) <= Int(home.settings.time_limit_us) * 1000
    and burst.chain.stages[3].rate == :mcs0
}

// The burst's id is higher than any before it, and a report that quotes another is refused. One
// that keeps to the burst's chain and frames is accepted.
spec fn Driver.checked_report(
  self,
  before: Driver,
  burst: Burst,
  report: Report,
  was_refused: Bool,
) -> Bool {
  before.ids.next_id() <= burst.id < @ids.next_id()
    and if was_refused { not burst.matches(report) } else { report.burst_id == burst.id }
}

// A speed that wasn't tried is neither credited nor blamed, and nor is any after a fault.
spec fn judged_only_tried_speeds(
  before: Home,
  after: Home,
  burst: Burst,
  report: Report,
  was_refused: Bool,
) -> Bool {
  every rate: Rate {
    if was_refused or not bursts.was_tried_at(rate, burst, report) {
      after.estimate(rate) == before.estimate(rate)
    }
  }
}

// The turn is this home's, and has just the frames that the report took from its queue.
spec fn Turn.tells_of(self, id: HomeId, report: Report, before: Home, after: Home) -> Bool {
  @home == id and bursts.delivers(report, @delivered, before.missing(), after.missing())
}

// What a burst counts for when the air is shared out.
spec fn counted_ns(burst: Burst, report: Report, was_refused: Bool) -> Int {
  is_believed = not was_refused and report.attempts != [0; 4]
  if is_believed { burst.airtime_ns(report) } else { burst.chain.worst_case_ns(burst.bytes) }
}

// This home is silent, and a burst to it would hold up a busy one.
spec fn Driver.is_held_up_by(self, id: HomeId) -> Bool {
  @slots.get(Int(id)) is some(served)
    and standing_of(served.home) == :silent
    and any slot in @slots { standing_of(slot.home) == :busy }
}

// The silent homes were due a burst, and have paid for this one in full.
spec fn Driver.has_spent_busy_lead(self, before: Driver, spent_ns: Int) -> Bool {
  before.scheduler.busy_lead_ns > 0
    and @scheduler.busy_lead_ns == before.scheduler.busy_lead_ns - promised.busy_parts * spent_ns
}

// Each busy home spends just what its own burst counts for. While any is busy, the silent homes
// spend only what they've saved up.
spec fn Driver.charged_for_turn(self, before: Driver, id: HomeId, spent_ns: Int) -> Bool {
  (if before.is_held_up_by(id) { @has_spent_busy_lead(before, spent_ns) })
    and every number, slot in before.slots {
      if standing_of(slot.home) == :busy {
        @scheduler.spent(number)
          == before.scheduler.spent(number) + if number == Int(id) { spent_ns } else { 0 }
      }
    }
}

// Every other home with a frame comes nearer to its turn.
spec fn Driver.brought_others_nearer(self, before: Driver, id: HomeId) -> Bool {
  every number, slot in before.slots {
    if number != Int(id) and slot.home.missing().bits != 0 {
      is_less(@scheduler.wait(number), before.scheduler.wait(number))
    }
  }
}

// Each of the turn's steps was paid for by an earlier burst, and its own burst pays for no more
// than one for each millisecond that it counts for.
spec fn Driver.paid_for_steps(self, before: Driver, steps: Int, spent_ns: Int) -> Bool {
  steps + @scheduler.backlog()
    <= before.scheduler.backlog() + spent_ns.ceil_div(promised.ns_per_step)
}
