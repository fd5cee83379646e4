// The terms that the Driver's claims use.
part of ratepicker

// What a burst counts for when the air is shared out.
spec fn counted_ns(burst: Burst, report: Report, was_refused: Bool) -> Int {
  is_believed = not was_refused and report.attempts != [0; 4]
  if is_believed { burst.airtime_ns(report) } else { burst.chain.worst_case_ns(burst.bytes) }
}

// This home is silent, and a burst to it would hold up a busy one.
spec fn Driver.is_held_up_by(self, id: HomeId) -> Bool {
  @slots.get(Int(id)) is some(served)
    and standing_of(served.home) == :silent
    and any slot in @slots { standing_of(slot.home) == :busy }
}

// The silent homes were due a burst, and have paid for this one in full.
spec fn Driver.has_spent_busy_lead(self, before: Driver, spent_ns: Int) -> Bool {
  before.scheduler.busy_lead_ns > 0
    and @scheduler.busy_lead_ns == before.scheduler.busy_lead_ns - promised.busy_parts * spent_ns
}

// Every home is as it was.
spec fn Driver.has_homes_of(self, before: Driver) -> Bool {
  @slots.size == before.slots.size
    and every number, slot in before.slots { identical(@slots[number].home, slot.home) }
}

// Every home but this one is as it was.
spec fn Driver.changed_only(self, before: Driver, id: HomeId) -> Bool {
  @slots.size == before.slots.size and every number, slot in before.slots {
    number == Int(id) or identical(@slots[number].home, slot.home)
  }
}

// The burst has the home's oldest missing frame, and only missing frames that are within its
// window. With every retry, it keeps to the time limit, and the last is at the most robust speed.
spec fn may_go_on_air(burst: Burst, home: Home) -> Bool {
  missing = home.missing()
  burst.frames.first == missing.first
    and burst.frames.has(missing.first)
    and (every number: Int {
      if burst.frames.has(number) {
        missing.has(number) and number < missing.first + home.settings.window
      }
    })
    and burst.bytes == home.length_of(burst.frames)
    and burst.chain.worst_case_ns(burst.bytes) <= Int(home.settings.time_limit_us) * 1000
    and burst.chain.stages[3].rate == :mcs0
}
