// The Driver, which keeps a Home for each neighbor and gives them turns at the card.
part of ratepicker

type Slot {
  home: Home,
  highest_limit_us: ProofOnly<TimeLimit>,  // The highest time limit that it has had.
}

// A home is silent from this many unanswered bursts in a row.
const silent_run = 4

fn standing_of(home: Home) -> Standing {
  if home.missing().bits == 0 { return :idle }
  if home.totals.unanswered_run >= silent_run { :silent } else { :busy }
}

pub type Driver {
  slots: List<Slot> = [],
  scheduler: Scheduler = Scheduler(),
  ids: BurstIds = BurstIds(),  // The card's numbering of bursts, so a Driver can't be copied.
}
  // No home is stranded: each that has a frame is in line, and is free to start a burst.
  claim @scheduler.homes() == @slots.size
  claim every number, slot in @slots {
    slot.home.in_flight is none and @scheduler.standing(number) == standing_of(slot.home)
  }

  // It takes an answer or a reset to empty a queue, so an idle home is never silent.
  claim every slot in @slots {
    slot.home.missing().bits != 0 or slot.home.totals.unanswered_run == 0
  }

  // A home never owes more than one of its bursts could take, at the highest limit that it has had.
  claim every number, slot in @slots {
    slot.home.settings.time_limit_us <= slot.highest_limit_us
      and @scheduler.debt(number) <= Int(slot.highest_limit_us) * 1000
  }

  // That highest limit never falls.
  claim every pub method {
    every number, slot in old @slots {
      @slots.get(number) is some(now) and now.highest_limit_us >= slot.highest_limit_us
    }
  }

  // Not even a reset lets an id be used again.
  claim every pub method { @ids.next_id() >= (old @ids).next_id() }

  // Only a turn changes what's saved up or owed, and only its burst makes work for later turns.
  claim every pub method except [serve_next] {
    @scheduler.round == old @scheduler.round
      and @scheduler.busy_lead_ns == old @scheduler.busy_lead_ns
      and @scheduler.backlog() <= (old @scheduler).backlog()
      and every number in 0..old @slots.size {
        @scheduler.balance(number) == (old @scheduler).balance(number)
      }
  }

  // Only set_weight changes a weight.
  claim every pub method except [set_weight] {
    every number in 0..old @slots.size {
      @scheduler.weight(number) == (old @scheduler).weight(number)
    }
  }

  // Only a reset takes back an acknowledgment.
  claim every pub method except [reset_home] {
    every at, slot in old @slots {
      @slots.get(at) is some(now) and every number: Int {
        if slot.home.is_acknowledged(number) { now.home.is_acknowledged(number) }
      }
    }
  }

  // Only a reset or a new window changes a home's settings.
  claim every pub method except [reset_home, set_window] {
    every at, slot in old @slots {
      @slots.get(at) is some(now) and now.home.settings == slot.home.settings
    }
  }

  // Only a new home can lengthen another's wait. See gets_a_turn.
  claim every pub method except [add_home, serve_next] { @scheduler.delays_none(old @scheduler) }

  // Only a turn or a reset takes a frame from a queue.
  claim every pub method except [reset_home, serve_next] {
    every at, slot in old @slots {
      every number: Int {
        if slot.home.missing().has(number) {
          @slots[at].home.missing().has(number)
            and @slots[at].home.size_of(number) == slot.home.size_of(number)
        }
      }
    }
  }

pub fn Driver.new() -> Driver {
  claim result.slots.is_empty() and result.scheduler.backlog() == 0

  Driver {}
}

// Homes are numbered from 0, in the order that they're added. Only this call allocates.
pub fn Driver.add_home(edit self, settings: Settings = Settings {}, weight: Weight = 1) -> HomeId {
  claim Int(result) == old @slots.size and identical(@home(result), Home(settings))
  claim identical(@slots[..Int(result)], old @slots[..]) and @weight(result) == weight

  @slots.push(Slot { home: Home(settings), highest_limit_us: proof_only(settings.time_limit_us) })
  @scheduler.add_home(weight)
  HomeId.at(@slots, @slots.size - 1)
}

// A home's queue and statistics.
pub fn Driver.home(self, id: HomeId) -> read Home { @slots[id].home }

// Busy homes get airtime in proportion to their weights.
pub fn Driver.weight(self, id: HomeId) -> Weight { @scheduler.weight(Int(id)) }

// The home keeps its frames, its statistics and what it owes the others.
pub fn Driver.set_weight(edit self, id: HomeId, weight: Weight) {
  claim never allocates
  claim @weight(id) == weight and @has_homes_of(old self)
  claim every other in 0..@slots.size {
    other == Int(id) or @scheduler.weight(other) == (old @scheduler).weight(other)
  }

  @scheduler.set_weight(Int(id), weight)
}

// Takes up a new window, from announced_window. The home keeps its frames, its statistics and its
// place in the order of turns. Frames beyond the new window wait for it.
pub fn Driver.set_window(edit self, id: HomeId, window: WindowSize) {
  claim never allocates
  claim identical(@home(id), with_window((old self).home(id), window))
  claim @changed_only(old self, id) and identical(@scheduler, old @scheduler)
  claim if window == (old self).home(id).settings.window { identical(self, old self) }

  @slots[id].home.set_window(window)
}

// Starts a home afresh from frame 0, as when its radio has rejoined with an empty window. Returns
// the frames that this drops. The home keeps its weight, and what it owes the others.
pub fn Driver.reset_home(edit self, id: HomeId, settings: Settings) -> Frames {
  claim never allocates
  claim identical(@home(id), Home(settings))
  claim result == (old self).home(id).missing() and @changed_only(old self, id)

  @scheduler.withdraw(Int(id))
  @slots[id].highest_limit_us = proof_only(max(@slots[id].highest_limit_us, settings.time_limit_us))
  replace(edit @slots[id].home, Home(settings)).missing()
}

// Queues a frame and returns its number, or returns none if the home's window has no room.
pub fn Driver.enqueue(edit self, id: HomeId, size: FrameSize) -> Size? {
  spec before = (old self).home(id)

  claim never allocates
  claim terminates
  claim (result is none) == (before.room() == 0) and @changed_only(old self, id)
  claim if result is some(number) {
    @home(id).size_of(number) == size and not before.missing().has(number)
  }

  claim every number: Int {
    @home(id).missing().has(number) == (before.missing().has(number) or result == number)
  }

  was_idle = @slots[id].home.missing().bits == 0
  number = try @slots[id].home.enqueue(size)
  if was_idle { @scheduler.wake(Int(id)) }
  number
}

// Sends one burst to the home whose turn it is, or returns none if nothing is queued. If the
// card's report can't be true it's ignored, and the burst's frames wait for the home's next turn.
// Its work is constant on average, but one call may pass over each busy home many times.
pub fn Driver.serve_next(edit self) -> Turn? fails CardFault uses Card {
  spec start = old self

  // The card gets only what a Home has built, so a Home's rules hold for all that goes on the air.
  claim before Card.transmit(id, sent) {
    last Home.start_burst returned some(built)
      and sent == built
      and may_go_on_air(sent, start.home(id))
  }

  // There's one burst if any home has a frame to send, and otherwise none.
  claim Card.transmit.calls.size <= 1 and @slots.size == start.slots.size
  claim (Card.transmit called) == start.slots.any(slot => slot.home.missing().bits != 0)
  claim (Card.transmit called) == (fails or result is not none)
  claim if Card.transmit never called {
    @has_homes_of(start) and @paid_for_steps(start, Line.leave.calls.size, 0)
  }

  // The home that's served hears the card's report, and the scheduler charges for the burst.
  claim every Card.transmit(id, burst) returned report {
    spent_ns = counted_ns(burst, report, fails)
    identical(@home(id), after_turn(start.home(id), start.ids, report))
      and @changed_only(start, id)
      and @checked_report(start, burst, report, fails)
      and judged_only_tried_speeds(start.home(id), @home(id), burst, report, fails)
      and @charged_for_turn(start, id, spent_ns)
      and @brought_others_nearer(start, id)
      and @paid_for_steps(start, Line.leave.calls.size, spent_ns)
  }

  // The caller is told which home was served, and of just the frames that left its queue.
  claim every Card.transmit(id, _) returned report {
    if succeeds {
      result is some(turn) and turn.tells_of(id, report, start.home(id), @home(id))
    }
  }

  // A fault names the home that was served, and costs it no frame.
  claim every Card.transmit(id, _) returned _ {
    if fails fault {
      fault.home == id and @home(id).missing() == start.home(id).missing()
    }
  }

  // However many steps were paid for, one call takes only so many for each busy home.
  claim Line.leave.calls.size <= promised.max_steps_per_home * start.scheduler.in_rounds()

  id = HomeId.at(@slots, try @scheduler.start_turn())

  // The scheduler sees the homes as they are, so it knows when a silent one holds up another.
  prove if start.is_held_up_by(id) {
    @scheduler.standing(Int(id)) == :silent
      and any other in 0..@scheduler.homes() { @scheduler.standing(other) == :busy }
  }

  edit slot = @slots[id]
  burst = slot.home.start_burst(edit @ids) else panic("a home that gets a turn has a frame")
  report = Card.transmit(id, burst)
  outcome = settle(edit slot.home, report)
  is_believed = outcome is :accepted(_) and bursts.was_tried(report)
  cost_ns = if is_believed {
    burst.airtime_ns(report)
  } else {
    burst.chain.worst_case_ns(burst.bytes)
  }

  @scheduler.end_turn(Int(id), cost_ns, standing_of(slot.home))
  match outcome {
    :accepted(delivered) => Turn { home: id, delivered }
    :refused(reason) => fail CardFault { home: id, reason }
  }
}

type Settlement = accepted(Frames) | refused(BadReport)

// Finishes the burst in flight, or cancels it if the report is refused.
fn settle(edit home: Home, report: Report) -> Settlement {
  delivered = home.finish_burst(report) catch reason {
    home.cancel_burst()
    return :refused(reason)
  }

  :accepted(delivered)
}
