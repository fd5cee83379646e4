// The rules about sharing that take many calls to state.
part of ratepicker

// Anything that a caller can do. A turn comes with the report that the card will give, which may be
// any report, so a list of these covers every card.
internal type Call =
  | add_home(Settings, Weight)
  | set_weight(HomeId, Weight)
  | set_window(HomeId, WindowSize)
  | reset_home(HomeId, Settings)
  | enqueue(HomeId, FrameSize)
  | serve_next(Report)

// Gives the report that it was made with, and writes down what it was asked to send.
type WitnessCard { report: Report, sent: (HomeId, Burst)? = none }

WitnessCard is Card {
  fn transmit(edit self, home: HomeId, burst: Burst) -> Report {
    @sent = (home, burst)
    @report
  }
}

// A burst that went on the air.
type Sent { home: HomeId, burst: Burst, report: Report, was_refused: Bool }

spec fn Sent.counted_ns(self, id: HomeId) -> Int {
  if id == @home { counted_ns(@burst, @report, @was_refused) } else { 0 }
}

// The silent homes pay for a burst that holds up a busy home, and save up nothing without a burst.
spec fn Driver.has_charged_silent_homes(self, before: Driver, outcome: Sent?) -> Bool {
  sent = outcome else return @scheduler.busy_lead_ns == before.scheduler.busy_lead_ns
  not before.is_held_up_by(sent.home) or @has_spent_busy_lead(before, sent.counted_ns(sent.home))
}

fn make_call(edit driver: Driver, call: Call) -> Sent? {
  claim terminates
  claim every id: HomeId {
    if (old driver).is_waiting(id) and keeps_waiting(id, call) and result?.home != id {
      driver.is_waiting(id) and not is_less((old driver).wait(id), driver.wait(id))
    }
  }

  claim every id: HomeId {
    if Int(id) < old driver.slots.size and keeps_sharing(old driver, id, call) {
      driver.has_spent(old driver, id, if result is some(sent) { sent.counted_ns(id) } else { 0 })
    }
  }

  claim driver.has_charged_silent_homes(old driver, result)

  match call {
    :add_home(settings, weight) => _ = driver.add_home(settings, weight)
    :set_weight(id, weight) => driver.set_weight(id, weight)
    :set_window(id, window) => driver.set_window(id, window)
    :reset_home(id, settings) => _ = driver.reset_home(id, settings)
    :enqueue(id, size) => _ = driver.enqueue(id, size)
    :serve_next(report) => return make_turn(edit driver, report)
  }

  none
}

fn make_turn(edit driver: Driver, report: Report) -> Sent? {
  claim terminates
  claim every id: HomeId {
    if (old driver).is_waiting(id) and result?.home != id {
      driver.is_waiting(id) and is_less(driver.wait(id), (old driver).wait(id))
    }
  }

  claim every id: HomeId {
    if Int(id) < old driver.slots.size and standing_of((old driver).home(id)) == :busy {
      result is some(sent) and driver.has_spent(old driver, id, sent.counted_ns(id))
    }
  }

  claim driver.has_charged_silent_homes(old driver, result)

  var card = WitnessCard { report }, was_refused = false
  with Card = edit card {
    _ = driver.serve_next() catch _ { was_refused = true }
  }

  (home, burst) = try card.sent
  Sent { home, burst, report, was_refused }
}

// The call doesn't set the home's weight, or ask for a turn while it's idle or silent.
fn keeps_sharing(driver: Driver, id: HomeId, call: Call) -> Bool {
  match call {
    :set_weight(changed, _) => changed != id
    :serve_next(_) => standing_of(driver.home(id)) == :busy
    :add_home(_, _) | :set_window(_, _) | :reset_home(_, _) | :enqueue(_, _) => true
  }
}

// However long two homes are busy at every turn and keep their weights, they get
// airtime in proportion to those weights. That's so from any state, and whatever else is called.
internal fn shares_are_fair(
  edit driver: Driver,
  a: HomeId,
  b: HomeId,
  calls: [Call],
) -> ProofOnly<Bool> {
  require Int(a) < driver.slots.size and Int(b) < driver.slots.size
  claim result

  spec start = driver
  spec var a_ns = 0
  spec var b_ns = 0
  for call in calls {
    invariant driver.has_spent(start, a, a_ns) and driver.has_spent(start, b, b_ns)

    if not keeps_sharing(driver, a, call) or not keeps_sharing(driver, b, call) { break }
    if make_call(edit driver, call) is some(sent) {
      spec a_ns += sent.counted_ns(a)
      spec b_ns += sent.counted_ns(b)
    }
  }

  proof shares_are_close(start, driver, a, b)
  proof_only(driver.is_fair(a, a_ns, b, b_ns))
}

spec fn Driver.has_spent(self, start: Driver, id: HomeId, spent_ns: Int) -> Bool {
  Int(id) < start.slots.size <= @slots.size
    and @weight(id) == start.weight(id)
    and @slots[id].highest_limit_us >= start.slots[id].highest_limit_us
    and @scheduler.spent(Int(id)) == start.scheduler.spent(Int(id)) + spent_ns
}

// Two homes have spent in proportion to their weights, apart from what they've saved up or owe.
proof fn shares_are_close(start: Driver, end: Driver, a: HomeId, b: HomeId) {
  require Int(a) < start.slots.size, Int(b) < start.slots.size, start.slots.size <= end.slots.size
  require end.weight(a) == start.weight(a), end.weight(b) == start.weight(b)
  require start.slots[a].highest_limit_us <= end.slots[a].highest_limit_us
  require start.slots[b].highest_limit_us <= end.slots[b].highest_limit_us

  spec a_ns = end.scheduler.spent(Int(a)) - start.scheduler.spent(Int(a))
  spec b_ns = end.scheduler.spent(Int(b)) - start.scheduler.spent(Int(b))
  claim end.is_fair(a, a_ns, b, b_ns)

  // Each has spent what the same rounds paid it, to within its allowance.
  pay_ns = (end.scheduler.round - start.scheduler.round) * promised.quantum_ns
  both_near(
    pay_ns,
    a_ns,
    end.weight(a),
    end.allowance_ns(a),
    b_ns,
    end.weight(b),
    end.allowance_ns(b),
  )
}

proof fn both_near(
  pay: Int,
  a: Int,
  a_weight: Int,
  a_slack: Int,
  b: Int,
  b_weight: Int,
  b_slack: Int,
) {
  require a_weight > 0, (a - pay * a_weight).abs() <= a_slack
  require b_weight > 0, (b - pay * b_weight).abs() <= b_slack

  claim (a * b_weight - b * a_weight).abs() <= a_slack * b_weight + b_slack * a_weight
}

// Divided by both weights, this says that the two homes' airtimes for each unit of weight differ by
// no more than the sum of their allowances for each unit of weight.
spec fn Driver.is_fair(self, a: HomeId, a_ns: Int, b: HomeId, b_ns: Int) -> Bool {
  (a_ns * @weight(b) - b_ns * @weight(a)).abs()
    <= @allowance_ns(a) * @weight(b) + @allowance_ns(b) * @weight(a)
}

spec fn Driver.allowance_ns(self, id: HomeId) -> Int {
  promised.max_balance_ns + min(Int(@slots[id].highest_limit_us) * 1000, promised.max_cost_ns)
}

// While any home is busy, the silent homes never hold the air for longer than 16 ms and one more
// burst. That's so from any state, and whatever else is called.
internal fn silent_runs_are_short(edit driver: Driver, calls: [Call]) -> ProofOnly<Bool> {
  claim result

  spec var run_ns = 0      // How long the silent homes have now held up another.
  spec var longest_ns = 0  // The longest that they'd done so when they got one more burst.
  for call in calls {
    // Each burst of a run uses up the lead, which never starts above what pays for 16 ms.
    invariant longest_ns < promised.max_silent_savings_ns
    invariant promised.busy_parts * run_ns + driver.scheduler.busy_lead_ns
      <= promised.max_busy_lead_ns

    spec before = driver
    sent = make_call(edit driver, call) else continue
    spec is_held_up = before.is_held_up_by(sent.home)
    spec longest_ns = if is_held_up { max(longest_ns, run_ns) } else { longest_ns }
    spec run_ns = if is_held_up { run_ns + sent.counted_ns(sent.home) } else { 0 }
  }

  proof_only(longest_ns < promised.max_silent_savings_ns)
}

// A caller who never stops asking for turns, and makes whichever calls it likes between them.
internal port Caller {
  next_calls() -> List<Call>
  next_report() -> Report
}

// A home with a frame gets a turn in the end, unless it's reset. Adding a home only starts the
// count again, so that could put it off for ever only if homes were added without end.
internal fn gets_a_turn(edit driver: Driver, id: HomeId) uses Caller {
  proved require driver.is_waiting(id)
  claim terminates

  loop {
    decreases (driver.wait(id).0, driver.wait(id).1, driver.wait(id).2)

    spec start = driver
    for call in Caller.next_calls() {
      invariant driver.is_waiting(id) and not is_less(start.wait(id), driver.wait(id))

      if not keeps_waiting(id, call) or make_call(edit driver, call)?.home == id { return }
    }

    if make_turn(edit driver, Caller.next_report())?.home == id { return }
  }
}

fn keeps_waiting(id: HomeId, call: Call) -> Bool {
  match call {
    :add_home(_, _) => false
    :reset_home(reset, _) => reset != id
    :set_weight(_, _) | :set_window(_, _) | :enqueue(_, _) | :serve_next(_) => true
  }
}

spec fn Driver.is_waiting(self, id: HomeId) -> Bool {
  Int(id) < @slots.size and @slots[id].home.missing().bits != 0
}

spec fn Driver.wait(self, id: HomeId) -> (Int, Int, Int) { @scheduler.wait(Int(id)) }
