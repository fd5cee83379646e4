// Shares out the air: it decides whose turn is next, by the rules in NOTES.md.
//
// It's deficit round robin. A burst's airtime is only known afterward, so a home may start one with
// any balance that isn't a debt, and then waits for as many rounds as it takes to pay it off.
part proofs/backlog, proofs/waiting

import ./account { Account, Cost, Weight, max_balance_ns, quantum_ns }
import ./line { Line }
import ./promised

// The silent homes get one part of the air for every this many that the busy ones get.
const busy_parts = 9

// Between them, they save up no more airtime of their own than an idle home does.
const max_busy_lead_ns = busy_parts * max_balance_ns

// A home that has a frame is either busy or silent, and never both.
pub type Standing = idle | busy | silent

// The homes that have frames to send are in lines, so idle ones add nothing to a turn's cost.
pub type Scheduler {
  accounts: List<Account> = [],
  pub readonly round: Size = 0,
  light: Line = Line(),
  this_round: Line = Line(),  // Homes that this round has yet to reach.
  next_round: Line = Line(),  // Homes that are in debt.
  silent: Line = Line(),

  // How much more air the busy homes have had than their nine parts. While it's above zero, the
  // silent homes are due a burst, and have saved up a ninth as much airtime of their own.
  pub readonly busy_lead_ns: Int = 0,
}
  claim @busy_lead_ns <= promised.max_busy_lead_ns
  claim @light.homes() == @homes() and @silent.homes() == @homes()
  claim @this_round.homes() == @homes() and @next_round.homes() == @homes()
  claim every account in @accounts { account.as_of <= @round }
  claim every home in 0..@homes() { @lines_with(home) <= 1 }
  claim every home, account in @accounts {
    (if @light.order.has(home) { account.exact_balance(@round) >= 0 })
      and (if @next_round.order.has(home) { account.exact_balance(@round) < 0 })
  }

pub fn Scheduler.new() -> Scheduler {
  claim result.homes() == 0 and result.backlog() == 0

  Scheduler {}
}

pub spec fn Scheduler.homes(self) -> Int { @accounts.size }

pub spec fn Scheduler.standing(self, home: Size) -> Standing {
  if @silent.order.has(home) { return :silent }
  if @lines_with(home) == 0 { :idle } else { :busy }
}

spec fn Scheduler.lines_with(self, home: Size) -> Int {
  Int(@light.order.has(home))
    + Int(@this_round.order.has(home))
    + Int(@next_round.order.has(home))
    + Int(@silent.order.has(home))
}

pub spec fn Scheduler.balance(self, home: Size) -> Int {
  if @accounts.get(home) is some(account) { account.exact_balance(@round) } else { 0 }
}

pub spec fn Scheduler.debt(self, home: Size) -> Int { max(-@balance(home), 0) }

// Every home but this one stands as it did.
pub spec fn Scheduler.moved_only(self, before: Scheduler, home: Size) -> Bool {
  @homes() == before.homes()
    and every other in 0..@homes() { other == home or @standing(other) == before.standing(other) }
}

// No round has passed, and nobody has paid for anything.
pub spec fn Scheduler.has_books_of(self, before: Scheduler) -> Bool {
  @round == before.round
    and @busy_lead_ns == before.busy_lead_ns
    and identical(@accounts, before.accounts)
}

spec fn Scheduler.has_lines_of(self, before: Scheduler) -> Bool {
  identical(@light, before.light)
    and identical(@this_round, before.this_round)
    and identical(@next_round, before.next_round)
    and identical(@silent, before.silent)
}

// All that the rounds have paid a home at its present weight, less what it still has. While a home
// is busy, this rises by just what its bursts count for.
pub spec fn Scheduler.spent(self, home: Size) -> Int {
  account = @accounts.get(home) else return 0
  @round * account.weight * promised.quantum_ns - account.exact_balance(@round)
}

// Light homes go first, then the silent ones if they're due, and then a home that isn't in debt.
pub spec fn Scheduler.is_next(self, home: Size) -> Bool {
  if not @light.order.is_empty() { return @light.order[0] == home }
  if @are_silent_due() or not @has_busy_home() { return @silent.order.first() == home }
  @this_round.order.first() == home and @balance(home) >= 0
}

// Adds an idle home. Homes are numbered from 0.
pub fn Scheduler.add_home(edit self, weight: Weight) {
  spec added = (old self).homes()

  claim @homes() == added + 1 and @standing(added) == :idle and @weight(added) == weight
  claim @balance(added) == promised.max_balance_ns
  claim @round == old @round and identical(@accounts[..added], old @accounts[..])
  claim @busy_lead_ns == old @busy_lead_ns
  claim every home in 0..added { @standing(home) == (old self).standing(home) }
  claim @backlog() == (old self).backlog()

  @accounts.push(Account(@round, weight))
  @light.add_home()
  @this_round.add_home()
  @next_round.add_home()
  @silent.add_home()
  proof sum_same(
    range_list(0, added),
    home => @steps_owed(home),
    home => (old self).steps_owed(home),
  )
}

pub fn Scheduler.weight(self, home: Size) -> Weight { @accounts[home].weight }

pub fn Scheduler.set_weight(edit self, home: Size, weight: Weight) {
  claim @homes() == (old self).homes() and @round == old @round
  claim every other in 0..@homes() {
    @weight(other) == (if other == home { weight } else { (old self).weight(other) })
      and @balance(other) == (old self).balance(other)
      and @standing(other) == (old self).standing(other)
  }

  claim @backlog() <= (old self).backlog() and @delays_none(old self)

  @accounts[home].set_weight(@round, weight)
}

fn Scheduler.is_in_debt(self, home: Size) -> Bool { @accounts[home].balance(@round) < 0 }

// Puts an idle home in line, now that it has a frame. It's light unless it's in debt.
pub fn Scheduler.wake(edit self, home: Size) {
  proved require home < @homes() and @standing(home) == :idle
  claim @standing(home) == :busy and @moved_only(old self, home) and @has_books_of(old self)
  claim @backlog() <= (old self).backlog() and @delays_none(old self)

  if @is_in_debt(home) { @next_round.join(home) } else { @light.join(home) }
}

// Makes a home idle, whatever it was.
pub fn Scheduler.withdraw(edit self, home: Size) {
  claim @standing(home) == :idle and @moved_only(old self, home) and @has_books_of(old self)
  claim @backlog() <= (old self).backlog() and @delays_none(old self)

  @light.remove(home)
  @this_round.remove(home)
  @next_round.remove(home)
  @silent.remove(home)
  proof backlog_grows_at(old self, self, home)
  proof same_balances(old self, self)
}

fn Scheduler.has_busy_home(self) -> Bool {
  @light.front is not none or @this_round.front is not none or @next_round.front is not none
}

fn Scheduler.are_silent_due(self) -> Bool { @silent.front is not none and @busy_lead_ns > 0 }

// Moves the lines on to the home whose turn it is, or returns none if all are idle.
pub fn Scheduler.start_turn(edit self) -> Size? {
  claim identical(@accounts, old @accounts)
  claim every home in 0..@homes() { @standing(home) == (old self).standing(home) }
  claim if result is some(home) {
    home < @homes() and @is_next(home) and @standing(home) != :idle
  } else {
    every home in 0..@homes() { @standing(home) == :idle }
  }

  // The rounds that pass pay each busy home in full, and put no home further in debt.
  claim every home in 0..@homes() {
    @debt(home) <= (old self).debt(home)
      and (@standing(home) != :busy or @spent(home) == (old self).spent(home))
  }

  claim @delays_none(old self)

  // A step passes over one home. Each was paid for by a burst, and the rounds pay off any debt.
  claim terminates
  claim Line.leave.calls.size + @backlog() <= (old self).backlog()
  claim Line.leave.calls.size <= promised.max_steps_per_home * (old self).in_rounds()

  if @light.front is some(home) { return home }
  if @are_silent_due() or not @has_busy_home() { return @silent.front }

  spec first_round = @round
  loop {
    decreases (first_round + promised.max_rounds_in_debt - @round, @left_in_round())
    invariant 0 <= @round - old @round <= promised.max_rounds_in_debt
      and @in_rounds() == (old self).in_rounds()
    invariant Line.leave.calls.size + @this_round.order.size
      <= (@round - old @round + 1) * @in_rounds()
    invariant Line.leave.calls.size + @backlog() <= (old self).backlog()
    invariant @light.order.is_empty() and @has_busy_home() and not @are_silent_due()

    spec before = self
    if @this_round.front is none {
      swap(edit @this_round, edit @next_round)
      @round += 1
    }

    home = @this_round.front else panic("a home is busy")
    proof backlog_grows_at(before, self, home)

    spec reached = self
    if not @is_in_debt(home) { return home }
    _ = @this_round.leave()
    @next_round.join(home)
    proof backlog_grows_at(reached, self, home)
  }
}

// Charges for the burst of the home whose turn it was, and puts it back in line as it now stands.
pub fn Scheduler.end_turn(edit self, home: Size, cost_ns: Cost, standing: Standing) {
  proved require home < @homes() and @is_next(home)
  claim @standing(home) == standing and @moved_only(old self, home)
  claim every other in 0..@homes() { @weight(other) == (old self).weight(other) }
  claim @backlog() <= (old self).backlog() + cost_ns.ceil_div(promised.ns_per_step)

  // Only the home that was served pays, and not if it was silent.
  claim every other in 0..@homes() {
    cost = if other == home and (old self).standing(home) == :busy { cost_ns } else { 0 }
    @debt(other) <= max((old self).debt(other), cost)
      and ((old self).standing(other) != :busy or @spent(other) == (old self).spent(other) + cost)
  }

  // While a home is busy, a silent one has a turn only when it's due, and pays for it in full.
  claim if (old self).standing(home) == :silent {
    every other in 0..@homes() {
      if (old self).standing(other) == :busy {
        old @busy_lead_ns > 0 and @busy_lead_ns == old @busy_lead_ns - promised.busy_parts * cost_ns
      }
    }
  }

  // Every other home that's in line comes nearer to its turn.
  claim every other in 0..@homes() {
    if other != home and @standing(other) != :idle { is_less(@wait(other), (old self).wait(other)) }
  }

  was_silent = @silent.front == home
  prove was_silent == (@standing(home) == :silent)
  @withdraw(home)
  prove every other in 0..@homes() {
    other == home or (old self).standing(other) != :busy or @has_busy_home()
  }

  if was_silent { @charge_silent(cost_ns) } else { @charge(home, cost_ns) }

  match standing {
    :idle => {}
    :busy => if @is_in_debt(home) { @next_round.join(home) } else { @this_round.join(home) }
    :silent => @silent.join(home)
  }

  proof backlog_grows_at(old self, self, home)

  // Within a round, a silent home's burst leaves the balances alone, and any other's lowers them.
  prove if @round == old @round and was_silent { @spendable_ns() == (old self).spendable_ns() } by {
    same_balances(old self, self)
  }

  prove if @round == old @round and not was_silent {
    @spendable_ns() < (old self).spendable_ns()
  } by {
    one_has_paid(old self, self, home)
  }
}

fn Scheduler.charge(edit self, home: Size, cost_ns: Cost) {
  proved require home < @homes() and @standing(home) == :idle and @balance(home) >= 0
  claim @has_lines_of(old self) and @spent(home) == (old self).spent(home) + cost_ns
  claim if @has_busy_home() or (old self).are_silent_due() { @round == old @round }
  claim @round >= old @round and @debt(home) <= cost_ns and @weight(home) == (old self).weight(home)
  claim @accounts == (old @accounts).with_item_at(home, @accounts[home])
  claim if @silent.front is not none {
    @busy_lead_ns == min(old @busy_lead_ns + cost_ns, promised.max_busy_lead_ns)
  }

  @accounts[home].charge(@round, cost_ns)

  // If nobody else wanted the air, rounds pass until the home has it back. They pay idle homes too.
  if not @has_busy_home() and not @are_silent_due() {
    @round += @accounts[home].room_in_rounds(@round)
  }

  // While no home is silent, this pays off the silent homes' debt, but saves up nothing for them.
  most_ns = if @silent.front is none { 0 } else { max_busy_lead_ns }
  @busy_lead_ns = min(@busy_lead_ns + cost_ns, most_ns)
}

fn Scheduler.charge_silent(edit self, cost_ns: Cost) {
  claim @has_lines_of(old self) and identical(@accounts, old @accounts)
  claim if @has_busy_home() { @round == old @round } else { @round > old @round }
  claim if @has_busy_home() {
    @busy_lead_ns == old @busy_lead_ns - promised.busy_parts * cost_ns
  }

  left_ns = @busy_lead_ns - busy_parts * cost_ns
  if @has_busy_home() {
    @busy_lead_ns = left_ns
  } else {
    // Air that nobody else wanted puts them no further in debt, and pays off the idle homes' debts.
    @busy_lead_ns = max(left_ns, min(@busy_lead_ns, 0))
    @round += cost_ns.ceil_div(quantum_ns)
  }
}
