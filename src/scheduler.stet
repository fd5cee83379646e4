// Shares out the air: it decides whose turn is next, by the rules in NOTES.md.
//
// It's deficit round robin. A burst's airtime is only known afterward, so a home may start one with
// any balance that isn't a debt, and then waits for as many rounds as it takes to pay it off.
import ./account { Account, Cost, Weight, quantum_ns }
import ./line { Line }

// The silent homes get one part of the air for every this many that the others get.
const others_parts = 9

// A silent home has a frame too, but `busy` is for those that aren't silent.
pub type Standing = idle | busy | silent

// The homes that have frames to send are in lines, so idle ones add nothing to a turn's cost.
pub type Scheduler {
  accounts: List<Account> = [],
  round: Size = 0,
  light: Line = Line(),
  this_round: Line = Line(),
  next_round: Line = Line(),  // Homes that are in debt.
  silent: Line = Line(),
  // How far the silent homes are behind their tenth, in the others' airtime.
  silent_credit_ns: Int = 0,
}

pub fn Scheduler.new() -> Scheduler { Scheduler {} }

// Adds an idle home. Homes are numbered from 0.
pub fn Scheduler.add_home(edit self, weight: Weight) {
  @accounts.push(Account(@round, weight))
  @light.add_home()
  @this_round.add_home()
  @next_round.add_home()
  @silent.add_home()
}

pub fn Scheduler.weight(self, home: Size) -> Weight { @accounts[home].weight }

pub fn Scheduler.set_weight(edit self, home: Size, weight: Weight) {
  @accounts[home].set_weight(@round, weight)
}

fn Scheduler.balance(self, home: Size) -> Int { @accounts[home].balance(@round) }

// Puts an idle home in line, now that it has a frame. It's light unless it's in debt.
pub fn Scheduler.wake(edit self, home: Size) {
  if @balance(home) >= 0 { @light.join(home) } else { @next_round.join(home) }
}

// Makes a home idle, whatever it was.
pub fn Scheduler.withdraw(edit self, home: Size) {
  @light.remove(home)
  @this_round.remove(home)
  @next_round.remove(home)
  @silent.remove(home)
}

// Whether any home that isn't silent has a frame.
fn Scheduler.has_busy_home(self) -> Bool {
  @light.front is not none or @this_round.front is not none or @next_round.front is not none
}

fn Scheduler.are_silent_due(self) -> Bool { @silent.front is not none and @silent_credit_ns > 0 }

// Moves the lines on to the home whose turn it is, or returns none if all are idle.
pub fn Scheduler.start_turn(edit self) -> Size? {
  if @light.front is some(home) { return home }
  if @are_silent_due() or not @has_busy_home() { return @silent.front }

  loop {
    if @this_round.front is none {
      swap(edit @this_round, edit @next_round)
      @round += 1
    }

    home = @this_round.front else panic("a home is busy")
    if @balance(home) >= 0 { return home }
    _ = @this_round.leave()
    @next_round.join(home)
  }
}

// Charges for the burst of the home whose turn it was, and puts it back in line as it now stands.
pub fn Scheduler.end_turn(edit self, home: Size, cost_ns: Cost, standing: Standing) {
  was_silent = @silent.front == home
  @withdraw(home)
  if was_silent { @charge_silent(cost_ns) } else { @charge(home, cost_ns) }

  match standing {
    :idle => {}
    :busy => if @balance(home) >= 0 { @this_round.join(home) } else { @next_round.join(home) }
    :silent => @silent.join(home)
  }
}

fn Scheduler.charge(edit self, home: Size, cost_ns: Cost) {
  @accounts[home].charge(@round, cost_ns)

  // If nobody else wanted the air, rounds pass until the home has it back. They pay idle homes too.
  if not @has_busy_home() and not @are_silent_due() {
    @round += @accounts[home].room_in_rounds(@round)
  }

  // While no home is silent, this pays off the silent homes' debt, but saves up nothing for them.
  @silent_credit_ns += cost_ns
  if @silent.front is none { @silent_credit_ns = min(@silent_credit_ns, 0) }
}

fn Scheduler.charge_silent(edit self, cost_ns: Cost) {
  left_ns = @silent_credit_ns - others_parts * cost_ns
  if @has_busy_home() {
    @silent_credit_ns = left_ns
  } else {
    // Air that nobody else wanted puts them no further in debt, and pays off the idle homes' debts.
    @silent_credit_ns = max(left_ns, min(@silent_credit_ns, 0))
    @round += cost_ns.ceil_div(quantum_ns)
  }
}
