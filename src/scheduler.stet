// Shares out the air: it decides whose turn is next, by the rules in NOTES.md.
import ./line { Line }

// The silent homes get one part of the air for every this many that the others get.
const others_parts = 9

// What a burst counts for, in nanoseconds. The least is one try, and the most is five tries of the
// longest burst at the slowest speed.
pub type Cost = Int where 300_000 <= it <= 925_000_000

// A silent home has a frame too, but `busy` is for those that aren't silent.
pub type Standing = idle | busy | silent

// The homes that have frames to send are in lines, so idle ones add nothing to a turn's cost.
pub type Scheduler {
  this_round: Line = Line(),
  silent: Line = Line(),
  // How far the silent homes are behind their tenth, in the others' airtime.
  silent_credit_ns: Int = 0,
}

pub fn Scheduler.new() -> Scheduler { Scheduler {} }

// Adds an idle home. Homes are numbered from 0.
pub fn Scheduler.add_home(edit self) {
  @this_round.add_home()
  @silent.add_home()
}

// Puts an idle home in line, now that it has a frame.
pub fn Scheduler.wake(edit self, home: Size) { @this_round.join(home) }

// Makes a home idle, whatever it was.
pub fn Scheduler.withdraw(edit self, home: Size) {
  @this_round.remove(home)
  @silent.remove(home)
}

// Whether any home that isn't silent has a frame.
fn Scheduler.has_busy_home(self) -> Bool { @this_round.front is not none }

fn Scheduler.are_silent_due(self) -> Bool { @silent.front is not none and @silent_credit_ns > 0 }

fn Scheduler.is_silent_turn(self) -> Bool { @are_silent_due() or not @has_busy_home() }

// The home whose turn it is, or none if all are idle.
pub fn Scheduler.next_home(self) -> Size? {
  if @is_silent_turn() { @silent.front } else { @this_round.front }
}

// Charges for the burst of the home whose turn it was, and puts it back in line as it now stands.
pub fn Scheduler.end_turn(edit self, home: Size, cost_ns: Cost, standing: Standing) {
  was_silent = @is_silent_turn()
  @withdraw(home)
  if was_silent { @charge_silent(cost_ns) } else { @credit_silent(cost_ns) }

  match standing {
    :idle => {}
    :busy => @this_round.join(home)
    :silent => @silent.join(home)
  }
}

// Air that nobody else wanted uses up the silent homes' credit, but puts them no further in debt.
fn Scheduler.charge_silent(edit self, cost_ns: Cost) {
  left = @silent_credit_ns - others_parts * cost_ns
  @silent_credit_ns = if @has_busy_home() { left } else { max(left, min(@silent_credit_ns, 0)) }
}

// While no home is silent, the others' air pays off the silent homes' debt, but saves up nothing.
fn Scheduler.credit_silent(edit self, cost_ns: Cost) {
  @silent_credit_ns += cost_ns
  if @silent.front is none { @silent_credit_ns = min(@silent_credit_ns, 0) }
}
