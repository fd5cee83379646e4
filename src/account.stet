// What one home has saved up or owes, in nanoseconds of airtime.
import ./promised
import ./rates { try_overhead_ns }

// A home's share of the air, compared with the others'.
pub type Weight = Int where 1 <= it <= 16

// What each round pays a home for each unit of its weight.
pub const quantum_ns = 1_000_000

// The most that a home can save up. It has to hold a round's pay at the highest weight.
pub const max_balance_ns = 16_000_000

// Five tries of the longest burst at the slowest speed.
pub const max_cost_ns = 925_000_000

// What a burst counts for. The least is one try.
pub type Cost = Int where try_overhead_ns <= it <= max_cost_ns

// A home only gets a turn while it isn't in debt, so it never owes more than one burst.
pub type Balance = Int where -max_cost_ns <= it <= max_balance_ns

// This many rounds fill any account.
const rounds_to_fill = (max_cost_ns + max_balance_ns) / quantum_ns

// Every round pays every home, but that would take a step for each. So an account has its balance
// as of some round, and the pay since then is added when it's read.
pub type Account {
  pub readonly weight: Weight,
  balance_ns: Balance = max_balance_ns,
  pub readonly as_of: Size,
}

pub fn Account.new(round: Size, weight: Weight) -> Account { Account { weight, as_of: round } }

pub spec fn Account.exact_balance(self, round: Int) -> Int {
  min(@balance_ns + (round - @as_of) * @weight * promised.quantum_ns, promised.max_balance_ns)
}

pub fn Account.balance(self, round: Size) -> Balance {
  claim result == @exact_balance(round)

  rounds = min(round - @as_of, rounds_to_fill)
  min(@balance_ns + rounds * @weight * quantum_ns, max_balance_ns)
}

// How many more rounds' pay it could take without losing any.
pub fn Account.room_in_rounds(self, round: Size) -> Size {
  (max_balance_ns - @balance(round)) / (@weight * quantum_ns)
}

pub fn Account.charge(edit self, round: Size, cost_ns: Cost) {
  @balance_ns = @balance(round) - cost_ns
  @as_of = round
}

// The rounds so far are paid at the old weight.
pub fn Account.set_weight(edit self, round: Size, weight: Weight) {
  self = Account { weight, balance_ns: @balance(round), as_of: round }
}
