// The numbers that README.md and NOTES.md promise, for claims and proofs alone.
//
// The code has its own constants for most of them, and that's on purpose. If a claim used the
// code's constant, a slip would change both, and the proof would still pass. So write each number
// out here, and use none of these in code that runs.

// Airtime and lengths.
pub const try_overhead_ns = 300_000
pub const framing_bytes = 40
pub const max_frame_size = 2304
pub const max_tries = 5  // In one retry chain.
pub const min_time_limit_ns = 16_000_000

// Sharing the air.
pub const quantum_ns = 1_000_000       // What a round pays a home for each unit of its weight.
pub const max_balance_ns = 16_000_000  // The most that a home can save up.
pub const max_cost_ns = 925_000_000    // The most that one burst counts for.

// The silent homes get one part of the air to the busy homes' nine, and save up at most 16 ms.
pub const busy_parts = 9
pub const max_silent_savings_ns = 16_000_000
pub const max_busy_lead_ns = busy_parts * max_silent_savings_ns

// The work of a turn. A burst makes one step of work for each millisecond that it counts for. A
// turn may pass over a busy home in the present round, and in each that it takes to pay off a debt.
pub const ns_per_step = 1_000_000
pub const max_rounds_in_debt = max_cost_ns / quantum_ns
pub const max_steps_per_home = max_rounds_in_debt + 1
