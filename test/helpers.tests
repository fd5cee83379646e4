// What the tests of several modules share.
import ratepicker { Report }

// The report that a burst's first try was answered with this bitmap.
pub fn one_try(burst_id: Size, arrived: u64) -> Report {
  Report { burst_id, attempts: [1, 0, 0, 0], arrived }
}

// The report that just a burst's oldest frame arrived, on the first try.
pub fn first_arrived(burst_id: Size) -> Report { one_try(burst_id, 1) }
