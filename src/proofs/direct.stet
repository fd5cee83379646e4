// What some calls make of a Home that's used directly. Only claims call these, to say that a Driver
// treats its homes in just the same way.
import ../burst { Report }
import ../home { Home }
import ../numbering { BurstIds }
import ../window { WindowSize }

// It starts a burst, and takes the report on it or else cancels it. That burst goes to no card.
pub fn after_turn(take home: Home, ids: BurstIds, report: Report) -> Home {
  var stand_in = ids.stand_in()
  _ = home.start_burst(edit stand_in)
  _ = home.finish_burst(report) catch _ { home.cancel_burst() }
  home
}

pub fn with_window(take home: Home, window: WindowSize) -> Home {
  home.set_window(window)
  home
}
