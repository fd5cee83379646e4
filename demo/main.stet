// A telecenter serves three homes through a clear spell, a storm and the clear sky after it.
import ratepicker { Card, Driver, Home, HomeId, Rate, Settings, Totals }
import ratepicker/simulated { Link, SimulatedCard }

data Place { name: Text, clear_snr_db: F64, rain_fade_db: F64, window: Int }

const places: List<Place> = [
  Place { name: "school", clear_snr_db: 28.0, rain_fade_db: 9.0, window: 64 },
  Place { name: "orchard", clear_snr_db: 18.5, rain_fade_db: 10.0, window: 32 },
  Place { name: "ridge", clear_snr_db: 11.0, rain_fade_db: 12.0, window: 16 },
]

const spell_ns = 10_000_000_000

// Keeps every queue full for one spell of weather, and returns the speed that each home used most.
// The speed at the end would say less, since one lost answer can lower it for a moment.
fn run_spell(edit driver: Driver, edit card: SimulatedCard, ids: [HomeId]) -> List<Rate> {
  var turns_at = Map<(HomeId, Rate), Int>()
  end = card.elapsed_ns + spell_ns
  while card.elapsed_ns < end {
    for id in ids {
      while driver.enqueue(id, 1500) is not none {}
    }

    turn = with Card = edit card { driver.serve_next() }
    if turn?.home is some(id) { turns_at.increment((id, driver.home(id).best_rate())) }
  }

  ids.map(id => Rate.all.max_by(rate => turns_at.get((id, rate)) else 0) else panic("no speeds"))
}

fn mbits(rate: Rate) -> Text { (F64(rate.kbps) / 1000.0).to_fixed(1) }

fn summary(name: Str, home: Home, best: Rate, before: Totals) -> Text {
  delivered = home.totals.delivered - before.delivered
  resent = home.totals.resent - before.resent
  probing = 100.0 * F64(home.probe_airtime_ns()) / F64(home.totals.airtime_ns)

  // The table waits for longer than the Driver's four unanswered bursts to call a home silent.
  is_long_silent = home.totals.unanswered_run >= 10
  cells: List<Text> = [
    if is_long_silent { "silent" } else { mbits(best) },
    if is_long_silent { "-" } else { "{home.estimate(best).success_percent()}%" },
    "{delivered}",
    "{resent}",
    "{probing.to_fixed(1)}%",
  ]

  row("  {name}", cells)
}

fn row(title: Str, cells: [Text]) -> Text {
  title.pad_end(10) + cells.map(cell => cell.pad_start(11)).join("")
}

fn main() {
  var driver = Driver(), card = SimulatedCard(seed: 1), ids = List<HomeId>()
  for place in places {
    id = driver.add_home(Settings { window: place.window })
    card.connect(id, Link { snr_db: place.clear_snr_db }, place.window)
    ids.push(id)
  }

  for (weather, rain) in [("clear", 0.0), ("storm", 1.0), ("clear", 0.0)] {
    for index, place in places {
      card.set_link(ids[index], Link { snr_db: place.clear_snr_db - rain * place.rain_fade_db })
    }

    before = ids.map(id => driver.home(id).totals)
    speeds = run_spell(edit driver, edit card, ids)
    Console.print(row(weather, ["Mbit/s", "success", "delivered", "resent", "probing"]))
    for index, place in places {
      Console.print(summary(place.name, driver.home(ids[index]), speeds[index], before[index]))
    }
  }
}
