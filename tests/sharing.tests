// How homes share the air on the simulated card.
import ratepicker { Card, Driver, HomeId, Settings, Totals, Turn }
import ratepicker/simulated { Link, SimulatedCard }

type Village { driver: Driver = Driver(), card: SimulatedCard, refilled: List<HomeId> = [] }

fn Village.new(seed: Int) -> Village { Village { card: SimulatedCard(seed) } }

// Adds a home whose queue is refilled before each turn.
fn Village.add(edit self, snr_db: F64, settings: Settings = Settings {}) -> HomeId {
  id = @driver.add_home(settings)
  @card.connect(id, Link { snr_db }, settings.window)
  @refilled.push(id)
  id
}

fn Village.refill(edit self) {
  for id in @refilled {
    while @driver.enqueue(id, 1500) is not none {}
  }
}

fn Village.serve(edit self) -> Turn {
  @refill()
  turn = with Card = edit @card { @driver.serve_next() }
  turn else panic("a home has a frame")
}

// What each home got in a stretch of the card's airtime.
type Stretch { elapsed_ns: Int = 0, homes: Map<HomeId, Totals> = Map() }

fn Village.run(edit self, seconds: Int) -> Stretch {
  var stretch = Stretch {}
  while stretch.elapsed_ns < seconds * 1_000_000_000 {
    start_ns = @card.elapsed_ns
    turn = @serve()
    edit totals = stretch.homes.get_or_insert(turn.home, Totals {})
    totals.bursts += 1
    totals.delivered += turn.delivered.count()
    totals.airtime_ns += @card.elapsed_ns - start_ns
    stretch.elapsed_ns += @card.elapsed_ns - start_ns
  }

  stretch
}

// Ten seconds, after five to settle.
fn Village.measure(edit self) -> Stretch {
  _ = @run(5)
  @run(10)
}

fn Stretch.of(self, id: HomeId) -> Totals { @homes.get(id) else Totals {} }

fn Stretch.percent(self, id: HomeId) -> F64 { 100.0 * F64(@of(id).airtime_ns) / F64(@elapsed_ns) }

fn Stretch.mbits(self, id: HomeId) -> F64 {
  F64(@of(id).delivered * 1500 * 8) * 1000.0 / F64(@elapsed_ns)
}

test "ten silent homes share a tenth of the air, and one that answers leaves them" {
  var village = Village(each(1..=3))
  near = village.add(28.0)
  dark = List.filled_by(10, _ => village.add(-20.0))
  stretch = village.measure()
  expect 88.0 <= stretch.percent(near) <= 92.0 and stretch.mbits(near) >= 46.0
  for id in dark {
    expect stretch.of(id).bursts >= 7 and village.driver.home(id).missing().count() == 64
  }

  back = dark[each(0, 9)]
  village.card.set_link(back, Link { snr_db: 28.0 })
  start_ns = village.card.elapsed_ns
  while village.driver.home(back).totals.delivered == 0 {
    _ = village.serve()
    expect village.card.elapsed_ns - start_ns <= 2_000_000_000
  }
}

test "a lone silent home gets every turn" {
  var driver = Driver(), card = SimulatedCard(seed: 1)
  _ = driver.add_home()
  dark = driver.add_home()
  card.connect(dark, Link { snr_db: -20.0 })
  _ = driver.enqueue(dark, 1500)
  for turns in 1..=1000 {
    turn = with Card = edit card { driver.serve_next() }
    expect turn?.home == dark and driver.home(dark).totals.bursts == turns
  }

  expect driver.home(dark).missing().numbers().list() == [0]
}
