// What the tests of several modules share.
import ratepicker {
  Burst, BurstIds, Card, Driver, FrameSize, Home, HomeId, Report, Settings, Turn, Weight,
  WindowSize,
}
import ratepicker/simulated { Link, SimulatedCard }

// The report that a burst's first try was answered with this bitmap.
pub fn one_try(burst_id: Size, arrived: u64) -> Report {
  Report { burst_id, attempts: [1, 0, 0, 0], arrived }
}

// The report that just a burst's oldest frame arrived, on the first try.
pub fn first_arrived(burst_id: Size) -> Report { one_try(burst_id, 1) }

// Frames 0, spacing, 2 * spacing and so on have one size, and the rest have another.
pub data Traffic { spacing: Int, size: FrameSize, rest: FrameSize }

pub fn all_of(size: FrameSize) -> Traffic { Traffic { spacing: 1, size, rest: size } }

fn Traffic.size_of(self, number: Int) -> FrameSize {
  if number % @spacing == 0 { @size } else { @rest }
}

// A Driver's homes, on the simulated card.
pub data Village {
  driver: Driver = Driver(),
  card: SimulatedCard,
  refilled: List<HomeId> = [],  // The homes whose queues are filled before each turn.
  traffic: Traffic,             // What they're filled with.
}

pub fn Village.new(seed: Int, traffic: Traffic = all_of(1500)) -> Village {
  Village { card: SimulatedCard(seed), traffic }
}

// Adds a home that has only the frames that the test queues for it.
pub fn Village.add_idle(
  edit self,
  snr_db: F64,
  settings: Settings = Settings {},
  weight: Weight = 1,
) -> HomeId {
  id = @driver.add_home(settings, weight)
  @card.connect(id, Link { snr_db }, settings.window)
  id
}

// Adds a home whose queue is filled before each turn.
pub fn Village.add(
  edit self,
  snr_db: F64,
  settings: Settings = Settings {},
  weight: Weight = 1,
) -> HomeId {
  id = @add_idle(snr_db, settings, weight)
  @refilled.push(id)
  id
}

pub fn Village.reset(edit self, id: HomeId, snr_db: F64) {
  settings = @driver.home(id).settings
  _ = @driver.reset_home(id, settings)
  @card.connect(id, Link { snr_db }, settings.window)
}

pub fn Village.set_window(edit self, id: HomeId, window: WindowSize) {
  @driver.set_window(id, window)
  @card.set_window(id, window)
}

pub fn Village.refill(edit self) {
  for id in @refilled {
    home = @driver.home(id)
    end = home.missing().first + home.settings.window
    room = home.room()
    for number in end - room..end {
      expect @driver.enqueue(id, @traffic.size_of(number)) == number
    }
  }
}

// Serves one turn, or returns none if no home has a frame.
pub fn Village.try_serve(edit self) -> Turn? {
  @refill()
  with Card = edit @card { @driver.serve_next() }
}

pub fn Village.serve(edit self) -> Turn { @try_serve() else panic("a home has a frame") }

// What one home got in a stretch of the card's airtime. The bytes are those of the payloads.
pub data Portion { bursts: Int = 0, bytes: Int = 0, airtime_ns: Int = 0 }

pub type Stretch { elapsed_ns: Int = 0, homes: Map<HomeId, Portion> = Map() }

pub fn Village.run(edit self, seconds: Int) -> Stretch {
  var stretch = Stretch {}
  while stretch.elapsed_ns < seconds * 1_000_000_000 {
    start_ns = @card.elapsed_ns
    turn = @serve()
    edit portion = stretch.homes.get_or_insert(turn.home, Portion {})
    portion.bursts += 1
    for number in turn.delivered.numbers() { portion.bytes += @traffic.size_of(number) }
    portion.airtime_ns += @card.elapsed_ns - start_ns
    stretch.elapsed_ns += @card.elapsed_ns - start_ns
  }

  stretch
}

pub fn Stretch.of(self, id: HomeId) -> Portion { @homes.get(id) else Portion {} }

pub fn Stretch.percent(self, id: HomeId) -> F64 {
  100.0 * F64(@of(id).airtime_ns) / F64(@elapsed_ns)
}

pub fn Stretch.mbits(self, id: HomeId) -> F64 { F64(@of(id).bytes * 8) * 1000.0 / F64(@elapsed_ns) }

// One home without a Driver, on the simulated card.
pub data Lone { card: SimulatedCard, id: HomeId, home: Home = Home(), ids: BurstIds = BurstIds() }

pub fn Lone.new(seed: Int, link: Link, window: WindowSize = 64) -> Lone {
  var lone = Lone { card: SimulatedCard(seed), id: HomeId(0), home: Home(Settings { window }) }
  lone.card.connect(lone.id, link, window)
  lone
}

pub fn Lone.start(edit self) -> Burst { @home.start_burst(edit @ids) else panic("it has a frame") }

pub fn Lone.transmit(edit self, burst: Burst) -> Report {
  with Card = edit @card { Card.transmit(@id, burst) }
}

// Queues a frame and sends one burst. Returns the frames that this delivered.
pub fn Lone.send_frame(edit self) -> List<Int> {
  _ = @home.enqueue(1500)
  burst = @start()
  report = @transmit(burst)
  @home.finish_burst(report).numbers().list()
}
