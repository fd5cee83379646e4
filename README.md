# ratepicker
The rate control and retransmission of a wireless card driver, as a Stet package. It learns which speeds work for each neighbor (a *home*), fills the card's four-stage retry chains, builds each burst to fit a time limit, resends only the frames that are missing, and shares the air among homes by time. It comes with a simulated card.

## Using it
Add it to your project with `stet add DIR village/ratepicker`, where DIR is this folder.

```stet example=driver
import village/ratepicker { Card, Driver, Settings }
import village/ratepicker/simulated { Link, SimulatedCard }

fn main() {
  var driver = Driver(), card = SimulatedCard(seed: 1)
  school = driver.add_home(Settings { window: 32 })
  card.connect(school, Link { snr_db: 19.0 }, window: 32)

  var queued = 0
  loop {
    // enqueue returns the frame's number, or none while the receiver's window is full.
    while queued < 5000 and driver.enqueue(school, 1500) is not none { queued += 1 }

    // A turn sends one burst. turn.delivered.numbers() are the payloads that you can now free.
    turn = with Card = edit card { driver.serve_next() }
    if turn is none { break }
  }

  home = driver.home(school)
  Console.print("{home.totals.delivered} frames delivered, now at {home.best_rate().kbps} kbit/s")
}
```
This prints `5000 frames delivered, now at 39000 kbit/s`. For three homes in a storm, build the demo with `stet build demo/main.stet -o tmp/demo`, and run `tmp/demo`.

A card has one Driver for its whole life, and a program that copies a Driver doesn't build. To keep a home's statistics, copy `driver.home(id)`. The driver holds only the sizes of frames. You keep the payloads, and a ring of 64 for each home, indexed by frame number, is always enough. For a real card, provide the `Card` port, whose one operation sends a `Burst` and returns a `Report` (src/burst.stet). `burst.frame_bytes(number)` is a frame's length on the air. The operation may poll the card, but the compiler won't let it sleep or wait for I/O.

If the card reports by interrupt or has to wait, or you have your own scheduler, leave out the Driver and keep a `Home` for each neighbor: call `enqueue`, `start_burst`, and then `finish_burst` or `cancel_burst`. A report names its burst only by id, so **make one `BurstIds` for the card**, and keep it for as long as the card, even when you replace a Home. No burst can start without one, and it can't be copied.

```stet example=interrupts
import village/ratepicker { BurstIds, Home, Report }

fn main() {
  var ids = BurstIds(), school = Home(), clinic = Home()
  _ = school.enqueue(1500)
  _ = clinic.enqueue(1500)

  // The school's burst times out, and the clinic gets the card.
  first = school.start_burst(edit ids) else panic("the school has a frame")
  school.cancel_burst()
  second = clinic.start_burst(edit ids) else panic("the clinic has a frame")

  // The card then reports on both.
  for burst in [first, second] {
    report = Report { burst_id: burst.id, attempts: [1, 0, 0, 0], arrived: 1 }
    delivered = clinic.finish_burst(report) catch reason {
      Console.print("refused: {reason}")
      continue
    }

    Console.print("the clinic got frames {delivered.numbers().list()}")
  }
}
```
This prints `refused: the report isn't about the burst that's in flight`, and then `the clinic got frames [0]`.

| Setting | Default | Meaning |
|-|-|-|
| `window` | 64 | The receiver's window, from 1 to 64 frames. Get it from `announced_window` (see below) |
| `time_limit_us` | 50,000 | The longest that a burst may hold the air with all its retries. At least 16,000 |
| `probe_percent` | 5 | The share of the home's airtime for probes. At 0, it stays at the slowest speed |

| A home's statistics | What they give |
|-|-|
| `totals` | Bursts, frames delivered and resent, airtime, and the current run of unanswered bursts |
| `best_rate()`, `estimate(rate)` | The speed in use, and each speed's frames sent, frames arrived and `success_percent()`, which is the recent share of bytes that arrived |
| `probes()`, `probe_airtime_ns()` | What probing has cost |
| `missing()`, `room()`, `is_acknowledged(number)` | The queue |

## Taking a home's window
A home's radio announces its window when it joins or rejoins, and may announce a new one while it stays connected. **Pass every announcement through `announced_window`,** which is safe with any whole number. One above 64 counts as 64. One below 1 is refused, and you get none. So each of these three functions then returns none, and changes nothing.

```stet example=announcements
import village/ratepicker { Card, Driver, Frames, HomeId, Settings, WindowSize, announced_window }
import village/ratepicker/simulated { Link, SimulatedCard }

fn join(edit driver: Driver, announced: Int) -> HomeId? {
  window = try announced_window(announced)
  driver.add_home(Settings { window })
}

// The home starts afresh. This returns the frames that it drops.
fn rejoin(edit driver: Driver, id: HomeId, announced: Int) -> Frames? {
  window = try announced_window(announced)
  driver.reset_home(id, Settings { ..driver.home(id).settings, window })
}

fn change_window(edit driver: Driver, id: HomeId, announced: Int) -> WindowSize? {
  window = try announced_window(announced)
  driver.set_window(id, window)
  window
}

fn main() {
  var driver = Driver(), card = SimulatedCard(seed: 1)
  school = join(edit driver, 32) else return Console.print("the school can't join")
  card.connect(school, Link { snr_db: 19.0 }, driver.home(school).settings.window)
  for _ in 0..20 { _ = driver.enqueue(school, 1500) }

  // All 20 frames stay queued, but only those within the new window are sent.
  if change_window(edit driver, school, 4) is some(window) {
    card.set_window(school, window)
  } else {
    Console.print("the school keeps its old window")
  }

  Console.print("room for {driver.home(school).room()}")

  with Card = edit card {
    while driver.serve_next() is not none {}
  }

  Console.print("{card.received(school)} received, room for {driver.home(school).room()}")
}
```
This prints `room for 0`, and then `20 received, room for 4`.

With `set_window`, a home keeps its frames and their numbers, its statistics, all that it has learned, and its share of the air, unless it goes silent (see "Where the proofs stop").

Without a Driver, call `Home(settings)` and `home.set_window(window)`. You may set the window while a burst is in flight. That burst was built for the old window and isn't called back, and its report is accepted as usual. So if the window has shrunk and the card hasn't sent the burst yet, call `cancel_burst` and start another.

## How it shares the air
A Driver gives busy homes airtime in proportion to their weights, whatever their speeds, frame sizes, windows and time limits. A weight is a whole number from 1 to 16, and 1 by default.

```stet example=weights
import village/ratepicker { Driver, Settings }

fn main() {
  var driver = Driver()
  house = driver.add_home()
  clinic = driver.add_home(Settings { window: 32 }, weight: 4)

  // You can change a weight at any time. The home keeps its frames and all that it has learned.
  driver.set_weight(house, 2)
  Console.print("clinic {driver.weight(clinic)}, house {driver.weight(house)}")
}
```
This prints `clinic 4, house 2`. While both are busy, the clinic gets two thirds of the air. A reset keeps a home's weight.

- **The allowance.** A home's allowance is 16 ms plus the highest time limit that it has had, and at most 941 ms. Take two homes that stay busy and aren't silent, and divide each one's airtime and allowance by its weight. Over any stretch, however long, the airtimes differ by no more than the sum of the allowances. With the default settings and weights, that's 132 ms. A burst whose report is refused or has no tries counts as if it had used every retry.
- **Light homes go first.** If you queue a frame for an idle home that hasn't been taking more than its share, it gets the next turn, behind any other such homes. An idle home saves up at most 16 ms for that. So a call can still have to wait if it needs more than that while the busy homes have one burst each, as it may behind many homes with high time limits.
- **Silent homes get a tenth of the air between them,** while any other is busy. A home is silent from its fourth unanswered burst in a row until it answers or is reset. They save up at most 16 ms between them, so they get less than a tenth during a rush of light homes or behind very long bursts.

NOTES.md has the exact rules.

**What distant homes give up.** Equal airtime carries less on a slow link. Beside a home at 28 dB, one at 4 dB gets 2.3 Mbit/s, where turns of a burst each gave it 3.5. The near home goes from 13.5 to 27. To give a distant home more, raise its weight. A home that fades out is also tried less often, whatever its weight: with ten silent homes and one that's busy, each is tried about once a second, so it can take that long to notice that it's back.

## Trying faults on the simulated card
A frame counts as acknowledged only once a report that names it is accepted. So after a timeout it's sent again, even if it arrived. The simulated card takes each report as accepted, unless you call `discard_report` before that home's next burst. Its receiver then keeps those frames, and it still catches a resend of any that an earlier report acknowledged.

```stet example=timeout
import village/ratepicker { Burst, BurstIds, Card, Home, HomeId, Report }
import village/ratepicker/simulated { Link, SimulatedCard }

fn send(edit card: SimulatedCard, id: HomeId, burst: Burst) -> Report {
  with Card = edit card { Card.transmit(id, burst) }
}

fn main() {
  var ids = BurstIds(), home = Home(), card = SimulatedCard(seed: 1)
  school = HomeId(0)  // Without a Driver, you number the homes yourself.
  card.connect(school, Link { snr_db: 28.0, answer_loss: 0.0 })

  _ = home.enqueue(1500)
  first = home.start_burst(edit ids) else panic("it has a frame")
  _ = home.finish_burst(send(edit card, school, first))

  // The next frame arrives, but its burst times out.
  _ = home.enqueue(1500)
  _ = send(edit card, school, home.start_burst(edit ids) else panic("it has a frame"))
  home.cancel_burst()
  card.discard_report(school)

  again = home.start_burst(edit ids) else panic("it still has that frame")
  delivered = home.finish_burst(send(edit card, school, again))
  Console.print("delivered {delivered.numbers().list()}, {card.received(school)} received")
}
```
This prints `delivered [1], 2 received`.

For an outage, set a link below 0 dB. Then no frame arrives, whatever its size or speed.

## How it chooses a speed
It takes the speed whose bit rate, times the share of bytes that have lately arrived at it, is highest. On the simulated card, with the default settings and a full queue, that delivers about this much payload, in Mbit/s:

| Traffic | 4 dB | 8 dB | 20 dB |
|-|-|-|-|
| 1,500-byte frames | 4.7 | 10.7 | 33.4 |
| Every tenth of 1,500 bytes, and the rest of 60 | 4.3 | 9.3 | 26.6 |
| 60-byte frames | 5.0 | 7.2 | 17.1 |

That's about 85% to 95% of what the best fixed speed gives. The one rule falls short in these ways:
- **Rare large frames on a weak link.** A speed can look good on short frames, and then a large one that it keeps losing holds up the window. With one 1,500-byte frame in 100 among 60-byte ones, it got 83% of the best fixed speed at 5 dB. At 2 dB it got 60%, which is worse than turning probing off. With one in 1,000, it got about 80% from 3 to 8 dB.
- **Mixed sizes below 3 dB.** These do worse than with probing off, even when large frames aren't rare. With one 1,500-byte frame in ten among 60-byte ones, it got about 88% as much at 2 dB, and 80% at 1 dB. With one in 30, it got about 82% and 65%.
- **Recovery from the weather on the weakest links.** Below 2.5 dB, it may not be back over 70% of the best speed within two seconds of a change. Of 180 runs, 8 fell short at 2 dB, 40 at 1 dB and 99 at 0 dB. None did from 2.5 to 5 dB.
- **A home with one frame at a time is slow to find a better speed.** When its link went from 10 to 18 dB, it took 4,200 to 5,100 frames of 1,500 bytes to go from 19.5 to 39 Mbit/s. That's 4 to 5 s of its airtime, or about a minute and a half at 50 frames a second. With a full queue it took under half a second.
- **It ignores the 300 us that each try costs,** which matters most for short bursts. With only 60-byte frames, it got 79% at 16 dB.
- **One average serves all sizes.** When traffic changes from large frames to short ones, it takes about half a second to find the faster speeds that those could use.
- **Probing isn't free.** Where the slowest speed is the best, it costs up to its share of the air.

## What it costs
A home in a Driver takes under 900 bytes, whatever its traffic. bench/main.stet measured 8 to 13 ns a frame with full queues, from one home to 10,000, and about 80 ns a burst when each has a single frame.

**The work of `serve_next` is constant on average, but not for each call.** A home that has had more than its share is passed over until the others catch up, and each time is one step. A burst makes at most one step of work for each millisecond of its airtime, rounded up, however many homes there are. That's at most 50 with the default time limit, and 925 with any. But the steps can come together, and one call may take up to 926 for each busy home. The worst case is a card that's stuck, so that every burst counts with all its retries:

| Busy homes | The longest call, with the default time limit | With a limit of 1 s |
|-|-|-|
| 100 | 20 us | 0.4 ms |
| 1,000 | 0.2 ms | 4 ms |
| 10,000 | 2 ms | 40 ms |
| The average call, with any number | 0.3 us | 4 us |

If each call has a deadline, allow for that, or schedule `Home`s yourself. A burst that has to be resent costs its work again.

## What's proved
These hold whatever the card reports. Airtime means the package's own formula: 300 us a try, plus the bytes at the speed, with 40 bytes of framing for each frame.

**`announced_window`** never panics. It refuses just the numbers below 1, and otherwise gives the largest window, up to 64, that's no more than the number.

**For each `Home`, alone or in a Driver, until it's reset:**
- A speed's statistics change only when the card reports a try at that speed. Each try counts all of the burst's frames as sent, and those that arrived are credited to the last try's speed. The amounts in the moving averages are only tested.
- Every retry chain ends with a try at the most robust speed.
- Probing never takes more than its share of all the airtime that the card has reported for the home. What counts is each probe's first try, which is paid for in advance. Every other try is at the most robust speed, or at one that has been credited with a frame.
- You can start a burst whenever a frame is missing and no burst is in flight. It has the oldest missing frame, and only missing frames that are within the window when it's started.
- A burst keeps to the time limit even with every retry, and so does the airtime of any report that's accepted. Its length is the sum of its frames' lengths, at the sizes that you queued.
- A frame leaves the queue just when an accepted report acknowledges it, and never before it has been in a burst. You're told of it then, and it's never put in a burst again. `numbers()` gives each frame of a bitmap once, lowest first.
- A report is accepted if it has a try at the first stage, and keeps to its burst's chain and frames. One that quotes another burst's id never is. `finish_burst` changes nothing when it refuses a report.
- Each burst's id is higher than any before it from the same Home or the same `BurstIds`. So among Homes that share one, a report on one burst is never accepted for another.
- `enqueue` refuses a frame just when it would be beyond the present window, counting from the oldest missing frame.
- `set_window` gives the settings the new window, and keeps the other settings, the frames and their numbers, any burst in flight, the statistics and all that was learned. Setting the window that a home already has changes nothing.
- `enqueue`, `set_window`, `start_burst` and `finish_burst` never allocate, and always end.

**For the Driver:**
- `serve_next` sends one burst if any home has a missing frame, and otherwise none. The burst keeps to the frames, window and time limit of the home that it's addressed to.
- That home takes the card's report just as a `Home` of your own would, and no other home changes. The `Turn` names the home, and just the frames that left its queue.
- If the report is refused, the burst is canceled and a `CardFault` names the home. It keeps its frames, and no speed is judged.
- No two bursts have the same id, even to different homes or across a reset. So a report on an earlier burst is always a `CardFault`.
- `enqueue` queues the frame at the size that you gave, unless the window is full.
- `add_home` and `reset_home` give a new home with all of your settings. A reset hands back the missing frames. Nothing else drops a frame or takes back an acknowledgment, and nothing else but `set_window` changes a home's settings.
- `set_window` changes that home just as it would if you'd set it yourself. It changes no other home, and no weight, balance or place in the order of turns.
- A home has the weight that you last gave it. `set_weight` changes no home's queue or statistics. Only a turn changes what a home has saved up or owes, so a reset or a new weight doesn't.
- Two homes that are busy at every turn, aren't silent and keep their weights get airtime in proportion to them, within the allowance above. That's from any state, for any number of turns, whatever else you call, including `set_window` (proofs/sharing.stet).
- While a home that isn't silent is busy, the silent homes never hold the air for longer than 16 ms and one more burst. That too is from any state, whatever else you call.
- If you keep asking for turns, every home with a missing frame gets one, unless you reset it or add homes without end. No limit on the wait is proved.
- One call of `serve_next` takes at most 926 steps for each busy home, where a step passes over one home. Over a Driver's life, each burst adds at most one step for each millisecond that it counts for, rounded up, and nothing else adds any.
- `serve_next` ends and never allocates, apart from what your card does. That's proved with a card that only returns a report, which may be any report (proved.stet). `enqueue`, `set_weight`, `set_window` and `reset_home` never allocate.

**On the simulated card,** `Link.chance` is 0 below 0 dB. That the card then delivers nothing is only tested.

**Where the proofs stop:**
- They believe the card. A bitmap that wrongly names a frame that was sent will lose it, and a card that makes more tries than it reports can overrun the time limit.
- They take for granted that a card has one numbering: either one Driver or one `BurstIds`. Neither can be copied, but nothing stops you from making a second. Its ids would repeat the first's, so a late report could free a frame that never arrived.
- They keep a burst within the window only when it's started. Without a Driver, a burst in flight may carry frames beyond a window that you've since made smaller.
- They promise a home no share while it's silent. On a very weak link, a small window makes a home silent more often, and so can cost it much of its air. At 2 dB, beside one busy home and ten silent ones, setting the window from 64 to 1 took a home from 42% of the air to 17%.
- They take for granted that your card doesn't itself call a Home or the Card port.
- They count steps, and not time. That a step and the rest of a turn each take bounded time is only measured.
- They're about calls that return, and only rule out a panic in `announced_window`. See the last section.

## What's only tested
- The choice of speeds. The chain is compared with sorting the speeds, and the moving averages with ones in floating point, which covers the bytes that a speed is credited and blamed for. It hasn't been run on real hardware.
- How much it delivers. On the simulated card, with the default settings and a full queue of 1,500-byte frames, that's over 70% of what the best single speed would with no overhead, on steady links of 4 to 28 dB, and within two seconds of a change in the weather between 8 and 28 dB. Shorter bursts get less, since each try costs 300 us: as little as 68% at the shortest time limit, 37% with one frame queued at a time, and 33% with a full queue of 60-byte frames.
- With mixed sizes, that it delivers at least 3.8, 8.3 and 24.5 Mbit/s for the mix in the table above. For any two sizes at 4 to 9 dB, where each is at least one frame in 30, that it gets over 80% of what it would with probing off. The figures for where it falls short were measured once.
- That the simulated card loses each frame by its own length, and that a receiver keeps its link and its frames when its window is set.
- That after `discard_report`, the simulated card catches a resend of just the frames that accepted reports have named.
- That the example's three ways of taking an announcement work with any number (test/users.sh).
- That a new window is put to use. At 28 dB, a home whose window goes from 1 to 64 delivers at least 45 Mbit/s in the next second.
- That a bitmap is accepted when it also acknowledges frames of earlier bursts, even those that a smaller window has left outside.
- That probes do get sent and at which speeds, and that a burst is as long as it could be.
- The counts of delivered and resent frames and of probes, and the reason that's given for a refused report.
- The Driver's exact order of turns: that light homes go first, that a home is silent from its fourth unanswered burst, that the silent homes do get their tenth or all that they've saved up, and that nobody owes for air that nobody else wanted. It's compared with a plain list of Homes, with a card that answers, is silent or misreports.
- The shares and delays on the simulated card (tests/sharing.tests). Behind 30 busy homes at 10 dB, 95% of a call's frames arrive within 12 ms.

## What's checked at run time
Indexes and arithmetic that aren't proved safe are checked as they run, and panic if they fail. One such is a `HomeId` that's beyond a Driver's homes, and others are a weight outside 1 to 16 and a window outside 1 to 64, which `announced_window` never gives. An id from another Driver isn't noticed if it's in range.

The simulated card checks on every burst that no acknowledged frame is resent, the window is kept and the chain ends at the most robust speed.
