# ratepicker
This Stet package is the part of a wireless card's driver that decides what to send, and how fast. It's for a village telecenter whose radio links change with rain and foliage. You queue frames for each neighbor, which it calls a *home*. It sends them in *bursts*, each with a *retry chain* of four speeds for the card to try. It learns which speeds work, resends only the missing frames, and shares the air among the homes.

It comes with a simulated card, and hasn't been run on real hardware. The last two sections say [what's proved](#whats-proved) and [what's only tested](#whats-only-tested).

## Getting started
In your project, run `stet add DIR village/ratepicker`, where DIR is this folder. Save this program as main.stet, and run `stet run main.stet`. It sends 5,000 frames to a school on the simulated card.

```stet example=driver
import village/ratepicker { Card, Driver, Settings }
import village/ratepicker/simulated { Link, SimulatedCard }

fn main() {
  var driver = Driver(), card = SimulatedCard(seed: 1)
  school = driver.add_home(Settings { window: 32 })
  card.connect(school, Link { snr_db: 19.0 }, window: 32)

  var queued = 0
  loop {
    // enqueue returns the frame's number, or none while the receiver's window is full.
    while queued < 5000 and driver.enqueue(school, 1500) is not none { queued += 1 }

    // A turn sends one burst. turn.delivered.numbers() are the payloads that you can now free.
    turn = with Card = edit card { driver.serve_next() }
    if turn is none { break }
  }

  home = driver.home(school)
  Console.print("{home.totals.delivered} frames delivered, now at {home.best_rate().kbps} kbit/s")
}
```
It prints:
```text output=driver
5000 frames delivered, now at 39000 kbit/s
```

A frame's payload is 1 to 2,304 bytes, and each home's frames are numbered from 0, without wrapping. The driver holds only their sizes, so you keep the payloads. A ring of 64 for each home, indexed by frame number, is always enough.

To see three homes in a storm, run `stet build demo/main.stet -o tmp/demo` in this folder, and then `tmp/demo`.

### Settings and statistics
| Setting | Default | Meaning |
|-|-|-|
| `window` | 64 | How many frames the receiver can hold, from 1 to 64, counting from the oldest missing one |
| `time_limit_us` | 50,000 | The longest that a burst may hold the air with all its retries. It's at least 16,000 |
| `probe_percent` | 5 | The share of the home's airtime for trying other speeds. At 0, it stays at the slowest |

`driver.home(id)` has a home's statistics, and you can copy it to keep them.

| Statistic | What it gives |
|-|-|
| `totals` | Bursts, frames delivered and resent, airtime, and the current run of unanswered bursts |
| `best_rate()`, `estimate(rate)` | The speed in use, and each speed's frames sent, frames arrived and `success_percent()` |
| `probes()`, `probe_airtime_ns()` | What probing has cost |
| `missing()`, `room()`, `is_acknowledged(number)` | The queue |

### Using a real card
Provide the `Card` port, whose one operation sends a `Burst` and returns a `Report` (src/burst.stet). `burst.frame_bytes(number)` is a frame's length on the air. The operation may poll the card, but the compiler won't let it sleep or wait for I/O. If your card has to wait, [work without a Driver](#working-without-a-driver).

**Keep one Driver for the card's whole life.** A program that copies one doesn't build. Its ids and reports mean nothing to another Driver, which won't notice a foreign `HomeId` that's in range.

Indexes and arithmetic that aren't proved safe are checked at run time, and panic if they fail. So a `HomeId`, a weight or a window that's out of range stops the program.

## Taking a home's window
A home's radio announces its window when it joins or rejoins, and may announce a new one at any time. **Pass every announcement through `announced_window`,** so that a bad one can't stop your program. A number above 64 counts as 64. One below 1 gives none, and these three functions then change nothing.

```stet example=announcements
import village/ratepicker { Card, Driver, Frames, HomeId, Settings, WindowSize, announced_window }
import village/ratepicker/simulated { Link, SimulatedCard }

fn join(edit driver: Driver, announced: Int) -> HomeId? {
  window = try announced_window(announced)
  driver.add_home(Settings { window })
}

// The home starts afresh. This returns the frames that it drops.
fn rejoin(edit driver: Driver, id: HomeId, announced: Int) -> Frames? {
  window = try announced_window(announced)
  driver.reset_home(id, Settings { ..driver.home(id).settings, window })
}

fn change_window(edit driver: Driver, id: HomeId, announced: Int) -> WindowSize? {
  window = try announced_window(announced)
  driver.set_window(id, window)
  window
}

fn main() {
  var driver = Driver(), card = SimulatedCard(seed: 1)
  school = join(edit driver, 32) else return Console.print("the school can't join")
  card.connect(school, Link { snr_db: 19.0 }, driver.home(school).settings.window)
  for _ in 0..20 { _ = driver.enqueue(school, 1500) }

  // All 20 frames stay queued, but only those within the new window are sent.
  if change_window(edit driver, school, 4) is some(window) {
    card.set_window(school, window)
  } else {
    Console.print("the school keeps its old window")
  }

  Console.print("room for {driver.home(school).room()}")

  with Card = edit card {
    while driver.serve_next() is not none {}
  }

  Console.print("{card.received(school)} received, room for {driver.home(school).room()}")
}
```
It prints:
```text output=announcements
room for 0
20 received, room for 4
```

## Sharing the air
A home with a frame queued is either *busy* or *silent*. It's silent from its fourth unanswered burst in a row until it answers or is reset. Busy homes get airtime in proportion to their weights, whatever their speeds, frame sizes, windows and time limits. A weight is a whole number from 1 to 16, and 1 by default. Here the clinic would get two thirds of the air.

```stet example=weights
import village/ratepicker { Driver, Settings }

fn main() {
  var driver = Driver()
  house = driver.add_home()
  clinic = driver.add_home(Settings { window: 32 }, weight: 4)

  // You can change a weight at any time. The home keeps its frames and all that it has learned.
  driver.set_weight(house, 2)
  Console.print("clinic {driver.weight(clinic)}, house {driver.weight(house)}")
}
```
It prints:
```text output=weights
clinic 4, house 2
```

- **Shares are exact to within an allowance.** A home's allowance is 16 ms plus the highest time limit that it has had, and at most 941 ms. Divide each home's airtime and allowance by its weight. Over any stretch, two busy homes' airtimes then differ by no more than the sum of their allowances, which is 132 ms by default. A burst whose report is refused or has no tries counts as if it had used every retry.
- **Light homes go first.** If you queue a frame for an idle home that hasn't been taking more than its share, it gets the next turn, behind any other such homes. It saves up at most 16 ms for that. So a phone call can still have to wait if it needs more while the busy homes have one burst each, as it may behind many homes with high time limits.
- **Silent homes get a tenth of the air between them** while any home is busy, whatever their weights. They save up at most 16 ms, so they get less during a rush of light homes or behind very long bursts. With ten silent homes and one busy one, each is tried about once a second, so it can take that long to notice that it's back.
- **A small window can make a very weak home silent more often,** and so cost it much of its air. At 2 dB, beside one busy home and ten silent ones, setting the window from 64 to 1 took a home from 42% of the air to 17%.
- **Equal airtime carries less on a slow link.** A home at 4 dB and one at 28 dB get 2.3 and 27 Mbit/s, where a burst each in turn would give them 3.5 and 13.5. To give a distant home more, raise its weight.

NOTES.md has the exact order of turns, and the rules for chains and probes.

## Working without a Driver
If the card reports by interrupt or has to wait, or you have your own scheduler, keep a `Home(settings)` for each neighbor. Call `enqueue`, `start_burst`, and then `finish_burst` or `cancel_burst`. A report names its burst only by id, so **make one `BurstIds` for the card,** and keep it even when you replace a Home. No burst can start without one, and it can't be copied.

```stet example=interrupts
import village/ratepicker { BurstIds, Home, Report }

fn main() {
  var ids = BurstIds(), school = Home(), clinic = Home()
  _ = school.enqueue(1500)
  _ = clinic.enqueue(1500)

  // The school's burst times out, and the clinic gets the card.
  first = school.start_burst(edit ids) else panic("the school has a frame")
  school.cancel_burst()
  second = clinic.start_burst(edit ids) else panic("the clinic has a frame")

  // The card then reports on both.
  for burst in [first, second] {
    report = Report { burst_id: burst.id, attempts: [1, 0, 0, 0], arrived: 1 }
    delivered = clinic.finish_burst(report) catch reason {
      Console.print("refused: {reason}")
      continue
    }

    Console.print("the clinic got frames {delivered.numbers().list()}")
  }
}
```
It prints:
```text output=interrupts
refused: the report isn't about the burst that's in flight
the clinic got frames [0]
```

`home.set_window` doesn't call back a burst that's in flight, so that burst may go beyond a smaller window. Its report is accepted as usual. If the card hasn't sent it yet, call `cancel_burst` and start another.

## Trying faults on the simulated card
The simulated card panics at any burst that resends an acknowledged frame, goes beyond the receiver's window or doesn't end its chain at the most robust speed. For an outage, set a link below 0 dB.

The card takes each of its reports as accepted. After a timeout the frames are sent again, even if they arrived, so call `discard_report` before that home's next burst. Its receiver keeps those frames.

```stet example=timeout
import village/ratepicker { Burst, BurstIds, Card, Home, HomeId, Report }
import village/ratepicker/simulated { Link, SimulatedCard }

fn send(edit card: SimulatedCard, id: HomeId, burst: Burst) -> Report {
  with Card = edit card { Card.transmit(id, burst) }
}

fn main() {
  var ids = BurstIds(), home = Home(), card = SimulatedCard(seed: 1)
  school = HomeId(0)  // Without a Driver, you number the homes yourself.
  card.connect(school, Link { snr_db: 28.0, answer_loss: 0.0 })

  _ = home.enqueue(1500)
  first = home.start_burst(edit ids) else panic("it has a frame")
  _ = home.finish_burst(send(edit card, school, first))

  // The next frame arrives, but its burst times out.
  _ = home.enqueue(1500)
  _ = send(edit card, school, home.start_burst(edit ids) else panic("it has a frame"))
  home.cancel_burst()
  card.discard_report(school)

  again = home.start_burst(edit ids) else panic("it still has that frame")
  delivered = home.finish_burst(send(edit card, school, again))
  Console.print("delivered {delivered.numbers().list()}, {card.received(school)} received")
}
```
It prints:
```text output=timeout
delivered [1], 2 received
```

## How well it chooses a speed
It takes the speed whose bit rate, times its *success*, is highest. Success is the share of bytes that have lately arrived at that speed. On the simulated card, with the default settings and a full queue, it delivers about this much payload, in Mbit/s:

| Traffic | 4 dB | 8 dB | 20 dB |
|-|-|-|-|
| 1,500-byte frames | 4.7 | 10.7 | 33.4 |
| Every tenth of 1,500 bytes, and the rest of 60 | 4.3 | 9.3 | 26.6 |
| 60-byte frames | 5.0 | 7.2 | 17.1 |

That's about 85% to 95% of what the best fixed speed gives. It falls short in these ways, which were each measured once. Large frames here have 1,500 bytes, and short ones 60.
- **Rare large frames can hold up a weak link,** since a speed can look good on short frames and keep losing a large one. With one in 100, it got 83% of the best fixed speed at 5 dB, and 60% at 2 dB. With one in 1,000, it got about 80% from 3 to 8 dB.
- **Below 3 dB, mixed sizes do worse than with probing off,** whether large frames are rare or not. With one in ten, it got about 88% as much at 2 dB, and 80% at 1 dB. With one in 30, it got about 82% and 65%.
- **Below 2.5 dB, it can be slow to recover from the weather.** Of 180 runs, 8 weren't back over 70% of the best speed within two seconds at 2 dB, 40 at 1 dB and 99 at 0 dB. None fell short from 2.5 to 5 dB.
- **A home with one frame at a time is slow to find a better speed.** When its link went from 10 to 18 dB, it took 4,200 to 5,100 large frames to go from 19.5 to 39 Mbit/s. That's 4 to 5 s of airtime, or about 90 s at 50 frames a second. With a full queue it took under half a second.
- **Short bursts deliver less, and the choice ignores that each try costs 300 us.** With only short frames, it got 79% of the best fixed speed at 16 dB. Of what that speed would give with no overhead, it gets as little as 68% at the shortest time limit, 37% with one frame queued at a time, and 33% with a full queue of short frames.
- **One average serves all sizes.** When traffic changes from large frames to short ones, it takes about half a second to find the faster speeds that those could use.
- **Probing isn't free.** Where the slowest speed is the best, it costs up to its share of the air.

## What it costs
A home in a Driver takes under 900 bytes, whatever its traffic. bench/main.stet measured 8 to 13 ns a frame with full queues, from one home to 10,000, and about 80 ns a burst when each has a single frame.

**The work of `serve_next` is constant on average, but not for each call.** Each time that it passes over a home that has had more than its share is one *step*. Every burst, resent or not, makes at most one step of work for each millisecond that it counts for, rounded up, and nothing else makes any. That's at most 50 with the default time limit, and 925 with any. But the steps can come together, and one call may take up to 926 for each busy home. The worst case is a stuck card, whose bursts count with all their retries:

| Busy homes | The longest call, with the default time limit | With a limit of 1 s |
|-|-|-|
| 100 | 20 us | 0.4 ms |
| 1,000 | 0.2 ms | 4 ms |
| 10,000 | 2 ms | 40 ms |
| The average call, with any number | 0.3 us | 4 us |

If each call has a deadline, allow for that, or schedule `Home`s yourself.

## What's proved
These hold whatever the card reports. Airtime means the package's own formula: 300 us a try, plus the bytes at the speed, with 40 bytes of framing for each frame.

**For each Home, alone or in a Driver, until it's reset:**
- A speed's statistics change only when the card reports a try at that speed. Each try counts all of the burst's frames as sent, and those of them that arrived are credited to the last try's speed.
- Every retry chain ends with a try at the most robust speed.
- Probing never takes more than its share of the home's reported airtime. What counts is each probe's first try, which is paid for in advance. Every other try is at the most robust speed, or at one that has been credited with a frame.
- `enqueue` queues a frame at the size that you gave, and refuses it just when it would be beyond the window.
- A burst can start whenever a frame is missing and none is in flight. It has the oldest missing frame, and only missing frames that are then within the window.
- A burst's length is the sum of its frames' lengths. It keeps to the time limit even with every retry, and so does any report that's accepted.
- A frame leaves the queue just when an accepted report acknowledges it, and never before it has been in a burst. You're told of it then, and it's never sent again. `numbers()` gives each such frame once, lowest first.
- A report is accepted if it has a try at the first stage, and keeps to its burst's chain and frames. One that quotes another burst's id never is. `finish_burst` changes nothing when it refuses one.
- Each burst's id is higher than any before it from the same Home or the same `BurstIds`. So among Homes that share one, a report on one burst is never accepted for another.
- `set_window` changes the window and nothing else.
- `enqueue`, `set_window`, `start_burst` and `finish_burst` never allocate, and always end.

**For the Driver:**
- `serve_next` sends one burst if any home has a missing frame, and otherwise none. The burst keeps to the frames, window and time limit of the home that it's addressed to. That home takes the report just as a `Home` of your own would, and no other home changes. The `Turn` names the home, and just the frames that left its queue.
- If the report is refused, the burst is canceled and a `CardFault` names the home. It keeps its frames, and no speed is judged.
- No two bursts have the same id, even to different homes or across a reset. So a report on an earlier burst is always a `CardFault`.
- `add_home` and `reset_home` give a new home with all of your settings, and a reset hands back the missing frames. Nothing else drops a frame or takes back an acknowledgment, and nothing else but `set_window` changes a home's settings.
- `set_window` changes no other home, and no place in the order of turns. `set_weight` changes no queue or statistics. Only `set_weight` changes a weight, and only a turn changes what a home has saved up or owes, so a reset keeps both.
- Two homes that are busy at every turn and keep their weights share the air [within the allowance](#sharing-the-air). While any home is busy, the silent homes never hold the air for longer than 16 ms and one more burst. Both hold from any state, whatever else you call (proofs/sharing.stet).
- If you keep asking for turns, every home with a missing frame gets one, unless you reset it or add homes without end. No limit on the wait is proved.
- `serve_next` keeps to [the limits on its steps](#what-it-costs). That a step and the rest of a turn each take bounded time is only measured.
- `serve_next` ends and never allocates, apart from what your card does (proved.stet). `enqueue`, `set_weight`, `set_window` and `reset_home` never allocate.

It's also proved that `announced_window` gives [just the answers above](#taking-a-homes-window), and that the simulated card's `Link.chance` is 0 below 0 dB.

**Where the proofs stop:**
- They believe the card. A bitmap that wrongly names a frame that was sent will lose it, and a card that makes more tries than it reports can overrun the time limit.
- They take for granted that a card has just one Driver or one `BurstIds`. Nothing stops you from making a second. Its ids would repeat the first's, so a late report could free a frame that never arrived.
- They take for granted that your card doesn't itself call a Home or the Card port.
- They promise a home no share while it's silent.
- They're about calls that return, and only rule out a panic in `announced_window`.

## What's only tested
- **The choice of speeds** is compared with sorting them, and the moving averages with ones in floating point, which covers the bytes that a speed is credited and blamed for. Tests also check which probes are sent, and that a burst is as long as it could be.
- **How much it delivers** is tested on the simulated card, with the default settings. With a full queue of 1,500-byte frames, it's over 70% of what the best fixed speed would give with no overhead. That holds on steady links of 4 to 28 dB, and within two seconds of a change in the weather between 8 and 28 dB.
- **Mixed sizes** get at least 3.8, 8.3 and 24.5 Mbit/s for the mix in the table. At 4 to 9 dB, any two sizes that are each at least one frame in 30 get over 80% of what they would with probing off.
- **The exact order of turns** is compared with a plain list of Homes, on a card that answers, doesn't answer or misreports. That covers when a home is light or silent, that the silent homes get their due, and that nobody owes for air that nobody else wanted.
- **Shares and delays** are tested on the simulated card (test/sharing.tests). Behind 30 busy homes at 10 dB, 95% of a phone call's frames arrive within 12 ms.
- **A new window is put to use.** At 28 dB, a home whose window goes from 1 to 64 delivers at least 45 Mbit/s in the next second.
- **A bitmap may acknowledge frames of earlier bursts,** even those that a smaller window has left outside.
- **The counts** of probes and of delivered and resent frames are tested, and so is the reason that's given for a refused report.
- **The simulated card** loses each frame by its own length, and delivers nothing in an outage. A receiver keeps its link and all of its frames when its window is set. After `discard_report`, the card catches a resend of just the frames that accepted reports have named.
- **This page's examples** print what's shown, and its three ways of taking an announcement work with any number (test/users.sh).
