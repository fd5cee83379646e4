# ratepicker
The rate control and retransmission of a wireless card driver, as a Stet package. It learns which speeds work for each neighbor (a *home*), fills the card's four-stage retry chains, builds each burst to fit a time limit, and resends only the frames that are missing. It comes with a simulated card.

## Using it
Add it to your project with `stet add DIR village/ratepicker`, where DIR is this folder.

```stet
import village/ratepicker { Card, Driver, Settings }
import village/ratepicker/simulated { Link, SimulatedCard }

fn main() {
  var driver = Driver(), card = SimulatedCard(seed: 1)
  school = driver.add_home(Settings { window: 32 })
  card.connect(school, Link { snr_db: 19.0 }, window: 32)

  var queued = 0
  loop {
    // enqueue returns the frame's number, or none while the receiver's window is full.
    while queued < 5000 and driver.enqueue(school, 1500) is not none { queued += 1 }

    // A turn sends one burst. turn.delivered.numbers() are the payloads that you can now free.
    turn = with Card = edit card { driver.serve_next() }
    if turn is none { break }
  }

  home = driver.home(school)
  Console.print("{home.totals.delivered} frames delivered, now at {home.best_rate().kbps} kbit/s")
}
```
This prints `5000 frames delivered, now at 39000 kbit/s`. For three homes in a storm, build the demo with `stet build demo/main.stet -o tmp/demo`, and run `tmp/demo`.

The driver holds only the sizes of frames. You keep the payloads, and a ring of 64 for each home, indexed by frame number, is always enough. For a real card, provide the `Card` port, whose one operation sends a `Burst` and returns a `Report` (src/burst.stet). If the card reports by interrupt, or you have your own scheduler, leave out the Driver and keep a `Home` for each neighbor: call `enqueue`, `start_burst`, and then `finish_burst` or `cancel_burst`.

| Setting | Default | Meaning |
|-|-|-|
| `window` | 64 | The receiver's window, from 1 to 64 frames |
| `time_limit_us` | 50,000 | The longest that a burst may hold the air with all its retries. At least 16,000 |
| `probe_percent` | 5 | The share of the home's airtime for probes. At 0, it stays at the slowest speed |

| A home's statistics | What they give |
|-|-|
| `totals` | Bursts, frames delivered and resent, airtime, and the current run of unanswered bursts |
| `best_rate()`, `estimate(rate)` | The speed in use, and each speed's frames sent, frames arrived and `success_percent()` |
| `probes()`, `probe_airtime_ns()` | What probing has cost |
| `missing()`, `room()`, `is_acknowledged(number)` | The queue |

A home takes about 500 bytes, whatever its traffic. bench/main.stet measured 8 to 10 ns a frame with full queues, from one home to 10,000, and about 70 ns a burst when each has a single frame.

## What's proved
These hold for each `Home`, whatever the card reports. The Driver is proved to give the card only a burst that a Home has just built.
- A report leaves the statistics of every speed that it didn't try exactly as they were. Starting or canceling a burst changes no speed's.
- Every retry chain ends with a try at the most robust speed.
- Each probe's one try is charged in full before it's sent, and the charges never exceed the share of the airtime that the card has reported.
- A burst has only missing frames, always including the oldest, and none is a whole window ahead of that one. There's a burst whenever a frame is missing and none is in flight.
- Just the frames in an accepted bitmap leave the queue, the caller is told of each, and they stay acknowledged. A refused report changes nothing.
- A burst of the length that it states keeps to the time limit, even with every retry. That this length is the sum of its frames' is only tested.
- A Home's `enqueue`, `start_burst` and `finish_burst` never allocate, and always end. Their constant cost is only measured.

Airtime here means the package's own formula: 300 us a try, plus the bytes at the speed, with 40 bytes of framing for each frame.

## What's tested
- The amounts of credit and blame, the totals, the lengths of bursts and the refusal of impossible reports, against plain bookkeeping. The moving average, against one in floating point.
- The choice of speeds. On the simulated card it delivers over 70% of what the best single speed would with no overhead, on steady links and within two seconds of a change in the weather. It hasn't been run on real hardware.
- The Driver's order of turns, resets, and turning a bitmap into frame numbers with `numbers()`.

Indexes and arithmetic that aren't proved safe are checked at run time. The simulated card checks on every burst that no acknowledged frame is resent, the window is kept and the chain ends at the most robust speed.
