// A card that gives its reports late, or more than once.
import ratepicker { Burst, BurstIds, Card, CardFault, Driver, Home, HomeId, Rate, Report, Settings }
import ./helpers { first_arrived }

const home_count = 3

type Which = Int where 0 <= it < home_count

// In a repeat, the card gives its report on one of the earlier bursts, whoever that was for.
type Step = enqueue(Which) | reset(Which) | serve | repeat(u8)

// The oldest frame of each burst arrives, so any of these reports would suit any burst.
type RepeatingCard { reports: List<Report> = [], repeats: Int? = none }

RepeatingCard is Card {
  fn transmit(edit self, _home: HomeId, burst: Burst) -> Report {
    @reports.push(first_arrived(burst.id))
    @reports[@repeats.take() else (@reports.size - 1)]
  }
}

test "a report on any earlier burst delivers no frame and judges no speed" (steps: List<Step>) {
  var driver = Driver(), card = RepeatingCard {}
  ids = List.filled_by(home_count, _ => driver.add_home())
  for step in steps {
    match step {
      :enqueue(which) => _ = driver.enqueue(ids[which], 100)
      :reset(which) => _ = driver.reset_home(ids[which], Settings {})
      :serve => _ = with Card = edit card { driver.serve_next() }
      :repeat(pick) => {
        before = ids.map(id => copy driver.home(id))
        if card.reports.is_empty() or before.all(home => home.missing().count() == 0) { continue }
        card.repeats = Int(pick) % card.reports.size
        with Card = edit card {
          expect driver.serve_next() fails CardFault { reason: :not_in_flight, .. }
        }

        for which, id in ids {
          expect driver.home(id).missing() == before[which].missing()
          expect Rate.all.all(
            rate => driver.home(id).estimate(rate) == before[which].estimate(rate)
          )
        }
      }
    }
  }
}

fn home_with_a_frame() -> Home {
  var home = Home()
  _ = home.enqueue(100)
  home
}

test "a Home refuses the report on a neighbor's burst, or on one of the Home that it replaced" {
  var homes = [home_with_a_frame(), home_with_a_frame()], ids = BurstIds()
  canceled = homes[0].start_burst(edit ids) else panic("it has a frame to send")
  homes[0].cancel_burst()

  is_replaced = each(false, true)
  if is_replaced { homes[0] = home_with_a_frame() }
  edit home = homes[if is_replaced { 0 } else { 1 }]
  own = home.start_burst(edit ids) else panic("it has a frame to send")
  expect home.finish_burst(first_arrived(canceled.id)) fails :not_in_flight
  expect home.missing().numbers().list() == [0]
  expect Rate.all.all(rate => home.estimate(rate) == Home().estimate(rate))
  expect home.finish_burst(first_arrived(own.id)).numbers().list() == [0]
}

// In `hear`, a Home is handed the report on any of the card's bursts so far, whoever that was for.
type HomeStep = start(Which) | cancel(Which) | replace(Which) | hear(Which, u8)

test "among Homes that share a card, a report counts only for its own burst" (
  steps: List<HomeStep>,
) {
  var homes = List.filled(home_count, Home()), ids = BurstIds(), reports = List<Report>()

  // Where the report on each Home's burst in flight is in that list. This doesn't go by ids.
  var awaited = List<Int?>.filled(home_count, none)
  for step in steps {
    match step {
      :start(which) => {
        _ = homes[which].enqueue(100)
        burst = homes[which].start_burst(edit ids) else continue
        awaited[which] = reports.size
        reports.push(first_arrived(burst.id))
      }
      :cancel(which) => {
        homes[which].cancel_burst()
        awaited[which] = none
      }
      :replace(which) => {
        homes[which] = Home()
        awaited[which] = none
      }
      :hear(which, pick) => {
        if reports.is_empty() { continue }
        at = Int(pick) % reports.size
        before = homes[which]
        if awaited[which] == at {
          expect homes[which].finish_burst(reports[at]).numbers().list() == [before.missing().first]
          awaited[which] = none
        } else {
          expect homes[which].finish_burst(reports[at]) fails :not_in_flight
          expect homes[which] == before
        }
      }
    }
  }
}
