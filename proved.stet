// Claims that need a particular Card. On serve_next itself, they'd be demands on every user's card.
import ./ratepicker { Burst, Card, CardFault, Driver, HomeId, Report, Turn }

// Does no work of its own, and gives whichever report it was made with.
type CannedCard { report: Report }

CannedCard is Card {
  fn transmit(self, _home: HomeId, _burst: Burst) -> Report { @report }
}

// Whatever the card reports, the Driver's own part of a turn ends, and leaves the heap alone.
pub fn serve_with_report(edit driver: Driver, report: Report) -> Turn? fails CardFault {
  claim terminates
  claim never allocates
  claim never frees

  with Card = CannedCard { report } { driver.serve_next() }
}
