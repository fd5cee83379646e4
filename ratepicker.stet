// A wireless card driver that learns which speeds work for each neighbor, fills the card's retry
// chains, and resends only the missing parts of a burst.
//
// A Driver shares the air among many homes, through the Card port. If your card reports by
// interrupt, or you have a scheduler of your own, use a Home for each neighbor and one BurstIds for
// the card.

pub module

part src/driver, proofs/terms, proofs/sharing

import ./src/account
import ./src/burst as bursts
import ./src/home as homes
import ./src/learner
import ./src/line { Line }
import ./src/numbering
import ./src/prober
import ./src/promised
import ./src/proofs/direct { after_turn, with_window }
import ./src/rates
import ./src/scheduler { Scheduler, Standing, is_less }
import ./src/window

// A home's id and weight in a Driver. The Driver and its methods are in src/driver.stet.
pub type HomeId = index of Driver.slots
pub type Weight = account.Weight

// A home, and its settings.
pub type Home = homes.Home
pub type Settings = homes.Settings
pub type WindowSize = window.WindowSize
pub type TimeLimit = homes.TimeLimit
pub type Percent = prober.Percent

// A home's frames.
pub type FrameSize = rates.FrameSize
pub type Frames = window.Frames
pub type Numbers = window.Numbers

// A home's statistics.
pub type Totals = homes.Totals
pub type Estimate = learner.Estimate
pub type Chance = learner.Chance
pub type Airtime = rates.Airtime

// What the card is given.
pub type Burst = bursts.Burst
pub type BurstIds = numbering.BurstIds
pub type BurstBytes = rates.BurstBytes
pub type Chain = rates.Chain
pub type Stage = rates.Stage
pub type Rate = rates.Rate
pub type Tries = rates.Tries

// What the card gives back.
pub type Report = bursts.Report
pub type BadReport = bursts.BadReport

pub port Card {
  // Sends a burst, works through its chain until the home answers, and says what happened.
  transmit(home: HomeId, burst: Burst) -> Report
}

// One home's turn. The caller can free the payloads of the frames that were delivered.
pub data Turn { home: HomeId, delivered: Frames }

pub data CardFault { home: HomeId, reason: BadReport }

CardFault is Shown {
  fn text(self) -> Text {
    "the card misreported a burst to home {Int(@home)}: {@reason}"
  }
}

// The window to use for any number that a home's radio announces, or none if it's refused. A
// receiver that announces more than 64 can hold 64, which is all that a bitmap has room for.
pub fn announced_window(announced: Int) -> WindowSize? {
  claim never panics
  claim (result is none) == (announced < 1)

  // It's the largest window that the receiver can hold.
  claim every size: WindowSize {
    (result is some(taken) and size <= taken) == (size <= announced)
  }

  WindowSize.of(min(announced, rates.max_frames))
}
