// The card's numbering of its bursts.

// A card's one numbering of its bursts, which all of its Homes draw on. Keep it for as long as the
// card, since a report names its burst only by id. It's unique, as a copy would repeat its ids.
pub unique type BurstIds { next: Size }

// A new numbering always starts at 0. So whatever starts bursts has to hold the numbering itself,
// and not just its next number, and then can't be copied either.
pub fn BurstIds.new() -> BurstIds { BurstIds { next: 0 } }

// Every id that it has given is lower than this.
pub spec fn BurstIds.next_id(self) -> Int { @next }

// Gives the next id, after skipping any that are below the floor.
internal fn BurstIds.draw(edit self, floor: Size) -> Size {
  id = max(@next, floor)
  @next = id + 1
  id
}

// A claim can't move the real numbering on, so after_turn uses this copy. Any other use would
// repeat the card's ids, so start_burst claims that it makes none.
internal fn BurstIds.stand_in(self) -> BurstIds { BurstIds { next: @next } }
