// The homes that are waiting for a turn, first come first served. They're linked by their numbers,
// so joining and leaving take constant time and never allocate, however many homes there are.

type Place { is_taken: Bool = false, ahead: Size? = none, behind: Size? = none }

pub type Line {
  places: List<Place> = [],
  pub readonly front: Size? = none,
  back: Size? = none,
  pub readonly order: ProofOnly<List<Size>> = proof_only([]),  // From the front to the back.
}
  // Each home is in the line at most once, and its place says whether it is.
  claim every home in @order { home < @places.size }
  claim every home, place in @places { place.is_taken == @order.has(home) }
  claim every j in 0..@order.size {
    every i in 0..j { @order[i] != @order[j] }
  }

  // The links agree with the order.
  claim @front == @order.first() and @back == @order.last()
  claim every at, home in @order {
    @places.get(home) is some(place)
      and place.ahead == @order.get(at - 1)
      and place.behind == @order.get(at + 1)
  }
  claim every place in @places { place.is_taken or place.behind is none }

pub fn Line.new() -> Line { Line {} }

// How many homes there are, in the line or out of it.
pub spec fn Line.homes(self) -> Int { @places.size }

// Makes a place for one more home, which starts out of the line.
pub fn Line.add_home(edit self) {
  claim @homes() == (old self).homes() + 1 and @order == old @order

  @places.push(Place {})
}

// Puts a home at the back, unless it's in the line already.
pub fn Line.join(edit self, home: Size) {
  claim @homes() == (old self).homes()
  claim @order == if (old @order).has(home) { old @order } else { old @order + [home] }

  if @places[home].is_taken { return }
  @places[home] = Place { is_taken: true, ahead: @back }
  if @back is some(last) { @places[last].behind = home } else { @front = home }
  @back = home
  @order = proof_only(@order + [home])
}

// Takes the home that's at the front.
pub fn Line.leave(edit self) -> Size? {
  claim @homes() == (old self).homes() and result == (old @order).first()
  claim @order == if result is none { old @order } else { (old @order)[1..] }

  home = try @front
  @remove(home)
  home
}

// Takes a home out of the line, wherever it is. It needn't be in the line.
pub fn Line.remove(edit self, home: Size) {
  claim @homes() == (old self).homes()
  claim @order == without_home(old @order, home)

  Place { is_taken, ahead, behind } = @places[home]
  if not is_taken { return }
  @places[home] = Place {}
  if ahead is some(other) { @places[other].behind = behind } else { @front = behind }
  if behind is some(other) { @places[other].ahead = ahead } else { @back = ahead }
  @order = proof_only(without_home(@order, home))
}

spec fn without_home(order: [Size], home: Size) -> [Size] {
  if order.find(home) is some(at) { order.without(at) } else { order }
}
