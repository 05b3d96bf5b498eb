// What's routed across the map and given a rate.
import ./cable_map { Capacity, Name }
import ./routing { Route }

pub type Kind =
  | callers(number: Int, call: Name)  // Two of a member's, who dialed a call at different stations.
  | flow(name: Name)                  // Background traffic that an operator added.

// Routes and rates are the same for both kinds.
pub data Pair {
  kind: Kind,
  member: Name,
  from: Name,
  to: Name,
  want: Capacity? = none,  // With none, it wants all that it can get.
  route: Frozen<Route> = Frozen.of(Set()),
  delay: Duration = 0s,
  rate: Size = 0,       // Bits a second, in each direction.
  limit: Size? = none,  // The segment that stopped the rate's growth short of the want.
}

// What a pair is looked up by. It borrows a flow's name, so that a search copies nothing.
pub type PairId = callers(number: Int) | flow(name: Str)

pub fn Pair.id(self) -> PairId {
  match @kind {
    :callers(number, _) => :callers(number)
    :flow(name) => :flow(name)
  }
}

pub fn Pair.is_satisfied(self) -> Bool { @want == @rate }

// How much of `offer` the pair wants on top of its rate.
pub fn Pair.wanted_of(self, offer: Size) -> Size {
  if @want is some(want) { min(offer, want - @rate) } else { offer }
}
