// The relay's places for callers. Some are kept for each member, and the rest go to whoever dials
// first.

const max_callers_per_member = 500
const max_kept = 20

pub type Places {
  pub readonly total: Size,
  pub readonly kept: Size,                    // For each member.
  pub readonly callers: Map<Text, Set<Int>>,  // Every member, with the ids of its callers.
}
  // There's room for everyone who was let in, and for every member to fill its kept places.
  claim spoken_for(@callers, @kept) <= @total
  claim @kept == kept_of(@total, @callers.size)
  claim every _, ids in @callers { ids.size <= 500 }
  claim every method { @total == old @total and @kept == old @kept }

pub spec fn Places.holds(self, member: Str, id: Int) -> Bool {
  @callers.get(member) is some(ids) and ids.has(id)
}

pub spec fn Places.has_room_for(self, member: Str) -> Bool {
  ids = @callers.get(member) else return false
  ids.size < @kept or (ids.size < 500 and spoken_for(@callers, @kept) < @total)
}

// So the listener, which has a connection for each place, has room for all of them.
pub proof fn never_too_many(places: Places) {
  claim places.callers.values().sum(ids => ids.size) <= places.total
}

spec fn spoken_for(callers: Map<Text, Set<Int>>, kept: Int) -> Int {
  callers.values().sum(ids => max(ids.size, kept))
}

// 20 each, unless that's more than half of the places.
spec fn kept_of(total: Int, members: Int) -> Int {
  if 2 * 20 * members <= total { 20 } else { total / (2 * members) }
}

pub table Refusal | reason: Str {
  member_full     | "a member has at most {max_callers_per_member} callers"
  relay_full      | "the relay is full"
}

pub Refusal is Shown {
  fn text(self) -> Text { @reason }
}

pub fn Places.new(total: Size, members: [Text]) -> Places {
  claim result.total == total
  claim every member: Text { result.callers.has(member) == members.has(member) }
  claim every _, ids in result.callers { ids.is_empty() }

  callers = Map.of(members, member => (member, Set<Int>()))
  half = total / 2
  kept = if max_kept * callers.size > half { half / callers.size } else { max_kept }
  proof sum_bounds(callers.values(), ids => max(ids.size, kept), kept, kept)
  Places { total, kept, callers }
}

pub fn Places.admit(edit self, member: Str, id: Int) {
  require @callers.has(member)
  spec held = (old @callers)[member].size

  // A member's kept places are there for it, whatever the others hold.
  claim if held < @kept { succeeds }

  // Any other place goes to whoever asks first.
  claim (fails :member_full) == (held >= 500)
  claim (fails :relay_full) == (@kept <= held < 500 and spoken_for(old @callers, @kept) == @total)

  // Nobody is dropped to make room.
  claim every other: Text, caller: Int {
    @holds(other, caller)
      == ((old self).holds(other, caller) or (succeeds and other == member and caller == id))
  }

  count = @callers[member].size
  if count >= max_callers_per_member { fail Refusal.member_full }
  if count >= @kept and @callers.values().sum(ids => max(ids.size, @kept)) >= @total {
    fail Refusal.relay_full
  }

  @callers[member].add(id)
}

pub fn Places.release(edit self, member: Str, id: Int) {
  require @callers.has(member)
  claim every other: Text, caller: Int {
    @holds(other, caller)
      == ((old self).holds(other, caller) and not (other == member and caller == id))
  }

  @callers[member].swap_remove(id)
}
