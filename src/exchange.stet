// The state that all connections share: who has dialed in, who is paired, and the traffic.
import net
import shared_state { SharedState, Table, Tx, Visitor }
import tasks
import ./cable_map { CableMap, Capacity, MapError, Name, differs_by_cut }
import ./pair { Pair }
import ./places { Places }
import ./traffic { Flow, Traffic, are_same_pairs, has_pair, is_on_call }

// Any change may move any pair's rate, so each change wakes every caller.
pub const changed = tasks.Notify.new()

pub shared port Shared = SharedState<Exchange>

pub type CallerId = distinct Int
pub data Dial { member: Name, station: Name, call: Name, want: Capacity? }
pub data Partner { id: CallerId, socket: net.ConnId, pair_id: Int }

// How one direction of a pair ended.
pub type Ending =
  | whole  // Its sender closed, and the receiver has been sent all that came before.
  // The receiver's connection broke. What that caller sent may still be on its way.
  | receiver_gone
  | abandoned  // The sender's connection broke, or the pair can't go on.

// A caller keeps its partner after that one has left, so it's never paired twice.
// One who is dropped has no place and no pair, and only stays until its task has found that out.
data Caller {
  dial: Dial,
  socket: net.ConnId,
  partner: Partner? = none,
  incoming: Ending? = none,  // None while the stream from its partner is open.
  is_dropped: Bool = false,
}

pub type Exchange {
  pub readonly traffic: Frozen<Traffic>,  // Frozen, so that only a change to it copies the pairs.
  pub readonly places: Frozen<Places>,
  callers: Table<CallerId, Caller> = Table(),
  callers_so_far: Int = 0,
  pairs_so_far: Int = 0,
  // Everyone who has ever joined, so that claims can speak of a partner who has left.
  pub readonly history: ProofOnly<List<Arrival>> = proof_only([]),
}
  claim @history.size == @callers_so_far
  claim every pair in @traffic.pairs {
    pair.kind is not :callers(number, _) or number <= @pairs_so_far
  }
  claim @traffic.pairs.all_distinct(pair => pair.id())
  claim every id: CallerId {
    if @callers.get(id) is some(caller) {
      arrival_of(@history, id) == Arrival { dial: caller.dial, socket: caller.socket }
        and if caller.partner is some(partner) {
          // A caller's partner is of its own member, and has no other partner.
          is_fit_partner(@history, @traffic.pairs, id, partner)
            and partner.pair_id <= @pairs_so_far
            and if @callers.get(partner.id) is some(other) {
              other.partner?.id == id and other.partner?.pair_id == partner.pair_id
            }
        }
    }
  }
  // Each caller, waiting or paired, holds one of its member's places, and nobody else holds any.
  claim every member: Text, id: Int {
    @places.holds(member, id)
      == (@callers.get(CallerId(id)) is some(caller)
        and caller.dial.member == member
        and not caller.is_dropped)
  }
  claim every method { (old @history).is_prefix_of(@history) }
  // Once a caller is paired, it can find that out for as long as it stays.
  claim every method except [leave] {
    every id: CallerId { keeps_partner(old @callers, @callers, id) }
  }
  // A caller who has stopped waiting, as one who is dropped has, never waits again or gets chosen.
  claim every method {
    every id: CallerId {
      (not @is_waiting(id) or can_be_paired(old self, id))
        and if (old @callers).get(id)?.partner is none
            and @callers.get(id)?.partner is some(other) {
              can_be_paired(old self, id) and can_be_paired(old self, other.id)
            }
    }
  }
  // Only a drop marks a caller as dropped, and it can find that out for as long as it stays.
  claim every method except [drop_call] {
    every id: CallerId {
      @callers.get(id) is none or @is_dropped(id) == (old self).is_dropped(id)
    }
  }
  // Nothing that a caller does changes the map.
  claim every method except [load, set_cut] { identical(@traffic.map, old @traffic.map) }
  // Only a new map, a drop or one of its own callers ends a pair.
  claim every method except [load, drop_call, end_pair, leave] {
    every pair in old @traffic.pairs {
      pair.kind is :flow(_) or has_pair(@traffic.pairs, pair.id())
    }
  }
  // Nothing that a caller does adds a flow or ends one.
  claim every method except [load, set_flow, stop_flow] {
    every name: Name {
      has_pair(@traffic.pairs, :flow(name)) == has_pair(old @traffic.pairs, :flow(name))
    }
  }

spec fn keeps_partner(
  before: Table<CallerId, Caller>,
  after: Table<CallerId, Caller>,
  id: CallerId,
) -> Bool {
  before.get(id)?.partner is none or after.get(id)?.partner == before.get(id)?.partner
}

// The caller is waiting, or hasn't dialed yet.
spec fn can_be_paired(exchange: Exchange, id: CallerId) -> Bool {
  arrival_of(exchange.history, id) is none
    or (exchange.callers.get(id) is some(caller)
      and caller.partner is none
      and not caller.is_dropped)
}

pub data Arrival { dial: Dial, socket: net.ConnId }

pub spec fn arrival_of(history: [Arrival], id: CallerId) -> Arrival? { history.get(Int(id) - 1) }

// The partner's socket is that of a caller of the same member, who dialed the same call at another
// station. Their pair is listed under that call, is routed for that member between those stations,
// and has the lesser of their wants.
pub spec fn is_fit_partner(
  history: [Arrival],
  pairs: [Pair],
  id: CallerId,
  partner: Partner,
) -> Bool {
  own = arrival_of(history, id) else return false
  other = arrival_of(history, partner.id) else return false
  partner.socket == other.socket
    and other.dial.member == own.dial.member
    and other.dial.call == own.dial.call
    and other.dial.station != own.dial.station
    and every pair in pairs {
      if pair.id() == :callers(partner.pair_id) {
        pair.member == own.dial.member
          and pair.kind == :callers(partner.pair_id, own.dial.call)
          and is_lesser_want(pair.want, own.dial.want, other.dial.want)
          and ((pair.from == own.dial.station and pair.to == other.dial.station)
            or (pair.from == other.dial.station and pair.to == own.dial.station))
      }
    }
}

spec fn is_lesser_want(want: Capacity?, one: Capacity?, other: Capacity?) -> Bool {
  least = want else return one is none and other is none
  (want == one or want == other) and least <= (one else least) and least <= (other else least)
}

pub fn new(take places: Places) -> SharedState<Exchange> {
  proved require every _, ids in places.callers { ids.is_empty() }

  exchange = Exchange { traffic: Frozen.of(Traffic.new()), places: Frozen.of(places) }
  shared_state.new(exchange, Exchange.visit_tables)
}

fn Exchange.visit_tables(edit self, edit visitor: Visitor) { @callers.visit(edit visitor) }

// ## For operators

// Drops the waiting callers at a station that the new map lacks. A pair there ends, and its callers
// leave when they find that out.
pub fn Exchange.load(edit self, edit tx: Tx, map: CableMap) {
  claim identical(@traffic.map, map)

  @traffic.edit_value(traffic => traffic.load(map))
  for id in @callers.keys_where((_, caller) => not map.stations.has(caller.dial.station)) {
    invariant every other: CallerId {
      @callers.get(other) == (old @callers).get(other)
        or (@callers.get(other) is none and (old @callers).get(other)?.partner is none)
    }

    if @is_waiting(id) { remove(edit @callers, edit @places, id) }
  }

  tx.wake_all(changed)
}

pub fn Exchange.set_cut(edit self, edit tx: Tx, segment: Name, is_cut: Bool) {
  claim if succeeds {
    differs_by_cut(old @traffic.map, @traffic.map, segment, is_cut)
  }

  claim are_same_pairs(old @traffic.pairs, @traffic.pairs)

  @traffic.edit_value(traffic => traffic.set_cut(segment, is_cut))
  tx.wake_all(changed)
}

pub fn Exchange.set_flow(edit self, edit tx: Tx, flow: Flow) {
  // No flow takes a place, or costs a caller its own.
  claim identical(@places, old @places), identical(@callers, old @callers)

  @traffic.edit_value(traffic => traffic.set_flow(flow))
  tx.wake_all(changed)
}

pub fn Exchange.stop_flow(edit self, edit tx: Tx, name: Name) {
  claim identical(@places, old @places), identical(@callers, old @callers)
  claim not has_pair(@traffic.pairs, :flow(name))
  claim every pair in old @traffic.pairs {
    pair.id() == :flow(name) or has_pair(@traffic.pairs, pair.id())
  }

  @traffic.edit_value(traffic => traffic.stop_flow(name))
  tx.wake_all(changed)
}

pub data Dropped { pairs: Size, waiting: Size }
pub data UnknownCall { member: Name, call: Name }

pub UnknownCall is Shown {
  fn text(self) -> Text { "there's no call {@call} for {@member}" }
}

// Drops every caller of the member who dialed this call, and frees their places and rates.
pub fn Exchange.drop_call(edit self, edit tx: Tx, member: Name, call: Name) -> Dropped {
  // It's refused just when no such pair or waiting caller is listed, and then changes nothing.
  claim succeeds
    == ((any pair in old @traffic.pairs { is_pair_of(pair, member, call) }) or any id: CallerId {
      (old self).is_waiting(id) and has_dialed(old @callers, id, member, call)
    })

  claim if fails { identical(self, old self) }

  // It drops just that member's callers on that call, and ends just their pairs.
  claim if succeeds {
    every id: CallerId {
      if has_dialed(old @callers, id, member, call) {
        @is_dropped(id)
      } else {
        @callers.get(id) == (old @callers).get(id)
      }
    }
  }

  claim are_same_pairs(
    (old @traffic.pairs).filter(pair => not is_pair_of(pair, member, call)),
    @traffic.pairs,
  )
  claim if succeeds {
    result.pairs == (old @traffic.pairs).size - @traffic.pairs.size
  }

  // No caller who stays loses its pair, and none who is dropped keeps a rate.
  claim every id: CallerId {
    if (old @callers).get(id)?.partner is some(partner) {
      has_pair(@traffic.pairs, :callers(partner.pair_id))
        == (has_pair(old @traffic.pairs, :callers(partner.pair_id))
          and not has_dialed(old @callers, id, member, call))
    }
  }

  ids = callers_on(@callers, member, call)
  pairs = @traffic.pairs.count(pair => is_on_call(pair, member, call))
  waiting = ids.count(id => @is_waiting(id))
  if pairs == 0 and waiting == 0 { fail UnknownCall { member, call } }

  if pairs > 0 {
    @traffic.edit_value(traffic => traffic.remove_call(member, call))
  }

  mark_dropped(edit @callers, ids)
  @places.edit_value(places => release_all(edit places, member, ids))
  tx.wake_all(changed)
  Dropped { pairs, waiting }
}

fn callers_on(callers: Table<CallerId, Caller>, member: Name, call: Name) -> List<CallerId> {
  claim every id: CallerId { result.has(id) == has_dialed(callers, id, member, call) }

  callers.keys_where((_, caller) => caller.dial.member == member and caller.dial.call == call)
}

fn mark_dropped(edit callers: Table<CallerId, Caller>, ids: [CallerId]) {
  claim are_marked(old callers, callers, ids)

  for done, id in ids {
    invariant are_marked(old callers, callers, ids[..done])

    callers.at_to_edit(id).is_dropped = true
  }
}

spec fn are_marked(
  before: Table<CallerId, Caller>,
  after: Table<CallerId, Caller>,
  ids: [CallerId],
) -> Bool {
  every id: CallerId {
    match before.get(id) {
      some(caller) => after.get(id)
        == Caller { ..caller, is_dropped: caller.is_dropped or ids.has(id) }
      none => after.get(id) is none
    }
  }
}

fn release_all(edit places: Places, member: Name, ids: [CallerId]) {
  claim are_released(old places, places, member, ids)

  for done, id in ids {
    invariant are_released(old places, places, member, ids[..done])

    places.release(member, Int(id))
  }
}

spec fn are_released(before: Places, after: Places, member: Name, ids: [CallerId]) -> Bool {
  every owner: Text, id: Int {
    after.holds(owner, id)
      == (before.holds(owner, id) and not (owner == member and ids.has(CallerId(id))))
  }
}

spec fn is_pair_of(pair: Pair, member: Name, call: Name) -> Bool {
  pair.member == member and pair.kind is :callers(_, name) and name == call
}

spec fn has_dialed(
  callers: Table<CallerId, Caller>,
  id: CallerId,
  member: Name,
  call: Name,
) -> Bool {
  callers.get(id) is some(caller) and caller.dial.member == member and caller.dial.call == call
}

// The callers who are waiting for a partner, with the longest waiting first.
pub fn Exchange.waiters(self) -> List<Dial> {
  ids = @callers.keys().filter(id => @is_waiting(id))
  ids.sorted().map(id => @callers.at(id).dial)
}

// ## For callers

// Pairs the new caller with the one who has waited longest for it, if there is one.
pub fn Exchange.join(edit self, edit tx: Tx, dial: Dial, socket: net.ConnId) -> CallerId {
  claim if succeeds { arrival_of(@history, result) == Arrival { dial, socket } }

  // However many callers other members have, a member's kept places are there for it.
  claim if (old @places).callers.get(dial.member) is some(ids) and ids.size < (old @places).kept {
    fails == not @traffic.map.stations.has(dial.station)
  }

  // A dial at a station on the map is refused just when there's no place for it, and drops nobody.
  claim if @traffic.map.stations.has(dial.station) {
    succeeds == (old @places).has_room_for(dial.member)
  }

  claim every id: CallerId {
    (old @callers).get(id) is none or @callers.get(id) is not none
  }

  // Two callers get a pair of their own, so no two streams are paced by one rate.
  claim if succeeds and @callers.get(result)?.partner is some(partner) {
    partner.pair_id > old @pairs_so_far and has_pair(@traffic.pairs, :callers(partner.pair_id))
  }

  if not @traffic.map.stations.has(dial.station) { fail MapError.unknown_station(dial.station) }

  waiters = @callers.keys().filter(id => @is_waiting(id) and answers(dial, @callers.at(id).dial))
  id = CallerId(@callers_so_far + 1)
  @places.edit_value(places => places.admit(dial.member, Int(id)))
  @callers_so_far += 1
  @callers.put(id, Caller { dial, socket })
  @history = proof_only(@history + [Arrival { dial, socket }])
  if waiters.min() is some(waiter) { @pair_up(edit tx, waiter, id) }
  id
}

fn answers(dial: Dial, other: Dial) -> Bool {
  dial.member == other.member and dial.call == other.call and dial.station != other.station
}

fn Exchange.pair_up(edit self, edit tx: Tx, first: CallerId, second: CallerId) {
  proved require @callers.get(first) is some(one)
    and @callers.get(second) is some(other)
    and one.partner is none
    and other.partner is none
    and not one.is_dropped
    and not other.is_dropped
    and answers(other.dial, one.dial)
  claim @history == old @history
  claim @callers.get(second)?.partner?.pair_id == @pairs_so_far
  claim @pairs_so_far > old @pairs_so_far, has_pair(@traffic.pairs, :callers(@pairs_so_far))

  @pairs_so_far += 1
  (first_socket, second_socket) = (@callers.at(first).socket, @callers.at(second).socket)
  pair_id = @pairs_so_far
  @callers.at_to_edit(first).partner = Partner { id: second, socket: second_socket, pair_id }
  @callers.at_to_edit(second).partner = Partner { id: first, socket: first_socket, pair_id }

  Dial { member, call, station: from, want: first_want } = @callers.at(first).dial
  Dial { station: to, want: second_want, .. } = @callers.at(second).dial
  want = lesser_want(first_want, second_want)
  pair = Pair { kind: :callers(pair_id, call), member, from, to, want }
  @traffic.edit_value(traffic => traffic.add_pair(pair))
  tx.wake_all(changed)
}

fn lesser_want(one: Capacity?, other: Capacity?) -> Capacity? {
  if one is some(first) and other is some(second) { min(first, second) } else { one else other }
}

// What became of a caller's wait for a partner.
pub type WaitResult =
  | paired(Partner)
  | dropped
  | station_gone  // A new map lacks its station, and so took it off the list.
  | withdrawn     // It was still waiting.

// A caller who is still waiting gives up its place, and so never gets a partner.
pub fn Exchange.stop_waiting(edit self, id: CallerId) -> WaitResult {
  claim match (old @callers).get(id)?.partner {
    some(partner) => result == :paired(partner)
    none => result is not :paired(_) and (@callers.get(id) is none or @is_dropped(id))
  }

  caller = @callers.get(id) else return :station_gone
  if @partner(id) is some(partner) { return :paired(partner) }
  if caller.is_dropped { return :dropped }
  remove(edit @callers, edit @places, id)
  :withdrawn
}

// Notes how the stream to `receiver` ended, unless it already has.
pub fn Exchange.end_stream(edit self, edit tx: Tx, receiver: CallerId, ending: Ending) {
  if edit @callers.get_to_edit(receiver) is some(caller) and caller.incoming is none {
    caller.incoming = ending
    tx.wake_all(changed)
  }
}

// Gives up the rate of the caller's pair, but not the caller's place. It's safe to repeat.
pub fn Exchange.end_pair(edit self, edit tx: Tx, id: CallerId) {
  claim ends_just_own_pair(old @traffic.pairs, @traffic.pairs, old @partner(id))

  partner = @partner(id) else return
  @end_stream(edit tx, partner.id, :abandoned)
  @traffic.edit_value(traffic => traffic.remove_pair(:callers(partner.pair_id)))
  tx.wake_all(changed)
}

// Ends the caller's pair too. It's safe to repeat.
pub fn Exchange.leave(edit self, edit tx: Tx, id: CallerId) {
  claim ends_just_own_pair(old @traffic.pairs, @traffic.pairs, old @partner(id))
  claim every other: CallerId { other == id or keeps_partner(old @callers, @callers, other) }

  @end_pair(edit tx, id)
  remove(edit @callers, edit @places, id)
}

fn remove(edit callers: Table<CallerId, Caller>, edit places: Frozen<Places>, id: CallerId) {
  caller = callers.get(id) else return
  places.edit_value(value => value.release(caller.dial.member, Int(id)))
  callers.remove(id)
}

spec fn ends_just_own_pair(before: [Pair], after: [Pair], own: Partner?) -> Bool {
  every pair in before {
    has_pair(after, pair.id()) != (own is some(partner) and pair.id() == :callers(partner.pair_id))
  }
}

pub fn Exchange.is_waiting(self, id: CallerId) -> Bool {
  @callers.get(id) is some(caller) and caller.partner is none and not caller.is_dropped
}

pub fn Exchange.is_dropped(self, id: CallerId) -> Bool {
  @callers.get(id) is some(caller) and caller.is_dropped
}

pub fn Exchange.partner(self, id: CallerId) -> Partner? {
  claim if result is some(partner) { is_fit_partner(@history, @traffic.pairs, id, partner) }
  claim result == @callers.get(id)?.partner

  (try @callers.get(id)).partner
}

pub fn Exchange.incoming(self, id: CallerId) -> Ending? { @callers.at(id).incoming }
