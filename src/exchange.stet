// The state that all connections share.
import shared_state { SharedState }
import ./cable_map { CableMap }

pub shared port Shared = SharedState<Exchange>

pub type Exchange { pub readonly map: Frozen<CableMap> }

pub fn new() -> SharedState<Exchange> {
  shared_state.new(Exchange { map: Frozen.of(CableMap.new()) })
}

pub fn Exchange.load(edit self, map: CableMap) { @map = Frozen.of(map) }
