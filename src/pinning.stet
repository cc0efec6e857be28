// Why a pinned shard stays on its node until that node is told to drain. This is only for proofs,
// and src/safety.stet relies on it.
import ./conduct { Past, State, after_effect, replay }
import ./layout { ShardId }
import ./node { Effect }
import ./notice { Notice }
import ./promises { is_well_informed, promises_are_kept }

// The node is draining, going by its disk, or has heard a newer notice that says to.
pub spec fn is_told_to_drain(state: State, past: Past) -> Bool {
  state.notice.away == past.node or any message in past.heard {
    message.carried_notice() is some(notice)
      and notice.number > state.notice.number
      and notice.away == past.node
  }
}

// The node hasn't been told to drain since `before`, and still owns each shard that it did then, if
// that's pinned to it.
pub spec fn has_kept_pins(before: State, after: State, past: Past) -> Bool {
  not is_told_to_drain(after, past) and every shard, home in past.layout.pins {
    home != past.node or not owns(before, shard) or owns(after, shard)
  }
}

pub spec fn owns(state: State, shard: ShardId) -> Bool {
  state.shards.get(Int(shard)) is some(custody) and custody.is_owner()
}

pub proof fn pins_are_kept(state: State, effects: [Effect], past: Past, latest: Notice) {
  require is_well_informed(state, past, latest)

  claim if not is_told_to_drain(state, past) and replay(state, effects, past) is some(end) {
    has_kept_pins(state, end, past)
  }

  if effects.last() is some(last) {
    pins_are_kept(state, effects[..effects.size - 1], past, latest)
    promises_are_kept(state, effects[..effects.size - 1], past, latest)
  }
}
