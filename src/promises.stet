// Why a draining node can trust a promise: a node that has made one keeps it, for as long as the
// notice is the latest. This is only for proofs, and src/safety.stet relies on it.
import ./conduct { Past, State, after_effect, replay }
import ./messages { ToNode }
import ./node { Effect }
import ./notice { Notice }

pub spec fn is_latest_or_older(notice: Notice, latest: Notice) -> Bool {
  notice == latest or notice.number < latest.number
}

// The node has saved the latest notice, and is giving no shard to the node that it names.
pub spec fn is_clear(state: State, latest: Notice) -> Bool {
  state.notice == latest and every custody in state.shards {
    not (custody.is_giving() and latest.away == custody.route.owner)
  }
}

// The message is about no maintenance that has yet to begin.
pub spec fn is_timely(message: ToNode, latest: Notice) -> Bool {
  if message.carried_notice() is some(notice) { return is_latest_or_older(notice, latest) }
  if message is :promise(promise) { promise.number <= latest.number } else { true }
}

// The node has heard only notices that were really given, and offers that were meant for it.
pub spec fn is_well_informed(state: State, past: Past, latest: Notice) -> Bool {
  is_latest_or_older(state.notice, latest)
    and (every custody in state.shards { custody.node == past.node })
    and every message in past.heard {
      is_timely(message, latest)
        and (message is not :offer(_, _)
          or (message is :offer(_, offer) and offer.route.owner == past.node))
    }
}

// If the effect promises that no more shards will come, the node's disk bears that out.
pub spec fn is_truthful(effect: Effect, state: State, past: Past, latest: Notice) -> Bool {
  :send(:to_node(_, message)) = effect else return true
  is_timely(message, latest) and match message {
    :promise(promise) => promise.node == past.node
      and (promise.number != latest.number or promise.is_giving or is_clear(state, latest))
    else => true
  }
}

pub proof fn promises_are_kept(state: State, effects: [Effect], past: Past, latest: Notice) {
  require is_well_informed(state, past, latest)

  claim if replay(state, effects, past) is some(end) {
    is_well_informed(end, past, latest)
      and (not is_clear(state, latest) or is_clear(end, latest))
      and every effect in effects { is_truthful(effect, end, past, latest) }
  }

  if effects.last() is some(last) {
    promises_are_kept(state, effects[..effects.size - 1], past, latest)
    if replay(state, effects[..effects.size - 1], past) is some(middle) {
      kept_by_effect(middle, last, past, latest)
    }
  }
}

proof fn kept_by_effect(state: State, effect: Effect, past: Past, latest: Notice) {
  require is_well_informed(state, past, latest)

  claim if after_effect(state, effect, past) is some(end) {
    is_well_informed(end, past, latest)
      and (not is_clear(state, latest) or is_clear(end, latest))
      and is_truthful(effect, end, past, latest)
  }
}
