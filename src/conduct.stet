// What a node may save and send, given what's on its disk and what it has heard. This is only for
// proofs. It's what src/node.stet and src/machine.stet promise, and what src/safety.stet relies on.
import ./custody { Change, Custody, NodeId }
import ./drain { Promise }
import ./layout { Layout, ShardId }
import ./messages { Packet, ToNode }
import ./node { Effect }
import ./notice { Notice }

// All that a node saves.
pub spec data State { shards: [Custody], notice: Notice }

// What a node has been told so far: its id, its layout, its messages and the time.
pub spec data Past { node: NodeId, layout: Layout, heard: [ToNode], now: Duration }

pub spec fn Past.has_heard(self, message: ToNode) -> Bool {
  any each in @heard { identical(each, message) }
}

// A node has promised, in answer to this notice, that no more shards will come from it.
pub spec fn Past.has_promise(self, node: NodeId, notice: Notice) -> Bool {
  @has_heard(:promise(Promise { node, number: notice.number, is_giving: false }))
}

pub spec fn Past.leads_to(self, later: Past) -> Bool {
  identical((@node, @layout), (later.node, later.layout))
    and @now <= later.now
    and every each in @heard { later.has_heard(each) }
}

// These are one node's shards, and each ledger is in its own shard's place.
pub spec fn is_state_of(shards: [Custody], node: NodeId, layout: Layout) -> Bool {
  shards.size == layout.shards and every at, custody in shards {
    custody.node == node and match custody.ledger {
      some(ledger) => layout.is_ledger_of(ShardId(at), ledger)
      none => not custody.is_owner()
    }
  }
}

// Carries out the effects in order on a disk that holds `state`, and returns what it then holds.
// It's none unless each effect is allowed by what's on the disk when its turn comes. So a reply
// that comes before its save makes it none.
pub spec fn replay(state: State, effects: [Effect], past: Past) -> State? {
  last = effects.last() else return state
  after_effect(try replay(state, effects[..effects.size - 1], past), last, past)
}

pub spec fn leads(state: State, effects: [Effect], past: Past, to: State) -> Bool {
  replay(state, effects, past) is some(end) and identical(end, to)
}

pub spec fn after_effect(state: State, effect: Effect, past: Past) -> State? {
  match effect {
    :save(shard, change) => {
      custody = try state.shards.get(Int(shard))
      if not (custody.may_save(change) and has_cause(custody, shard, change, past)) { return none }
      if change is :release(to)
          and not may_give(custody.node, shard, to, state.notice, past.layout) {
        return none
      }

      State { ..state, shards: state.shards.with_item_at(Int(shard), try custody.after(change)) }
    }
    :save_notice(notice) => {
      if notice.number <= state.notice.number { return none }
      if not any message in past.heard { message.carried_notice() == notice } { return none }
      State { ..state, notice }
    }
    :send(packet) => if may_send(state, packet, past) { state } else { none }
  }
}

// No shard goes to a node in maintenance. A pinned one only goes to its own node, unless the giver
// is draining.
pub spec fn may_give(
  giver: NodeId,
  shard: ShardId,
  to: NodeId,
  notice: Notice,
  layout: Layout,
) -> Bool {
  notice.away != to and match layout.pins.get(shard) {
    some(home) => to == home or notice.away == giver
    none => true
  }
}

// A node makes nothing up: each change answers a message about that very shard, or the time.
pub spec fn has_cause(custody: Custody, shard: ShardId, change: Change, past: Past) -> Bool {
  match change {
    :accept(record) => past.has_heard(:submit(record))
    :close_cycle(_) =>
      custody.ledger is some(ledger) and past.layout.has_ended(ledger.open_cycle, past.now)
    :release(to) => past.layout.has_node(to)
    :adopt(offer) =>
      past.has_heard(:offer(shard, offer)) and past.layout.is_ledger_of(shard, offer.ledger)
    :drop_ledger => past.has_heard(:confirm(shard, custody.route.epoch))
  }
}

pub spec fn may_send(state: State, packet: Packet, past: Past) -> Bool {
  shards = state.shards
  match packet {
    :to_sender(sender, :acknowledge(id)) => sender == id.sender and any message in past.heard {
      message is :submit(record)
        and record.id == id
        and past.layout.has_account(record.account)
        and shards.get(Int(past.layout.shard_of(record.account))) is some(custody)
        and custody.may_send(:acknowledge(id))
    }
    :to_sender(_, :redirect(shard, route)) =>
      shards.get(Int(shard)) is some(custody) and route == custody.route
    :to_sender(_, :found(shard, route)) =>
      shards.get(Int(shard)) is some(custody) and custody.is_owner() and route == custody.route
    :to_node(to, :offer(shard, offer)) => to == offer.route.owner
      and shards.get(Int(shard)) is some(custody)
      and custody.may_send(:offer(offer))
    :to_node(to, :confirm(shard, epoch)) => any message in past.heard {
      message is :offer(offered, offer)
        and (offered, offer.giver, offer.route.epoch) == (shard, to, epoch)
        and shards.get(Int(shard)) is some(custody)
        and custody.may_send(:confirm(to, epoch))
    }
    :to_node(_, :load(_, notice) | :leaving(notice)) => notice == state.notice
    :to_node(_, :reclaim(node, notice)) => node == past.node and notice == state.notice
    :to_node(to, :promise(promise)) => state.notice == Notice { number: promise.number, away: to }
      and promise.node == past.node
      and (promise.is_giving or every custody in shards { not custody.is_giving_to(to) })
    :to_node(_, :submit(_) | :search(_) | :notice(_)) => false
  }
}

pub proof fn replay_joined(state: State, first: [Effect], second: [Effect], past: Past) {
  claim if replay(state, first, past) is some(middle) {
    identical(replay(state, first + second, past), replay(middle, second, past))
  } else {
    replay(state, first + second, past) is none
  }

  if second.size > 0 { replay_joined(state, first, second[..second.size - 1], past) }
}

// What was allowed stays allowed, whatever the node hears later.
pub proof fn replay_later(state: State, effects: [Effect], past: Past, later: Past) {
  require past.leads_to(later)

  claim if replay(state, effects, past) is some(end) { leads(state, effects, later, end) }

  if effects.size > 0 {
    replay_later(state, effects[..effects.size - 1], past, later)
    if replay(state, effects[..effects.size - 1], past) is some(middle) {
      effect_later(middle, effects[effects.size - 1], past, later)
    }
  }
}

proof fn effect_later(state: State, effect: Effect, past: Past, later: Past) {
  require past.leads_to(later)

  claim if after_effect(state, effect, past) is not none {
    identical(after_effect(state, effect, later), after_effect(state, effect, past))
  }
}

// The saves don't depend on the sends, so a crash may drop those.
pub proof fn replay_saves(state: State, effects: [Effect], past: Past) {
  claim if replay(state, effects, past) is some(end) {
    leads(state, effects.filter(effect => effect is not :send(_)), past, end)
  }

  if effects.size > 0 { replay_saves(state, effects[..effects.size - 1], past) }
}

// A node may always tell the others its load, that it's leaving or that it wants its pinned shards,
// if the message has the notice that's on its disk. That leaves the disk as it was.
pub proof fn replay_broadcasts(state: State, effects: [Effect], past: Past) {
  require every effect in effects {
    (effect is :send(:to_node(_, :load(_, notice) | :leaving(notice))) and notice == state.notice)
      or (effect is :send(:to_node(_, :reclaim(node, told)))
        and (node, told) == (past.node, state.notice))
  }

  claim leads(state, effects, past, state)

  if effects.last() is some(last) { replay_broadcasts(state, effects[..effects.size - 1], past) }
}
