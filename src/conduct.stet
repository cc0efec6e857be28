// What a node may save and send, given what's on its disk and what it has heard. This is only for
// proofs. It's what src/node.stet and src/machine.stet promise, and what src/safety.stet relies on.
import ./custody { Change, Custody, NodeId }
import ./layout { Layout, ShardId }
import ./messages { Packet, ToNode }
import ./node { Effect }

// What a node has been told so far: its layout, its messages and the time.
pub spec data Past { layout: Layout, heard: [ToNode], now: Duration }

pub spec fn Past.has_heard(self, message: ToNode) -> Bool {
  any each in @heard { identical(each, message) }
}

pub spec fn Past.leads_to(self, later: Past) -> Bool {
  @layout == later.layout and @now <= later.now and every each in @heard { later.has_heard(each) }
}

// These are one node's shards, and each ledger is in its own shard's place.
pub spec fn is_state_of(shards: [Custody], node: NodeId, layout: Layout) -> Bool {
  shards.size == layout.shards and every at, custody in shards {
    custody.node == node and match custody.ledger {
      some(ledger) => layout.is_ledger_of(ShardId(at), ledger)
      none => not custody.is_owner()
    }
  }
}

// Carries out the effects in order on a disk that holds `shards`, and returns what it then holds.
// It's none unless each effect is allowed by what's on the disk when its turn comes. So a reply
// that comes before its save makes it none.
pub spec fn replay(shards: [Custody], effects: [Effect], past: Past) -> [Custody]? {
  last = effects.last() else return shards
  after_effect(try replay(shards, effects[..effects.size - 1], past), last, past)
}

pub spec fn leads(shards: [Custody], effects: [Effect], past: Past, to: [Custody]) -> Bool {
  replay(shards, effects, past) is some(end) and identical(end, to)
}

pub spec fn after_effect(shards: [Custody], effect: Effect, past: Past) -> [Custody]? {
  match effect {
    :save(shard, change) => {
      custody = try shards.get(Int(shard))
      if not (custody.may_save(change) and has_cause(custody, shard, change, past)) { return none }
      shards.with_item_at(Int(shard), try custody.after(change))
    }
    :send(packet) => if may_send(shards, packet, past) { shards } else { none }
  }
}

// A node makes nothing up: each change answers a message about that very shard, or the time.
pub spec fn has_cause(custody: Custody, shard: ShardId, change: Change, past: Past) -> Bool {
  match change {
    :accept(record) => past.has_heard(:submit(record))
    :close_cycle(_) =>
      custody.ledger is some(ledger) and past.layout.has_ended(ledger.open_cycle, past.now)
    :release(to) => past.layout.has_node(to)
    :adopt(offer) =>
      past.has_heard(:offer(shard, offer)) and past.layout.is_ledger_of(shard, offer.ledger)
    :drop_ledger => past.has_heard(:confirm(shard, custody.route.epoch))
  }
}

pub spec fn may_send(shards: [Custody], packet: Packet, past: Past) -> Bool {
  match packet {
    :to_sender(sender, :acknowledge(id)) => sender == id.sender and any message in past.heard {
      message is :submit(record)
        and record.id == id
        and past.layout.has_account(record.account)
        and shards.get(Int(past.layout.shard_of(record.account))) is some(custody)
        and custody.may_send(:acknowledge(id))
    }
    :to_sender(_, :redirect(shard, route)) =>
      shards.get(Int(shard)) is some(custody) and route == custody.route
    :to_sender(_, :found(shard, route)) =>
      shards.get(Int(shard)) is some(custody) and custody.is_owner() and route == custody.route
    :to_node(to, :offer(shard, offer)) => to == offer.route.owner
      and shards.get(Int(shard)) is some(custody)
      and custody.may_send(:offer(offer))
    :to_node(to, :confirm(shard, epoch)) => any message in past.heard {
      message is :offer(offered, offer)
        and (offered, offer.giver, offer.route.epoch) == (shard, to, epoch)
        and shards.get(Int(shard)) is some(custody)
        and custody.may_send(:confirm(to, epoch))
    }
    :to_node(_, :load(_)) => true
    :to_node(_, :submit(_) | :search(_)) => false
  }
}

pub proof fn replay_joined(shards: [Custody], first: [Effect], second: [Effect], past: Past) {
  claim if replay(shards, first, past) is some(middle) {
    identical(replay(shards, first + second, past), replay(middle, second, past))
  } else {
    replay(shards, first + second, past) is none
  }

  if second.size > 0 {
    replay_joined(shards, first, second[..second.size - 1], past)
  }
}

// What was allowed stays allowed, whatever the node hears later.
pub proof fn replay_later(shards: [Custody], effects: [Effect], past: Past, later: Past) {
  require past.leads_to(later)

  claim if replay(shards, effects, past) is some(end) { leads(shards, effects, later, end) }

  if effects.size > 0 {
    replay_later(shards, effects[..effects.size - 1], past, later)
    if replay(shards, effects[..effects.size - 1], past) is some(middle) {
      effect_later(middle, effects[effects.size - 1], past, later)
    }
  }
}

proof fn effect_later(shards: [Custody], effect: Effect, past: Past, later: Past) {
  require past.leads_to(later)

  claim if after_effect(shards, effect, past) is not none {
    identical(after_effect(shards, effect, later), after_effect(shards, effect, past))
  }
}

// The saves don't depend on the sends, so a crash may drop those.
pub proof fn replay_saves(shards: [Custody], effects: [Effect], past: Past) {
  claim if replay(shards, effects, past) is some(end) {
    leads(shards, effects.filter(effect => effect is :save(_, _)), past, end)
  }

  if effects.size > 0 { replay_saves(shards, effects[..effects.size - 1], past) }
}

pub proof fn replay_loads(shards: [Custody], effects: [Effect], past: Past) {
  require every effect in effects { effect is :send(:to_node(_, :load(_))) }

  claim leads(shards, effects, past, shards)

  if effects.last() is some(last) { replay_loads(shards, effects[..effects.size - 1], past) }
}
