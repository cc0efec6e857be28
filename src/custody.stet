// The handoff protocol, as one node follows it for one shard.
//
// Ownership is a baton. Each move has a number, its epoch, and only the owner can start the next:
//  1. The owner saves that the shard now belongs to the receiver. From then on it accepts no record
//     and issues no invoice for the shard, and it can't change its mind.
//  2. It offers the ledger to the receiver, again and again until that confirms.
//  3. The receiver saves the ledger, unless it has seen that epoch before, and confirms.
//  4. The giver drops its copy, and remembers where the shard went.
// Nothing depends on a timeout, so a node that's slow can't be mistaken for one that's gone.
import ./ledger { Ledger }
import ./usage { Cycle, Invoice, Record, RecordId, next_number }

pub type NodeId = distinct Int

// Who owns a shard as of some move. Of two routes, the one with the higher epoch is the newer.
pub data Route { epoch: Int, owner: NodeId }

pub data Offer { giver: NodeId, route: Route, ledger: Ledger }

// All that a node saves about one shard.
pub type Custody {
  pub readonly node: NodeId,
  pub readonly route: Route,  // where the shard was when it last came or went

  // The owner has the ledger. So does a giver, until its offer is confirmed.
  pub readonly ledger: Ledger?,
}

pub type Event =
  | submitted(Record)
  | cycle_ended(Cycle)
  | move_wanted(to: NodeId)
  | offer_due
  | offered(Offer)
  | confirmed(epoch: Int)

pub type Change =
  | accept(Record)
  | close_cycle(List<Invoice>)
  | release(to: NodeId)
  | adopt(Offer)
  | drop_ledger

pub type Reply =
  | acknowledge(RecordId)
  | redirect(RecordId, Route)
  | offer(Offer)
  | confirm(giver: NodeId, epoch: Int)

// The reply may be sent only once this change and all earlier ones are saved.
pub data Reaction { change: Change? = none, reply: Reply? = none }

// Every node starts out knowing each shard's first owner.
pub fn Custody.new(node: NodeId, first_owner: NodeId, take ledger: Ledger) -> Custody {
  route = Route { epoch: 0, owner: first_owner }
  Custody { node, route, ledger: if node == first_owner { ledger } else { none } }
}

pub fn Custody.is_owner(self) -> Bool { @route.owner == @node }

pub fn Custody.is_giving(self) -> Bool { not @is_owner() and @ledger is not none }

pub fn Custody.is_giving_to(self, node: NodeId) -> Bool { @is_giving() and @route.owner == node }

// Whether a node in this state may make a change.
pub spec fn Custody.may_save(self, change: Change) -> Bool {
  match change {
    :accept(record) => @is_owner()
      and @ledger is some(ledger)
      and ledger.accounts.has(record.account)
      and not ledger.accepted.has(record.id)
    :close_cycle(invoices) =>
      @is_owner() and @ledger is some(ledger) and ledger.is_billed_by(invoices)
    :release(to) => @is_owner() and to != @node
    :adopt(offer) => offer.route.epoch > @route.epoch
    :drop_ledger => @is_giving()
  }
}

// Whether a node that has this state on its disk may send a reply.
pub spec fn Custody.may_send(self, reply: Reply) -> Bool {
  match reply {
    :acknowledge(id) => @is_owner() and @ledger is some(ledger) and ledger.accepted.has(id)
    :redirect(_, route) => route == @route
    :offer(offer) => not @is_owner()
      and (offer.giver, offer.route) == (@node, @route)
      and @ledger is some(ledger)
      and identical(offer.ledger, ledger)
    :confirm(_, epoch) => epoch <= @route.epoch
  }
}

// A record is only for the ledger that has its account.
pub spec fn Custody.is_meant_for(self, event: Event) -> Bool {
  if event is :submitted(record) and @ledger is some(ledger) {
    ledger.accounts.has(record.account)
  } else {
    true
  }
}

// Decides what to do about an event. Any event may come late, or more than once.
pub fn Custody.react(self, event: Event) -> Reaction {
  claim if @is_meant_for(event) and result.change is some(change) { @may_save(change) }

  // A reply is true of the state that the change leaves.
  claim if result.reply is some(reply) {
    if result.change is some(change) {
      if @may_save(change) and @after(change) is some(next) { next.may_send(reply) }
    } else {
      @may_send(reply)
    }
  }

  match event {
    :submitted(record) => @react_to_record(record)
    :cycle_ended(cycle)
      if @is_owner() and @ledger is some(ledger) and ledger.open_cycle <= cycle => Reaction {
        change: :close_cycle(ledger.invoices()),
      }
    :move_wanted(to) if @is_owner() and to != @node => Reaction { change: :release(to) }
    :offer_due if not @is_owner() and @ledger is some(ledger) => Reaction {
      reply: :offer(Offer { giver: @node, route: @route, ledger }),
    }
    :offered(offer) => Reaction {
      change: if offer.route.epoch > @route.epoch { :adopt(offer) } else { none },
      reply: :confirm(offer.giver, offer.route.epoch),
    }
    :confirmed(epoch) if @is_giving() and epoch == @route.epoch => Reaction { change: :drop_ledger }
    :cycle_ended(_) | :move_wanted(_) | :offer_due | :confirmed(_) => Reaction {}
  }
}

fn Custody.react_to_record(self, record: Record) -> Reaction {
  if @is_owner() and @ledger is some(ledger) {
    is_repeat = ledger.accepted.has(record.id)
    change: Change? = if is_repeat { none } else { :accept(record) }
    return Reaction { change, reply: :acknowledge(record.id) }
  }

  Reaction { reply: :redirect(record.id, @route) }
}

// Makes a change that `react` chose. A node does this in memory, and then again on its disk.
pub fn Custody.apply(edit self, change: Change) {
  proved require @may_save(change)

  claim never panics except [next_number]

  match change {
    :accept(record) => {
      edit ledger = @ledger else panic("a record was accepted without the ledger")
      ledger.accept(record)
    }
    :close_cycle(_) => {
      edit ledger = @ledger else panic("a cycle was closed without the ledger")
      ledger.close_cycle()
    }
    :release(to) => @route = Route { epoch: next_number(@route.epoch), owner: to }
    :adopt(offer) => {
      @route = offer.route
      @ledger = offer.ledger
    }
    :drop_ledger => @ledger = none
  }
}

// `apply`, in a form that claims can call. To a proof, it's none if `apply` doesn't return.
pub fn Custody.after(self, change: Change) -> Custody? {
  proved require @may_save(change)

  var next = copy self
  next.apply(change)
  next
}
