// The rules that a billing node follows. They use no clock, disk or network: each call is given
// what happened, and returns what to do about it.
import ./balancer { Balancer }
import ./conduct {
  Past, State, is_state_of, leads, may_give, replay_broadcasts, replay_joined, replay_later,
}
import ./custody { Change, Custody, Event, NodeId, Reply }
import ./drain { Drain, Promise }
import ./layout { Layout, ShardId }
import ./ledger { Ledger }
import ./messages { Packet, Search, ToNode, ToSender }
import ./notice { Notice }
import ./usage { Invoice, next_number }

// A node's host must carry out its effects in order, and send nothing until all the saves before
// it are on the disk. That includes the saves from earlier calls.
pub type Effect = save(ShardId, Change) | save_notice(Notice) | send(Packet)

pub spec fn Effect.invoices(self) -> [Invoice] {
  if self is :save(_, :close_cycle(invoices)) { invoices } else { [] }
}

pub type Node {
  pub readonly id: NodeId,
  pub readonly layout: Layout,
  pub readonly shards: List<Custody>,
  pub readonly notice: Notice,  // the newest that it has heard
  balancer: Balancer,
  drain: Drain = Drain(),
}
  claim is_state_of(@shards, @id, @layout)
  claim every method { @id == old @id and identical(@layout, old @layout) }

pub spec fn Node.state(self) -> State { State { shards: @shards, notice: @notice } }

// Each promise that the node is counting on is one that it has heard, about its latest notice.
pub spec fn Node.counts_only_on(self, past: Past) -> Bool {
  every id in @drain.cleared { past.has_promise(id, @notice) }
}

// What's on a node's disk before it first starts.
pub fn first_state(id: NodeId, layout: Layout) -> List<Custody> {
  claim is_state_of(result, id, layout)

  List.filled_by(layout.shards, at => {
    shard = ShardId(at)
    Custody(id, layout.first_owner(shard), Ledger(layout.accounts_of(shard)))
  })
}

// Starts a node from what it saved. There's no recovery step, since `tick` finds any work that a
// crash interrupted.
pub fn Node.new(id: NodeId, layout: Layout, take saved: List<Custody>, notice: Notice) -> Node {
  proved require is_state_of(saved, id, layout)

  Node { id, layout, shards: saved, notice, balancer: Balancer(id, layout.pins) }
}

pub fn Node.owns(self, shard: ShardId) -> Bool { @shards[Int(shard)].is_owner() }

pub fn Node.is_draining(self) -> Bool { @notice.away == @id }

// It owns no shard, and none is on its way to it or from it. So it may stop.
pub fn Node.is_drained(self) -> Bool {
  @is_draining()
    and @others().all(id => @drain.cleared.has(id))
    and @shards.all(custody => custody.ledger is none)
}

fn Node.others(self) -> List<NodeId> {
  List.filled_by(@layout.nodes, id => NodeId(id)).filter(id => id != @id)
}

// allow(slow-guard): `fits` only loops over a search's shards, and so does answering that search.
pub fn Node.receive(edit self, take message: ToNode) -> List<Effect> {
  require message.fits(@layout)

  claim never panics except [next_number, Balancer.note_record]
  claim leads(
    (old self).state(),
    result,
    Past { node: @id, layout: @layout, heard: [old message], now: 0s },
    @state(),
  )

  claim every past: Past {
    if (old self).counts_only_on(past) and past.has_heard(old message) { @counts_only_on(past) }
  }

  // An owner acknowledges a record, and any other node says where its shard went.
  claim if old message is :submit(record) {
    spec shard = @layout.shard_of(record.account)
    spec custody = (old @shards)[Int(shard)]
    result.last() is some(:send(:to_sender(sender, reply)))
      and sender == record.id.sender
      and reply
        == if custody.is_owner() {
          ToSender.acknowledge(record.id)
        } else {
          :redirect(shard, custody.route)
        }
  }

  // An owner answers a sender that's looking for it by an older route.
  claim if old message is :search(search) {
    every shard, epoch in search.epochs {
      spec custody = (old @shards)[Int(shard)]
      if custody.is_owner() and custody.route.epoch > epoch {
        result.has(:send(:to_sender(search.sender, :found(shard, custody.route))))
      }
    }
  }

  // An offer is confirmed, which the first claim allows only once its epoch is on the disk.
  claim if old message is :offer(shard, offer) {
    result.last() == :send(:to_node(offer.giver, :confirm(shard, offer.route.epoch)))
  }

  match take message {
    :submit(record) => @handle(@layout.shard_of(record.account), :submitted(record))
    :search(search) => @answer(search)
    :offer(shard, offer) => @handle(shard, :offered(offer))
    :confirm(shard, epoch) => @handle(shard, :confirmed(epoch))
    :load(load, notice) => {
      @balancer.note_load(load)
      @learn(notice)
    }
    :notice(notice) => @learn(notice)
    :leaving(notice) => @learn(notice) + @promise()
    :promise(promise) => {
      if promise.number == @notice.number { @drain.note_promise(promise) }
      []
    }
    :reclaim(home, notice) => {
      spec past = Past { node: @id, layout: @layout, heard: [old message], now: 0s }
      learning = @learn(notice)
      spec informed = @state()
      moving = @give_back(home)
      proof replay_later(informed, moving, Past { ..past, heard: [] }, past)
      proof replay_joined((old self).state(), learning, moving, past)
      learning + moving
    }
  }
}

// Notices may come in any order, and only the newest counts.
fn Node.learn(edit self, notice: Notice) -> List<Effect> {
  if notice.number <= @notice.number { return [] }
  @notice = notice
  @drain = Drain()
  [:save_notice(notice)]
}

// Tells the node that's in maintenance that this one will start no more moves to it.
fn Node.promise(self) -> List<Effect> {
  leaver = @notice.away else return []
  if leaver == @id { return [] }

  is_giving = @shards.any(custody => custody.is_giving_to(leaver))
  [:send(:to_node(leaver, :promise(Promise { node: @id, number: @notice.number, is_giving })))]
}

// Returns a node's pinned shards to it. A draining node deals them out with the rest instead, so
// that it gives nobody more than an even share. Their next owners will be asked too.
fn Node.give_back(edit self, home: NodeId) -> List<Effect> {
  proved require @layout.has_node(home)

  spec past = Past { node: old @id, layout: old @layout, heard: [], now: 0s }
  claim never panics except [next_number, Balancer.note_record]
  claim leads((old self).state(), result, past, @state())

  var effects = List<Effect>()
  if @is_draining() { return effects }
  for at in 0..@shards.size {
    invariant leads((old self).state(), effects, past, @state())

    if @layout.pin_of(ShardId(at)) != home { continue }
    moving = @move_shard(ShardId(at), home)
    proof replay_joined((old self).state(), effects, moving, past)
    effects.append(moving)
  }

  effects
}

// Every node is asked, so only an owner answers, and only if the sender's route is out of date.
fn Node.answer(self, search: Search) -> List<Effect> {
  claim every past: Past { leads(@state(), result, past, @state()) }

  var effects = List<Effect>()
  for shard, epoch in search.epochs {
    route = @shards[Int(shard)].route
    if @owns(shard) and route.epoch > epoch {
      effects.push(:send(:to_sender(search.sender, :found(shard, route))))
    }
  }

  effects
}

// Starts to hand over a shard. It does nothing unless this node is the owner, or if the receiver is
// in maintenance as far as this node knows. Only a drain takes a pinned shard anywhere but its
// node.
pub fn Node.move_shard(edit self, shard: ShardId, to: NodeId) -> List<Effect> {
  require @layout.has_shard(shard) and @layout.has_node(to)

  claim every past: Past {
    if identical(past.layout, @layout) { leads((old self).state(), result, past, @state()) }
  }

  if not @owns(shard) or @notice.away == to { return [] }
  if @layout.pin_of(shard) is some(home) and to != home and not @is_draining() { return [] }
  @handle(shard, :move_wanted(to)) + @handle(shard, :offer_due)
}

// Invoices every cycle that has ended, repeats every offer that hasn't been confirmed, and
// either drains, or reclaims its pinned shards and rebalances.
pub fn Node.tick(edit self, now: Duration) -> List<Effect> {
  require now >= 0s

  claim leads(
    (old self).state(),
    result,
    Past { node: @id, layout: @layout, heard: [], now },
    @state(),
  )

  claim every at, custody in old @shards {
    is_tended(custody, ShardId(at), @shards[at], result, @layout, now)
  }

  var effects = List<Effect>()
  last_ended = @layout.cycle_at(now) - 1
  spec past = Past { node: @id, layout: @layout, heard: [], now }
  for at in 0..@shards.size {
    invariant leads((old self).state(), effects, past, @state())
    invariant every later in at..@shards.size { identical(@shards[later], (old @shards)[later]) }
    invariant every done in 0..at {
      is_tended((old @shards)[done], ShardId(done), @shards[done], effects, @layout, now)
    }

    if @shards[at].ledger is none { continue }

    // After a long crash or move, a shard may be several cycles behind.
    loop {
      invariant leads((old self).state(), effects, past, @state())
      invariant every later in at + 1..@shards.size {
        identical(@shards[later], (old @shards)[later])
      }

      invariant every done in 0..at {
        is_tended((old @shards)[done], ShardId(done), @shards[done], effects, @layout, now)
      }

      invariant @shards[at].route == (old @shards)[at].route and @shards[at].ledger is not none

      closing = @handle(ShardId(at), :cycle_ended(last_ended))
      proof replay_joined((old self).state(), effects, closing, past)
      if closing.is_empty() { break }
      effects.append(closing)
    }

    offer = @handle(ShardId(at), :offer_due)
    proof replay_joined((old self).state(), effects, offer, past)
    effects.append(offer)
  }

  requests = @reclaim()
  proof replay_broadcasts(@state(), requests, past)
  effects.append(requests)

  moving = if @is_draining() { @continue_drain(now) } else { @rebalance(now) }
  proof replay_joined((old self).state(), effects, moving, past)
  effects + moving
}

// An owner has invoiced every cycle that has ended, and a giver has repeated its offer.
spec fn is_tended(
  before: Custody,
  shard: ShardId,
  after: Custody,
  effects: [Effect],
  layout: Layout,
  now: Duration,
) -> Bool {
  if before.is_owner() {
    after.ledger is some(ledger) and not layout.has_ended(ledger.open_cycle, now)
  } else {
    not before.is_giving() or any effect in effects {
      effect is :send(:to_node(_, :offer(offered, _))) and offered == shard
    }
  }
}

// Asks for the promises that are missing, and hands over every shard that this node owns. Those
// that are pinned to it wait until every other node has replied.
fn Node.continue_drain(edit self, now: Duration) -> List<Effect> {
  spec past = Past { node: old @id, layout: old @layout, heard: [], now }
  claim every at, custody in @shards { identical(custody.ledger, (old @shards)[at].ledger) }
  claim leads((old self).state(), result, past, @state())

  var effects = @others()
    .filter(id => not @drain.cleared.has(id))
    .map(id => Effect.send(:to_node(id, :leaving(@notice))))
  others = @layout.nodes - 1
  if not @drain.tick(now, others) { return effects }
  for at in 0..@shards.size {
    invariant leads((old self).state(), effects, past, @state())
    invariant every each, custody in @shards {
      identical(custody.ledger, (old @shards)[each].ledger)
    }

    if not @owns(ShardId(at)) { continue }
    if @layout.pin_of(ShardId(at)) == @id and not @drain.has_every_reply(others) { continue }
    receiver = @drain.next_receiver() else break
    moving = @move_shard(ShardId(at), receiver)
    proof replay_joined((old self).state(), effects, moving, past)
    effects.append(moving)
  }

  effects
}

// Asks for the pinned shards that this node's drain handed over, on every tick until it has them
// all. They may have moved on since, so every other node is asked.
fn Node.reclaim(self) -> List<Effect> {
  is_missing_any = @layout.pins.any((shard, home) => home == @id and not @owns(shard))
  if @is_draining() or not is_missing_any { return [] }
  @others().map(id => Effect.send(:to_node(id, :reclaim(@id, @notice))))
}

fn Node.rebalance(edit self, now: Duration) -> List<Effect> {
  claim every at, custody in @shards { identical(custody.ledger, (old @shards)[at].ledger) }
  claim every past: Past {
    if identical(past.layout, @layout) { leads((old self).state(), result, past, @state()) }
  }

  match @balancer.tick(now) {
    some(:announce(load)) => {
      sends = @others().map(id => Effect.send(:to_node(id, :load(load, @notice))))
      prove every past: Past { leads(@state(), sends, past, @state()) } by {
        replay_broadcasts(@state(), sends, past)
      }

      sends
    }
    some(:give(move)) => @move_shard(move.shard, move.to)
    none => []
  }
}

// Every change to a shard is made here.
fn Node.handle(edit self, shard: ShardId, event: Event) -> List<Effect> {
  proved require is_about(@layout, shard, event)
  proved require if event is :move_wanted(to) { may_give(@id, shard, to, @notice, @layout) }

  claim every past: Past {
    if identical(past.layout, @layout) and explains(past, shard, event) {
      leads((old self).state(), result, past, @state())
    }
  }

  reaction = @shards[Int(shard)].react(event)
  var effects = List<Effect>()
  if reaction.change is some(change) {
    @shards[Int(shard)].apply(change)
    if change is :accept(_) { @balancer.note_record(shard) }
    if change is :release(_) | :adopt(_) { @balancer.note_move() }
    effects.push(:save(shard, change))
  }

  if reaction.reply is some(reply) { effects.push(:send(packet_for(shard, reply))) }

  effects
}

// The event has been brought to the right shard.
spec fn is_about(layout: Layout, shard: ShardId, event: Event) -> Bool {
  layout.has_shard(shard) and match event {
    :submitted(record) =>
      layout.has_account(record.account) and layout.shard_of(record.account) == shard
    :offered(offer) => layout.is_ledger_of(shard, offer.ledger)
    :move_wanted(to) => layout.has_node(to)
    :cycle_ended(_) | :offer_due | :confirmed(_) => true
  }
}

// The event comes from a message that the node has heard, or from the time.
spec fn explains(past: Past, shard: ShardId, event: Event) -> Bool {
  match event {
    :submitted(record) => past.has_heard(:submit(record))
    :cycle_ended(cycle) => past.layout.has_ended(cycle, past.now)
    :offered(offer) => past.has_heard(:offer(shard, offer))
    :confirmed(epoch) => past.has_heard(:confirm(shard, epoch))
    :move_wanted(_) | :offer_due => true
  }
}

fn packet_for(shard: ShardId, reply: Reply) -> Packet {
  match reply {
    :acknowledge(id) => :to_sender(id.sender, :acknowledge(id))
    :redirect(id, route) => :to_sender(id.sender, :redirect(shard, route))
    :offer(offer) => :to_node(offer.route.owner, :offer(shard, offer))
    :confirm(giver, epoch) => :to_node(giver, :confirm(shard, epoch))
  }
}
