// The rules that a billing node follows. They use no clock, disk or network: each call is given
// what happened, and returns what to do about it.
import ./balancer { Balancer }
import ./custody { Change, Custody, Event, NodeId, Reply }
import ./layout { Layout, ShardId }
import ./ledger { Ledger }
import ./messages { Packet, ToNode }

// A node's host must carry out its effects in order, and send nothing until all the saves before
// it are on the disk. That includes the saves from earlier calls.
pub type Effect = save(ShardId, Change) | send(Packet)

pub type Node { id: NodeId, layout: Layout, pub readonly shards: List<Custody>, balancer: Balancer }

// What's on a node's disk before it first starts.
pub fn first_state(id: NodeId, layout: Layout) -> List<Custody> {
  List.filled_by(layout.shards, at => {
    shard = ShardId(at)
    Custody(id, layout.first_owner(shard), Ledger(layout.accounts_of(shard)))
  })
}

// Starts a node from what it saved. There's no recovery step, since `tick` finds any work that a
// crash interrupted.
pub fn Node.new(id: NodeId, layout: Layout, take saved: List<Custody>) -> Node {
  Node { id, layout, shards: saved, balancer: Balancer(id) }
}

pub fn Node.owns(self, shard: ShardId) -> Bool { @shards[Int(shard)].is_owner() }

pub fn Node.receive(edit self, take message: ToNode) -> List<Effect> {
  match take message {
    :submit(record) => @handle(@layout.shard_of(record.account), :submitted(record))
    :offer(shard, offer) => @handle(shard, :offered(offer))
    :confirm(shard, epoch) => @handle(shard, :confirmed(epoch))
    :load(load) => {
      @balancer.note_load(load)
      []
    }
  }
}

// Starts to hand over a shard. It does nothing unless this node is the owner.
pub fn Node.move_shard(edit self, shard: ShardId, to: NodeId) -> List<Effect> {
  if not @owns(shard) { return [] }
  @handle(shard, :move_wanted(to)) + @handle(shard, :offer_due)
}

// Invoices every cycle that has ended, repeats every offer that hasn't been confirmed, and
// rebalances.
pub fn Node.tick(edit self, now: Duration) -> List<Effect> {
  var effects = List<Effect>()
  last_ended = @layout.cycle_at(now) - 1
  for at in 0..@shards.size {
    if @shards[at].ledger is none { continue }

    // After a long crash or move, a shard may be several cycles behind.
    loop {
      closing = @handle(ShardId(at), :cycle_ended(last_ended))
      if closing.is_empty() { break }
      effects.append(closing)
    }

    effects.append(@handle(ShardId(at), :offer_due))
  }

  effects + @rebalance(now)
}

fn Node.rebalance(edit self, now: Duration) -> List<Effect> {
  match @balancer.tick(now) {
    some(:announce(load)) => {
      others = List.filled_by(@layout.nodes, id => NodeId(id)).filter(id => id != @id)
      others.map(id => Effect.send(:to_node(id, :load(load))))
    }
    some(:give(move)) => @move_shard(move.shard, move.to)
    none => []
  }
}

// Every change to a shard is made here.
fn Node.handle(edit self, shard: ShardId, event: Event) -> List<Effect> {
  reaction = @shards[Int(shard)].react(event)
  var effects = List<Effect>()
  if reaction.change is some(change) {
    @shards[Int(shard)].apply(change)
    if change is :accept(_) { @balancer.note_record(shard) }
    if change is :release(_) | :adopt(_) { @balancer.note_move() }
    effects.push(:save(shard, change))
  }

  if reaction.reply is some(reply) { effects.push(:send(packet_for(shard, reply))) }

  effects
}

fn packet_for(shard: ShardId, reply: Reply) -> Packet {
  match reply {
    :acknowledge(id) => :to_sender(id.sender, :acknowledge(id))
    :redirect(id, route) => :to_sender(id.sender, :redirect(shard, route))
    :offer(offer) => :to_node(offer.route.owner, :offer(shard, offer))
    :confirm(giver, epoch) => :to_node(giver, :confirm(shard, epoch))
  }
}
