// Gets the shard of each `--move` to its node:
//  1. At its time, a move joins its shard's queue.
//  2. It starts once a running node owns the shard and neither end is in maintenance. Only an
//     offer, a restart or a return to service can bring that about, so it's tried after each.
//  3. It's unsaved until the owner's release reaches the disk. A crash before then puts it back.
//  4. From there the nodes finish it by themselves, as src/custody.stet says.
part of simulator

type Moves {
  waiting: List<Deque<NodeId>>,  // by shard, the receivers of the moves that are due, in order
  unsaved: List<Deque<(ShardId, NodeId)>>,  // by giver, the moves that a crash could still lose
}

fn Moves.new(layout: Layout) -> Moves {
  Moves {
    waiting: List.filled(layout.shards, Deque<NodeId>()),
    unsaved: List.filled(layout.nodes, Deque<(ShardId, NodeId)>()),
  }
}

fn Simulation.queue_move(edit self, move: PlannedMove) {
  @moves.waiting[Int(move.shard)].push_back(move.to)
  @start_waiting_moves(move.shard)
}

// A draining owner isn't given orders, since it chooses its own receivers.
fn Simulation.start_waiting_moves(edit self, shard: ShardId) {
  while @moves.waiting[Int(shard)].first() is some(to) and @running_owner(shard) is some(owner) {
    if @maintenance.away() == owner or @maintenance.away() == to { return }
    _ = @moves.waiting[Int(shard)].pop_front()
    if to != owner { @moves.unsaved[Int(owner)].push_back((shard, to)) }
    @order_move(owner, shard, to)
    @quiet_at = max(@quiet_at, @now)
  }
}

fn Simulation.start_all_waiting_moves(edit self) {
  for at in 0..@moves.waiting.size { @start_waiting_moves(ShardId(at)) }
}

// The owner may not have heard yet that the receiver is back in service, so the order says so.
fn Simulation.order_move(edit self, owner: NodeId, shard: ShardId, to: NodeId) {
  @on_node(owner, :message(:notice(@maintenance.notice_about(to))))
  @on_node(owner, :move(shard, to))
}

// A node saves in order, so only its oldest unsaved move can be the one that has reached the disk.
fn Moves.note_effect(edit self, giver: NodeId, effect: Effect) {
  if effect is :save(shard, :release(to)) and @unsaved[Int(giver)].first() == (shard, to) {
    _ = @unsaved[Int(giver)].pop_front()
  }
}

// The moves that were lost wait again, ahead of their shards' later ones.
fn Moves.note_crash(edit self, giver: NodeId) {
  while @unsaved[Int(giver)].pop_back() is some((shard, to)) { @waiting[Int(shard)].push_front(to) }
}

fn Moves.have_all_started(self) -> Bool { @waiting.all(receivers => receivers.is_empty()) }
