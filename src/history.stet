// The events of a run that explain its invoices: moves, closes, crashes and maintenance.
import ./custody { Change, NodeId }
import ./layout { ShardId }
import ./usage { Cycle }

pub type Event =
  | released(NodeId, ShardId, to: NodeId)
  | adopted(NodeId, ShardId, epoch: Int)
  | dropped_ledger(NodeId, ShardId)
  | invoiced(NodeId, ShardId, Cycle)
  | crashed(NodeId, lost_saves: Int)
  | restarted(NodeId)
  | began_drain(NodeId)
  | stopped(NodeId)
  | back_in_service(NodeId)
  | faults_cleared

pub data Entry { time: Duration, event: Event }

// Returns the event for a change that has reached a node's disk, if it's worth telling.
pub fn event_for(node: NodeId, shard: ShardId, change: Change) -> Event? {
  match change {
    :accept(_) => none
    :close_cycle(invoices) => :invoiced(node, shard, (try invoices.first()).cycle)
    :release(to) => :released(node, shard, to)
    :adopt(offer) => :adopted(node, shard, offer.route.epoch)
    :drop_ledger => :dropped_ledger(node, shard)
  }
}

pub data DrainSummary {
  node: NodeId,
  began_at: Duration,
  stopped_at: Duration? = none,
  shards_released: Int = 0,
}

// Returns each drain that began, in order.
pub fn drains_in(history: [Entry]) -> List<DrainSummary> {
  var drains = List<DrainSummary>()
  for entry in history {
    if entry.event is :began_drain(node) {
      drains.push(DrainSummary { node, began_at: entry.time })
    }

    edit drain = drains.last() else continue
    if drain.stopped_at is not none { continue }
    if entry.event is :released(node, _, _) and node == drain.node { drain.shards_released += 1 }
    if entry.event is :stopped(_) { drain.stopped_at = entry.time }
  }

  drains
}

// Returns true if the event is about some other shard. A crash or a drain may matter to any of
// them.
pub fn Event.is_about_other(self, wanted: ShardId) -> Bool {
  match self {
    :released(_, shard, _)
      | :adopted(_, shard, _)
      | :dropped_ledger(_, shard)
      | :invoiced(_, shard, _) => shard != wanted
    :crashed(_, _) | :restarted(_) | :faults_cleared => false
    :began_drain(_) | :stopped(_) | :back_in_service(_) => false
  }
}

pub fn Event.description(self) -> Text {
  match self {
    :released(node, shard, to) => "node {Int(node)} releases shard {Int(shard)} to node {Int(to)}"
    :adopted(node, shard, epoch) => "node {Int(node)} adopts shard {Int(shard)}, at epoch {epoch}"
    :dropped_ledger(node, shard) => "node {Int(node)} drops its copy of shard {Int(shard)}"
    :invoiced(node, shard, cycle) => "node {Int(node)} invoices cycle {cycle} of shard {Int(shard)}"
    :crashed(node, 0) => "node {Int(node)} crashes"
    :crashed(node, lost) =>
      "node {Int(node)} crashes, and loses {lost.with_noun("unsaved change", "unsaved changes")}"
    :restarted(node) => "node {Int(node)} restarts"
    :began_drain(node) => "node {Int(node)} begins to drain"
    :stopped(node) => "node {Int(node)} stops for maintenance"
    :back_in_service(node) => "node {Int(node)} is back in service"
    :faults_cleared => "no more faults begin"
  }
}
