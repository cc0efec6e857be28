// The cluster as it was at one moment of a run, going by the run's history.
import ./history { Entry }
import ./layout { Layout, ShardId }
import ./times { shown_ms }

type Duty = serving | draining | stopped

type NodeView { duty: Duty = :serving, is_crashed: Bool = false, shards: Set<ShardId> = Set() }

// Lists each node's state and shards after all that happened by `time`, and then any shards that
// have no owner.
pub fn text(layout: Layout, history: [Entry], time: Duration) -> Text {
  var output = "", owned = Set<ShardId>()
  for id, node in nodes_at(layout, history, time) {
    state = if node.is_crashed { "crashed" } else { node.duty.name }
    output.add(line("node {id} {state}", node.shards.keys(), layout))
    owned.add_all(node.shards)
  }

  moving = List.filled_by(layout.shards, at => ShardId(at)).filter(shard => not owned.has(shard))
  if not moving.is_empty() { output.add(line("moving", moving, layout)) }
  output
}

// A pinned shard has a star, wherever it is.
fn line(label: Str, shards: [ShardId], layout: Layout) -> Text {
  words = shards.sorted_by(shard => Int(shard)).map(shard => {
    if layout.is_pinned(shard) { " {Int(shard)}*" } else { " {Int(shard)}" }
  })

  label + words.join("") + "\n"
}

// A release or an adoption is in the history from the moment that it reaches the disk.
fn nodes_at(layout: Layout, history: [Entry], time: Duration) -> List<NodeView> {
  var nodes = List.filled(layout.nodes, NodeView {})
  for at in 0..layout.shards {
    nodes[Int(layout.first_owner(ShardId(at)))].shards.add(ShardId(at))
  }

  for entry in history {
    if shown_ms(entry.time) > shown_ms(time) { break }
    match entry.event {
      :released(id, shard, _) => _ = nodes[Int(id)].shards.swap_remove(shard)
      :adopted(id, shard, _) => nodes[Int(id)].shards.add(shard)
      :crashed(id, _) => nodes[Int(id)].is_crashed = true
      :restarted(id) => nodes[Int(id)].is_crashed = false
      :began_drain(id) => nodes[Int(id)].duty = :draining
      :stopped(id) => nodes[Int(id)].duty = :stopped
      :back_in_service(id) => nodes[Int(id)].duty = :serving
      :dropped_ledger(_, _) | :invoiced(_, _, _) | :faults_cleared => {}
    }
  }

  nodes
}
