// Decides which shards should move. It only affects how even the load is: the handoff protocol is
// safe whatever is asked of it.
import ./custody { NodeId }
import ./layout { Pins, ShardId }

pub data ShardLoad { shard: ShardId, records: Size }

// How many records a node accepted in one window of time, for each shard that had any.
pub data Load { node: NodeId, window: Int, shards: List<ShardLoad> }

pub fn Load.total(self) -> Int { @shards.sum(each => each.records) }

pub data Move { shard: ShardId, from: NodeId, to: NodeId }

// Going from the busiest node down, each gives a shard to the idlest that's left, if that helps.
// Nodes with the same loads make the same plan, so they don't all pick on one idle node.
pub fn plan(loads: [Load], pins: Pins) -> List<Move> {
  ranked = loads.sorted_by(load => (-load.total(), Int(load.node)))
  var moves = List<Move>(), idlest = ranked.size - 1
  for rank, busy in ranked {
    if rank >= idlest { break }
    idle = ranked[idlest]
    chosen = shard_to_give(busy, idle, pins) else continue
    moves.push(Move { shard: chosen.shard, from: busy.node, to: idle.node })
    idlest -= 1
  }

  moves
}

// Returns the shard that best evens out two nodes. One that has over two thirds of the gap would
// mostly just swap their places, and might then be sent back. A pinned shard is never chosen,
// though it counts toward its node's load.
fn shard_to_give(busy: Load, idle: Load, pins: Pins) -> ShardLoad? {
  // A move leaves both nodes with less load than the busier one had.
  claim if result is some(chosen) {
    busy.shards.has(chosen) and chosen.records > 0 and idle.total() + chosen.records < busy.total()
  }

  claim if result is some(chosen) { not pins.has(chosen.shard) }

  if not is_uneven(busy.total(), idle.total()) { return none }
  gap = busy.total() - idle.total()
  helpful = busy.shards.filter(each => not pins.has(each.shard) and 0 < each.records * 3 <= gap * 2)
  helpful.min_by(each => (gap - each.records * 2).abs())
}

// The gap has to matter, and be more than chance: three standard deviations, if records arrive at
// random.
fn is_uneven(busy: Int, idle: Int) -> Bool {
  gap = busy - idle
  gap * 4 > busy and gap * gap > 9 * (busy + idle)
}
