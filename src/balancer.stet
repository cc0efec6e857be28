// When a node rebalances. It counts the records that it accepts in each window of time, tells the
// other nodes, and soon after does its own part of the plan. None of this is saved.
import ./custody { NodeId }
import ./layout { Pins, ShardId }
import ./planner { Load, Move, ShardLoad, plan }

const window_length = 5s
const wait_for_loads = 500ms

pub type Step = announce(Load) | give(Move)

pub type Balancer {
  node: NodeId,
  pins: Pins,
  window: Int? = none,
  records: Map<ShardId, Size> = Map(),

  // False if the node started, or a shard came or went, during this window. Its count would then
  // mislead, so the node sits out the next plan, which also gives each move time to show.
  is_steady: Bool = false,
  has_planned: Bool = false,
  latest_loads: Map<NodeId, Load> = Map(),
}

pub fn Balancer.new(node: NodeId, take pins: Pins) -> Balancer { Balancer { node, pins } }

pub fn Balancer.note_record(edit self, shard: ShardId) { @records.get_or_insert(shard, 0) += 1 }

pub fn Balancer.note_move(edit self) { @is_steady = false }

pub fn Balancer.note_load(edit self, load: Load) {
  if @latest_loads.get(load.node) is some(known) and known.window >= load.window { return }
  @latest_loads[load.node] = load
}

pub fn Balancer.tick(edit self, now: Duration) -> Step? {
  window = now / window_length
  if @window != window { return :announce(try @start_window(window)) }
  if @has_planned or now < window_length * window + wait_for_loads { return none }

  // A move since the announcement has made this node's load out of date.
  @has_planned = true
  if not @is_steady { return none }

  // A node whose load didn't arrive may be down, so it's left out.
  loads = @latest_loads.values().filter(load => load.window == window - 1)
  :give(try plan(loads, @pins).first_where(move => move.from == @node))
}

// Returns the load of the window before this one, if all of that was measured.
fn Balancer.start_window(edit self, window: Int) -> Load? {
  was_measured = @is_steady and @window == window - 1
  shards = @records.map((shard, records) => ShardLoad { shard, records })
  @is_steady = @window is not none
  @window = window
  @has_planned = false
  @records.clear()
  if not was_measured { return none }

  load = Load { node: @node, window: window - 1, shards }
  @note_load(load)
  load
}
