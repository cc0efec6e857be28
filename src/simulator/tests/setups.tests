// The scenarios that the simulator's tests start from, and the plans that they add.
import /src/custody { NodeId }
import /src/dice { Percent }
import /src/layout { Layout, ShardId }
import /src/network { Weather }
import /src/plans { PlannedCrash, PlannedMaintenance, PlannedMove }
import /src/scenario { Scenario }
import /src/workload { Demand }

// Shard 0 has accounts 0 and 1, and starts on node 0.
pub fn small(seed: Int) -> Scenario {
  Scenario {
    seed,
    layout: Layout { nodes: 3, shards: 3, accounts: 6, cycle_length: 3s },
    cycles: 2,
    demand: Demand { senders: 2, rate: 10, hot_share: 0 },
  }
}

// Two accounts are in shards 0 and 8 of 16, which start on nodes 0 and 2.
pub const sparse = Layout { nodes: 3, shards: 16, accounts: 2, cycle_length: 3s }

pub const bad_weather = Weather { loss: 30, repeat: 30, delay: 30, max_delay: 4s }

// These take their values in the same order as the options do.

pub fn move(shard: Int, to: Int, time: Duration) -> PlannedMove {
  PlannedMove { shard: ShardId(shard), to: NodeId(to), time }
}

pub fn crash(node: Int, time: Duration, downtime: Duration) -> PlannedCrash {
  PlannedCrash { node: NodeId(node), time, downtime }
}

pub fn maintain(node: Int, time: Duration, downtime: Duration) -> PlannedMaintenance {
  PlannedMaintenance { node: NodeId(node), time, downtime }
}

pub fn pinning(layout: Layout, pins: [(Int, Int)]) -> Layout {
  Layout { ..layout, pins: Map.of(pins, ((shard, node)) => (ShardId(shard), NodeId(node))) }
}

// The rest is for generated tests. A drawn shard or node wraps around to one that exists, and a
// drawn time is in tenths of a second unless the test gives another unit.

pub type Few = Int where 1 <= it <= 5
pub type Tenths = Int where 0 <= it <= 60

pub type DrawnMove = (u8, u8, Tenths)        // a shard, a node and a time
pub type DrawnOutage = (u8, Tenths, Tenths)  // a node, a time and a downtime
pub type DrawnPin = (u8, u8)                 // a shard and a node

pub data Faults {
  loss: Percent,
  repeat: Percent,
  delay: Percent,
  max_delay: Tenths,
  crash_every: Tenths,
  max_downtime: Tenths,
}

pub fn planned_moves(
  layout: Layout,
  drawn: [DrawnMove],
  unit: Duration = 100ms,
) -> List<PlannedMove> {
  drawn.map(((shard, to, time)) => {
    move(Int(shard) % layout.shards, Int(to) % layout.nodes, unit * time)
  })
}

pub fn planned_crashes(
  layout: Layout,
  drawn: [DrawnOutage],
  unit: Duration = 100ms,
  downtime_unit: Duration = 100ms,
) -> List<PlannedCrash> {
  drawn.map(((node, time, downtime)) => {
    crash(Int(node) % layout.nodes, unit * time, downtime_unit * downtime)
  })
}

fn planned_maintenance(layout: Layout, drawn: [DrawnOutage]) -> List<PlannedMaintenance> {
  drawn.map(((node, time, downtime)) => {
    maintain(Int(node) % layout.nodes, 100ms * time, 100ms * downtime)
  })
}

// Adds bad weather, random crashes, straddles and planned moves.
pub fn with_every_fault(scenario: Scenario, faults: Faults, moves: [DrawnMove]) -> Scenario {
  Faults { loss, repeat, delay, .. } = faults
  Scenario {
    ..scenario,
    weather: Weather { loss, repeat, delay, max_delay: 100ms * faults.max_delay },
    crash_every: 50ms + 100ms * faults.crash_every,
    max_downtime: 100ms * faults.max_downtime,
    straddles: true,
    moves: planned_moves(scenario.layout, moves),
  }
}

// Pins some shards, and sends any planned moves of those to their own nodes, as the command line
// requires.
pub fn with_pins(scenario: Scenario, pins: [DrawnPin]) -> Scenario {
  Layout { nodes, shards, .. } = scenario.layout
  layout =
    pinning(scenario.layout, pins.map(((shard, node)) => (Int(shard) % shards, Int(node) % nodes)))
  moves = scenario.moves.map(planned => PlannedMove {
    ..planned,
    to: layout.pins.get(planned.shard) else planned.to,
  })

  Scenario { ..scenario, layout, moves }
}

pub fn maintenance_in_a_storm(
  seed: Int,
  shards: Few,
  faults: Faults,
  turns: [DrawnOutage],
  moves: [DrawnMove],
  crashes: [DrawnOutage],
) -> Scenario {
  layout = Layout { ..small(seed).layout, shards, accounts: 3 }
  scenario = Scenario {
    ..small(seed),
    layout,
    cycles: 6,
    crashes: planned_crashes(layout, crashes),
    maintenance: planned_maintenance(layout, turns),
  }

  with_every_fault(scenario, faults, moves)
}

// Messages may be repeated, but none is lost or held up. The load is uneven, so nodes rebalance.
pub fn maintenance_in_clear_weather(
  seed: Int,
  others: Few,
  shards: Few,
  repeat: Percent,
  turns: [DrawnOutage],
  moves: [DrawnMove],
) -> Scenario {
  layout = Layout { ..small(seed).layout, nodes: others + 1, shards: shards * shards }
  Scenario {
    ..small(seed),
    layout,
    cycles: 6,
    demand: Demand { senders: 2, rate: 20, hot_share: 90 },
    weather: Weather { repeat },
    moves: planned_moves(layout, moves),
    maintenance: planned_maintenance(layout, turns),
  }
}
