// The command line, and the scenario that it describes.
import cli
import ./custody { NodeId }
import ./dice { Percent }
import ./layout { Count, Layout, ShardId }
import ./limits {
  AccountCount, AccountIndex, CycleCount, CycleTime, Index, Interval, NodeCount, Rate, SenderCount,
  ShardCount, ShardIndex, Time, max_invoices, max_records,
}
import ./network { Weather }
import ./plans { Pin, PlannedCrash, PlannedMaintenance, PlannedMove }
import ./scenario { Scenario }
import ./workload { Demand }

pub table Preset | loss: Percent | repeat: Percent | delay: Percent | crash_every: Interval?
    | straddles: Bool {
  calm     | 0  | 0  | 0  | none | false
  lossy    | 20 | 20 | 20 | none | false
  crashy   | 0  | 0  | 0  | 15s  | false
  straddle | 0  | 0  | 0  | none | true
  storm    | 20 | 20 | 20 | 15s  | true
}

pub type Command =
  | run                // summarize each cycle's invoices, and audit them
  | invoices(Listing)  // list the invoices
  | trace(Tracing)     // list the moves, closes, crashes and maintenance in order
  | nodes(Viewing)     // show each node's state and shards at some time
  | sweep(Sweeping)    // audit many seeds, and list those that fail

pub data Listing {
  account: AccountIndex?,  // only this account's
  cycle: Index?,           // only this cycle's
  lines: Bool,             // list each invoice's records
  json: Bool,              // print each invoice and its records as a line of JSON
}

pub Listing is cli.Cli

pub data Tracing {
  shard: ShardIndex?,  // leave out what only concerns other shards
}

pub Tracing is cli.Cli

pub data Viewing {
  at: Time,  // after all that happened by this time, or as the run ended if that's earlier
}

pub Viewing is cli.Cli { at as "--at TIME" }

pub data Sweeping {
  runs: Count = 100,  // how many seeds to try, from --seed up
}

pub Sweeping is cli.Cli

// Simulates a cluster of billing nodes that hand shards of accounts to each other.
pub data Options {
  command: Command,
  seed: u32 = 1,  // the same seed and options give the same run
  scenario: Preset = :storm,  // which faults happen
  nodes: NodeCount = 4,  // billing nodes
  shards: ShardCount = 16,  // groups of accounts that move together
  accounts: AccountCount = 48,  // customer accounts
  senders: SenderCount = 3,  // sources of usage records
  cycles: CycleCount = 4,  // billing cycles that have usage (1 to 10000000)
  cycle_length: CycleTime = 1m,  // in simulated time
  rate: Rate = 40,  // usage records each second
  hot: Percent = 50,  // percent of the records that go to three hot accounts
  loss: Percent?,  // percent of messages that are lost, in place of the scenario's
  repeat: Percent?,  // percent that arrive twice, in place of the scenario's
  delay: Percent?,  // percent that are held up, in place of the scenario's
  max_delay: Time?,  // the longest that a message is held up (5s by default)
  crash_every: Interval?,  // the average time between crashes, in place of the scenario's
  max_downtime: Time?,  // the longest that a crashed node stays down (10s by default)
  moves: List<PlannedMove>,  // also move a shard to a node at this time
  crashes: List<PlannedCrash>,  // also crash a node at this time, for this long
  maintenance: List<PlannedMaintenance>,  // drain a node at this time, then stop it for this long
  pins: List<Pin>,  // keep a shard on a node, except during that node's maintenance
  lying_disks: Bool,  // send messages before saves are done, to see the audit fail
}

// Simulates a cluster of billing nodes that hand shards of accounts to each other.
pub Options is cli.Cli {
  command as "COMMAND",
  scenario as "--scenario",
  moves as "--move SHARD NODE TIME",
  crashes as "--crash NODE TIME DOWNTIME",
  maintenance as "--maintain NODE TIME DOWNTIME",
  pins as "--pin SHARD NODE"
}

pub fn Options.to_scenario(self) -> Scenario {
  Scenario {
    seed: @seed,
    layout: Layout {
      nodes: @nodes,
      shards: @shards,
      accounts: @accounts,
      cycle_length: @cycle_length,
      pins: Map.of(@pins, pin => (pin.shard, pin.node)),
    },
    cycles: @cycles,
    demand: Demand { senders: @senders, rate: @rate, hot_share: @hot },
    weather: Weather {
      loss: @loss else @scenario.loss,
      repeat: @repeat else @scenario.repeat,
      delay: @delay else @scenario.delay,
      max_delay: @max_delay else 5s,
    },
    crash_every: @crash_every else @scenario.crash_every,
    max_downtime: @max_downtime else 10s,
    straddles: @scenario.straddles,
    has_lying_disks: @lying_disks,
    moves: @moves,
    crashes: @crashes,
    maintenance: @maintenance,
  }
}

// Says what's wrong, if the run is too large, or the options name a seed or a part of the cluster
// that doesn't exist, or go against a pin.
pub fn Options.mistake(self) -> LogLine? {
  // A cycle needn't be a whole number of seconds, so this counts millionths of a record.
  if i128(@rate) * @cycles * @cycle_length.micros() > max_records * 1_000_000 {
    return "--rate times --cycles times a cycle's seconds must be at most {max_records} records"
  }

  cycles = @planned_length() / @cycle_length
  if i128(@accounts) * cycles > max_invoices {
    return "--accounts times {cycles} cycles in the run must be at most {max_invoices} invoices"
  }

  if @command is :invoices(listing) and listing.account is some(account) and account >= @accounts {
    return "--account must be below --accounts"
  }

  if @command is :trace(tracing) and tracing.shard is some(shard) and shard >= @shards {
    return "--shard must be below --shards"
  }

  if @command is :sweep(sweeping) and u32.of(Int(@seed) + sweeping.runs - 1) is none {
    return "--runs goes past the last seed, which is 4294967295"
  }

  if @pin_mistake() is some(mistake) { return mistake }
  if @moves.any(move => Int(move.shard) >= @shards) {
    return "--move: SHARD must be below --shards"
  }

  if @moves.any(move => Int(move.to) >= @nodes) { return "--move: NODE must be below --nodes" }
  if @crashes.any(crash => Int(crash.node) >= @nodes) {
    return "--crash: NODE must be below --nodes"
  }

  if @maintenance.any(planned => Int(planned.node) >= @nodes) {
    return "--maintain: NODE must be below --nodes"
  }

  if not @maintenance.is_empty() and @nodes == 1 {
    return "--maintain needs at least 2 nodes, so that one can take the other's shards"
  }

  none
}

// How long the run may go on before it catches up, going by what the command line gives. Every
// cycle that ends in that time is invoiced, even after the usage.
fn Options.planned_length(self) -> Duration {
  var end = 0s
  for planned in @maintenance.sorted_by(planned => planned.time) {
    end = max(end, planned.time) + planned.downtime
  }

  end = max(end, @cycle_length * @cycles)
  for move in @moves { end = max(end, move.time) }
  for crash in @crashes { end = max(end, crash.time + crash.downtime) }
  end + max(@max_downtime else 0s, @max_delay else 0s)
}

fn Options.pin_mistake(self) -> LogLine? {
  var pinned = Map<ShardId, NodeId>()
  for pin in @pins {
    if Int(pin.shard) >= @shards { return "--pin: SHARD must be below --shards" }
    if Int(pin.node) >= @nodes { return "--pin: NODE must be below --nodes" }
    if pinned.get_or_insert(pin.shard, pin.node) != pin.node {
      return "--pin: shard {Int(pin.shard)} can't be pinned to two different nodes"
    }
  }

  for move in @moves {
    if pinned.get(move.shard) is some(home) and home != move.to {
      (shard, to, node) = (Int(move.shard), Int(move.to), Int(home))
      return "--move: shard {shard} can't go to node {to}, since --pin keeps it on node {node}"
    }
  }

  none
}
