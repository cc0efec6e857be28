// The command line, and the scenario that it describes.
import cli
import ./custody { NodeId }
import ./dice { Percent }
import ./layout { Count, Layout, ShardId }
import ./limits {
  AccountCount, AccountIndex, CycleCount, CycleTime, Index, Interval, NodeCount, Rate, SenderCount,
  ShardCount, ShardIndex, Time, max_invoices, max_records,
}
import ./network { Weather, default_max_delay }
import ./plans { Pin, PlannedCrash, PlannedMaintenance, PlannedMove }
import ./scenario { Scenario, default_max_downtime }
import ./workload { Demand }

pub table Preset | loss: Percent | repeat: Percent | delay: Percent | crash_every: Interval?
    | straddles: Bool {
  calm     | 0  | 0  | 0  | none | false
  lossy    | 20 | 20 | 20 | none | false
  crashy   | 0  | 0  | 0  | 15s  | false
  straddle | 0  | 0  | 0  | none | true
  storm    | 20 | 20 | 20 | 15s  | true
}

pub type Command =
  | run                // summarize each cycle's invoices, and audit them
  | invoices(Listing)  // list the invoices
  | trace(Tracing)     // list the moves, closes, crashes and maintenance in order
  | nodes(Viewing)     // show each node's state and shards at some time
  | sweep(Sweeping)    // audit many seeds, and list those that fail

pub data Listing {
  account: AccountIndex?,  // only this account's
  cycle: Index?,           // only this cycle's
  lines: Bool,             // list each invoice's records
  json: Bool,              // print each invoice and its records as a line of JSON
}

pub Listing is cli.Cli

pub data Tracing {
  shard: ShardIndex?,  // leave out what only concerns other shards
}

pub Tracing is cli.Cli

pub data Viewing {
  at: Time,  // after all that happened by this time, or as the run ended if that's earlier
}

pub Viewing is cli.Cli { at as "--at TIME" }

pub data Sweeping {
  runs: Count = 100,  // how many seeds to try, from --seed up
}

pub Sweeping is cli.Cli

// Simulates a cluster of billing nodes that hand shards of accounts to each other.
pub data Options {
  command: Command,
  seed: u32 = 1,  // the same seed and options give the same run
  scenario: Preset = :storm,  // which faults happen
  nodes: NodeCount = 4,  // billing nodes
  shards: ShardCount = 16,  // groups of accounts that move together
  accounts: AccountCount = 48,  // customer accounts
  senders: SenderCount = 3,  // sources of usage records
  cycles: CycleCount = 4,  // billing cycles that have usage (1 to 10000000)
  cycle_length: CycleTime = 1m,  // in simulated time
  rate: Rate = 40,  // usage records each second
  hot: Percent = 50,  // percent of the records that go to three hot accounts
  loss: Percent?,  // percent of messages that are lost, in place of the scenario's
  repeat: Percent?,  // percent that arrive twice, in place of the scenario's
  delay: Percent?,  // percent that are held up, in place of the scenario's
  max_delay: Time?,  // the longest that a message is held up (5s by default)
  crash_every: Interval?,  // the average time between crashes, in place of the scenario's
  max_downtime: Time?,  // the longest that a crashed node stays down (10s by default)
  moves: List<PlannedMove>,  // also move a shard to a node at this time
  crashes: List<PlannedCrash>,  // also crash a node at this time, for this long
  maintenance: List<PlannedMaintenance>,  // drain a node at this time, then stop it for this long
  pins: List<Pin>,  // keep a shard on a node, except during that node's maintenance
  lying_disks: Bool,  // send messages before saves are done, to see the audit fail
}

// Simulates a cluster of billing nodes that hand shards of accounts to each other.
pub Options is cli.Cli {
  command as "COMMAND",
  scenario as "--scenario",
  moves as "--move SHARD NODE TIME",
  crashes as "--crash NODE TIME DOWNTIME",
  maintenance as "--maintain NODE TIME DOWNTIME",
  pins as "--pin SHARD NODE"
}

// The longest delay and downtime get their defaults here and not in Options, because the limit on
// invoices counts them only if they were given. So their help has to spell the defaults out, and a
// test keeps it in step.
pub fn Options.to_scenario(self) -> Scenario {
  Scenario {
    seed: @seed,
    layout: Layout {
      nodes: @nodes,
      shards: @shards,
      accounts: @accounts,
      cycle_length: @cycle_length,
      pins: Map.of(@pins, pin => (pin.shard, pin.node)),
    },
    cycles: @cycles,
    demand: Demand { senders: @senders, rate: @rate, hot_share: @hot },
    weather: Weather {
      loss: @loss else @scenario.loss,
      repeat: @repeat else @scenario.repeat,
      delay: @delay else @scenario.delay,
      max_delay: @max_delay else default_max_delay,
    },
    crash_every: @crash_every else @scenario.crash_every,
    max_downtime: @max_downtime else default_max_downtime,
    straddles: @scenario.straddles,
    has_lying_disks: @lying_disks,
    moves: @moves,
    crashes: @crashes,
    maintenance: @maintenance,
  }
}

// Says what's wrong with the options, if anything is. Of several mistakes, it's the first that
// these checks find.
pub fn Options.mistake(self) -> LogLine? {
  scenario = @to_scenario()
  @size_mistake(scenario)
    else @command_mistake()
    else @pin_mistake(scenario.layout)
    else @plan_mistake(scenario.layout)
}

// The run would have too many records or invoices.
fn Options.size_mistake(self, scenario: Scenario) -> LogLine? {
  // A cycle needn't be a whole number of seconds, so this counts millionths of a record.
  if i128(@rate) * @cycles * @cycle_length.micros() > max_records * 1_000_000 {
    return "--rate times --cycles times a cycle's seconds must be at most {max_records} records"
  }

  // Every cycle that ends before the run has caught up is invoiced, even after the usage.
  longest_fault = max(@max_downtime else 0s, @max_delay else 0s)
  cycles = (scenario.planned_length() + longest_fault) / @cycle_length
  if i128(@accounts) * cycles > max_invoices {
    return "--accounts times {cycles} cycles in the run must be at most {max_invoices} invoices"
  }

  none
}

// The command's own options name an account, a shard or a seed that doesn't exist.
fn Options.command_mistake(self) -> LogLine? {
  match @command {
    :invoices(listing) if listing.account is some(account) and account >= @accounts =>
      "--account must be below --accounts"
    :trace(tracing) if tracing.shard is some(shard) and shard >= @shards =>
      "--shard must be below --shards"
    :sweep(sweeping) if u32.of(Int(@seed) + sweeping.runs - 1) is none =>
      "--runs goes past the last seed, which is 4294967295"
    else => none
  }
}

// A pin names a part of the cluster that doesn't exist, or another pin or a move goes against it.
fn Options.pin_mistake(self, layout: Layout) -> LogLine? {
  var pinned = Map<ShardId, NodeId>()
  for pin in @pins {
    if not layout.has_shard(pin.shard) { return "--pin: SHARD must be below --shards" }
    if not layout.has_node(pin.node) { return "--pin: NODE must be below --nodes" }
    if pinned.get_or_insert(pin.shard, pin.node) != pin.node {
      return "--pin: shard {Int(pin.shard)} can't be pinned to two different nodes"
    }
  }

  for move in @moves {
    if pinned.get(move.shard) is some(home) and home != move.to {
      (shard, to, node) = (Int(move.shard), Int(move.to), Int(home))
      return "--move: shard {shard} can't go to node {to}, since --pin keeps it on node {node}"
    }
  }

  none
}

// A move, a crash or a maintenance needs a part of the cluster that doesn't exist.
fn Options.plan_mistake(self, layout: Layout) -> LogLine? {
  if @moves.any(move => not layout.has_shard(move.shard)) {
    return "--move: SHARD must be below --shards"
  }

  if @moves.any(move => not layout.has_node(move.to)) {
    return "--move: NODE must be below --nodes"
  }

  if @crashes.any(crash => not layout.has_node(crash.node)) {
    return "--crash: NODE must be below --nodes"
  }

  if @maintenance.any(planned => not layout.has_node(planned.node)) {
    return "--maintain: NODE must be below --nodes"
  }

  if not @maintenance.is_empty() and @nodes == 1 {
    return "--maintain needs at least 2 nodes, so that one can take the other's shards"
  }

  none
}
