import ./simulator

fn options_for(arguments: Str) -> Options {
  cli.parse<Options>("rebalancer", arguments.words().list())
}

fn scenario_for(arguments: Str) -> Scenario { options_for(arguments).to_scenario() }

const calm = Scenario {
  seed: 1,
  layout: Layout { nodes: 4, shards: 16, accounts: 48, cycle_length: 1m },
  cycles: 4,
  demand: Demand { senders: 3, rate: 40, hot_share: 50 },
  weather: Weather { loss: 0, repeat: 0, delay: 0, max_delay: 5s },
  crash_every: none,
  max_downtime: 10s,
  straddles: false,
}

test "each scenario has the faults that the README lists, and the default has them all" {
  weather = Weather { loss: 20, repeat: 20, delay: 20, max_delay: 5s }
  expect scenario_for("run --scenario calm") == calm
  expect scenario_for("run --scenario lossy") == Scenario { ..calm, weather }
  expect scenario_for("run --scenario crashy") == Scenario { ..calm, crash_every: 15s }
  expect scenario_for("run --scenario straddle") == Scenario { ..calm, straddles: true }

  storm = Scenario { ..calm, weather, crash_every: 15s, straddles: true }
  expect scenario_for("run --scenario storm") == storm and scenario_for("run") == storm
}

test "every option reaches the scenario as it was given" {
  arguments = [
    "run --seed 4000000000 --nodes 501 --shards 502 --accounts 503 --senders 504 --cycles 505",
    "--cycle-length 720h --rate 506 --hot 91 --loss 92 --repeat 93 --delay 94 --max-delay 95h",
    "--crash-every 96h --max-downtime 97h --move 7 8 9h --move 1 2 3s --crash 4 5h 6h",
    "--lying-disks --maintain 10 11h 12h --maintain 0 1s 0s --pin 13 14 --pin 7 8",
  ]

  expect scenario_for(arguments.join(" ")) == Scenario {
    seed: 4_000_000_000,
    layout: Layout {
      nodes: 501,
      shards: 502,
      accounts: 503,
      cycle_length: 720h,
      pins: Map.of_pairs([(ShardId(13), NodeId(14)), (ShardId(7), NodeId(8))]),
    },
    cycles: 505,
    demand: Demand { senders: 504, rate: 506, hot_share: 91 },
    weather: Weather { loss: 92, repeat: 93, delay: 94, max_delay: 95h },
    crash_every: 96h,
    max_downtime: 97h,
    straddles: true,
    moves: [
      PlannedMove { shard: ShardId(7), to: NodeId(8), time: 9h },
      PlannedMove { shard: ShardId(1), to: NodeId(2), time: 3s },
    ],
    crashes: [PlannedCrash { node: NodeId(4), time: 5h, downtime: 6h }],
    maintenance: [
      PlannedMaintenance { node: NodeId(10), time: 11h, downtime: 12h },
      PlannedMaintenance { node: NodeId(0), time: 1s, downtime: 0s },
    ],
    has_lying_disks: true,
  }
}

test "an option of 0 turns a scenario's fault off" {
  expect scenario_for("run --scenario lossy --loss 0 --repeat 0 --delay 0") == calm
}

test "each limit on a run's size is itself allowed" {
  arguments = each(
    "run --nodes 1000 --shards 100000 --senders 100000",
    "run --cycle-length 2400h --cycles 1 --rate 1",
    "run --max-delay 2400h --crash-every 2400h --max-downtime 2400h",
    "run --move 0 1 2400h --crash 0 2400h 2400h --maintain 3 2400h 2400h --accounts 34",
    "run --rate 100000 --cycles 2 --cycle-length 50s",
    "run --rate 4000000 --cycles 1 --cycle-length 2.5s",
    "run --rate 10000000 --cycles 1 --cycle-length 1s",
    "run --cycles 10000000 --rate 1 --cycle-length 1s --accounts 1",
    "run --accounts 2500000 --cycles 4",
    "invoices --accounts 10000000 --cycles 1 --account 9999999",
    "trace --shards 100000 --shard 99999",
  )

  expect options_for(arguments).mistake() is none
}

test "the limit on invoices counts the cycles that end after the usage" {
  (arguments, cycles) = each(
    ("run --scenario calm --maintain 1 30s 24h", 1440),
    ("run --scenario calm --maintain 1 1m 500m --maintain 2 1m 500m", 1001),
    ("sweep --crash 1 1m 500m --max-downtime 500m", 1001),
  )

  mistake = options_for("{arguments} --accounts 10000").mistake()
  expect mistake is some(line) and "{line}".contains("--accounts times {cycles} cycles")
}

type Seconds = Int where 0 <= it <= 60

// All the options that can make a run outlast its usage, which is two cycles of 2s.
data Timeline {
  moves: List<Seconds>,
  crashes: List<(Seconds, Seconds)>,
  stops: List<(Seconds, Seconds)>,
  max_downtime: Seconds?,
  max_delay: Seconds?,
}

fn Timeline.options(self, accounts: Int) -> Options {
  var words = "run --scenario calm --rate 1 --cycles 2 --cycle-length 2s --accounts {accounts}"
  for time in @moves { words.add(" --move 0 1 {time}s") }
  for (time, downtime) in @crashes { words.add(" --crash 2 {time}s {downtime}s") }
  for (time, downtime) in @stops { words.add(" --maintain 3 {time}s {downtime}s") }
  if @max_downtime is some(time) { words.add(" --max-downtime {time}s") }
  if @max_delay is some(time) { words.add(" --max-delay {time}s --delay 1") }
  options_for(words)
}

// Counts the cycles as README.md says to, a second at a time.
fn Timeline.cycles(self) -> Int {
  var second = 0, stop_left = 0
  loop {
    stop_left += @stops.sum(((time, downtime)) => if time == second { Int(downtime) } else { 0 })
    is_over = second >= 4
      and @moves.all(time => time <= second)
      and @crashes.all(((time, downtime)) => time + downtime <= second)
      and @stops.all(((time, _)) => time <= second)
      and stop_left == 0
    if is_over {
      return (second + max(@max_downtime else 0, @max_delay else 0)) / 2
    }

    second += 1
    stop_left = max(stop_left - 1, 0)
  }
}

test "a run is refused just when its cycles give too many invoices" (timeline: Timeline) {
  cycles = timeline.cycles()
  most = 10_000_000 / cycles
  expect timeline.options(accounts: most).mistake() is none
  expect timeline.options(accounts: most + 1).mistake() is not none
}

// A drain that waits for a crash isn't counted, so this tries one kind of fault at a time.
test "a run that would issue well over the limit is refused" (time: Seconds, length: Seconds) {
  quiet = Timeline { moves: [], crashes: [], stops: [], max_downtime: none, max_delay: none }
  timeline = each(
    Timeline { ..quiet, moves: [time] },
    Timeline { ..quiet, crashes: [(time, length)] },
    Timeline { ..quiet, stops: [(time, length), (length, time)] },
    Timeline { ..quiet, max_delay: length },
  )

  // Three cycles are allowed for catching up.
  cycles = simulator.run(timeline.options(accounts: 1).to_scenario()).invoices.size - 3
  if cycles >= 2 {
    expect timeline.options(10_000_000 / cycles + 1).mistake() is not none
  }
}
