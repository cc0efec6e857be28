import ./custody { NodeId }
import ./plans { PlannedCrash, PlannedMaintenance, PlannedMove }
import ./report
import ./scenario { Scenario }
import ./simulator
import ./workload { Demand }

type Micros = Int where 0 <= it <= 3_000_000

// Reads the time from a line such as " 5.000s  node 0 crashes".
fn printed_time(row: Str) -> Duration {
  Duration.from_ms(row.trim().cut('s').0.replace(".", "").to_int() else panic("not a time"))
}

test "it reflects just the events that the trace prints with that time or an earlier one" (
  seed: Int,
  times: [Micros; 5],
) {
  [move_at, crash_at, crash_for, drain_at, stop_for] = times
  layout = Layout { nodes: 3, shards: 3, accounts: 3, cycle_length: 3s }
  outcome = simulator.run(Scenario {
    seed,
    layout,
    cycles: 1,
    demand: Demand { senders: 2, rate: 30, hot_share: 0 },
    moves: [PlannedMove { shard: ShardId(0), to: NodeId(1), time: 1us * move_at }],
    crashes: [PlannedCrash { node: NodeId(1), time: 1us * crash_at, downtime: 1us * crash_for }],
    maintenance: [
      PlannedMaintenance { node: NodeId(2), time: 1us * drain_at, downtime: 1us * stop_for },
    ],
  })

  printed = report.trace(outcome, none).lines().map(row => printed_time(row))
  for time in printed {
    for at in [time - 1us, time, time + 999us] {
      shown = outcome.history[..printed.count(each => each <= at)]
      expect text(layout, outcome.history, at) == text(layout, shown, 2400h)
    }
  }
}
