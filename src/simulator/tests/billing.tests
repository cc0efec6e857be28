// Usage is billed once and soon enough, whatever goes wrong.
import /src/audit { Violation }
import /src/custody { NodeId }
import /src/dice { Percent }
import /src/layout { Layout, ShardId }
import /src/network { Weather }
import /src/scenario { Scenario }
import /src/simulator { run }
import /src/workload { Demand }
import ./checks { expect_sound }
import ./hindsight { tenures_of }
import ./setups {
  DrawnMove, DrawnOutage, Faults, Few, Tenths, bad_weather, crash, move, planned_crashes,
  planned_moves, small, with_every_fault,
}

test "all usage is billed once, over a bad network" (seed: Int) {
  scenario = Scenario { ..small(seed), weather: bad_weather }
  expect_sound(scenario, run(scenario))
}

test "records that go to a former owner are billed by the new one" {
  scenario = Scenario { ..small(1), moves: [move(0, 2, 1s)] }

  outcome = run(scenario)
  expect_sound(scenario, outcome)
  expect outcome.counts.moves == 1 and outcome.counts.redirects >= 2
  expect outcome.invoices[0].node == NodeId(2)
}

test "usage that no message could deliver is billed late, once the network clears" {
  scenario = Scenario { ..small(1), weather: Weather { loss: 100 } }
  outcome = run(scenario)
  expect_sound(scenario, outcome)
  expect outcome.invoices.all(issued => issued.invoice.lines.all(line => line.is_late))
}

test "a long delay holds records up for many cycles" {
  scenario = Scenario { ..small(1), weather: Weather { delay: 100, max_delay: 5m } }
  outcome = run(scenario)
  expect_sound(scenario, outcome)

  // Hardly any arrive before the network clears, after the second close.
  on_time = outcome.invoices.sum(issued => issued.invoice.lines.count(line => not line.is_late))
  expect on_time <= 3 and outcome.ended_at > 5m
}

// A move takes up to 100ms, so these times put the close and the crash in each of its steps.
test "a move and a crash that straddle the close leave one invoice per account" {
  move_at = 3s + 20ms * each(-4..2)
  crash_at = move_at + 15ms * each(0..7)
  victims = each([0, 0], [1, 1], [0, 1])
  scenario = Scenario {
    ..small(crash_at.ms()),
    moves: [move(0, 1, move_at)],
    crashes: victims.map(node => crash(node, crash_at, 4s)),
  }

  expect_sound(scenario, run(scenario))
}

data Shape {
  nodes: Few,
  shards: Few,
  accounts: Few,
  senders: Few,
  cycles: Few,
  cycle_tenths: Tenths,
}

test "the rules hold for any small cluster, with every fault at once" (
  seed: Int,
  shape: Shape,
  faults: Faults,
  moves: List<DrawnMove>,
) {
  Shape { nodes, shards, accounts, senders, cycles, cycle_tenths } = shape
  calm = Scenario {
    seed,
    layout: Layout { nodes, shards, accounts, cycle_length: 1s + 100ms * cycle_tenths },
    cycles,
    demand: Demand { senders, rate: 10, hot_share: 50 },
  }

  scenario = with_every_fault(calm, faults, moves)
  expect_sound(scenario, run(scenario))
}

// This shows that the faults are harsh enough, and the audit sharp enough, to catch a real mistake.
test "if messages don't wait for saves, records are lost and shards get two owners or none" {
  var found = List<Violation>()
  for seed in 0..40 {
    scenario = Scenario { ..small(seed), straddles: true, crash_every: 500ms, max_downtime: 200ms }
    expect_sound(scenario, run(scenario))
    found.append(run(Scenario { ..scenario, has_lying_disks: true }).violations)
  }

  expect found.any(violation => violation is :never_billed(_))
  expect found.any(violation => violation is :two_owners(_))
  expect found.any(violation => violation is :out_of_turn(_, _))
  expect found.any(violation => violation is :no_owner(_)) and found.has(:never_settled)
}

// Cycles of a second make each invoice say in which second its records were made and accepted.
test "after 15s of clear weather, a running owner has every record that was made before them" (
  seed: Int,
  nodes: Few,
  shards: Few,
  senders: Few,
  moves: List<DrawnMove>,
  crashes: List<DrawnOutage>,
  loss: Percent?,
) {
  layout = Layout { nodes: nodes * 2, shards, accounts: 5, cycle_length: 1s }
  scenario = Scenario {
    seed,
    layout,
    cycles: 20,
    demand: Demand { senders: senders * senders, rate: 2, hot_share: 0 },
    weather: if loss is some(percent) {
      Weather { ..bad_weather, loss: percent }
    } else {
      Weather {}
    },
    moves: planned_moves(layout, moves),
    crashes: planned_crashes(layout, crashes, unit: 300ms, downtime_unit: 1s),
  }

  outcome = run(scenario)
  expect_sound(scenario, outcome)
  clear_from = if loss is none { 0s } else { scenario.fault_cutoff() + bad_weather.longest_trip() }
  tenures = List.filled_by(shards, at => tenures_of(ShardId(at), layout, outcome))
  for issued in outcome.invoices {
    for line in issued.invoice.lines {
      made_by = 1s * (line.record.cycle + 1)
      for tenure in tenures[Int(layout.shard_of(line.record.account))] {
        due = max(made_by, max(tenure.from, clear_from)).round_up(1s) + 15s
        if due <= tenure.until { expect 1s * issued.invoice.cycle < due }
      }
    }
  }
}
