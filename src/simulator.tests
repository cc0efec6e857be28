// Tests of the loop and of how a run ends, and any that have to look inside a Simulation. The rest
// are in simulator/tests/, by subject.
import ./network { Weather }
import ./simulator/tests/checks { expect_sound }
import ./simulator/tests/setups { bad_weather, crash, maintain, move, small, sparse }

test "a seed repeats its run exactly" (seed: Int) {
  scenario = Scenario { ..small(seed), weather: bad_weather }
  expect run(scenario) == run(scenario)
}

test "each copy that the network makes of a message arrives, however late" {
  weather = Weather { repeat: 100, delay: 100, max_delay: 1h }
  var simulation = Simulation(Scenario { ..small(1), weather })
  for _ in 0..20 {
    simulation.send(:to_node(NodeId(0), :confirm(ShardId(0), 1)))
  }

  var arrivals = List<Duration>()
  while simulation.agenda.pop() is some((time, happening)) {
    if happening is :arrival(_) { arrivals.push(time) }
  }

  expect arrivals.size == 40 and arrivals[39] > 45m
}

test "faults go on until a planned move or crash that comes after the usage" {
  scenario = each(
    Scenario { ..small(1), moves: [move(0, 1, 20s)] },
    Scenario { ..small(1), crashes: [crash(0, 20s, 1s)] },
  )

  outcome = run(scenario)
  expect_sound(scenario, outcome)
  expect outcome.history.has(Entry { time: 20s, event: :faults_cleared })
  expect outcome.counts.moves + outcome.counts.crashes == 1
}

test "faults go on until a maintenance is due, and the run until it's over" {
  scenario = Scenario { ..small(1), maintenance: [maintain(0, 20s, 10m), maintain(1, 1s, 10m)] }
  outcome = run(scenario)
  expect_sound(scenario, outcome)
  expect outcome.history.has(Entry { time: 20s, event: :faults_cleared })
  expect outcome.history.count(entry => entry.event is :back_in_service(_)) == 2
  expect outcome.counts.crashes == 0 and outcome.ended_at > 20m
}

test "a run's audit wants an invoice for each cycle that ended before the run did" {
  var simulation = Simulation(small(1))
  simulation.now = 3s
  expect simulation.finish([]).violations
    == List.filled_by(6, account => Violation.missing_invoice(account, 0))
}

test "a cluster gets two cycles, a minute and a second per node to settle" {
  var simulation = Simulation(small(1))
  simulation.crash(NodeId(0), 30s)
  expect simulation.deadline() == 30s + 6s + 1m + 3s
}

// The command line refuses a lone node, since it has nobody to give its shards to.
test "a drain that never ends fails the audit" {
  layout = Layout { ..small(1).layout, nodes: 1 }
  outcome = run(Scenario { ..small(1), layout, maintenance: [maintain(0, 1s, 1s)] })
  expect outcome.violations == [:never_drained(NodeId(0)), :never_settled]
}

test "a straddle's receiver isn't in maintenance, nor down if the giver is draining" {
  var simulation = Simulation(Scenario { ..small(1), layout: Layout { ..sparse, nodes: 4 } })
  simulation.crash(NodeId(3), 1m)
  simulation.perform(:maintenance_due(maintain(1, 0s, 1s)))
  expect simulation.straddle_receivers(NodeId(0)) == [NodeId(2), NodeId(3)]
  expect simulation.straddle_receivers(NodeId(1)) == [NodeId(2), NodeId(0)]
}
