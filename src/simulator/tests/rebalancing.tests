// The moves that nodes make to even out their loads.
import /src/custody { NodeId }
import /src/layout { Layout }
import /src/scenario { Scenario }
import /src/simulator { run }
import /src/workload { Demand, Workload }
import ./checks { expect_pins_kept, expect_sound }
import ./setups { maintain, pinning, small }

fn hot_accounts(scenario: Scenario) -> List<Int> {
  var workload = Workload(scenario.seed, scenario.layout, scenario.demand), accounts = Set<Int>()
  for _ in 0..100 { accounts.add(workload.next().account) }
  accounts.keys()
}

test "two hot accounts that start on one node are parted by one move" {
  layout = Layout { nodes: 3, shards: 6, accounts: 6, cycle_length: 40s }
  demand = Demand { senders: 2, rate: 30, hot_share: 100 }
  var tried = 0
  for seed in 0..30 {
    // Each account has a shard to itself, and starts on the node with its number, modulo 3.
    scenario = Scenario { seed, layout, cycles: 1, demand }
    hot = hot_accounts(scenario)
    if hot.size != 3 or Set.of(hot.map(account => account % 3)).size != 2 { continue }

    outcome = run(scenario)
    expect_sound(scenario, outcome)
    expect outcome.counts.moves == 1
    expect outcome.counts.busiest_share(0) is some(share) and share < 50
    tried += 1
  }

  expect tried >= 3
}

test "rebalancing gives shards to a node that's back in service" {
  scenario = Scenario {
    ..small(1),
    layout: Layout { nodes: 2, shards: 6, accounts: 6, cycle_length: 30s },
    cycles: 1,
    maintenance: [maintain(1, 1s, 1s)],
  }

  expect run(scenario).history.any(entry => entry.event is :adopted(NodeId(1), _, _))
}

test "rebalancing leaves a pinned shard alone, on its node or away from it" {
  scenario = Scenario {
    seed: each(0..5),
    layout: pinning(Layout { nodes: 3, shards: 6, accounts: 6, cycle_length: 30s }, [
      (0, 0),
      (1, 0),
      (2, 0),
      (3, 0),
    ]),
    cycles: 2,
    demand: Demand { senders: 2, rate: 40, hot_share: 80 },
    maintenance: [maintain(0, 25s, 1m)],
  }

  outcome = run(scenario)
  expect_sound(scenario, outcome)
  expect_pins_kept(scenario, outcome)
}
