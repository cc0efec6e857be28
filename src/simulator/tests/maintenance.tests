// Drains and stops, and the order of their turns.
import /src/dice { Percent }
import /src/layout { Layout }
import /src/scenario { Scenario }
import /src/simulator { run }
import /src/workload { Demand }
import ./checks { expect_orderly, expect_quick_even_drains, expect_sound }
import ./setups {
  DrawnMove, DrawnOutage, Faults, Few, maintain, maintenance_in_a_storm,
  maintenance_in_clear_weather,
}

test "customers don't notice a long maintenance" {
  scenario = Scenario {
    seed: each(1..=3),
    layout: Layout { nodes: 4, shards: 16, accounts: 48, cycle_length: 1m },
    cycles: 4,
    demand: Demand { senders: 3, rate: 40, hot_share: 50 },
    maintenance: [maintain(1, 30s, 10m)],
  }

  outcome = run(scenario)
  expect_sound(scenario, outcome)
  expect outcome.invoices.all(issued => issued.time <= 1m * (issued.invoice.cycle + 1) + 1s)
  expect outcome.invoices.sum(issued => issued.invoice.late_count()) < 10
}

test "the rules hold through any maintenance, with every fault at once" (
  seed: Int,
  shards: Few,
  faults: Faults,
  turns: List<DrawnOutage>,
  moves: List<DrawnMove>,
  crashes: List<DrawnOutage>,
) {
  scenario = maintenance_in_a_storm(seed, shards, faults, turns, moves, crashes)
  outcome = run(scenario)
  expect_sound(scenario, outcome)
  expect_orderly(scenario, outcome)
}

test "in clear weather, a drain ends within 5s and gives no node more than an even share" (
  seed: Int,
  others: Few,
  shards: Few,
  repeat: Percent,
  turns: List<DrawnOutage>,
  moves: List<DrawnMove>,
) {
  scenario = maintenance_in_clear_weather(seed, others, shards, repeat, turns, moves)
  outcome = run(scenario)
  expect_sound(scenario, outcome)
  expect_orderly(scenario, outcome)
  expect_quick_even_drains(outcome, others)
}
