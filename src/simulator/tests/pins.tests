// A pinned shard leaves its node only for maintenance, and comes back.
import /src/custody { NodeId }
import /src/dice { Percent }
import /src/history { Entry }
import /src/scenario { Scenario }
import /src/simulator { run }
import ./checks { expect_orderly, expect_pins_kept, expect_quick_even_drains, expect_sound }
import ./setups {
  DrawnMove, DrawnOutage, DrawnPin, Faults, Few, maintain, maintenance_in_a_storm,
  maintenance_in_clear_weather, pinning, small, with_pins,
}

test "only a drain takes a pinned shard away, and it comes back, with every fault at once" (
  seed: Int,
  shards: Few,
  faults: Faults,
  pins: List<DrawnPin>,
  turns: List<DrawnOutage>,
  moves: List<DrawnMove>,
  crashes: List<DrawnOutage>,
) {
  scenario = with_pins(maintenance_in_a_storm(seed, shards, faults, turns, moves, crashes), pins)
  outcome = run(scenario)
  expect_sound(scenario, outcome)
  expect_orderly(scenario, outcome)
  expect_pins_kept(scenario, outcome)
}

test "in clear weather, pins don't slow or skew a drain, and their shards are back in a second" (
  seed: Int,
  others: Few,
  shards: Few,
  repeat: Percent,
  pins: List<DrawnPin>,
  turns: List<DrawnOutage>,
) {
  unpinned = maintenance_in_clear_weather(seed, others, shards, repeat, turns, moves: [])
  scenario = with_pins(unpinned, pins)
  outcome = run(scenario)
  expect_sound(scenario, outcome)
  expect_orderly(scenario, outcome)
  expect_pins_kept(scenario, outcome)
  expect_quick_even_drains(outcome, others)

  // Nothing moves a pinned shard once there has been no maintenance for a second.
  var free_since: Duration? = 0s
  for entry in outcome.history {
    if entry.event is :began_drain(_) { free_since = none }
    if entry.event is :back_in_service(_) { free_since = entry.time }
    if entry.event is :adopted(_, shard, _) and scenario.layout.pins.has(shard) {
      expect entry.time <= (free_since else entry.time) + 1s
    }
  }
}

test "in a rolling restart, a pinned shard is back within 2s, during the next node's stop" {
  scenario = Scenario {
    ..small(each(0..10)),
    layout: pinning(small(0).layout, [(0, 0), (1, 0), (2, 0)]),
    maintenance: [0, 1, 2].map(node => maintain(node, 1s, 10s)),
  }

  outcome = run(scenario)
  expect_sound(scenario, outcome)
  expect_pins_kept(scenario, outcome)
  expect outcome.history.has(Entry { time: 12s, event: :back_in_service(NodeId(0)) })
  expect outcome.history.all(entry => entry.event is not :adopted(_, _, _) or entry.time < 14s)
}
