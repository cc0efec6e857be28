// The moves and crashes that are aimed at a cycle's close.
import /src/custody { NodeId }
import /src/layout { Layout, ShardId }
import /src/scenario { Scenario }
import /src/simulator { run }
import ./checks { expect_sound }
import ./hindsight { crashes_in, receivers_of }
import ./setups { crash, maintain, move, pinning, small, sparse }

test "a straddle crashes a node at each close, in the middle of a move" {
  var moves = 0
  for seed in 0..10 {
    scenario = Scenario { ..small(seed), straddles: true, max_downtime: 1s }
    outcome = run(scenario)
    expect_sound(scenario, outcome)
    expect 2 <= outcome.counts.crashes <= 4
    moves += outcome.counts.moves
  }

  // A move doesn't happen if its giver crashes before saving it.
  expect 10 < moves < 20
}

// A cycle of 2.8s is closed at 3s too, by the first tick after its end.
test "straddles put the close and a crash inside a move, and hit the giver, the receiver or both" {
  layout = Layout { ..small(0).layout, cycle_length: each(3s, 2.8s) }
  var straddled = 0, closed_by_giver = 0, victims = Set<(Bool, Bool)>()
  for seed in 0..60 {
    outcome = run(Scenario { ..small(seed), layout, cycles: 1, straddles: true, max_downtime: 1s })

    // There's no move if its giver crashed before saving it.
    release = outcome.history.first_where(entry => entry.event is :released(_, _, _)) else continue
    :released(giver, shard, receiver) = release.event else panic("not a release")
    adoption = outcome.history.first_where(entry => entry.event == :adopted(receiver, shard, 1))
      else panic("the move never finished")

    crashes = crashes_in(outcome)
    if release.time < 3s < adoption.time and crashes[0].0 < adoption.time { straddled += 1 }

    hit = crashes.map(((_, node)) => node)
    expect hit.all(node => node == giver or node == receiver)
    victims.add((hit.has(giver), hit.has(receiver)))

    issued = outcome.invoices.first_where(each => layout.shard_of(each.invoice.account) == shard)
    if issued?.node == giver { closed_by_giver += 1 }
  }

  expect straddled >= 15 and closed_by_giver >= 3
  expect victims == Set.of([(true, false), (false, true), (true, true)])
}

test "every close of a cycle with usage has a straddle, and nothing else crashes" (seed: Int) {
  outcome = run(Scenario { ..small(seed), cycles: 3, straddles: true, max_downtime: 1s })
  closes = crashes_in(outcome).map(((time, _)) => (time + 100ms).round_down(250ms))
  expect Set.of(closes) == Set.of([3s, 6s, 9s])
}

test "a straddle moves any shard that has an account, and no other" {
  var moved = Set<ShardId>()
  for seed in 0..20 {
    scenario = Scenario { ..small(seed), layout: sparse, straddles: true, max_downtime: 1s }
    outcome = run(scenario)
    expect_sound(scenario, outcome)
    expect outcome.counts.crashes >= 2
    for entry in outcome.history {
      if entry.event is :released(_, shard, _) { moved.add(shard) }
    }
  }

  expect moved == Set.of([ShardId(0), ShardId(8)])
}

test "there's no straddle while only empty shards have a running owner, but they can be moved" (
  seed: Int,
) {
  scenario = Scenario {
    ..small(seed),
    layout: sparse,
    straddles: true,
    crashes: [0, 2].map(node => crash(node, 1s, 10s)),
    moves: [move(1, 2, 0.5s)],
  }

  outcome = run(scenario)
  expect_sound(scenario, outcome)
  expect outcome.counts.crashes == 2 and outcome.counts.moves == 1
  expect receivers_of(ShardId(1), outcome) == [NodeId(2)]
}

test "a straddle picks among the shards that aren't pinned" (seed: Int) {
  layout = pinning(small(seed).layout, [(0, 0), (2, 0)])
  scenario = Scenario { ..small(seed), layout, straddles: true, max_downtime: 1s }
  outcome = run(scenario)
  expect_sound(scenario, outcome)
  expect outcome.counts.crashes >= 2
  expect outcome.counts.moves == receivers_of(ShardId(1), outcome).size
}

test "there's no straddle if each shard that has an account is pinned" (seed: Int) {
  scenario = Scenario { ..small(seed), layout: pinning(sparse, [(0, 1), (8, 1)]), straddles: true }
  outcome = run(scenario)
  expect_sound(scenario, outcome)
  expect outcome.counts.crashes == 0 and outcome.counts.moves == 0
}

test "a straddle only crashes the owner while the other node is in maintenance" (seed: Int) {
  scenario = Scenario {
    ..small(seed),
    layout: Layout { ..small(seed).layout, nodes: 2, shards: 1 },
    straddles: true,
    max_downtime: 1s,
    maintenance: [maintain(1, 0s, 1m)],
  }

  outcome = run(scenario)
  expect_sound(scenario, outcome)
  expect outcome.counts.moves == 0 and outcome.counts.crashes >= 2
  expect crashes_in(outcome).all(((_, node)) => node == NodeId(0))
}
