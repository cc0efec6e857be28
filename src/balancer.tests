// Node 0, in its first whole window, which is from 5s to 10s. It has two busy shards.
fn busy() -> Balancer {
  var balancer = Balancer(NodeId(0), pins: Map())
  expect balancer.tick(1s) is none and balancer.tick(5s) is none
  for record in 0..100 { balancer.note_record(ShardId(record % 2)) }
  balancer
}

fn idle(window: Int) -> Load { Load { node: NodeId(1), window, shards: [] } }

test "a busy node announces its load, waits for the others', and gives one shard away" {
  var balancer = busy()
  expect balancer.tick(10s) is some(:announce(load)) and load.total() == 100
  balancer.note_load(idle(window: 1))
  balancer.note_load(idle(window: 0))
  expect balancer.tick(10.1s) is none
  expect balancer.tick(10.5s) == :give(Move { shard: ShardId(0), from: NodeId(0), to: NodeId(1) })
  expect balancer.tick(11s) is none
}

test "nothing goes to a node that hasn't been heard from lately" {
  var balancer = busy()
  balancer.note_load(idle(window: 0))
  _ = balancer.tick(10s)
  expect balancer.tick(10.5s) is none
}

test "a node sits out the plan after a shard has come or gone" {
  var balancer = busy()
  balancer.note_move()
  balancer.note_load(idle(window: 1))
  expect balancer.tick(10s) is none and balancer.tick(10.5s) is none
  expect balancer.tick(15s) is some(:announce(_))
}

test "each window is counted afresh" {
  var balancer = busy()
  _ = balancer.tick(10s)
  balancer.note_record(ShardId(0))
  expect balancer.tick(15s) is some(:announce(load)) and (load.window, load.total()) == (2, 1)
}

test "a count that spans more than one window isn't announced" {
  var balancer = busy()
  expect balancer.tick(15s) is none
}
