// Takes each node's shards' loads. Shard 12 is node 1's third. It returns each shard that moves,
// with its new node.
fn planned(nodes: [List<Size>], pinned: [Int] = []) -> List<(Int, Int)> {
  pins = Map.of(pinned, shard => (ShardId(shard), NodeId(shard / 10)))
  plan(loads_of(nodes), pins).map(move => (Int(move.shard), Int(move.to)))
}

fn loads_of(nodes: [List<Size>]) -> List<Load> {
  List.filled_by(nodes.size, node => {
    shards = List.filled_by(nodes[node].size, at => ShardLoad {
      shard: ShardId(node * 10 + at),
      records: nodes[node][at],
    })

    Load { node: NodeId(node), window: 0, shards }
  })
}

test "the shard that best evens the load goes to the idlest node" {
  expect planned([[10, 45, 60], [50], [15]]) == [(1, 2)]
}

test "nothing moves for a small gap, for chance, or to just swap two nodes' places" {
  expect planned([[9000, 1000], [8000]]) == []
  expect planned([[4, 4], []]) == []
  expect planned([[500], [10]]) == []
  expect planned([[500, 500]]) == []
  expect planned([]) == []
}

test "a node with one hot shard doesn't keep the others from balancing" {
  expect planned([[900], [100, 100], []]) == [(10, 2)]
}

test "busy nodes give to different idle ones, in whatever order their loads came" {
  nodes: List<List<Size>> = [[100, 100], [100, 100], [], []]
  expect planned(nodes) == [(0, 3), (10, 2)]
  expect plan(loads_of(nodes).reversed(), Map()) == plan(loads_of(nodes), Map())
}

test "the gap has to be over a quarter of the busier load, and the shard at most two thirds of it" {
  expect planned([[3500, 500], [3000]]) == [] and planned([[3500, 500], [2999]]) == [(1, 1)]
  expect planned([[2000, 2000], [1001]]) == [] and planned([[2000, 2000], [1000]]) == [(0, 1)]
}

test "a pinned shard counts toward its node's load, and the best of the others goes instead" {
  expect planned([[10, 45, 60], [50], [15]], pinned: [1]) == [(2, 2)]
  expect planned([[10, 45, 60], [50], [15]], pinned: [1, 2]) == [(0, 2)]
  expect planned([[100, 100], [200]], pinned: [10]) == []
}

test "a node with only pinned shards leaves the idlest to the next, and may itself be given one" {
  expect planned([[200, 200], [100, 100], []], pinned: [0, 1]) == [(10, 2)]
  expect planned([[100, 100], [10]], pinned: [10]) == [(0, 1)]
}
