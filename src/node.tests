import ./custody { Route }
import ./planner { Load }
import ./samples { record }

// Node 0 starts with shards 0 and 2, and node 1 with shards 1 and 3. Each shard has one account.
const small = Layout { nodes: 2, shards: 4, accounts: 4, cycle_length: 1m }

fn fresh(id: Int) -> Node {
  Node(NodeId(id), small, first_state(NodeId(id), small), Notice {})
}

// Returns the account and cycle of each invoice that the effects save.
fn invoiced(effects: [Effect]) -> List<(Int, Int)> {
  effects.flat_map(effect => match effect {
    :save(_, :close_cycle(invoices)) => invoices.map(invoice => (invoice.account, invoice.cycle))
    else => []
  })
}

test "a record is saved before it's acknowledged" {
  var node = fresh(0)
  usage = record(1, account: 2)
  expect node.receive(:submit(usage))
    == [:save(ShardId(2), :accept(usage)), :send(:to_sender(0, :acknowledge(usage.id)))]
}

test "a cycle is invoiced when it ends, and missed cycles are caught up in order" {
  var node = fresh(0)
  expect node.tick(1m - 1ms).is_empty()
  expect invoiced(node.tick(1m)) == [(0, 0), (2, 0)]
  expect node.tick(1m).is_empty()
  expect invoiced(node.tick(3m)) == [(0, 1), (0, 2), (2, 1), (2, 2)]
}

test "a move is saved before it's offered, and offered again after a restart" {
  var giver = fresh(0), receiver = fresh(1)
  [:save(_, :release(_)), :send(offer)] =
    giver.move_shard(ShardId(0), NodeId(1)) else panic("no move")

  var restarted = Node(NodeId(0), small, giver.shards, giver.notice)
  expect restarted.tick(1s) == [:send(offer)]

  :to_node(_, message) = offer else panic("not for a node")
  [:save(_, :adopt(_)), :send(:to_node(to, confirm))] =
    receiver.receive(message) else panic("not adopted")
  expect to == NodeId(0) and receiver.owns(ShardId(0))
  expect restarted.receive(confirm) == [:save(ShardId(0), :drop_ledger)]
  expect restarted.tick(2s).is_empty()
}

test "only a shard's owner answers a search, and only with a newer route" {
  var giver = fresh(0), receiver = fresh(1)
  [_, :send(:to_node(_, offer))] = giver.move_shard(ShardId(0), NodeId(1)) else panic("no move")
  search = Search { sender: 7, epochs: Map.of_pairs([(ShardId(0), 0), (ShardId(1), 0)]) }
  expect giver.receive(:search(search)).is_empty() and receiver.receive(:search(search)).is_empty()

  _ = receiver.receive(offer)
  expect receiver.receive(:search(search))
    == [:send(:to_sender(7, :found(ShardId(0), Route { epoch: 1, owner: NodeId(1) })))]
}

test "a node that doesn't own a shard can't move it" {
  var node = fresh(0)
  expect node.move_shard(ShardId(1), NodeId(0)).is_empty()
}

// Node 0, which has been busy from 5s to 10s, and has heard that node 1 was idle.
fn busy() -> Node {
  var node = fresh(0)
  _ = node.tick(0s)
  _ = node.tick(5s)
  for sequence in 0..100 {
    _ = node.receive(:submit(record(sequence, account: sequence % 2 * 2)))
  }

  _ = node.receive(:load(Load { node: NodeId(1), window: 1, shards: [] }, Notice {}))
  node
}

fn announces(effects: [Effect]) -> Bool {
  effects.any(effect => effect is :send(:to_node(_, :load(_, _))))
}

fn releases(effects: [Effect]) -> Bool { effects.any(effect => effect is :save(_, :release(_))) }

fn Node.take_part_in_move(edit self, is_giver: Bool) {
  if is_giver {
    _ = @move_shard(ShardId(2), NodeId(1))
    return
  }

  var giver = fresh(1)
  [_, :send(:to_node(_, offer))] = giver.move_shard(ShardId(1), NodeId(0)) else panic("no move")
  _ = @receive(offer)
  expect @owns(ShardId(1))
}

test "a busy node tells the others its load, and then gives a shard away" {
  var node = busy()
  expect node.tick(10s) is [:send(:to_node(to, :load(load, _)))]
    and to == NodeId(1)
    and load.total() == 100
  expect node.tick(10.5s) is [:save(shard, :release(to)), :send(_)]
    and (shard, to) == (ShardId(0), NodeId(1))
}

test "a node that gave or adopted a shard sits out until it has measured a whole window" {
  var node = busy()
  node.take_part_in_move(is_giver: each(true, false))
  expect not announces(node.tick(10s)) and not releases(node.tick(10.5s))
  expect announces(node.tick(15s))
}

test "a node also sits out if a shard came or went after it announced its load" {
  var node = busy()
  expect announces(node.tick(10s))
  node.take_part_in_move(is_giver: each(true, false))
  expect not releases(node.tick(10.5s))
  expect not announces(node.tick(15s)) and announces(node.tick(20s))
}

test "a record that's repeated adds nothing to a node's load" {
  var node = busy()
  for _ in 0..10 { _ = node.receive(:submit(record(0))) }
  expect node.tick(10s) is [:send(:to_node(_, :load(load, _)))] and load.total() == 100
}

const node_1_leaves = Notice { number: 1, away: NodeId(1) }
const node_1_is_back = Notice { number: 2 }

test "a node gives nothing to one that's in maintenance" {
  var node = busy()
  expect node.receive(:notice(node_1_leaves)) == [:save_notice(node_1_leaves)]
  expect node.move_shard(ShardId(0), NodeId(1)).is_empty()
  expect node.tick(10s) is [:send(:to_node(_, :load(_, notice)))] and notice == node_1_leaves
  expect not releases(node.tick(10.5s))
}

test "a load shows that its node is back in service, and an older notice doesn't undo that" {
  var node = fresh(0)
  _ = node.receive(:notice(node_1_leaves))
  expect node.receive(:load(Load { node: NodeId(1), window: 1, shards: [] }, node_1_is_back))
    == [:save_notice(node_1_is_back)]
  expect node.receive(:notice(node_1_leaves)).is_empty()
  expect releases(node.move_shard(ShardId(0), NodeId(1)))
}

const trio = Layout { nodes: 3, shards: 12, accounts: 2, cycle_length: 1m }
const node_0_leaves = Notice { number: 3, away: NodeId(0) }

// Three nodes that are draining node 0, which starts with shards 0, 3, 6 and 9.
fn draining_trio(pinned: [Int] = []) -> List<Node> {
  layout = Layout { ..trio, pins: Map.of(pinned, shard => (ShardId(shard), NodeId(0))) }
  var nodes =
    [0, 1, 2].map(id => Node(NodeId(id), layout, first_state(NodeId(id), layout), Notice {}))
  _ = nodes[0].receive(:notice(node_0_leaves))
  nodes
}

// Delivers the messages in some effects, and all that they lead to, except to a node that's down.
fn deliver(edit nodes: List<Node>, effects: [Effect], down: [Int] = []) {
  for effect in effects {
    if effect is :send(:to_node(to, message)) and not down.has(Int(to)) {
      replies = nodes[Int(to)].receive(message)
      deliver(edit nodes, replies, down)
    }
  }
}

fn tick(edit nodes: List<Node>, id: Int, now: Duration, down: [Int] = []) {
  effects = nodes[id].tick(now)
  deliver(edit nodes, effects, down)
}

fn shard_counts(nodes: [Node]) -> List<Int> {
  nodes.map(node => node.shards.count(custody => custody.is_owner()))
}

test "a draining node deals out even its empty shards, and is drained once they're confirmed" {
  var nodes = draining_trio()
  tick(edit nodes, 0, 1s)
  expect shard_counts(nodes) == [4, 4, 4] and not nodes[0].is_drained()

  // The first offers are lost.
  _ = nodes[0].tick(1.5s)
  expect shard_counts(nodes) == [0, 4, 4] and not nodes[0].is_drained()
  tick(edit nodes, 0, 2s)
  expect shard_counts(nodes) == [0, 6, 6] and nodes[0].is_drained()
  expect not nodes[1].is_drained()
}

test "a draining node gives nothing to a node that's down, and waits for it" {
  var nodes = draining_trio()
  for now in [1s, 1.5s] { tick(edit nodes, 0, now, down: [2]) }
  expect shard_counts(nodes) == [4, 4, 4]
  tick(edit nodes, 0, 2s, down: [2])
  expect shard_counts(nodes) == [0, 8, 4] and not nodes[0].is_drained()
  tick(edit nodes, 0, 2.5s)
  expect nodes[0].is_drained()
}

test "a draining node waits for a shard that's on its way, and hands that over too" {
  var nodes = draining_trio()
  _ = nodes[1].move_shard(ShardId(1), NodeId(0))
  for now in [1s, 1.5s, 2s] { tick(edit nodes, 0, now) }
  expect shard_counts(nodes) == [0, 5, 6] and not nodes[0].is_drained()

  tick(edit nodes, 1, 2s)
  expect nodes[0].owns(ShardId(1))
  tick(edit nodes, 0, 2.5s)
  expect shard_counts(nodes) == [0, 6, 6] and nodes[0].is_drained()
}

test "a promise is saved before it's sent, and one from an earlier drain counts for nothing" {
  var nodes = draining_trio()
  promise = Promise { node: NodeId(1), number: 3, is_giving: false }
  expect nodes[1].receive(:leaving(node_0_leaves))
    == [:save_notice(node_0_leaves), :send(:to_node(NodeId(0), :promise(promise)))]

  _ = nodes[0].receive(:promise(Promise { ..promise, number: 1 }))
  for now in [1s, 5s] { expect not releases(nodes[0].tick(now)) }
}

test "a draining node bills the shards that it still owns, and doesn't rebalance" {
  var node = busy()
  _ = node.receive(:notice(node_0_leaves))
  expect not announces(node.tick(10s)) and not releases(node.tick(10.5s))
  expect node.receive(:submit(record(100))) is [:save(_, :accept(_)), :send(_)]
  expect invoiced(node.tick(1m)) == [(0, 0), (2, 0)]
}

// Each tick says whether node 1 and node 2 are down for it.
test "a drain keeps its own pinned shards until all have answered, and holds up no others" (
  pins: [Bool; 4],
  ticks: List<(Bool, Bool)>,
) {
  pinned = [0, 3, 6, 9].filter(shard => pins[shard / 3])
  var nodes = draining_trio(pinned), unpinned = draining_trio(), answered = Set<Int>()
  for at, (is_1_down, is_2_down) in ticks {
    down = [1, 2].filter(id => if id == 1 { is_1_down } else { is_2_down })
    tick(edit nodes, 0, 500ms * at, down)
    tick(edit unpinned, 0, 500ms * at, down)
    for shard in [0, 3, 6, 9] {
      expect nodes[0].owns(ShardId(shard))
        == if pinned.has(shard) { answered.size < 2 } else { unpinned[0].owns(ShardId(shard)) }
    }

    answered.extend([1, 2].filter(id => not down.has(id)))
  }
}

const node_0_is_back = Notice { number: 4 }

// Node 0 has drained and is back. Of its pinned shards, node 1 has 0 and 6, and node 2 has 3.
fn returned_trio() -> List<Node> {
  var nodes = draining_trio(pinned: [0, 3, 6])
  for now in [1s, 1.5s] { tick(edit nodes, 0, now) }
  expect nodes[0].is_drained() and nodes[0].tick(2s).is_empty()
  _ = nodes[0].receive(:notice(node_0_is_back))
  nodes
}

test "a node that's back in service asks for its pinned shards until it has them all" {
  var nodes = returned_trio()
  tick(edit nodes, 0, 2.5s, down: [2])
  expect shard_counts(nodes) == [2, 4, 6]
  tick(edit nodes, 0, 3s)
  expect shard_counts(nodes) == [3, 4, 5] and [0, 3, 6].all(shard => nodes[0].owns(ShardId(shard)))
  expect nodes[0].tick(3.5s).is_empty()
}

test "a pinned shard isn't given back until its node asks, nor for a request from before its drain" {
  var nodes = returned_trio()
  expect nodes[1].receive(:reclaim(NodeId(0), Notice { number: 2 })).is_empty()
  _ = nodes[1].receive(:notice(node_0_is_back))
  expect nodes[1].tick(3s).is_empty()
}

test "a draining node deals out another's pinned shards evenly, and they go back from there" {
  var nodes = returned_trio()
  _ = nodes[1].receive(:notice(Notice { number: 5, away: NodeId(1) }))
  tick(edit nodes, 0, 2.5s)
  expect shard_counts(nodes) == [1, 6, 5]
  for now in [2.5s, 3s] { tick(edit nodes, 1, now) }
  expect shard_counts(nodes) == [4, 0, 8] and nodes[2].owns(ShardId(6))
  tick(edit nodes, 0, 3s)
  expect [0, 3, 6].all(shard => nodes[0].owns(ShardId(shard)))
}

test "a node that isn't draining moves a pinned shard to no node but its own" {
  var nodes = returned_trio()
  tick(edit nodes, 0, 2.5s, down: [2])
  expect nodes[0].owns(ShardId(0)) and nodes[0].move_shard(ShardId(0), NodeId(1)).is_empty()

  _ = nodes[2].receive(:notice(node_0_is_back))
  expect nodes[2].move_shard(ShardId(3), NodeId(1)).is_empty()
  expect releases(nodes[2].move_shard(ShardId(3), NodeId(0)))
}
