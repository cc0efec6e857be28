import ./custody { NodeId }

fn fresh() -> Sender {
  Sender(0, Layout { nodes: 3, shards: 3, accounts: 3, cycle_length: 10s })
}

test "a record is sent again, less and less often, until it's acknowledged" {
  var sender = fresh()
  (record, packet) = sender.submit(1, 5, 0s)
  expect packet == :to_node(NodeId(1), :submit(record))

  var retried_at = List<Int>()
  for second in 0..30 {
    if sender.tick(second * 1s) == [packet] { retried_at.push(second) }
  }

  expect retried_at == [1, 3, 7, 15, 23]
  expect sender.receive(:acknowledge(record.id), 30s).is_empty()
  expect sender.is_idle() and sender.tick(1h).is_empty()
}

test "a newer route is followed at once, and an older one is ignored" {
  var sender = fresh()
  (moved, _) = sender.submit(0, 5, 0s)
  _ = sender.submit(1, 5, 0s)

  expect sender.receive(:redirect(ShardId(0), Route { epoch: 2, owner: NodeId(2) }), 0s)
    == [:to_node(NodeId(2), :submit(moved))]
  expect sender.receive(:redirect(ShardId(0), Route { epoch: 1, owner: NodeId(1) }), 0s).is_empty()
  expect sender.submit(0, 5, 0s).1 is :to_node(owner, _) and owner == NodeId(2)
}

test "a newer route starts the retries again from the shortest wait" {
  var sender = fresh()
  _ = sender.submit(0, 5, 0s)
  for second in 0..20 { _ = sender.tick(second * 1s) }
  _ = sender.receive(:redirect(ShardId(0), Route { epoch: 1, owner: NodeId(1) }), 20s)
  expect sender.tick(20.5s).is_empty() and sender.tick(21s).size == 1
}
