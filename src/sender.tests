import ./custody { NodeId }

fn fresh() -> Sender {
  Sender(0, Layout { nodes: 3, shards: 3, accounts: 3, cycle_length: 10s })
}

fn is_search(packet: Packet) -> Bool { packet is :to_node(_, :search(_)) }

// Ticks, and leaves out any search.
fn Sender.retries(edit self, now: Duration) -> List<Packet> {
  @tick(now).filter(packet => not is_search(packet))
}

test "a record is sent again, less and less often, until it's acknowledged" {
  var sender = fresh()
  (record, packet) = sender.submit(1, 5, 0s)
  expect packet == :to_node(NodeId(1), :submit(record))

  var retried_at = List<Int>()
  for second in 0..30 {
    if sender.retries(second * 1s) == [packet] { retried_at.push(second) }
  }

  expect retried_at == [1, 3, 7, 15, 23]
  expect sender.receive(:acknowledge(record.id), 30s).is_empty()
  expect sender.is_idle() and sender.tick(1h).is_empty()
}

test "a newer route is followed at once, and an older one is ignored" {
  var sender = fresh()
  (moved, _) = sender.submit(0, 5, 0s)
  _ = sender.submit(1, 5, 0s)

  expect sender.receive(:redirect(ShardId(0), Route { epoch: 2, owner: NodeId(2) }), 0s)
    == [:to_node(NodeId(2), :submit(moved))]
  expect sender.receive(:redirect(ShardId(0), Route { epoch: 1, owner: NodeId(1) }), 0s).is_empty()
  expect sender.submit(0, 5, 0s).1 is :to_node(owner, _) and owner == NodeId(2)
}

test "a newer route starts the retries again from the shortest wait" {
  var sender = fresh()
  _ = sender.submit(0, 5, 0s)
  for second in 0..20 { _ = sender.tick(second * 1s) }
  _ = sender.receive(:redirect(ShardId(0), Route { epoch: 1, owner: NodeId(1) }), 20s)
  expect sender.retries(20.5s).is_empty() and sender.retries(21s).size == 1
}

test "a sender asks every node every 5s, while any record has waited that long" {
  var sender = fresh()
  (first, _) = sender.submit(0, 5, 2s)
  expect not sender.tick(6.5s).any(is_search)

  _ = sender.submit(2, 5, 6.5s)
  _ = sender.submit(2, 5, 6.5s)
  search = Search { sender: 0, epochs: Map.of_pairs([(ShardId(0), 0), (ShardId(2), 0)]) }
  expect sender.tick(7s) == List.filled_by(3, id => Packet.to_node(NodeId(id), :search(search)))

  _ = sender.receive(:acknowledge(first.id), 7s)
  expect not sender.tick(11.5s).any(is_search) and sender.tick(12s).count(is_search) == 3
}

test "a trail of redirects doesn't put a search off" {
  var sender = fresh(), searched_at = List<Int>()
  _ = sender.submit(0, 5, 0s)
  for second in 1..20 {
    route = Route { epoch: second, owner: NodeId(second % 3) }
    _ = sender.receive(:redirect(ShardId(0), route), second * 1s)
    if sender.tick(second * 1s).any(is_search) { searched_at.push(second) }
  }

  expect searched_at == [5, 10, 15]
}

test "an owner that's found is sent its shard's records at once" {
  var sender = fresh()
  (moved, _) = sender.submit(0, 5, 0s)
  _ = sender.submit(1, 5, 0s)
  expect sender.receive(:found(ShardId(0), Route { epoch: 2, owner: NodeId(2) }), 5s)
    == [:to_node(NodeId(2), :submit(moved))]
}
