import ./samples { record }

// This shows that the steps can reach the states that the proof is about.
test "a move that straddles a close gives one set of invoices, and a late record" {
  var cluster = Cluster(2, 0, Accounts { first: 0, end: 1 }, watched: record(1))
  cluster.step(0, :move_wanted(NodeId(1)))
  cluster.step(0, :cycle_ended(0))
  cluster.step(0, :submitted(record(1)))
  expect cluster.closes.is_empty() and not cluster.is_acknowledged

  cluster.step(0, :offer_due)
  offer = cluster.offers[0]
  for cycle in 0..2 {
    cluster.step(1, :offered(offer))
    cluster.step(1, :cycle_ended(cycle))
    cluster.step(1, :submitted(record(1)))
  }

  expect cluster.is_acknowledged and cluster.due == 1
  expect cluster.closes.map(invoices => invoices[0].total) == [0, 1]
}
