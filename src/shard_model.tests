import ./custody { Event }
import ./samples { record }

fn ShardModel.step(edit self, at: Size, event: Event) {
  reaction = @nodes[at].react(event)
  if reaction.change is some(change) { @save(at, change) }
  if reaction.reply is some(reply) { @send(at, reply) }
}

// This shows that the steps can reach the states that the proof is about.
test "a move that straddles a close gives one set of invoices, and a late record" {
  var model = ShardModel(2, 0, Accounts { first: 0, end: 1 }, watched: record(1))
  model.step(0, :move_wanted(NodeId(1)))
  model.step(0, :cycle_ended(0))
  model.step(0, :submitted(record(1)))
  expect model.closes.is_empty() and not model.is_acknowledged

  model.step(0, :offer_due)
  offer = model.offers[0]
  for cycle in 0..2 {
    model.step(1, :offered(offer))
    model.step(1, :cycle_ended(cycle))
    model.step(1, :submitted(record(1)))
  }

  expect model.is_acknowledged and model.due == 1
  expect model.closes.map(invoices => invoices[0].total) == [0, 1]
}
