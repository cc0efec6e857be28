import ./ledger { Accounts }
import ./samples { record }

// Node 0 is the first owner.
fn on_node(node: Int) -> Custody {
  Custody(NodeId(node), NodeId(0), Ledger(Accounts { first: 0, end: 1 }))
}

fn Custody.handle(edit self, event: Event) -> ignorable Reaction {
  reaction = @react(event)
  if reaction.change is some(change) { @apply(change) }
  reaction
}

fn Custody.give(edit self, to: Int) -> Offer {
  @handle(:move_wanted(NodeId(to)))
  some(:offer(offer)) = @handle(:offer_due).reply else panic("there's no offer")
  offer
}

test "a former owner redirects a record, and issues no invoice" {
  var giver = on_node(0)
  _ = giver.give(1)
  expect giver.handle(:submitted(record(1)))
    == Reaction { reply: :redirect(record(1).id, Route { epoch: 1, owner: NodeId(1) }) }
  expect giver.handle(:cycle_ended(0)) == Reaction {}
}

test "the new owner knows what the old one accepted and invoiced" {
  var giver = on_node(0), receiver = on_node(1)
  giver.handle(:submitted(record(1)))
  giver.handle(:cycle_ended(0))
  receiver.handle(:offered(giver.give(1)))

  expect receiver.handle(:submitted(record(1))) == Reaction { reply: :acknowledge(record(1).id) }
  expect receiver.handle(:cycle_ended(0)) == Reaction {}
  expect receiver.handle(:cycle_ended(1)).change is some(:close_cycle(_))
}

test "an offer that's repeated after the shard has moved on is only confirmed" {
  var giver = on_node(0), receiver = on_node(1)
  offer = giver.give(1)
  receiver.handle(:offered(offer))
  _ = receiver.give(2)

  expect receiver.handle(:offered(offer)) == Reaction { reply: :confirm(NodeId(0), 1) }
  expect not receiver.is_owner()
}

test "a giver keeps the ledger until that very move is confirmed" {
  var first = on_node(0), second = on_node(1)
  second.handle(:offered(first.give(1)))
  first.handle(:offered(second.give(0)))
  first.handle(:confirmed(1))
  expect first.is_owner() and first.ledger is not none

  _ = first.give(2)
  first.handle(:confirmed(1))
  expect first.is_giving()

  first.handle(:confirmed(3))
  expect first.ledger is none and first.handle(:offer_due) == Reaction {}
}

test "only the owner can move a shard, and not to itself" {
  expect on_node(0).react(:move_wanted(NodeId(0))) == Reaction {}
  expect on_node(1).react(:move_wanted(NodeId(2))) == Reaction {}
}
