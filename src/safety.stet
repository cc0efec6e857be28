// A proof that the handoff protocol is safe, whatever the network does. The program never runs it.
//
// A Cluster is one shard's Custody on each of any number of nodes, and all that they ever sent.
// `step` runs the real `react` and `apply`. It may deliver anything that was sent, at any later
// time and as often as it likes, or never. A crash needs no step of its own: a Custody is all
// saved, and a change that wasn't saved sent no reply, so it's as if its event had been lost.
import ./custody { Change, Custody, Event, NodeId, Reply, Offer, Route }
import ./ledger { Accounts, Ledger }

pub type Cluster {
  nodes: List<Custody>,
  offers: List<Offer> = [],
  confirmed_epochs: List<Int> = [],

  // No node can see these: the latest move, who made it, and the one true ledger.
  baton: Route,
  giver: Int,
  books: Ledger,
}
  claim every at, custody in @nodes { Int(custody.node) == at }
  claim 0 <= Int(@baton.owner) < @nodes.size and 0 <= @giver < @nodes.size
  claim every custody in @nodes { is_issued(custody.route, @baton) }

  // Only the latest move's receiver can be an owner, and it has the true ledger.
  claim every custody in @nodes {
    if custody.is_owner() { holds(custody, @baton, @books) }
  }

  // Until the receiver has the ledger, the giver still does.
  claim @nodes[Int(@baton.owner)].is_owner() or holds(@nodes[@giver], @baton, @books)

  claim every custody in @nodes {
    if custody.ledger is some(ledger) { is_harmless(custody.route, ledger, @nodes, @baton, @books) }
  }
  claim every offer in @offers {
    is_harmless(offer.route, offer.ledger, @nodes, @baton, @books)
  }
  claim every epoch in @confirmed_epochs {
    epoch < @baton.epoch or (epoch == @baton.epoch and @nodes[Int(@baton.owner)].is_owner())
  }

// The route is the latest move's, or is older.
spec fn is_issued(route: Route, baton: Route) -> Bool {
  route == baton or route.epoch < baton.epoch
}

spec fn holds(custody: Custody, baton: Route, books: Ledger) -> Bool {
  custody.route == baton and custody.ledger is some(ledger) and identical(ledger, books)
}

// An offer of this ledger would be ignored by its receiver, or else it's the true ledger.
spec fn is_harmless(
  route: Route,
  ledger: Ledger,
  nodes: [Custody],
  baton: Route,
  books: Ledger,
) -> Bool {
  is_issued(route, baton)
    and 0 <= Int(route.owner) < nodes.size
    and (nodes[Int(route.owner)].route.epoch >= route.epoch
      or (route == baton and identical(ledger, books)))
}

pub fn Cluster.new(node_count: Size, first_owner: Size, accounts: Accounts) -> Cluster {
  require first_owner < node_count

  books = Ledger(accounts)
  nodes = List.filled_by(node_count, at => Custody(NodeId(at), NodeId(first_owner), books))
  baton = Route { epoch: 0, owner: NodeId(first_owner) }
  Cluster { nodes, baton, giver: first_owner, books }
}

// All that the proof assumes: messages aren't forged, and a move names a node that exists.
spec fn Cluster.may_happen(self, at: Int, event: Event) -> Bool {
  match event {
    :offered(offer) => Int(offer.route.owner) == at
      and any sent in @offers { identical(sent, offer) }
    :confirmed(epoch) => @confirmed_epochs.has(epoch)
    :move_wanted(to) => 0 <= Int(to) < @nodes.size
    :submitted(_) | :cycle_ended(_) | :offer_due => true
  }
}

pub fn Cluster.step(edit self, at: Size, event: Event) {
  proved require at < @nodes.size and @may_happen(at, event)

  reaction = @nodes[at].react(event)
  if reaction.change is some(change) { @nodes[at].apply(change) }

  match reaction.change {
    some(:release(_)) => {
      @baton = @nodes[at].route
      @giver = at
    }
    some(:accept(record)) => @books.accept(record)
    some(:close_cycle(_)) => @books.close_cycle()
    else => {}
  }

  match reaction.reply {
    some(:offer(offer)) => @offers.push(offer)
    some(:confirm(_, epoch)) => @confirmed_epochs.push(epoch)
    else => {}
  }
}

pub proof fn never_two_owners(cluster: Cluster, a: Size, b: Size) {
  require a < cluster.nodes.size and b < cluster.nodes.size

  claim if cluster.nodes[a].is_owner() and cluster.nodes[b].is_owner() { a == b }
}

// If nobody owns the shard, a node is offering the true ledger to one that will adopt it.
pub proof fn never_lost(cluster: Cluster) {
  spec receiver = cluster.nodes[Int(cluster.baton.owner)]
  claim (receiver.is_owner() and holds(receiver, cluster.baton, cluster.books))
    or (cluster.nodes[cluster.giver].react(:offer_due).reply is some(:offer(offer))
      and offer.route.owner == receiver.node
      and identical(offer.ledger, cluster.books)
      and receiver.react(:offered(offer)).change is some(:adopt(_)))
}
