// A proof that the handoff protocol is safe, whatever the network does. The program never runs it.
//
// A Cluster is one shard's Custody on each of any number of nodes, and all that they ever sent.
// `step` runs the real `react` and `apply`. It may deliver anything that was sent, at any later
// time and as often as it likes, or never. A crash needs no step of its own: a Custody is all
// saved, and a change that wasn't saved sent no reply, so it's as if its event had been lost.
import ./custody { Change, Custody, Event, NodeId, Reply, Offer, Route }
import ./ledger { Accounts, Ledger }
import ./usage { Cycle, Invoice, Record }

pub type Cluster {
  nodes: List<Custody>,
  offers: List<Offer> = [],
  confirmed_epochs: List<Int> = [],

  // No node can see these: the latest move, who made it, and the one true ledger.
  baton: Route,
  giver: Int,
  books: Ledger,

  // The invoices that any node issued, with one list for each time that it closed a cycle.
  closes: List<List<Invoice>> = [],

  // The proof follows one record, which may be any. Once an owner has accepted it, `due` is the
  // cycle whose invoice it belongs on.
  watched: Record,
  due: Cycle? = none,
  is_acknowledged: Bool = false,
}
  claim every at, custody in @nodes { Int(custody.node) == at }
  claim 0 <= Int(@baton.owner) < @nodes.size and 0 <= @giver < @nodes.size
  claim every custody in @nodes { is_issued(custody.route, @baton) }

  // Only the latest move's receiver can be an owner, and it has the true ledger.
  claim every custody in @nodes {
    if custody.is_owner() { holds(custody, @baton, @books) }
  }

  // Until the receiver has the ledger, the giver still does.
  claim @nodes[Int(@baton.owner)].is_owner() or holds(@nodes[@giver], @baton, @books)

  claim every custody in @nodes {
    if custody.ledger is some(ledger) { is_harmless(custody.route, ledger, @nodes, @baton, @books) }
  }
  claim every offer in @offers {
    is_harmless(offer.route, offer.ledger, @nodes, @baton, @books)
  }
  claim every epoch in @confirmed_epochs {
    epoch < @baton.epoch or (epoch == @baton.epoch and @nodes[Int(@baton.owner)].is_owner())
  }

  claim @closes.size == @books.open_cycle
  claim every cycle, invoices in @closes { is_full_set(invoices, @books.accounts, cycle) }
  claim every invoices in @closes {
    every invoice in invoices {
      invoice.times_listed(@watched)
        == Int(invoice.account == @watched.account and @due == invoice.cycle)
    }
  }

  claim @books.accounts.has(@watched.account)
  claim @books.accepted.has(@watched.id) == (@due is not none)
  claim if @is_acknowledged { @due is not none }
  claim if @due is some(due) {
    0 <= due and @watched.cycle <= due <= max(@watched.cycle, @books.open_cycle)
  }
  claim @books.unbilled.count_of(@watched) == Int(@due is some(due) and due >= @books.open_cycle)

// There's one invoice for each account, and they're all for this cycle.
spec fn is_full_set(invoices: [Invoice], accounts: Accounts, cycle: Cycle) -> Bool {
  invoices.size == accounts.end - accounts.first and every at, invoice in invoices {
    invoice.account == accounts.first + at and invoice.cycle == cycle and invoice.is_consistent()
  }
}

// The route is the latest move's, or is older.
spec fn is_issued(route: Route, baton: Route) -> Bool {
  route == baton or route.epoch < baton.epoch
}

spec fn holds(custody: Custody, baton: Route, books: Ledger) -> Bool {
  custody.route == baton and custody.ledger is some(ledger) and identical(ledger, books)
}

// An offer of this ledger would be ignored by its receiver, or else it's the true ledger.
spec fn is_harmless(
  route: Route,
  ledger: Ledger,
  nodes: [Custody],
  baton: Route,
  books: Ledger,
) -> Bool {
  is_issued(route, baton)
    and 0 <= Int(route.owner) < nodes.size
    and (nodes[Int(route.owner)].route.epoch >= route.epoch
      or (route == baton and identical(ledger, books)))
}

pub fn Cluster.new(
  node_count: Size,
  first_owner: Size,
  accounts: Accounts,
  watched: Record,
) -> Cluster {
  require first_owner < node_count and accounts.has(watched.account)

  books = Ledger(accounts)
  nodes = List.filled_by(node_count, at => Custody(NodeId(at), NodeId(first_owner), books))
  baton = Route { epoch: 0, owner: NodeId(first_owner) }
  Cluster { nodes, baton, giver: first_owner, books, watched }
}

// All that the proof assumes: messages aren't forged, a move names a node that exists, and no two
// records have the same id.
spec fn Cluster.may_happen(self, at: Int, event: Event) -> Bool {
  match event {
    :offered(offer) => Int(offer.route.owner) == at
      and any sent in @offers { identical(sent, offer) }
    :confirmed(epoch) => @confirmed_epochs.has(epoch)
    :move_wanted(to) => 0 <= Int(to) < @nodes.size
    :submitted(record) => record.id != @watched.id or record == @watched
    :cycle_ended(_) | :offer_due => true
  }
}

pub fn Cluster.step(edit self, at: Size, event: Event) {
  proved require at < @nodes.size and @may_happen(at, event)

  // When a record first reaches the owner, it's acknowledged. It's due in its own cycle, or if that
  // was invoiced already, in the next one that wasn't. After that, its place never changes.
  claim if event == :submitted(@watched) and (old @nodes)[at].is_owner() { @is_acknowledged }
  claim @due
    == if old @due is none and @is_acknowledged {
      max(@watched.cycle, (old @closes).size)
    } else {
      old @due
    }

  // An owner that's told of a cycle's end issues its invoices, and those are never withdrawn.
  claim if event is :cycle_ended(cycle)
      and cycle >= (old @closes).size
      and (old @nodes)[at].is_owner() {
    @closes.size == (old @closes).size + 1
  }

  claim (old @closes).is_prefix_of(@closes)

  reaction = @nodes[at].react(event)
  if reaction.change is some(change) { @nodes[at].apply(change) }

  match reaction.change {
    some(:release(_)) => {
      @baton = @nodes[at].route
      @giver = at
    }
    some(:accept(record)) => {
      if record == @watched { @due = max(record.cycle, @closes.size) }
      @books.accept(record)
    }
    some(:close_cycle(invoices)) => {
      @closes.push(invoices)
      @books.close_cycle()
    }
    else => {}
  }

  match reaction.reply {
    some(:offer(offer)) => @offers.push(offer)
    some(:confirm(_, epoch)) => @confirmed_epochs.push(epoch)
    some(:acknowledge(id)) if id == @watched.id => @is_acknowledged = true
    else => {}
  }
}

pub proof fn never_two_owners(cluster: Cluster, a: Size, b: Size) {
  require a < cluster.nodes.size and b < cluster.nodes.size

  claim if cluster.nodes[a].is_owner() and cluster.nodes[b].is_owner() { a == b }
}

// If nobody owns the shard, a node is offering the true ledger to one that will adopt it.
pub proof fn never_lost(cluster: Cluster) {
  spec receiver = cluster.nodes[Int(cluster.baton.owner)]
  claim (receiver.is_owner() and holds(receiver, cluster.baton, cluster.books))
    or (cluster.nodes[cluster.giver].react(:offer_due).reply is some(:offer(offer))
      and offer.route.owner == receiver.node
      and identical(offer.ledger, cluster.books)
      and receiver.react(:offered(offer)).change is some(:adopt(_)))
}

// No two invoices are for the same account and cycle, whichever nodes issued them.
pub proof fn never_invoiced_twice(cluster: Cluster, a: (Size, Size), b: (Size, Size)) {
  require a.0 < cluster.closes.size and a.1 < cluster.closes[a.0].size
  require b.0 < cluster.closes.size and b.1 < cluster.closes[b.0].size

  spec first = cluster.closes[a.0][a.1]
  spec second = cluster.closes[b.0][b.1]
  claim if first.account == second.account and first.cycle == second.cycle { a == b }

  // Nor is a record listed twice, on one invoice or on two.
  claim first.times_listed(cluster.watched) <= 1
  claim if first.times_listed(cluster.watched) > 0 and second.times_listed(cluster.watched) > 0 {
    a == b
  }
}

// An acknowledged record is on its account's invoice as soon as the cycle that it's due in is
// closed.
pub proof fn acknowledged_is_billed(cluster: Cluster) {
  require cluster.is_acknowledged

  spec record = cluster.watched
  spec position = record.account - cluster.books.accounts.first
  claim cluster.due is some(due)
    and (due >= cluster.closes.size
      or (cluster.closes[due][position].account == record.account
        and cluster.closes[due][position].times_listed(record) == 1))
}
