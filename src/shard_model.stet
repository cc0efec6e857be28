// A proof that the handoff protocol is safe, whatever the network does. The program never runs it.
//
// A ShardModel is what each of any number of nodes has on its disk for one shard, and all that they
// ever sent about it. Saving and sending are separate steps, and either may happen at any time when
// the disk allows it. So a save's reply may come much later, many times or never.
import ./custody { Change, Custody, NodeId, Offer, Reply, Route }
import ./ledger { Accounts, Ledger }
import ./usage { Cycle, Invoice, Record }

pub type ShardModel {
  pub readonly nodes: List<Custody>,
  pub readonly offers: List<Offer> = [],
  pub readonly confirmed_epochs: List<Int> = [],

  // No node can see these: the latest move, who made it, and the one true ledger.
  pub readonly baton: Route,
  pub readonly giver: Int,
  pub readonly books: Ledger,

  // The invoices that any node issued, with one list for each time that it closed a cycle.
  pub readonly closes: List<List<Invoice>> = [],

  // The proof follows one record, which may be any. Once an owner has accepted it, `due` is the
  // cycle whose invoice it belongs on.
  pub readonly watched: Record,
  pub readonly due: Cycle? = none,
  pub readonly is_acknowledged: Bool = false,
}
  claim every at, custody in @nodes { Int(custody.node) == at }
  claim 0 <= Int(@baton.owner) < @nodes.size and 0 <= @giver < @nodes.size
  claim every custody in @nodes { is_baton_or_older(custody.route, @baton) }

  // Only the latest move's receiver can be an owner, and it has the true ledger.
  claim every custody in @nodes {
    if custody.is_owner() { holds(custody, @baton, @books) }
  }

  // Until the receiver has the ledger, the giver still does.
  claim @nodes[Int(@baton.owner)].is_owner() or holds(@nodes[@giver], @baton, @books)

  claim every custody in @nodes {
    if custody.ledger is some(ledger) { is_harmless(custody.route, ledger, @nodes, @baton, @books) }
  }
  claim every offer in @offers {
    is_harmless(offer.route, offer.ledger, @nodes, @baton, @books)
  }
  claim every epoch in @confirmed_epochs {
    epoch < @baton.epoch or (epoch == @baton.epoch and @nodes[Int(@baton.owner)].is_owner())
  }

  claim @closes.size == @books.open_cycle
  claim every cycle, invoices in @closes { is_full_set(invoices, @books.accounts, cycle) }
  claim every invoices in @closes {
    every invoice in invoices {
      invoice.times_listed(@watched)
        == Int(invoice.account == @watched.account and @due == invoice.cycle)
    }
  }

  claim @books.accounts.has(@watched.account)
  claim @books.accepted.has(@watched.id) == (@due is not none)
  claim if @is_acknowledged { @due is not none }
  claim if @due is some(due) {
    0 <= due and @watched.cycle <= due <= max(@watched.cycle, @books.open_cycle)
  }
  claim @books.unbilled.items().count_of(@watched)
    == Int(@due is some(due) and due >= @books.open_cycle)

// There's one invoice for each account, and they're all for this cycle.
spec fn is_full_set(invoices: [Invoice], accounts: Accounts, cycle: Cycle) -> Bool {
  invoices.size == accounts.end - accounts.first and every at, invoice in invoices {
    invoice.account == accounts.first + at and invoice.cycle == cycle and invoice.is_consistent()
  }
}

spec fn is_baton_or_older(route: Route, baton: Route) -> Bool {
  route == baton or route.epoch < baton.epoch
}

spec fn holds(custody: Custody, baton: Route, books: Ledger) -> Bool {
  custody.route == baton and custody.ledger is some(ledger) and identical(ledger, books)
}

// An offer of this ledger would be ignored by its receiver, or else it's the true ledger.
spec fn is_harmless(
  route: Route,
  ledger: Ledger,
  nodes: [Custody],
  baton: Route,
  books: Ledger,
) -> Bool {
  is_baton_or_older(route, baton)
    and 0 <= Int(route.owner) < nodes.size
    and (nodes[Int(route.owner)].route.epoch >= route.epoch
      or (route == baton and identical(ledger, books)))
}

pub fn ShardModel.new(
  node_count: Size,
  first_owner: Size,
  accounts: Accounts,
  watched: Record,
) -> ShardModel {
  require first_owner < node_count and accounts.has(watched.account)

  books = Ledger(accounts)
  nodes = List.filled_by(node_count, at => Custody(NodeId(at), NodeId(first_owner), books))
  baton = Route { epoch: 0, owner: NodeId(first_owner) }
  ShardModel { nodes, baton, giver: first_owner, books, watched }
}

// All that the proof assumes: messages aren't forged, a move names a node that exists, and no two
// records have the same id.
pub spec fn ShardModel.may_save(self, at: Int, change: Change) -> Bool {
  0 <= at < @nodes.size and @nodes[at].may_save(change) and match change {
    :adopt(offer) => Int(offer.route.owner) == at and @has_offer(offer)
    :drop_ledger => @confirmed_epochs.has(@nodes[at].route.epoch)
    :release(to) => 0 <= Int(to) < @nodes.size
    :accept(record) => record.id != @watched.id or record == @watched
    :close_cycle(_) => true
  }
}

pub spec fn ShardModel.may_send(self, at: Int, reply: Reply) -> Bool {
  0 <= at < @nodes.size and @nodes[at].may_send(reply) and match reply {
    :confirm(_, epoch) => any offer in @offers {
      offer.route.epoch == epoch and Int(offer.route.owner) == at
    }
    :acknowledge(_) | :redirect(_, _) | :offer(_) => true
  }
}

pub spec fn ShardModel.has_offer(self, offer: Offer) -> Bool {
  any sent in @offers { identical(sent, offer) }
}

pub fn ShardModel.save(edit self, at: Size, change: Change) {
  proved require @may_save(at, change)

  // A record is due in its own cycle, or if that was invoiced before it arrived, in the next one
  // that wasn't. After that, its place never changes.
  claim if change == :accept(@watched) {
    old @due is none and @due == max(@watched.cycle, (old @closes).size)
  } else {
    @due == old @due
  }

  // Invoices are never withdrawn.
  claim @closes
    == if change is :close_cycle(invoices) { old @closes + [invoices] } else { old @closes }

  @nodes[at].apply(change)
  match change {
    :release(_) => {
      @baton = @nodes[at].route
      @giver = at
    }
    :accept(record) => {
      if record == @watched { @due = max(record.cycle, @closes.size) }
      @books.accept(record)
    }
    :close_cycle(invoices) => {
      @closes.push(invoices)
      @books.close_cycle()
    }
    :adopt(_) | :drop_ledger => {}
  }
}

pub fn ShardModel.send(edit self, at: Size, reply: Reply) {
  proved require @may_send(at, reply)

  match reply {
    :offer(offer) => @offers.push(offer)
    :confirm(_, epoch) => @confirmed_epochs.push(epoch)
    :acknowledge(id) => if id == @watched.id { @is_acknowledged = true }
    :redirect(_, _) => {}
  }
}

// src/safety.stet proves of the real machines that the true ledger is always on a disk. This adds
// that a move is never stuck: if nobody owns the shard, the giver's rules offer that ledger, and
// the receiver's rules adopt the offer if it arrives.
pub proof fn a_move_can_always_finish(model: ShardModel) {
  spec receiver = model.nodes[Int(model.baton.owner)]
  claim (receiver.is_owner() and holds(receiver, model.baton, model.books))
    or (model.nodes[model.giver].react(:offer_due).reply is some(:offer(offer))
      and offer.route.owner == receiver.node
      and identical(offer.ledger, model.books)
      and receiver.react(:offered(offer)).change is some(:adopt(_)))
}
