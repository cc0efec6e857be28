// Follows one shard through the effects that leave a cluster's machines, and proves that each one
// that concerns it is a step of its ShardModel. The program never runs it.
import ./conduct { Past, State, after_effect, is_state_of, leads, replay, replay_joined }
import ./custody { Change, Custody, NodeId }
import ./layout { Layout, ShardId }
import ./messages { Packet, Search, ToNode }
import ./node { Effect }
import ./notice { Notice }
import ./shard_model { ShardModel }
import ./usage { Cycle, Invoice, Record }

pub type Witness {
  pub readonly layout: Layout,
  pub readonly shard: ShardId,  // the watched record's
  pub readonly model: ShardModel,
  pub readonly sent: List<Packet> = [],  // all that was ever sent, about any shard
}
  claim @layout.has_account(@model.watched.account)
    and @shard == @layout.shard_of(@model.watched.account)
  claim @model.nodes.size == @layout.nodes and @layout.is_ledger_of(@shard, @model.books)
  claim every packet in @sent { is_known(packet, @layout, @shard, @model) }
  claim if @model.due is not none {
    any packet in @sent {
      packet is :to_node(_, :submit(record)) and record == @model.watched
    }
  }

// The packet is well formed, and if it's about the watched shard or record, the model has it too.
pub spec fn is_known(packet: Packet, layout: Layout, shard: ShardId, model: ShardModel) -> Bool {
  match packet {
    :to_node(to, message) => message.fits(layout) and match message {
      :submit(record) => record.id != model.watched.id or record == model.watched
      :offer(about, offer) => to == offer.route.owner and (about != shard or model.has_offer(offer))
      :confirm(about, epoch) => about != shard or model.confirmed_epochs.has(epoch)
      :search(_) | :load(_, _) | :notice(_) | :leaving(_) | :promise(_) | :reclaim(_, _) => true
    }
    :to_sender(_, :acknowledge(id)) => id != model.watched.id or model.is_acknowledged
    :to_sender(_, :redirect(_, _) | :found(_, _)) => true
  }
}

pub spec fn Witness.was_sent(self, to: NodeId, message: ToNode) -> Bool {
  any packet in @sent { identical(packet, :to_node(to, message)) }
}

// The invoice adds up, and lists the watched record just if that's where it belongs.
pub spec fn Witness.accounts_for(self, invoice: Invoice) -> Bool {
  is_watched = invoice.account == @model.watched.account
  invoice.is_consistent()
    and invoice.times_listed(@model.watched) == Int(is_watched and @model.due == invoice.cycle)
    and (not is_watched or invoice.cycle < @model.closes.size)
}

// Counts the watched account's invoices for a cycle.
pub spec fn copies(invoices: [Invoice], watched: Record, cycle: Cycle) -> Int {
  invoices.count(invoice => invoice.account == watched.account and invoice.cycle == cycle)
}

// All that happened since `earlier` was that node `at` sent some packets and issued these invoices.
pub spec fn Witness.follows(self, earlier: Witness, at: Int, issued: [Invoice]) -> Bool {
  (now, then) = (@model, earlier.model)
  identical((@layout, @shard, now.watched), (earlier.layout, earlier.shard, then.watched))
    and earlier.sent.size <= @sent.size
    and identical(@sent[..earlier.sent.size], earlier.sent)
    and (every other in 0..now.nodes.size {
      other == at or identical(now.nodes[other], then.nodes[other])
    })
    and then.closes.size <= now.closes.size
    and (now.due == then.due
      or (then.due is none and now.due is some(due) and due >= then.closes.size))
    and (every invoice in issued { @accounts_for(invoice) })
    and every cycle: Cycle {
      copies(issued, now.watched, cycle) == Int(then.closes.size <= cycle < now.closes.size)
    }
}

// Each packet that was sent since `earlier` comes from one of these effects.
pub spec fn Witness.has_only_sent(self, effects: [Effect], earlier: Witness) -> Bool {
  every position in earlier.sent.size..@sent.size {
    any effect in effects {
      effect is :send(packet) and identical(packet, @sent[position])
    }
  }
}

// Node `at` has this disk, and has heard only what was sent to it.
pub spec fn Witness.knows(self, at: Int, disk: [Custody], past: Past) -> Bool {
  0 <= at < @layout.nodes
    and identical((past.node, past.layout), (NodeId(at), @layout))
    and is_state_of(disk, NodeId(at), @layout)
    and identical(disk[Int(@shard)], @model.nodes[at])
    and every message in past.heard { @was_sent(NodeId(at), message) }
}

pub fn Witness.new(layout: Layout, watched: Record) -> Witness {
  require layout.has_account(watched.account)

  shard = layout.shard_of(watched.account)
  model =
    ShardModel(layout.nodes, Int(layout.first_owner(shard)), layout.accounts_of(shard), watched)
  Witness { layout, shard, model }
}

pub fn Witness.note_submission(edit self, to: NodeId, record: Record) {
  proved require @layout.has_account(record.account)
  proved require record.id != @model.watched.id or record == @model.watched

  @sent.push(:to_node(to, :submit(record)))
}

pub fn Witness.note_search(edit self, to: NodeId, search: Search) {
  proved require every shard, _ in search.epochs { @layout.has_shard(shard) }

  @sent.push(:to_node(to, :search(search)))
}

pub fn Witness.note_notice(edit self, to: NodeId, notice: Notice) {
  @sent.push(:to_node(to, :notice(notice)))
}

// Notes the effects that have left a node, whose disk held `before` and `old_notice` until then.
pub fn Witness.note_all(
  edit self,
  at: Size,
  effects: [Effect],
  before: [Custody],
  old_notice: Notice,
  past: ProofOnly<Past>,
) {
  proved require @knows(at, before, past)
    and replay(State { shards: before, notice: old_notice }, effects, past) is not none

  spec start = State { shards: before, notice: old_notice }
  claim @follows(old self, at, effects.flat_map(effect => effect.invoices()))
  claim replay(start, effects, past) is some(after) and @knows(at, after.shards, past)
  claim @has_only_sent(effects, old self)

  var disk = copy before, notice = old_notice
  for done, effect in effects {
    invariant leads(start, effects[..done], past, State { shards: disk, notice })
      and @knows(at, disk, past)
    invariant @follows(old self, at, effects[..done].flat_map(each => each.invoices()))
    invariant @has_only_sent(effects, old self)

    proof replay_joined(start, effects[..done + 1], effects[done + 1..], past)
    prove identical(effects[..done + 1] + effects[done + 1..], effects)
    prove identical(effects[..done + 1][..done], effects[..done])
    @note(at, effect, edit disk, edit notice, past)
  }
}

fn Witness.note(
  edit self,
  at: Size,
  effect: Effect,
  edit disk: List<Custody>,
  edit notice: Notice,
  past: ProofOnly<Past>,
) {
  proved require @knows(at, disk, past)
    and after_effect(State { shards: disk, notice }, effect, past) is not none

  claim @follows(old self, at, effect.invoices()) and @knows(at, disk, past)
  claim identical(@sent, if effect is :send(packet) { old @sent + [packet] } else { old @sent })
  claim after_effect(State { shards: old disk, notice: old notice }, effect, past) is some(after)
    and identical(after, State { shards: disk, notice })

  match effect {
    :save(shard, change) => if shard == @shard {
      proof one_copy_each(
        effect.invoices(),
        @model.books.accounts.first,
        @model.books.open_cycle,
        @model.watched,
      )
      @model.save(at, change)
    } else {
      proof other_shard_bills_others(@layout, shard, disk[Int(shard)], change, @model.watched)
    }
    :save_notice(newer) => notice = newer
    :send(packet) => {
      match packet {
        :to_node(_, :offer(shard, offer)) if shard == @shard => @model.send(at, :offer(offer))
        :to_node(to, :confirm(shard, epoch)) if shard == @shard =>
          @model.send(at, :confirm(to, epoch))
        :to_sender(_, :acknowledge(id)) if id == @model.watched.id =>
          @model.send(at, :acknowledge(id))
        else => {}
      }

      @sent.push(packet)
    }
  }

  if effect is :save(shard, change) { disk[Int(shard)].apply(change) }
}

proof fn other_shard_bills_others(
  layout: Layout,
  shard: ShardId,
  custody: Custody,
  change: Change,
  watched: Record,
) {
  require layout.has_account(watched.account) and shard != layout.shard_of(watched.account)
  require custody.may_save(change)
  require if custody.ledger is some(ledger) { layout.is_ledger_of(shard, ledger) }

  claim if change is :close_cycle(invoices) {
    every invoice in invoices {
      invoice.account != watched.account
        and invoice.times_listed(watched) == 0
        and invoice.is_consistent()
    }
  }

  if custody.ledger is some(ledger) {
    prove not layout.accounts_of(ShardId(Int(shard))).has(watched.account)
  }
}

proof fn one_copy_each(invoices: [Invoice], first: Int, closed: Cycle, watched: Record) {
  require every at, invoice in invoices {
    invoice.account == first + at and invoice.cycle == closed
  }

  claim every cycle: Cycle {
    copies(invoices, watched, cycle)
      == Int(cycle == closed and first <= watched.account < first + invoices.size)
  }

  if invoices.size > 0 {
    one_copy_each(invoices[..invoices.size - 1], first, closed, watched)
  }
}
