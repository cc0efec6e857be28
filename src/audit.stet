// Judges a run by the spec's rules. It sees the usage, and what the nodes saved and sent, and works
// out for itself where each record belongs. It mustn't call the code that it judges.
import ./custody { NodeId }
import ./layout { Layout, ShardId }
import ./node { Effect }
import ./usage { AccountId, Cycle, Invoice, Line, Record, RecordId }

pub type Violation =
  | never_acknowledged(RecordId)
  | never_billed(RecordId)
  | billed_twice(RecordId)
  | made_up(RecordId)
  | wrong_invoice(RecordId)
  | wrong_late_mark(RecordId)
  | wrong_total(AccountId, Cycle)
  | too_early(AccountId, Cycle)
  | out_of_turn(AccountId, Cycle)
  | missing_invoice(AccountId, Cycle)
  | two_owners(ShardId)
  | no_owner(ShardId)
  | off_its_node(ShardId, NodeId)
  | stopped_too_soon(NodeId, ShardId)
  | never_drained(NodeId)
  | never_settled

Violation is Shown {
  fn text(self) -> Text {
    match self {
      :never_acknowledged(id) => "record {id} was never acknowledged"
      :never_billed(id) => "record {id} was acknowledged, but is on no invoice"
      :billed_twice(id) => "record {id} was billed twice"
      :made_up(id) => "record {id} was billed, but no sender made it"
      :wrong_invoice(id) => "record {id} is on the wrong invoice"
      :wrong_late_mark(id) => "record {id} has the wrong late mark"
      :wrong_total(account, cycle) => "account {account} has the wrong total for cycle {cycle}"
      :too_early(account, cycle) => "account {account} was invoiced before cycle {cycle} ended"
      :out_of_turn(account, cycle) =>
        "account {account} was invoiced twice or out of order for cycle {cycle}"
      :missing_invoice(account, cycle) => "account {account} has no invoice for cycle {cycle}"
      :two_owners(shard) => "shard {Int(shard)} had two owners at once"
      :no_owner(shard) => "shard {Int(shard)} was left with no owner"
      :off_its_node(shard, node) =>
        "shard {Int(shard)} is pinned to node {Int(node)}, but the run didn't end with it there"
      :stopped_too_soon(node, shard) =>
        "node {Int(node)} stopped too soon, before it was done with shard {Int(shard)}"
      :never_drained(node) => "the drain of node {Int(node)} never ended"
      :never_settled => "the cluster still had work to do, long after the faults had cleared"
    }
  }
}

type Tracked {
  record: Record,
  due: Cycle? = none,  // the invoice that it belongs on, which is settled when it arrives
  is_acknowledged: Bool = false,
  is_billed: Bool = false,
}

data Move { from: NodeId, to: NodeId }

pub type Audit {
  layout: Layout,
  records: Map<RecordId, Tracked> = Map(),
  next_invoice: List<Cycle>,          // by account
  owners: List<List<NodeId>>,         // by shard, going by what the nodes have saved
  moves: Map<ShardId, Move> = Map(),  // those that were released, and not yet adopted
  stopped: Set<NodeId> = Set(),
  violations: List<Violation> = [],
}

pub fn Audit.new(layout: Layout) -> Audit {
  owners =
    List.filled_by(layout.shards, shard => List.filled(1, layout.first_owner(ShardId(shard))))
  Audit { layout, next_invoice: List.filled(layout.accounts, 0), owners }
}

pub fn Audit.note_usage(edit self, record: Record) {
  require not @records.has(record.id)

  @records[record.id] = Tracked { record }
}

// Notes a save that has reached a node's disk, or a packet that has left the node.
pub fn Audit.note_effect(edit self, node: NodeId, effect: Effect, now: Duration) {
  match effect {
    :save(_, :accept(record)) => if edit @records.get(record.id) is some(tracked)
        and tracked.due is none {
      tracked.due = max(tracked.record.cycle, @next_invoice[tracked.record.account])
    }
    :save(_, :close_cycle(invoices)) => for invoice in invoices { @check_invoice(invoice, now) }
    :save(shard, :release(to)) => {
      @owners[Int(shard)].retain(owner => owner != node)
      if @owners[Int(shard)].is_empty() { @moves[shard] = Move { from: node, to } }
      if @stopped.has(to) { @violations.push(:stopped_too_soon(to, shard)) }
    }
    :save(shard, :adopt(_)) => {
      _ = @moves.swap_remove(shard)
      @owners[Int(shard)].push_unique(node)
      if @owners[Int(shard)].size > 1 { @violations.push(:two_owners(shard)) }
    }
    :send(:to_sender(_, :acknowledge(id))) => if edit @records.get(id) is some(tracked) {
      tracked.is_acknowledged = true
    }
    :save(_, :drop_ledger) | :save_notice(_) | :send(_) => {}
  }
}

// Notes that a node has stopped for maintenance. No shard may wait for it until it's back.
pub fn Audit.note_stop(edit self, node: NodeId) {
  @stopped.add(node)
  for at, owners in @owners {
    is_moving = @moves.get(ShardId(at)) is some(move) and (move.from == node or move.to == node)
    if is_moving or owners.has(node) { @violations.push(:stopped_too_soon(node, ShardId(at))) }
  }
}

pub fn Audit.note_return(edit self, node: NodeId) { _ = @stopped.swap_remove(node) }

fn Audit.check_invoice(edit self, invoice: Invoice, now: Duration) {
  (account, cycle) = (invoice.account, invoice.cycle)
  if now < @layout.cycle_length * (cycle + 1) { @violations.push(:too_early(account, cycle)) }
  if cycle == @next_invoice[account] {
    @next_invoice[account] += 1
  } else {
    @violations.push(:out_of_turn(account, cycle))
  }

  if invoice.total != invoice.lines.sum(line => Int(line.record.units)) {
    @violations.push(:wrong_total(account, cycle))
  }

  for line in invoice.lines {
    if @check_line(line, account, cycle) is some(violation) { @violations.push(violation) }
  }
}

fn Audit.check_line(edit self, line: Line, account: AccountId, cycle: Cycle) -> Violation? {
  id = line.record.id
  edit tracked = @records.get(id) else return :made_up(id)
  if tracked.record != line.record { return :made_up(id) }
  if tracked.is_billed { return :billed_twice(id) }
  tracked.is_billed = true

  if tracked.record.account != account or tracked.due != cycle { return :wrong_invoice(id) }
  if line.is_late != (tracked.record.cycle != cycle) { return :wrong_late_mark(id) }
  none
}

// Returns every rule that was broken, for a run that's over and had this many whole cycles.
pub fn Audit.verdict(self, cycles: Int) -> List<Violation> {
  var violations = copy @violations
  for id, tracked in @records {
    if not tracked.is_acknowledged {
      violations.push(:never_acknowledged(id))
    } else if not tracked.is_billed {
      violations.push(:never_billed(id))
    }
  }

  for account, cycle in @next_invoice {
    if cycle < cycles { violations.push(:missing_invoice(account, cycle)) }
  }

  for shard, owners in @owners {
    if owners.is_empty() { violations.push(:no_owner(ShardId(shard))) }
  }

  for shard, node in @layout.pins {
    if @owners[Int(shard)] != [node] { violations.push(:off_its_node(shard, node)) }
  }

  violations
}
