// A broken audit would pass every simulation, so each violation is staged here.
import ./custody { Offer, Route }
import ./ledger { Accounts, Ledger }
import ./samples { record }

const id = record(1).id

// One record has been made for account 0, in cycle 0. Node 0 owns the only shard.
fn after_usage() -> Audit {
  var audit = Audit(Layout { nodes: 2, shards: 1, accounts: 2, cycle_length: 1m })
  audit.note_usage(record(1))
  audit
}

fn after_arrival() -> Audit {
  var audit = after_usage()
  audit.arrive()
  audit
}

fn Audit.arrive(edit self) {
  @note_effect(NodeId(0), :save(ShardId(0), :accept(record(1))), 0s)
  @note_effect(NodeId(0), :send(:to_sender(0, :acknowledge(id))), 0s)
}

fn Audit.issue(edit self, invoice: Invoice, now: Duration = 1h) {
  @note_effect(NodeId(0), :save(ShardId(0), :close_cycle([invoice])), now)
}

fn empty(account: AccountId, cycle: Cycle) -> Invoice {
  Invoice { account, cycle, lines: [], total: 0 }
}

fn billing(
  account: AccountId,
  cycle: Cycle,
  is_late: Bool = false,
  usage: Record = record(1),
) -> Invoice {
  Invoice { account, cycle, lines: [Line { record: usage, is_late }], total: usage.units }
}

// The verdict on these invoices, leaving aside any that are missing.
fn Audit.judge(take self, invoices: [Invoice]) -> List<Violation> {
  for invoice in invoices { @issue(invoice) }
  @verdict(0)
}

test "a record has to be acknowledged, and billed just once" {
  expect after_arrival().judge([billing(0, 0)]).is_empty()
  expect after_usage().judge([]) == [:never_acknowledged(id)]
  expect after_arrival().judge([empty(0, 0)]) == [:never_billed(id)]
  expect after_arrival().judge([billing(0, 0), billing(0, 1, true)]) == [:billed_twice(id)]
  expect after_arrival().judge([billing(0, 0, usage: record(1, units: 2))])
    == [:made_up(id), :never_billed(id)]
  expect after_arrival().judge([billing(0, 0, usage: record(2))])
    == [:made_up(record(2).id), :never_billed(id)]
}

test "a record that arrived in time has to be on its own invoice, unmarked" {
  expect after_arrival().judge([billing(1, 0)]) == [:wrong_invoice(id)]
  expect after_arrival().judge([empty(0, 0), billing(0, 1, true)]) == [:wrong_invoice(id)]
  expect after_arrival().judge([billing(0, 0, true)]) == [:wrong_late_mark(id)]
}

test "a late record has to be on the very next invoice, marked" {
  var audit = after_usage()
  audit.issue(empty(0, 0))
  audit.arrive()
  expect audit.judge([billing(0, 1, true)]).is_empty()
  expect audit.judge([billing(0, 1)]) == [:wrong_late_mark(id)]
  expect audit.judge([empty(0, 1), billing(0, 2, true)]) == [:wrong_invoice(id)]
}

test "each account needs one invoice per cycle, that adds up and waits for the cycle's end" {
  var audit = after_arrival()
  audit.issue(billing(0, 0), 1m)
  expect audit.verdict(1) == [:missing_invoice(1, 0)]
  expect audit.judge([empty(0, 0)]) == [:out_of_turn(0, 0)]
  expect audit.judge([empty(0, 2)]) == [:out_of_turn(0, 2)]
  expect audit.judge([Invoice { ..empty(1, 0), total: 1 }]) == [:wrong_total(1, 0)]

  audit.issue(empty(1, 0), 1m - 1ms)
  expect audit.verdict(1) == [:too_early(1, 0)]
}

test "a shard can't have two owners, or end up with none" {
  shard = ShardId(0)
  route = Route { epoch: 1, owner: NodeId(1) }
  offer = Offer { giver: NodeId(0), route, ledger: Ledger(Accounts { first: 0, end: 2 }) }

  var stolen = after_arrival()
  stolen.note_effect(NodeId(1), :save(shard, :adopt(offer)), 0s)
  expect stolen.judge([billing(0, 0)]) == [:two_owners(shard)]

  var moved = after_arrival()
  moved.note_effect(NodeId(0), :save(shard, :release(NodeId(1))), 0s)
  expect moved.judge([billing(0, 0)]) == [:no_owner(shard)]
  moved.note_effect(NodeId(1), :save(shard, :adopt(offer)), 0s)
  expect moved.judge([billing(0, 0)]).is_empty()
}

test "a node can't stop while it owns a shard, or one is on its way to it or from it" {
  (shard, node) = (ShardId(0), NodeId(each(0, 1)))
  route = Route { epoch: 1, owner: NodeId(1) }
  offer = Offer { giver: NodeId(0), route, ledger: Ledger(Accounts { first: 0, end: 2 }) }
  stage = each("before", "during", "after")

  var audit = after_arrival()
  if stage == "before" { audit.note_stop(node) }
  audit.note_effect(NodeId(0), :save(shard, :release(NodeId(1))), 0s)
  if stage == "during" { audit.note_stop(node) }
  audit.note_effect(NodeId(1), :save(shard, :adopt(offer)), 0s)
  if stage == "after" { audit.note_stop(node) }

  is_in_time = stage == "after" and node == NodeId(0)
  expect audit.judge([billing(0, 0)])
    == if is_in_time { [] } else { [:stopped_too_soon(node, shard)] }
}

test "a node that's back in service may be given a shard" {
  var audit = after_arrival()
  audit.note_stop(NodeId(1))
  audit.note_return(NodeId(1))
  audit.note_effect(NodeId(0), :save(ShardId(0), :release(NodeId(1))), 0s)
  expect audit.judge([billing(0, 0)]) == [:no_owner(ShardId(0))]
}

test "a run has to end with each pinned shard on its node" {
  (shard, home, other) = (ShardId(0), NodeId(1), NodeId(0))
  pins = Map.of_pairs([(shard, home)])
  var audit = Audit(Layout { nodes: 2, shards: 1, accounts: 2, cycle_length: 1m, pins })
  ledger = Ledger(Accounts { first: 0, end: 2 })
  expect audit.verdict(0).is_empty()

  audit.note_effect(home, :save(shard, :release(other)), 0s)
  expect audit.verdict(0) == [:no_owner(shard), :off_its_node(shard, home)]
  away = Offer { giver: home, route: Route { epoch: 1, owner: other }, ledger }
  audit.note_effect(other, :save(shard, :adopt(away)), 0s)
  expect audit.verdict(0) == [:off_its_node(shard, home)]

  audit.note_effect(other, :save(shard, :release(home)), 0s)
  back = Offer { giver: other, route: Route { epoch: 2, owner: home }, ledger }
  audit.note_effect(home, :save(shard, :adopt(back)), 0s)
  expect audit.verdict(0).is_empty()
}
