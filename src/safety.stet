// A proof that the whole cluster bills rightly, whatever the network does and whenever nodes crash.
// The program never runs it.
//
// A Cluster is the real Machines, with their real Nodes, queues and disks. Its steps may come in
// any order. Anything that was sent may be delivered at any later time, as often as you like, or
// never. The proof watches one record, which may be any, and so also its account and its shard.
import ./custody { Custody, NodeId }
import ./dice { Dice }
import ./layout { Layout, ShardId }
import ./machine { Machine }
import ./messages { Packet, Search }
import ./notice { Notice }
import ./pinning { is_told_to_drain, owns, pins_are_kept }
import ./promises { is_clear, is_latest_or_older, is_timely, is_well_informed, promises_are_kept }
import ./usage { Cycle, Invoice, Record }
import ./witness { Witness, copies }

pub type Step =
  | submit(to: NodeId, Record)  // to any node, however outdated that route is
  | search(to: NodeId, Search)  // for any shards, by any routes
  | deliver(Size)               // the packet with this position among all that were sent
  | tick(Size)
  | move(from: Size, ShardId, to: NodeId)
  | complete(Size)
  | crash(Size)
  | restart(Size)
  | announce(away: NodeId?)  // a maintenance begins or ends
  | tell(NodeId)             // of the latest notice, which may reach it at any later time
  | stop(Size)               // if it's that node's turn, and it has decided that it's drained
  | wait(until: Duration)

pub type Cluster {
  machines: List<Machine>,
  now: Duration = 0s,
  witness: Witness,
  notice: Notice = Notice {},  // the latest
  stopped: Size? = none,
}
  claim @machines.size == @witness.layout.nodes
  claim every at, machine in @machines {
    machine.id == NodeId(at)
      and machine.clock <= @now
      and @witness.knows(at, machine.saved, machine.past())
  }

  claim every machine in @machines {
    every invoice in machine.issued() { @witness.accounts_for(invoice) }
  }

  claim every cycle: Cycle {
    copies_on(@machines, @witness.model.watched, cycle)
      == Int(0 <= cycle < @witness.model.closes.size)
  }

  claim every machine in @machines { is_latest_or_older(machine.notice, @notice) }
  claim every packet in @witness.sent { is_true_of(packet, @machines, @notice) }
  claim if @stopped is some(at) { is_safely_stopped(at, @machines, @notice) }

// A promise about the latest notice, that no more shards will come, still holds.
spec fn is_true_of(packet: Packet, machines: [Machine], latest: Notice) -> Bool {
  :to_node(_, message) = packet else return true
  is_timely(message, latest) and match message {
    :promise(promise) => promise.number != latest.number
      or promise.is_giving
      or (machines.get(Int(promise.node)) is some(machine) and is_clear(machine.disk(), latest))
    else => true
  }
}

spec fn is_safely_stopped(at: Size, machines: [Machine], latest: Notice) -> Bool {
  at < machines.size
    and latest.away == NodeId(at)
    and not machines[at].is_up()
    and (every custody in machines[at].saved { custody.ledger is none })
    and every other, machine in machines { other == at or is_clear(machine.disk(), latest) }
}

// Counts the watched account's invoices for a cycle, on all the disks.
spec fn copies_on(machines: [Machine], watched: Record, cycle: Cycle) -> Int {
  machines.sum(machine => copies(machine.issued(), watched, cycle))
}

// Each pinned shard that was on its node still is, unless that node had been told to drain.
spec fn keeps_pins(before: [Machine], after: [Machine]) -> Bool {
  after.size == before.size and every at, machine in before {
    is_told_to_drain(machine.disk(), machine.past()) or every shard, home in machine.layout.pins {
      home != machine.id or not owns(machine.disk(), shard) or owns(after[at].disk(), shard)
    }
  }
}

pub fn Cluster.new(layout: Layout, watched: Record) -> Cluster {
  require layout.has_account(watched.account)

  // A pinned shard starts on its node.
  claim every machine in result.machines {
    every shard, home in layout.pins {
      if layout.has_shard(shard) { owns(machine.disk(), shard) == (home == machine.id) }
    }
  }

  machines = List.filled_by(layout.nodes, id => Machine(NodeId(id), layout))
  Cluster { machines, witness: Witness(layout, watched) }
}

// All that the proof assumes: a step names things that exist, no two records have the same id,
// time doesn't go backward, and no maintenance begins or ends while a node is stopped.
spec fn Cluster.may_happen(self, step: Step) -> Bool {
  (layout, watched) = (@witness.layout, @witness.model.watched)
  match step {
    :submit(_, record) =>
      layout.has_account(record.account) and (record.id != watched.id or record == watched)
    :search(_, search) => every shard, _ in search.epochs { layout.has_shard(shard) }
    :deliver(position) => position < @witness.sent.size
    :move(at, shard, to) => at < layout.nodes and layout.has_shard(shard) and layout.has_node(to)
    :tick(at) | :complete(at) | :crash(at) | :restart(at) | :stop(at) => at < layout.nodes
    :announce(_) => @stopped is none
    :tell(_) => true
    :wait(until) => until >= @now
  }
}

pub fn Cluster.step(edit self, step: Step, edit dice: Dice) {
  proved require @may_happen(step)

  // A record's place is settled when an owner saves it, and never changes. It's due in its own
  // cycle, or if that was invoiced already, in the next one that wasn't. (A step may save several
  // closes, before the record or after it.)
  spec before = (old @witness).model
  claim @witness.model.due == before.due
    or (before.due is none
      and @witness.model.due is some(due)
      and max(before.watched.cycle, before.closes.size)
        <= due
        <= max(before.watched.cycle, @witness.model.closes.size))

  // No load, move, message or crash takes a pinned shard off its node. Only a drain can.
  claim keeps_pins(old @machines, @machines)

  match step {
    :submit(to, record) => @witness.note_submission(to, record)
    :search(to, search) => @witness.note_search(to, search)
    :deliver(position) => if @witness.sent[position] is :to_node(to, message)
        and @witness.layout.has_node(to) {
      _ = @machines[Int(to)].run(:message(message), @now, edit dice)
    }
    :tick(at) => _ = @machines[at].run(:tick, @now, edit dice)
    :move(at, shard, to) => _ = @machines[at].run(:move(shard, to), @now, edit dice)
    :complete(at) => @finish_effects(at, is_crash: false, edit dice)
    :crash(at) => @finish_effects(at, is_crash: true, edit dice)
    :restart(at) => {
      if not @machines[at].is_up() { @machines[at].restart() }
      if @stopped == at { @stopped = none }
    }
    :announce(away) => @notice = Notice { number: @notice.number + 1, away }
    :tell(to) => @witness.note_notice(to, @notice)
    :stop(at) => @stop(at)
    :wait(until) => @now = until
  }
}

fn Cluster.stop(edit self, at: Size) {
  proved require at < @machines.size

  if @machines[at].notice != @notice or not @machines[at].is_drained() { return }
  @machines[at].stop()
  @stopped = at
}

fn Cluster.finish_effects(edit self, at: Size, is_crash: Bool, edit dice: Dice) {
  proved require at < @machines.size

  claim keeps_pins(old @machines, @machines)

  before = @machines[at].saved
  notice = @machines[at].notice
  spec disk = @machines[at].disk()
  edit machine = @machines[at]
  done = if is_crash { machine.crash(@now, edit dice).0 } else { machine.complete(@now) }
  prove is_well_informed(disk, @machines[at].past(), @notice)
  proof promises_are_kept(disk, done, @machines[at].past(), @notice)
  proof pins_are_kept(disk, done, @machines[at].past(), @notice)
  @witness.note_all(at, done, before, notice, proof_only(@machines[at].past()))
}

// What follows is true after any steps, and is about what's on the disks and on the network.

spec fn Cluster.custody(self, at: Int) -> Custody {
  require 0 <= at < @machines.size

  @machines[at].saved[Int(@witness.shard)]
}

// Counts the lines that list a record, on all the invoices on all the disks.
spec fn times_billed(machines: [Machine], record: Record) -> Int {
  machines.sum(machine => machine.issued().sum(invoice => invoice.times_listed(record)))
}

pub proof fn never_two_owners(cluster: Cluster, a: Size, b: Size) {
  require a < cluster.machines.size and b < cluster.machines.size

  claim if cluster.custody(a).is_owner() and cluster.custody(b).is_owner() { a == b }
}

// The up-to-date ledger is always on a disk: its owner's, or else that of a giver whose receiver
// has yet to see that move.
pub proof fn never_lost(cluster: Cluster) {
  spec model = cluster.witness.model
  spec receiver = cluster.custody(Int(model.baton.owner))
  spec holder = if receiver.is_owner() { receiver } else { cluster.custody(model.giver) }
  claim holder.ledger is some(ledger) and identical(ledger, model.books)
  claim receiver.is_owner()
    or (holder.is_giving()
      and holder.route.owner == receiver.node
      and holder.route.epoch > receiver.route.epoch)
}

// No shard waits for a node that's stopped. Any ledger of any shard, even an empty one, is on
// another node's disk, and isn't on its way to the stopped one.
pub proof fn nothing_waits_for_a_stopped_node(cluster: Cluster, at: Size, shard: Size) {
  require at < cluster.machines.size and shard < cluster.witness.layout.shards

  spec custody = cluster.machines[at].saved[shard]
  claim if cluster.stopped is some(stopped) and (custody.is_owner() or custody.is_giving()) {
    at != stopped and custody.route.owner != NodeId(stopped)
  }
}

// An account never has two invoices for a cycle, and has one for each that its owner has closed.
pub proof fn one_invoice_per_cycle(cluster: Cluster, cycle: Cycle, at: Size) {
  require at < cluster.machines.size

  spec count = copies_on(cluster.machines, cluster.witness.model.watched, cycle)
  claim count <= 1
  claim if cluster.custody(at).is_owner() {
    cluster.custody(at).ledger is some(ledger) and count == Int(0 <= cycle < ledger.open_cycle)
  }
}

// An invoice adds up, has the right late marks and waits for its cycle's end. It lists a record
// only if that's its own account's, is due in its cycle, and was really submitted.
pub proof fn invoices_are_right(cluster: Cluster, at: Size, position: Size) {
  require at < cluster.machines.size and position < cluster.machines[at].invoices.size

  spec issued = cluster.machines[at].invoices[position]
  spec model = cluster.witness.model
  claim issued.invoice.is_consistent()
  claim cluster.witness.layout.has_ended(issued.invoice.cycle, issued.time)
  claim if issued.invoice.times_listed(model.watched) > 0 {
    issued.invoice.account == model.watched.account
      and issued.invoice.cycle == model.due
      and issued.invoice.cycle >= model.watched.cycle
      and any packet in cluster.witness.sent {
        packet is :to_node(_, :submit(record)) and record == model.watched
      }
  }

  prove cluster.machines[at].issued()[position] == issued.invoice
}

// No record is billed twice. One that any node has acknowledged is billed as soon as the cycle that
// it's due in is closed, and until then it's in the up-to-date ledger.
pub proof fn billed_exactly_once(cluster: Cluster) {
  spec model = cluster.witness.model
  spec times = times_billed(cluster.machines, model.watched)
  claim times <= 1
  claim every packet in cluster.witness.sent {
    if packet is :to_sender(_, :acknowledge(id)) and id == model.watched.id {
      model.due is some(due)
        and times == Int(due < model.books.open_cycle)
        and times + model.books.unbilled.items().count_of(model.watched) == 1
    }
  }

  billed_where_due(cluster.machines, cluster.witness)
}

proof fn billed_where_due(machines: [Machine], witness: Witness) {
  require every machine in machines {
    every invoice in machine.issued() { witness.accounts_for(invoice) }
  }

  spec watched = witness.model.watched
  claim times_billed(machines, watched)
    == if witness.model.due is some(due) { copies_on(machines, watched, due) } else { 0 }

  if machines.last() is some(last) {
    billed_where_due(machines[..machines.size - 1], witness)
    listed_where_due(last.issued(), witness)
  }
}

proof fn listed_where_due(invoices: [Invoice], witness: Witness) {
  require every invoice in invoices { witness.accounts_for(invoice) }

  spec watched = witness.model.watched
  claim invoices.sum(invoice => invoice.times_listed(watched))
    == if witness.model.due is some(due) { copies(invoices, watched, due) } else { 0 }

  if invoices.size > 0 { listed_where_due(invoices[..invoices.size - 1], witness) }
}
