// A source of usage records. It sends each one until it's acknowledged, by routes that may be
// outdated. It learns of a move when a former owner redirects it, or else by asking every node.
import ./custody { NodeId, Route }
import ./layout { Layout, ShardId }
import ./messages { Packet, Search, ToSender }
import ./usage { AccountId, Cycle, Record, RecordId, SenderId }

// The wait for an acknowledgment doubles with each retry, between these limits.
const first_wait = 1s
const longest_wait = 8s

// A record waits this long before it prompts a search, and searches are this far apart. Both this
// and the longest wait must stay well under the 15s in which a running owner is to get a record.
const search_wait = 5s

type Pending { record: Record, made_at: Duration, sent_at: Duration, wait: Duration = first_wait }

pub type Sender {
  id: SenderId,
  layout: Layout,       // without its pins, which only decide the first routes
  routes: List<Route>,  // by shard
  pending: Map<RecordId, Pending> = Map(),
  next_sequence: Int = 0,
  searched_at: Duration = 0s,
}
  // A number is never given out again.
  claim every id, _ in @pending { id.sequence < @next_sequence }
  claim every method { @id == old @id and @next_sequence >= old @next_sequence }

  // Each record has a route.
  claim @routes.size == @layout.shards
  claim every _, each in @pending { @layout.has_account(each.record.account) }

// The record is still being retried, just as it was made.
spec fn is_pending(
  pending: Map<RecordId, Pending>,
  id: RecordId,
  record: Record,
  made_at: Duration,
) -> Bool {
  pending.get(id) is some(each) and (each.record, each.made_at) == (record, made_at)
}

// The packet is a repeat of one of these records.
spec fn is_retry(packet: Packet, pending: Map<RecordId, Pending>) -> Bool {
  packet is :to_node(_, :submit(record)) and any _, each in pending { each.record == record }
}

// The packet asks a node who owns a shard, and gives the epoch of the route that the sender has.
spec fn Sender.asks(self, packet: Packet, node: Int, shard: ShardId) -> Bool {
  packet is :to_node(to, :search(search))
    and (Int(to), search.sender) == (node, @id)
    and search.epochs.get(shard) == @routes[Int(shard)].epoch
}

pub fn Sender.new(id: SenderId, layout: Layout) -> Sender {
  routes =
    List.filled_by(layout.shards, at => Route { epoch: 0, owner: layout.first_owner(ShardId(at)) })

  // There may be 100,000 senders, so a copy of the pins in each would take a lot of memory.
  Sender { id, layout: Layout { ..layout, pins: Map() }, routes }
}

pub fn Sender.is_idle(self) -> Bool { @pending.is_empty() }

// Makes a record of usage that happened just now, and returns it with the packet to send.
pub fn Sender.submit(edit self, account: AccountId, units: u16, now: Duration) -> (Record, Packet) {
  claim result.0.id == RecordId { sender: @id, sequence: old @next_sequence }
    and @next_sequence > result.0.id.sequence
  claim (result.0.account, result.0.units) == (account, units)
    and is_pending(@pending, result.0.id, result.0, now)
  claim result.1 is :to_node(_, :submit(sent)) and sent == result.0
  claim @searched_at == old @searched_at

  // It adds that record to those that are being retried, and changes no other.
  claim every id, each in old @pending { is_pending(@pending, id, each.record, each.made_at) }
  claim every id, each in @pending {
    id == result.0.id or is_pending(old @pending, id, each.record, each.made_at)
  }

  // The record belongs to the cycle that's under way.
  claim if now >= 0s {
    @layout.has_ended(result.0.cycle - 1, now) and not @layout.has_ended(result.0.cycle, now)
  }

  id = RecordId { sender: @id, sequence: @next_sequence }
  @next_sequence += 1
  record = Record { id, account, cycle: @layout.cycle_at(now), units }
  @pending[id] = Pending { record, made_at: now, sent_at: now }
  (record, packet_for(record, @layout, @routes))
}

pub fn Sender.receive(edit self, message: ToSender, now: Duration) -> List<Packet> {
  // Only its own acknowledgment makes a sender give a record up.
  claim every id, each in old @pending {
    message == :acknowledge(id) or is_pending(@pending, id, each.record, each.made_at)
  }

  claim every id, each in @pending { is_pending(old @pending, id, each.record, each.made_at) }
  claim every packet in result { is_retry(packet, old @pending) }
  claim @searched_at == old @searched_at

  // A newer route sends all of its shard's records to the node that it names.
  claim if message is :redirect(shard, route) | :found(shard, route)
      and route.epoch > (old @routes)[Int(shard)].epoch {
    every _, each in old @pending {
      @layout.shard_of(each.record.account) != shard
        or result.has(:to_node(route.owner, :submit(each.record)))
    }
  }

  var packets = List<Packet>()
  match message {
    :acknowledge(id) => _ = @pending.swap_remove(id)

    // An older route comes from a delayed message, or from a new owner that the offer hasn't
    // reached yet. Following it would send records around in a circle.
    :redirect(shard, route) | :found(shard, route) => if route.epoch > @routes[Int(shard)].epoch {
      @routes[Int(shard)] = route
      for _, edit pending in @pending {
        if @layout.shard_of(pending.record.account) != shard { continue }
        pending = Pending { ..pending, sent_at: now, wait: first_wait }
        packets.push(packet_for(pending.record, @layout, @routes))
      }
    }
  }

  packets
}

// Sends again each record that has waited too long, and looks for the owners if that isn't helping.
pub fn Sender.tick(edit self, now: Duration) -> List<Packet> {
  claim every id, each in old @pending { is_pending(@pending, id, each.record, each.made_at) }
  claim every id, each in @pending { is_pending(old @pending, id, each.record, each.made_at) }
  claim every packet in result {
    is_retry(packet, old @pending) or packet is :to_node(_, :search(_))
  }

  // Only a search puts off the next one.
  claim @searched_at == old @searched_at
    or (@searched_at == now and any packet in result { packet is :to_node(_, :search(_)) })

  // Every node is asked about a record that has waited 5s, unless the last search was more recent.
  claim every _, each in old @pending {
    if now - each.made_at >= 5s and now - old @searched_at >= 5s {
      every node in 0..@layout.nodes {
        any packet in result { @asks(packet, node, @layout.shard_of(each.record.account)) }
      }
    }
  }

  var packets = List<Packet>()
  for _, edit pending in @pending {
    if now - pending.sent_at < pending.wait { continue }
    pending.sent_at = now
    pending.wait = min(pending.wait * 2, longest_wait)
    packets.push(packet_for(pending.record, @layout, @routes))
  }

  if @should_search(now) {
    @searched_at = now
    packets.append(@search())
  }

  packets
}

// This goes by when a record was made, so that a long trail of redirects can't put a search off.
fn Sender.should_search(self, now: Duration) -> Bool {
  now - @searched_at >= search_wait
    and @pending.any((_, pending) => now - pending.made_at >= search_wait)
}

// Any of the other nodes may be down, so each is asked. One message covers all the shards that have
// records waiting, however many those are.
fn Sender.search(self) -> List<Packet> {
  claim result.size == @layout.nodes
  claim every node, packet in result {
    packet is :to_node(_, :search(_))
      and every _, each in @pending { @asks(packet, node, @layout.shard_of(each.record.account)) }
  }

  var epochs = Map<ShardId, Int>()
  for _, pending in @pending {
    shard = @layout.shard_of(pending.record.account)
    epochs[shard] = @routes[Int(shard)].epoch
  }

  List.filled_by(
    @layout.nodes,
    id => Packet.to_node(NodeId(id), :search(Search { sender: @id, epochs })),
  )
}

fn packet_for(record: Record, layout: Layout, routes: [Route]) -> Packet {
  :to_node(routes[Int(layout.shard_of(record.account))].owner, :submit(record))
}
