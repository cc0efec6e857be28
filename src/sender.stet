// A source of usage records. It sends each one until it's acknowledged, by routes that may be
// outdated, since it only learns of a move when a former owner redirects it.
import ./custody { Route }
import ./layout { Layout, ShardId }
import ./messages { Packet, ToSender }
import ./usage { AccountId, Cycle, Record, RecordId, SenderId }

// The wait for an acknowledgment doubles with each retry, between these limits.
const first_wait = 1s
const longest_wait = 8s

type Pending { record: Record, sent_at: Duration, wait: Duration = first_wait }

pub type Sender {
  id: SenderId,
  layout: Layout,
  routes: List<Route>,  // by shard
  pending: Map<RecordId, Pending> = Map(),
  next_sequence: Int = 0,
}
  // A number is never given out again.
  claim every id, _ in @pending { id.sequence < @next_sequence }
  claim every method { @id == old @id and @next_sequence >= old @next_sequence }

// The record is still being retried, just as it was made.
spec fn is_pending(pending: Map<RecordId, Pending>, id: RecordId, record: Record) -> Bool {
  pending.get(id) is some(each) and each.record == record
}

// The packets are only repeats of these records.
spec fn are_retries(packets: [Packet], pending: Map<RecordId, Pending>) -> Bool {
  every packet in packets {
    packet is :to_node(_, :submit(record)) and any _, each in pending { each.record == record }
  }
}

pub fn Sender.new(id: SenderId, layout: Layout) -> Sender {
  routes =
    List.filled_by(layout.shards, at => Route { epoch: 0, owner: layout.first_owner(ShardId(at)) })
  Sender { id, layout, routes }
}

pub fn Sender.is_idle(self) -> Bool { @pending.is_empty() }

// Makes a record of usage that happened just now, and returns it with the packet to send.
pub fn Sender.submit(edit self, account: AccountId, units: u16, now: Duration) -> (Record, Packet) {
  claim result.0.id == RecordId { sender: @id, sequence: old @next_sequence }
    and @next_sequence > result.0.id.sequence
  claim (result.0.account, result.0.units) == (account, units)
    and is_pending(@pending, result.0.id, result.0)
  claim result.1 is :to_node(_, :submit(sent)) and sent == result.0

  // It adds that record to those that are being retried, and changes no other.
  claim every id, each in old @pending { is_pending(@pending, id, each.record) }
  claim every id, each in @pending {
    id == result.0.id or is_pending(old @pending, id, each.record)
  }

  // The record belongs to the cycle that's under way.
  claim if now >= 0s {
    @layout.has_ended(result.0.cycle - 1, now) and not @layout.has_ended(result.0.cycle, now)
  }

  id = RecordId { sender: @id, sequence: @next_sequence }
  @next_sequence += 1
  record = Record { id, account, cycle: @layout.cycle_at(now), units }
  @pending[id] = Pending { record, sent_at: now }
  (record, packet_for(record, @layout, @routes))
}

pub fn Sender.receive(edit self, message: ToSender, now: Duration) -> List<Packet> {
  // Only its own acknowledgment makes a sender give a record up.
  claim every id, each in old @pending {
    message == :acknowledge(id) or is_pending(@pending, id, each.record)
  }

  claim every id, each in @pending { is_pending(old @pending, id, each.record) }
  claim are_retries(result, old @pending)

  var packets = List<Packet>()
  match message {
    :acknowledge(id) => _ = @pending.swap_remove(id)

    // An older route comes from a delayed message, or from a new owner that the offer hasn't
    // reached yet. Following it would send records around in a circle.
    :redirect(shard, route) => if route.epoch > @routes[Int(shard)].epoch {
      @routes[Int(shard)] = route
      for _, edit pending in @pending {
        if @layout.shard_of(pending.record.account) != shard { continue }
        pending = Pending { record: pending.record, sent_at: now }
        packets.push(packet_for(pending.record, @layout, @routes))
      }
    }
  }

  packets
}

// Sends again each record that has waited too long.
pub fn Sender.tick(edit self, now: Duration) -> List<Packet> {
  claim every id, each in old @pending { is_pending(@pending, id, each.record) }
  claim every id, each in @pending { is_pending(old @pending, id, each.record) }
  claim are_retries(result, old @pending)

  var packets = List<Packet>()
  for _, edit pending in @pending {
    if now - pending.sent_at < pending.wait { continue }
    pending.sent_at = now
    pending.wait = min(pending.wait * 2, longest_wait)
    packets.push(packet_for(pending.record, @layout, @routes))
  }

  packets
}

fn packet_for(record: Record, layout: Layout, routes: [Route]) -> Packet {
  :to_node(routes[Int(layout.shard_of(record.account))].owner, :submit(record))
}
