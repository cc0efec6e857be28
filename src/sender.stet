// A source of usage records. It sends each one until it's acknowledged, by routes that may be
// outdated, since it only learns of a move when a former owner redirects it.
import ./custody { Route }
import ./layout { Layout, ShardId }
import ./messages { Packet, ToSender }
import ./usage { AccountId, Cycle, Record, RecordId, SenderId }

// The wait for an acknowledgment doubles with each retry, between these limits.
const first_wait = 1s
const longest_wait = 8s

type Pending { record: Record, sent_at: Duration, wait: Duration = first_wait }

pub type Sender {
  id: SenderId,
  layout: Layout,
  routes: List<Route>,  // by shard
  pending: Map<RecordId, Pending> = Map(),
  next_sequence: Int = 0,
}

pub fn Sender.new(id: SenderId, layout: Layout) -> Sender {
  routes =
    List.filled_by(layout.shards, at => Route { epoch: 0, owner: layout.first_owner(ShardId(at)) })
  Sender { id, layout, routes }
}

pub fn Sender.is_idle(self) -> Bool { @pending.is_empty() }

// Makes a record of usage that happened just now, and returns it with the packet to send.
pub fn Sender.submit(edit self, account: AccountId, units: u16, now: Duration) -> (Record, Packet) {
  id = RecordId { sender: @id, sequence: @next_sequence }
  @next_sequence += 1
  record = Record { id, account, cycle: @layout.cycle_at(now), units }
  @pending[id] = Pending { record, sent_at: now }
  (record, packet_for(record, @layout, @routes))
}

pub fn Sender.receive(edit self, message: ToSender, now: Duration) -> List<Packet> {
  var packets = List<Packet>()
  match message {
    :acknowledge(id) => _ = @pending.swap_remove(id)

    // An older route comes from a delayed message, or from a new owner that the offer hasn't
    // reached yet. Following it would send records around in a circle.
    :redirect(shard, route) => if route.epoch > @routes[Int(shard)].epoch {
      @routes[Int(shard)] = route
      for _, edit pending in @pending {
        if @layout.shard_of(pending.record.account) != shard { continue }
        pending = Pending { record: pending.record, sent_at: now }
        packets.push(packet_for(pending.record, @layout, @routes))
      }
    }
  }

  packets
}

// Sends again each record that has waited too long.
pub fn Sender.tick(edit self, now: Duration) -> List<Packet> {
  var packets = List<Packet>()
  for _, edit pending in @pending {
    if now - pending.sent_at < pending.wait { continue }
    pending.sent_at = now
    pending.wait = min(pending.wait * 2, longest_wait)
    packets.push(packet_for(pending.record, @layout, @routes))
  }

  packets
}

fn packet_for(record: Record, layout: Layout, routes: [Route]) -> Packet {
  :to_node(routes[Int(layout.shard_of(record.account))].owner, :submit(record))
}
