// How a node gets ready to stop for maintenance:
//  1. It tells every other node that it's leaving.
//  2. Each saves that notice, after which it starts no move to the leaver, and replies with a
//     promise. That says whether a move that it had already started is still unconfirmed.
//  3. The leaver deals its shards out to the nodes that have replied, and keeps asking any node
//     that has yet to reply with nothing on its way. It keeps the shards that are pinned to it until
//     all have replied, since it can't stop before then anyway.
//  4. It may stop once every node has, and its own offers are all confirmed.
// Only the notice is saved. After a crash, the leaver just asks again.
import ./custody { NodeId }

// How long to wait for every reply, before making do with those that have come. It only affects how
// evenly the shards are spread.
const wait_for_promises = 1s

// `number` is the notice's, so that a promise from an earlier drain can't be taken for a new one.
pub data Promise { node: NodeId, number: Int, is_giving: Bool }

pub type Drain {
  first_tick: Duration? = none,
  receivers: List<NodeId> = [],  // the nodes that have replied, and so have run since it began
  pub readonly cleared: Set<NodeId> = Set(),  // those that will send no more shards
  given: Size = 0,
}

pub fn Drain.new() -> Drain { Drain {} }

pub fn Drain.note_promise(edit self, promise: Promise) {
  @receivers.push_unique(promise.node)
  if not promise.is_giving { @cleared.add(promise.node) }
}

// `others` is how many nodes could reply.
pub fn Drain.has_every_reply(self, others: Int) -> Bool { @receivers.size == others }

// Returns true if it's time to hand shards over.
pub fn Drain.tick(edit self, now: Duration, others: Int) -> Bool {
  since = @first_tick else now
  @first_tick = since
  @has_every_reply(others) or now - since >= wait_for_promises
}

// The nodes take turns, so none gets more than an even share.
pub fn Drain.next_receiver(edit self) -> NodeId? {
  if @receivers.is_empty() { return none }
  receiver = @receivers[@given % @receivers.size]
  @given += 1
  receiver
}
