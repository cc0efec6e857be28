// All that travels over the network, and what an operator tells a node about maintenance.
import ./custody { NodeId, Offer, Route }
import ./drain { Promise }
import ./layout { Layout, ShardId }
import ./notice { Notice }
import ./planner { Load }
import ./usage { Record, RecordId, SenderId }

// Asks who owns some shards. Each comes with the epoch of the route that the sender has for it.
pub data Search { sender: SenderId, epochs: Map<ShardId, Int> }

pub type ToNode =
  | submit(Record)
  | search(Search)
  | offer(ShardId, Offer)
  | confirm(ShardId, epoch: Int)
  | load(Load, Notice)  // with its node's latest notice, so that others learn when it's back
  | notice(Notice)      // from the operator
  | leaving(Notice)     // from a draining node, to ask for a promise
  | promise(Promise)
  | reclaim(NodeId, Notice)  // from a node that's back in service, to ask for its pinned shards

pub type ToSender =
  | acknowledge(RecordId)
  | redirect(ShardId, Route)  // from a node that isn't the owner, in answer to a record
  | found(ShardId, Route)     // from the owner, in answer to a search

pub type Packet = to_node(NodeId, ToNode) | to_sender(SenderId, ToSender)

// The message is about an account, a shard or a node that exists, and an offer has its own shard's
// ledger.
pub fn ToNode.fits(self, layout: Layout) -> Bool {
  match self {
    :submit(record) => layout.has_account(record.account)
    :search(search) => search.epochs.all((shard, _) => layout.has_shard(shard))
    :offer(shard, offer) => layout.is_ledger_of(shard, offer.ledger)
    :confirm(shard, _) => layout.has_shard(shard)
    :promise(promise) => layout.has_node(promise.node)
    :reclaim(node, _) => layout.has_node(node)
    :load(_, _) | :notice(_) | :leaving(_) => true
  }
}

// The notice that a message carries, which its receiver may learn.
pub spec fn ToNode.carried_notice(self) -> Notice? {
  match self {
    :load(_, notice) | :notice(notice) | :leaving(notice) | :reclaim(_, notice) => notice
    :submit(_) | :search(_) | :offer(_, _) | :confirm(_, _) | :promise(_) => none
  }
}
