// All that travels over the network.
import ./custody { NodeId, Offer, Route }
import ./layout { ShardId }
import ./planner { Load }
import ./usage { Record, RecordId, SenderId }

pub type ToNode = submit(Record) | offer(ShardId, Offer) | confirm(ShardId, epoch: Int) | load(Load)

pub type ToSender = acknowledge(RecordId) | redirect(ShardId, Route)

pub type Packet = to_node(NodeId, ToNode) | to_sender(SenderId, ToSender)
