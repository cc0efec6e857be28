// What `--move`, `--crash`, `--maintain` and `--pin` ask for. Each one's stand-in is the values
// that follow its option, so the command line is read straight into these.
import ./custody { NodeId }
import ./layout { ShardId }
import ./limits { Index, Time }

pub data PlannedMove { shard: ShardId, to: NodeId, time: Duration }
pub data PlannedCrash { node: NodeId, time: Duration, downtime: Duration }
pub data PlannedMaintenance { node: NodeId, time: Duration, downtime: Duration }
pub data Pin { shard: ShardId, node: NodeId }

pub PlannedMove is StandIn {
  fn stand_in(self) -> (Index, Index, Time) { (Int(@shard), Int(@to), @time) }

  fn from_stand_in(take values: (Index, Index, Time)) -> PlannedMove? {
    (shard, to, time) = values
    PlannedMove { shard: ShardId(shard), to: NodeId(to), time }
  }
}

pub PlannedCrash is StandIn {
  fn stand_in(self) -> (Index, Time, Time) { (Int(@node), @time, @downtime) }

  fn from_stand_in(take values: (Index, Time, Time)) -> PlannedCrash? {
    (node, time, downtime) = values
    PlannedCrash { node: NodeId(node), time, downtime }
  }
}

pub PlannedMaintenance is StandIn {
  fn stand_in(self) -> (Index, Time, Time) { (Int(@node), @time, @downtime) }

  fn from_stand_in(take values: (Index, Time, Time)) -> PlannedMaintenance? {
    (node, time, downtime) = values
    PlannedMaintenance { node: NodeId(node), time, downtime }
  }
}

pub Pin is StandIn {
  fn stand_in(self) -> (Index, Index) { (Int(@shard), Int(@node)) }

  fn from_stand_in(take values: (Index, Index)) -> Pin? {
    (shard, node) = values
    Pin { shard: ShardId(shard), node: NodeId(node) }
  }
}
