// What every node and sender is told at the start, and which never changes.
import ./custody { NodeId }
import ./ledger { Accounts, Ledger }
import ./usage { AccountId, Cycle }

pub type ShardId = distinct Int

// Counts have 31 bits, so that the product of two fits in an Int.
pub type Count = Int where 1 <= it < 1 << 31

pub type CycleLength = Duration where it >= 1s, "must be at least 1s"

// The node that each pinned shard belongs on.
pub type Pins = Map<ShardId, NodeId>

pub data Layout {
  nodes: Count,
  shards: Count,
  accounts: Count,
  cycle_length: CycleLength,
  pins: Pins = Map(),
}

pub fn Layout.has_node(self, node: NodeId) -> Bool { 0 <= Int(node) < @nodes }

pub fn Layout.has_shard(self, shard: ShardId) -> Bool { 0 <= Int(shard) < @shards }

pub fn Layout.has_account(self, account: AccountId) -> Bool { 0 <= account < @accounts }

// Each shard has a run of accounts. If there are more shards than accounts, some have none.
pub fn Layout.accounts_of(self, shard: ShardId) -> Accounts {
  require @has_shard(shard)

  claim never panics

  Accounts {
    first: (Int(shard) * @accounts).ceil_div(@shards),
    end: ((Int(shard) + 1) * @accounts).ceil_div(@shards),
  }
}

pub fn Layout.shard_of(self, account: AccountId) -> ShardId {
  require @has_account(account)

  claim never panics

  // The account is in this shard, and in no other.
  claim 0 <= Int(result) < @shards
  claim every shard in 0..@shards {
    @accounts_of(ShardId(shard)).has(account) == (shard == Int(result))
  }

  ShardId(account * @shards / @accounts)
}

pub fn Layout.is_ledger_of(self, shard: ShardId, ledger: Ledger) -> Bool {
  @has_shard(shard) and ledger.accounts == @accounts_of(shard)
}

pub fn Layout.pin_of(self, shard: ShardId) -> NodeId? { @pins.get(shard) }

pub fn Layout.is_pinned(self, shard: ShardId) -> Bool { @pin_of(shard) is not none }

pub fn Layout.first_owner(self, shard: ShardId) -> NodeId {
  @pin_of(shard) else NodeId(Int(shard) % @nodes)
}

// Times are measured from the start of cycle 0. The result is also how many cycles have ended.
pub fn Layout.cycle_at(self, time: Duration) -> Cycle {
  claim if time >= 0s {
    every cycle: Cycle { @has_ended(cycle, time) == (cycle < result) }
  }

  time / @cycle_length
}

pub spec fn Layout.has_ended(self, cycle: Cycle, time: Duration) -> Bool {
  (cycle + 1) * @cycle_length.micros() <= time.micros()
}

test "shards split the accounts as evenly as they can" {
  layout = Layout { nodes: 2, shards: 3, accounts: 7, cycle_length: 1m }
  expect List.filled_by(7, account => Int(layout.shard_of(account))) == [0, 0, 0, 1, 1, 2, 2]
  expect layout.cycle_at(1m - 1us) == 0 and layout.cycle_at(1m) == 1
}
