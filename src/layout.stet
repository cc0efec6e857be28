// What every node and sender is told at the start, and which never changes.
import ./custody { NodeId }
import ./ledger { Accounts }
import ./usage { AccountId, Cycle }

pub type ShardId = distinct Int

// Counts have 31 bits, so that the product of two fits in an Int.
pub type Count = Int where 1 <= it < 1 << 31

pub type CycleLength = Duration where it >= 1s, "must be at least 1s"

pub data Layout { nodes: Count, shards: Count, accounts: Count, cycle_length: CycleLength }

// Each shard has a run of accounts. If there are more shards than accounts, some have none.
pub fn Layout.accounts_of(self, shard: ShardId) -> Accounts {
  require 0 <= Int(shard) < @shards

  Accounts {
    first: (Int(shard) * @accounts).ceil_div(@shards),
    end: ((Int(shard) + 1) * @accounts).ceil_div(@shards),
  }
}

pub fn Layout.shard_of(self, account: AccountId) -> ShardId {
  require 0 <= account < @accounts

  // The account is in this shard, and in no other.
  claim 0 <= Int(result) < @shards
  claim every shard in 0..@shards {
    @accounts_of(ShardId(shard)).has(account) == (shard == Int(result))
  }

  ShardId(account * @shards / @accounts)
}

pub fn Layout.first_owner(self, shard: ShardId) -> NodeId { NodeId(Int(shard) % @nodes) }

// Times are measured from the start of cycle 0. The result is also how many cycles have ended.
pub fn Layout.cycle_at(self, time: Duration) -> Cycle { time / @cycle_length }

test "shards split the accounts as evenly as they can" {
  layout = Layout { nodes: 2, shards: 3, accounts: 7, cycle_length: 1m }
  expect List.filled_by(7, account => Int(layout.shard_of(account))) == [0, 0, 0, 1, 1, 2, 2]
  expect layout.cycle_at(1m - 1us) == 0 and layout.cycle_at(1m) == 1
}
