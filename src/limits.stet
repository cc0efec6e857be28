// The limits on a run's size, and the ranges that they give the options. They catch a few zeros too
// many, which would use up the memory.
import ./layout { CycleLength }

const max_nodes = 1000
const max_shards = 100_000
const max_senders = 100_000
pub const max_records = 10_000_000
pub const max_invoices = 10_000_000
const max_time = 2400h

pub type NodeCount = Int where 1 <= it <= max_nodes
pub type ShardCount = Int where 1 <= it <= max_shards
pub type SenderCount = Int where 1 <= it <= max_senders

// Past these, one option breaks the limit on records or invoices whatever the others are.
pub type AccountCount = Int where 1 <= it <= max_invoices
pub type Rate = Int where 1 <= it <= max_records

pub type CycleCount = Int
  where 1 <= it <= max_records,
    "must be 1 to 10000000, the most records (see --rate) or invoices (see --accounts) in a run"

pub type Time = Duration where it <= max_time, "must be at most 2400h"
pub type CycleTime = CycleLength where it <= max_time, "must be at most 2400h"
pub type Interval = Time where it >= 1ms, "must be at least 1ms"

pub type Index = Int where 0 <= it < 1 << 31
pub type AccountIndex = Int where 0 <= it < max_invoices
pub type ShardIndex = Int where 0 <= it < max_shards
