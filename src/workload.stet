// Made-up usage. In each cycle a few accounts are hot, which is what makes the nodes' loads uneven.
import ./dice { Dice, Percent }
import ./layout { Count, Layout }
import ./usage { AccountId, Cycle, SenderId }

const hot_account_count = 3
const max_units = 100

pub data Demand {
  senders: Count,
  rate: Count,         // records each second, from all the senders together
  hot_share: Percent,  // of the records are for the hot accounts
}

pub data Usage { time: Duration, sender: SenderId, account: AccountId, units: u16 }

pub type Workload {
  dice: Dice,
  layout: Layout,
  demand: Demand,
  made: Int = 0,
  hot_accounts: List<AccountId> = [],
  hot_cycle: Cycle? = none,
}

pub fn Workload.new(seed: Int, layout: Layout, demand: Demand) -> Workload {
  Workload { dice: Dice(seed, :usage), layout, demand }
}

// Returns usage in order of time, without end. Each has a random moment in its own slot of time.
pub fn Workload.next(edit self) -> Usage {
  time = (1s * @made + @dice.time_between(0s, 999ms)) / @demand.rate
  @made += 1

  cycle = @layout.cycle_at(time)
  if @hot_cycle != cycle {
    @hot_cycle = cycle
    @hot_accounts.clear()
    for _ in 0..hot_account_count { @hot_accounts.push(@dice.below(@layout.accounts)) }
  }

  account = if @dice.happens(@demand.hot_share) {
    @hot_accounts[@dice.below(hot_account_count)]
  } else {
    @dice.below(@layout.accounts)
  }

  Usage {
    time,
    sender: @dice.below(@demand.senders),
    account,
    units: u16(1 + @dice.below(max_units)),
  }
}

test "usage comes in order at the given rate, and the hot accounts change with the cycle" {
  layout = Layout { nodes: 1, shards: 1, accounts: 1000, cycle_length: 10s }
  var workload = Workload(1, layout, Demand { senders: 2, rate: 7, hot_share: 100 })
  var usage = List<Usage>()
  for _ in 0..140 { usage.push(workload.next()) }

  expect usage.map(each => each.time).is_sorted()
  expect usage[69].time < 10s <= usage[70].time
  expect Set.of(usage[..70].map(each => each.account)).size == 3
  expect Set.of(usage.map(each => each.account)).size == 6
}
