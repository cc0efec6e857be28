# Notes

## Rules that must always hold
1. Usage that was acknowledged is billed: it's on an invoice of its own account, wherever it was first sent.
2. Nobody is billed twice for one record, or for usage that never happened.
3. Once failures clear, each account has exactly one invoice for each cycle that has ended.
4. A record that arrives after its cycle was invoiced is on the next invoice, marked late. Any other is on its own cycle's invoice, unmarked.
5. An invoice's total is the sum of its records.
6. A shard never has two owners, and is never lost in a move.
7. No cycle is invoiced before it ends.
8. The same seed and options give the same run. A seed gives the same usage whatever the faults.
9. A node that's down doesn't hold up the records of a shard whose owner is running. Once a shard has had the same running owner for 15s, with no message lost or held up, that owner has accepted every record for it that was made before those 15s.
10. Wherever a sender looks, only the owner acknowledges a record.
11. No shard ever waits for a node that's stopped for maintenance, whatever messages are lost, repeated or delayed, and whichever nodes crash. A node stops only when it owns no shard and none is on its way to it or from it, which it decides from what it saved and from messages.
12. A draining node gives no shard to a node that has been down since before the drain began. One that crashes after answering the drain may still be given some.
13. With every node running, and no message lost or held up, a drain ends within 5s, and gives no node more than an even share of its shards, rounded up.
14. One node is in maintenance at a time, from when it begins to drain until it's back in service. Turns go in order of TIME and then of the command line. A node that's down when its turn comes isn't in maintenance yet, but later turns wait for it.
15. Only its own node's drain takes a pinned shard off that node. Uneven load and crashes never do. A drain hands its shards over once every other node has answered it. If that takes more than 1s, it hands them to those that have, but keeps its own pinned shards until all have.
16. Every run ends with each pinned shard on its node.
17. Every `--move` gets its shard to its node, whichever nodes crash, and a shard's moves keep their order. Each waits until a running node owns the shard and neither end is in maintenance, and does nothing if the shard is already there, pinned or not. One that was saved is never repeated. One whose save a crash loses starts again, even if `--lying-disks` had let its offer out.
18. A run's time grows in step with its length, however many senders it has.

## Other rules

### Billing
- Nodes, shards, accounts, senders and cycles are numbered from 0. Record `2-17` is sender 2's record number 17.
- Each shard has a run of consecutive accounts, and the shards are first dealt to the nodes in turn. Pinning one changes no other shard's place.
- A record belongs to the cycle in which its usage happened. The moment that a cycle ends is part of the next.
- A record arrives when its shard's owner accepts it. Reaching a former owner, or an owner that's down, doesn't count.
- An account with no usage gets an invoice of 0.
- Invoices are in units, and not money.
- There's no grace period. A node looks every 500ms for cycles that have ended, and invoices all of them at once, so records that waited out a crash are usually late.
- A record that reaches an owner that's behind with its invoices waits for its own cycle's invoice.
- An invoice is issued when it reaches its node's disk, and stays there when the shard moves.

### Senders
- A sender retries after 1s, and doubles the wait up to 8s.
- A sender keeps searching for as long as a record waits, even if that's because the owner is down or a move can't finish. Searches and their answers are lost, repeated, delayed and counted like other messages, but an answer isn't counted as a redirect.
- Searching may add at most half to the messages of the three runs in test/traffic.sh.
- Senders aren't told of a drain. One that still sends to the stopped node finds the new owner by searching, after 5s, so a stop in the last seconds of a cycle makes some records late.

### Moves and pins
- A move can't be called off. If the receiver is down, the shard waits for it.
- `--move` may move a shard that has no accounts.
- Rebalancing needs a gap of over a quarter of the busier node's load, which is also more than chance would explain. A draining node takes no part. A node that has just started or taken part in a move sits out until it has measured a whole 5s window, though a node that had already heard its load may still give it a shard.
- A node asks for its missing pinned shards every 500ms. The borrower gives one back when asked, unless it's draining: then it deals the shard out with the rest, to keep rules 12 and 13, and the next owner gives it back. These are counted and traced like any other messages and moves.
- While a pinned shard is away, its records count toward the load of the node that has it, and rebalancing and straddles still leave it alone.

### Faults
- A node that crashes always comes back, and senders never crash.
- All clocks agree, and a crash never tears or damages a save.
- Random crashes and straddles only hit a running node. A `--crash` of one that's already down keeps it down until both crashes are over.
- A straddle only picks a shard that has a running owner. If it has none to pick, that close has no straddle. If a crash loses its move, that isn't started again.
- A straddle's receiver is never in maintenance, and is running if the giver is draining. With no such node, the straddle only crashes the owner.

### Maintenance
- A `--maintain` comes before a `--move` or a `--crash` with the same TIME. When a node is back in service, the moves that waited for it start before the next drain does.
- A draining node that crashes has to ask every other node again.

### The end of a run
- Faults stop 1s after the last cycle with usage, or at the last TIME of a `--move`, `--crash` or `--maintain` if that's later. The run goes on until everything is billed, all maintenance is over and every pinned shard is on its node, and any further cycles get invoices too.
- A run fails the audit if it still has work two cycles, a minute and a second per node after the last crash, stop or delay is over and the last `--move` and drain have begun. A drain that's still going then has never ended.

### Commands and output
- A run that's over a limit is refused before anything is simulated, with a message that names the option and the limit. Too many records are put down to `--rate`, and too many invoices to `--accounts`. A value too large even to read, such as a number that overflows 64 bits or a time of 2400000000h, is refused with just the option's name. `--help` offers no range that goes past a limit.
- A sweep that would go past the last seed, 4294967295, is refused.
- In `run`'s summary, a count of one takes the singular, and no count has a comma.
- A drain's time runs from its beginning to the stop, crashes included. Its count of shards includes those that reached the node meanwhile.
- Times in `trace` and `invoices` are rounded down to the millisecond.
- The end of a stop is traced as `is back in service`, and not as a restart.
- A stopped node that a `--crash` keeps down is shown as `stopped` until it's back in service, and that crash isn't counted. A draining node that's down is shown as `crashed`.
- `nodes` stars a pinned shard wherever it is, even in the `moving` line.
- `nodes` runs and audits the whole run, like the other commands, whatever `--at` is.
