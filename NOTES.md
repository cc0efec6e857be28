# Notes

## Open questions about the spec
None.

## Rules that must always hold
1. Usage that was acknowledged is billed: it's on an invoice of its own account, wherever it was first sent.
2. Nobody is billed twice for one record, or for usage that never happened.
3. Once failures clear, each account has exactly one invoice for each cycle that has ended.
4. A record that arrives after its cycle was invoiced is on the next invoice, marked late. Any other is on its own cycle's invoice, unmarked.
5. An invoice's total is the sum of its records.
6. A shard never has two owners, and is never lost in a move.
7. No cycle is invoiced before it ends.
8. The same seed and options give the same run.
9. A node that's down doesn't hold up the records of a shard whose owner is running. Once a shard has had the same running owner for 15s, with no message lost or held up, that owner has accepted every record for it that was made before those 15s.
10. Wherever a sender looks, only the owner acknowledges a record.

## Other rules
- Nodes, shards, accounts, senders and cycles are numbered from 0. Record `2-17` is sender 2's record number 17.
- Each shard has a run of consecutive accounts, and the shards are first dealt to the nodes in turn.
- A record belongs to the cycle in which its usage happened. The moment that a cycle ends is part of the next.
- A record arrives when its shard's owner accepts it. Reaching a former owner, or an owner that's down, doesn't count.
- An account with no usage gets an invoice of 0.
- Invoices are in units, and not money.
- There's no grace period. A node looks every 500ms for cycles that have ended, and invoices all of them at once, so records that waited out a crash are usually late.
- A record that reaches an owner that's behind with its invoices waits for its own cycle's invoice.
- An invoice is issued when it reaches its node's disk, and stays there when the shard moves.
- A move can't be called off. If the receiver is down, the shard waits for it.
- A node that crashes always comes back. Shards aren't replicated, so one waits while its owner is down.
- Senders don't crash, all clocks agree, and a crash never tears or damages a save.
- Random crashes and straddles only hit a running node. A `--crash` of one that's already down keeps it down until both crashes are over.
- A straddle picks among the shards that have an account and a running owner. If there's none, that close has no straddle. `--move` may move an empty shard.
- A sender retries after 1s, and doubles the wait up to 8s.
- A sender keeps searching for as long as a record waits, even if that's because the owner is down or a move can't finish. Searches and their answers are lost, repeated, delayed and counted like other messages, but an answer isn't counted as a redirect.
- Searching may add at most half to the messages of the three runs in test/traffic.sh.
- Rebalancing needs a gap of over a quarter of the busier node's load, which is also more than chance would explain. A node that has just started or taken part in a move sits out until it has measured a whole 5s window. It may still be given a shard, by a node that had already heard its load.
- Faults stop 1s after the last cycle with usage, or at the last `--move` or `--crash` if that's later. The run goes on until everything is billed, and any further cycles get invoices too.
- A run fails the audit if it still has work two cycles, a minute and a second per node after the last crash or delay is over and the last `--move` has begun.
- `--move` waits until a running node owns the shard, and a shard's moves keep their order. One to the node that already owns it does nothing. A crash can still lose the move before it's saved.
- Every command refuses a run that's over a limit before it simulates anything, with exit 2 and a message that names the option and the limit. Too many records are put down to `--rate`, and too many invoices to `--accounts`. A value too large even to read, such as a number that overflows 64 bits or a time of 2400000000h, is refused with just the option's name. `--help` offers no range that goes past a limit.
- A sweep that would go past the last seed, 4294967295, is refused.
- A seed gives the same usage whatever the faults.
