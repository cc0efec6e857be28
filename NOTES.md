# Notes

## Open questions about the spec
- Should the limit on invoices count the time that a drain waits for a node that's down? The owner's rule doesn't, so `--accounts 10000 --crash 2 0s 999m --maintain 1 1m 999m` is accepted, and issues about twice the limit.
- With `--lying-disks`, is a `--move` lost if a crash loses its save after its offer has gone out? It's taken to be, so it starts again like any other that wasn't saved.

## Rules that must always hold
1. Usage that was acknowledged is billed: it's on an invoice of its own account, wherever it was first sent.
2. Nobody is billed twice for one record, or for usage that never happened.
3. Once failures clear, each account has exactly one invoice for each cycle that has ended.
4. A record that arrives after its cycle was invoiced is on the next invoice, marked late. Any other is on its own cycle's invoice, unmarked.
5. An invoice's total is the sum of its records.
6. A shard never has two owners, and is never lost in a move.
7. No cycle is invoiced before it ends.
8. The same seed and options give the same run.
9. A node that's down doesn't hold up the records of a shard whose owner is running. Once a shard has had the same running owner for 15s, with no message lost or held up, that owner has accepted every record for it that was made before those 15s.
10. Wherever a sender looks, only the owner acknowledges a record.
11. No shard ever waits for a node that's stopped for maintenance, whatever messages are lost, repeated or delayed, and whichever nodes crash. A node stops only when it owns no shard and none is on its way to it or from it, which it decides from what it saved and from messages.
12. A draining node gives no shard to a node that has been down since before the drain began.
13. With every node running, and no message lost or held up, a drain ends within 5s, and gives no node more than an even share of its shards, rounded up.
14. One node is in maintenance at a time, in order of TIME and then of the command line.
15. Only its own node's drain takes a pinned shard off that node, and not until every other node has answered that drain. Uneven load and crashes never do.
16. Every run ends with each pinned shard on its node.
17. Every `--move` gets its shard to its node, in order, whichever nodes crash. One that was saved is never repeated.
18. A run's time grows in step with its length, however many senders it has.

## Other rules
- Nodes, shards, accounts, senders and cycles are numbered from 0. Record `2-17` is sender 2's record number 17.
- Each shard has a run of consecutive accounts, and the shards are first dealt to the nodes in turn. A pinned shard starts on its own node instead, which changes no other shard's place.
- A record belongs to the cycle in which its usage happened. The moment that a cycle ends is part of the next.
- A record arrives when its shard's owner accepts it. Reaching a former owner, or an owner that's down, doesn't count.
- An account with no usage gets an invoice of 0.
- Invoices are in units, and not money.
- There's no grace period. A node looks every 500ms for cycles that have ended, and invoices all of them at once, so records that waited out a crash are usually late.
- A record that reaches an owner that's behind with its invoices waits for its own cycle's invoice.
- An invoice is issued when it reaches its node's disk, and stays there when the shard moves.
- A move can't be called off. If the receiver is down, the shard waits for it.
- A node that crashes always comes back. Shards aren't replicated, so one waits while its owner is down.
- Senders don't crash, all clocks agree, and a crash never tears or damages a save.
- Random crashes and straddles only hit a running node. A `--crash` of one that's already down keeps it down until both crashes are over.
- A straddle picks among the shards that aren't pinned, and have an account and a running owner. If there's none, that close has no straddle. `--move` may move an empty shard.
- A straddle's receiver is never in maintenance, and is running if the giver is draining. With no such node, the straddle only crashes the owner.
- A sender retries after 1s, and doubles the wait up to 8s.
- A sender keeps searching for as long as a record waits, even if that's because the owner is down or a move can't finish. Searches and their answers are lost, repeated, delayed and counted like other messages, but an answer isn't counted as a redirect.
- Searching may add at most half to the messages of the three runs in test/traffic.sh.
- Rebalancing needs a gap of over a quarter of the busier node's load, which is also more than chance would explain. A node that has just started or taken part in a move sits out until it has measured a whole 5s window. It may still be given a shard, by a node that had already heard its load.
- Faults stop 1s after the last cycle with usage, or at the last TIME of a `--move`, `--crash` or `--maintain` if that's later. The run goes on until everything is billed, all maintenance is over and every pinned shard is on its node, and any further cycles get invoices too.
- A run fails the audit if it still has work two cycles, a minute and a second per node after the last crash, stop or delay is over and the last `--move` and drain have begun. A drain that's still going then has never ended.
- `--move` waits until a running node that isn't draining owns the shard, and until its receiver isn't in maintenance. A shard's moves keep their order. One to the node that already owns it does nothing. One that a crash loses before it's saved waits and starts again, ahead of its shard's later moves. A straddle's move isn't started again.
- A node is in maintenance from when it begins to drain until it's back in service. One that's down when its turn comes isn't yet, but later turns wait for it.
- A `--maintain` comes before a `--move` or a `--crash` with the same TIME. When a node is back in service, the moves that waited for it start before the next drain does.
- A drain needs an answer from every other node, so it waits for any that's down. It hands its shards over once all have answered. After 1s, it hands all but its own pinned shards to those that have. Its own crash makes it ask them all again. A node that crashes after answering may still be given one. A draining node takes no part in rebalancing.
- Senders aren't told of a drain. One that still sends to the stopped node finds the new owner by searching, after 5s, so a stop in the last seconds of a cycle makes some records late.
- A stopped node that a `--crash` keeps down is shown as `stopped` until it's back in service, and that crash isn't counted. A draining node that's down is shown as `crashed`.
- The end of a stop is traced as `is back in service`, and not as a restart.
- A drain's time runs from its beginning to the stop, crashes included. Its count of shards includes those that reached the node meanwhile.
- A node that's in service and lacks one of its pinned shards asks every other node for it, every 500ms. The owner gives it back when asked, unless it's draining: then it deals the shard out with the rest, to keep rules 12 and 13, and the next owner gives it back. These are counted and traced like any other messages and moves.
- While a pinned shard is away, its records count toward the load of the node that has it, and rebalancing and straddles still leave it alone.
- A `--move` of a pinned shard to its own node is like any other, so it does nothing if the shard is there.
- `nodes` stars a pinned shard wherever it is, even in the `moving` line.
- `nodes --at` reflects just the events that `trace` prints with that time or an earlier one. `trace` rounds times down to the millisecond.
- `nodes` runs and audits the whole run, like the other commands, whatever `--at` is.
- Every command refuses a run that's over a limit before it simulates anything, with exit 2 and a message that names the option and the limit. Too many records are put down to `--rate`, and too many invoices to `--accounts`. A value too large even to read, such as a number that overflows 64 bits or a time of 2400000000h, is refused with just the option's name. `--help` offers no range that goes past a limit.
- In `run`'s summary, a count of one takes the singular, and no count has a comma.
- A sweep that would go past the last seed, 4294967295, is refused.
- A seed gives the same usage whatever the faults.
