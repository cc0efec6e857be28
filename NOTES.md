# Notes

## Open questions about the spec
- **When does a record "arrive"?** We take it to be when the shard's current owner accepts it. Reaching a former owner, or an owner that's down, doesn't count.
- **Does an account with no usage get an invoice?** We read "exactly one invoice per cycle" as yes, with a total of 0.
- **Is there a price?** The spec only totals usage, so an invoice is in units and not money.
- **Can a node be lost for good?** The spec's nodes restart with what they saved, so we assume not. Shards aren't replicated, and one waits while its owner is down.

## Rules that must always hold
1. Usage that was acknowledged is billed: it's on an invoice of its own account, wherever it was first sent.
2. Nobody is billed twice for one record, or for usage that never happened.
3. Once failures clear, each account has exactly one invoice for each cycle that has ended.
4. A record that arrives after its cycle was invoiced is on the next invoice, marked late. Any other is on its own cycle's invoice, unmarked.
5. An invoice's total is the sum of its records.
6. A shard never has two owners, and is never lost in a move.
7. The same seed and options give the same run.
