# Billing shard rebalancer

A simulated cluster of billing nodes that hand shards of customer accounts to each other while usage keeps arriving. The simulator loses, delays and repeats messages, crashes nodes, and restarts them with only what they saved. An audit then checks that no record was lost or billed twice, and that each account has one invoice per cycle.

## Running it

    stet build -o tmp/rebalancer
    tmp/rebalancer run --seed 7

```text
cycle  invoices  records  late   units  busiest node
    0        48     2320     0  117340           30%
    1        48     2445    80  122327           36%
    2        48     2324    35  116013           29%
    3        48     2474   111  127524           32%
    4        48       37    37    1939           31%

usage     9600 records, 178 redirects from nodes that weren't the owner
messages  35266 sent, 6982 lost, 5548 repeated, 6696 delayed
cluster   15 moves, 22 crashes, ended at 300.5s
audit     passed
```

Four cycles had usage, and the fifth bills the last late records. "Busiest node" is the largest share of records that one node accepted during the cycle.

The same seed and options give the same run, so the other commands can look into it:

    tmp/rebalancer invoices --seed 7 --account 12
    tmp/rebalancer invoices --seed 7 --account 12 --cycle 4 --lines
    tmp/rebalancer invoices --seed 7 --json
    tmp/rebalancer trace --seed 7 --shard 0

You can stage a move and a crash around a close, audit many seeds, or see the audit fail when disks claim to have saved what they haven't:

    tmp/rebalancer trace --scenario calm --cycles 1 --shard 0 --move 0 1 59.99s --crash 1 60s 8s
    tmp/rebalancer sweep --runs 200 --scenario straddle
    tmp/rebalancer run --lying-disks

| `--scenario` | Faults |
|-|-|
| `calm` | none |
| `lossy` | 20% of messages are lost, 20% repeated, and 20% held up for as long as 5s |
| `crashy` | a node crashes about every 15s, for as long as 10s |
| `straddle` | a shard moves as each cycle closes, and its giver, its receiver or both crash |
| `storm` (the default) | all of those |

`--help` lists the options for the cluster's size, the usage and each fault. The exit code is 1 if the audit fails, 2 for a wrong command line, and 3 if output was lost.

A run is all in memory, and a shard never forgets a record's id. Three million records take about 15 seconds and 1 GB.

## How it works

- **Ownership is a baton** (src/custody.stet). Only the owner can move a shard. It saves that it has let go, under a new epoch number, and offers the shard's ledger until the receiver has saved it. There's no coordinator or lease, so a shard waits while its holder is down.
- **The ledger moves with the shard** (src/ledger.stet). It has the unbilled records, the ids already accepted and the next cycle to invoice, so a new owner neither repeats nor skips anything.
- **A node saves before it replies** (src/node.stet). A former owner never acknowledges a record. It tells the sender where the shard went, and the sender retries until an owner does (src/sender.stet).
- **Nodes compare loads every 5s** (src/balancer.stet, src/planner.stet). A busy one gives an idle one the shard that best evens them out.

src/simulator.stet drives those rules, and src/audit.stet judges the result.

## What's proved

src/safety.stet runs the real rules for one shard on any number of nodes, with messages lost, delayed, repeated and reordered in any way. It assumes that messages aren't forged, that no two records have the same id, and that a node saves each change whole before it replies. It's about the steps that don't panic. Then:

- The shard never has two owners. While it has none, a node is offering its up-to-date ledger to one that will take it.
- An owner acknowledges a record that reaches it, and invoices the open cycle when it's told that this has ended.
- Each cycle that's been closed has exactly one invoice for each of the shard's accounts.
- No record is billed twice, and none is billed unless an owner accepted it.
- An acknowledged record is on its account's invoice for its own cycle, or for the next open cycle if its own was invoiced before it arrived, as soon as that cycle is closed.
- An invoice's total is the sum of its records, and just the ones from earlier cycles are marked late.

It's also proved that each account is in exactly one shard, and that the shard chosen to even out two nodes leaves both with less measured load than the busier one had.

## What's only tested

- That a node really saves before it replies, and restarts from just its disk.
- That the cluster catches up once failures clear: every record is acknowledged, every move finishes and every cycle is closed, none before its end.
- Routing, retries, when to rebalance, the simulator and the printed output.

The audit checks the billing and ownership rules again on every run, crashes included. The tests stage each violation that it can report, put a crash at each stage of a move that straddles a close, and try generated clusters with every fault at once.
