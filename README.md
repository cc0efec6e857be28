# Billing shard rebalancer

This program lets engineers try out the rules by which billing nodes hand customer accounts to each other while usage keeps arriving. It simulates a cluster of nodes that follow those rules. It loses, delays and repeats their messages, crashes them, and restarts them with only what they saved. An audit then checks that no usage was lost or billed twice, and that each account has one invoice for each billing cycle.

## What happens in a run

Accounts are grouped into **shards**, and each shard is owned by one **node** at a time. **Senders** submit **records** of usage, and send each one again until the owner acknowledges it.

When a billing **cycle** ends, the owner **closes** it, which means that it totals each account's records into an invoice. A record that arrives after its cycle was closed goes on the next invoice, and is marked **late**.

When the load is uneven, a shard **moves** from one node, the giver, to another, the receiver. Its **ledger** goes with it, and says what has been accepted and what has been billed. The hardest case is a **straddle**, in which a move and a crash both happen just as a cycle closes.

Before a node stops for maintenance, it **drains**, which means that it hands all of its shards to other nodes. A shard that's **pinned** to a node stays there, except during that node's maintenance.

## Running it

Build the program, and then simulate four nodes for four one-minute cycles, with every kind of fault:

    stet build -o tmp/rebalancer
    tmp/rebalancer run --seed 7

```text
cycle  invoices  records  late   units  busiest node
    0        48     2325     0  117893           29%
    1        48     2433    75  121140           40%
    2        48     2344    42  117351           30%
    3        48     2463    98  126978           42%
    4        48       35    35    1781           44%

usage     9600 records, 181 redirects from nodes that weren't the owner
messages  35851 sent, 7091 lost, 5664 repeated, 6814 delayed
cluster   23 moves, 23 crashes, ended at 300.5s
audit     passed
```

Four cycles had usage, and the fifth bills the last late records. "Busiest node" is the largest share of records that one node accepted during the cycle. A redirect is a node's answer to a record for a shard that it doesn't own. The last line is the audit's verdict.

The exit code is 1 if the audit fails, 2 for a wrong command line, and 3 if output was lost.

### Looking into a run

The same seed and options give the same run, so the other commands can look into it. `invoices` lists its invoices, and `trace` lists its moves, closes, crashes and maintenance in order:

    tmp/rebalancer invoices --seed 7 --account 12
    tmp/rebalancer invoices --seed 7 --account 12 --cycle 4 --lines
    tmp/rebalancer invoices --seed 7 --json
    tmp/rebalancer trace --seed 7 --shard 0

### Choosing the faults

`--scenario` chooses which faults happen. `--help` lists the options that change each fault, the cluster's size and the usage.

| `--scenario` | Faults |
|-|-|
| `calm` | none |
| `lossy` | 20% of messages are lost, 20% repeated, and 20% held up for as long as 5s |
| `crashy` | a node crashes about every 15s, for as long as 10s |
| `straddle` | a shard that has accounts and isn't pinned moves as each cycle closes, and its giver, its receiver or both crash |
| `storm` (the default) | all of those |

You can also stage a straddle yourself with `--move` and `--crash`, audit many seeds with `sweep`, or see the audit fail when disks claim to have saved what they haven't:

    tmp/rebalancer trace --scenario calm --cycles 1 --shard 0 --move 0 1 59.99s --crash 1 60s 8s
    tmp/rebalancer sweep --runs 200 --scenario straddle
    tmp/rebalancer run --lying-disks

### Maintenance

To rehearse an upgrade, `--maintain NODE TIME DOWNTIME` drains a node at TIME, stops it for DOWNTIME and puts it back in service. One node is in maintenance at a time, so giving several nodes the same TIME restarts them one after another. `run` has a line for each drain, and `nodes` shows each node's state and shards at any time:

    tmp/rebalancer run --maintain 0 30s 20s --maintain 1 30s 20s
    tmp/rebalancer nodes --at 40s --scenario calm --maintain 1 30s 10m

```text
node 0 serving 0 4 8 9 12
node 1 stopped
node 2 serving 2 5 6 14
node 3 serving 1 3 7 10 11 13 15
```

A node is `serving`, `draining`, `stopped` or `crashed`. A last line, `moving`, lists any shards that have no owner. `--at` reflects just the events that `trace` prints with that time or an earlier one.

### Pinned shards

To keep a big customer on the node that was sized for it, `--pin SHARD NODE` starts a shard there and keeps it there, however uneven the load is and through any crash. It can be repeated, and `nodes` shows a pinned shard with a star:

    tmp/rebalancer nodes --at 40s --scenario calm --pin 1 2 --pin 4 2

```text
node 0 serving 0 8 12
node 1 serving 5 9 13
node 2 serving 1* 2 4* 6
node 3 serving 3 7 10 11 14 15
```

A pinned shard's records still count toward its node's load, so a busy node gives its other shards away instead. It only leaves for its node's `--maintain`: the node keeps and serves it until every other node has answered the drain, and then lends it to one of them. It comes back once its node is in service again. A lent shard still waits if its borrower crashes, and can't come back until that has restarted. The audit fails if a run ends with it anywhere else. Pinning one shard to two nodes is refused, and so is a `--move` of a pinned shard to any node but its own.

### Limits

Every command refuses a run that's over one of these limits:

| What | At most |
|-|-|
| `--nodes` | 1,000 |
| `--shards` and `--senders` | 100,000 each |
| Any length of time, in any option | 2400h |
| Records, which is `--rate` times `--cycles` times the cycle's length in seconds | 10,000,000 |
| Invoices, which is `--accounts` times the cycles that are counted below | 10,000,000 |

A run goes on invoicing after its usage ends. So for the limit on invoices, take the latest of these times:

- the end of usage
- any `--move`'s TIME
- the end of any `--crash`
- the end of the last stop, counting only that each begins at its TIME or when the one before ends, whichever is later

Add the longer of `--max-downtime` and `--max-delay`, counting each only if the command line gives it. The cycles that have ended by then are counted, and a refusal says how many that was. Catching up can add a few more cycles. The time that a drain waits for a node that's down isn't counted either, so a long stop after a long crash can add many.

Several large values together can still be slow, or use up the memory. A run is all in memory, and a shard never forgets a record's id. Three million records take about 15 seconds and 1 GB, whether they come in four minutes or in a 30-day cycle. A long outage adds to that, since senders keep retrying every record that's waiting.

## How it works

- **Ownership is a baton** (src/custody.stet). Only the owner can move a shard. It saves that it has let go, with the move's number, which `trace` calls its epoch, and offers the shard's ledger until the receiver has saved it. There's no coordinator or lease, so a shard waits while its holder is down.
- **The ledger moves with the shard** (src/ledger.stet). It has the unbilled records, the ids already accepted and the next cycle to invoice, so a new owner neither repeats nor skips anything. Its copies share their memory (src/pages.stet), which keeps a long run's offers and restarts cheap.
- **A node saves before it replies** (src/node.stet). A former owner never acknowledges a record. It tells the sender where the shard went, and the sender retries until an owner does (src/sender.stet).
- **A sender can find the owner by itself** (src/sender.stet). Once a record has waited 5s, the sender asks every node who owns the shards that it has records for, and asks again every 5s. Only an owner answers, so a former owner that's down holds nothing up.
- **Nodes compare loads every 5s** (src/balancer.stet, src/planner.stet). A busy one gives an idle one the unpinned shard that best evens them out.
- **A draining node collects promises** (src/drain.stet). It tells every other node that it's leaving. Each saves that, starts no more moves to it, and replies, saying whether one is still on its way. The leaver deals its shards out to the nodes that have replied, but keeps those that are pinned to it until all have. It stops when all have nothing on the way and its own offers are confirmed. So it waits for any node that's down. The others learn that it's back from its next load, or from an order to move a shard to it.
- **A node reclaims its pinned shards** (src/node.stet). Once it's back in service, it asks every other node for them on each tick of its timer, until it has them all. It can tell from its disk which are missing, so a crash at either end only delays their return.

src/simulator.stet drives those rules, and src/audit.stet judges the result. The files in src/simulator/ make the planned moves, the maintenance and the crashes, and src/simulator/tests/ tests whole runs by subject.

## What's proved

`stet prove` checks these proofs.

src/safety.stet runs a cluster of any size on the simulator's real nodes, save queues and disks. Messages may be lost, delayed, repeated and reordered in any way, and a record or a search for an owner may be sent to any node. Any node may crash at any point, keep any number of its queued saves, in order, and restart. Any node may drain and stop, one at a time. So it covers every way for a move and a crash to straddle a close. These rules are proved, going by what's on the disks and what was sent:

- A shard never has two owners. Its up-to-date ledger is always on a disk: the owner's, or that of a giver whose receiver has yet to adopt it.
- An account never has two invoices for a cycle, and has one for each cycle that its shard's owner has closed.
- No cycle is invoiced before it ends.
- No record is billed twice, on another account's invoice, or without having been submitted.
- An acknowledged record goes on its own cycle's invoice. If it arrived too late for that, it goes on its account's next invoice to be issued, which may be many cycles later. Until then, it's in the up-to-date ledger.
- An invoice's total is the sum of its records, and just the ones from earlier cycles are marked late.
- While a node is stopped for maintenance, it owns no shard, and none is on its way to it or from it. That includes shards with no accounts.
- A pinned shard starts on its node. Whenever it's there, no load, move, message or crash takes it off, except from when that node hears that it's to drain until it has saved that it's back in service.

These hold of each part, wherever the program uses it:

- No acknowledgment, offer or confirmation leaves a node's queue until its disk backs that up. A running node's memory is always its disk plus the queued saves, so the two agree once the queue is empty.
- A node answers every record and confirms every offer. An owner's answer is an acknowledgment, and any other node's is a redirect. On each tick, an owner invoices every cycle that has ended, and a giver repeats its offer.
- Making a change never panics, in memory or on the disk, unless a 64-bit epoch or cycle number overflows. Each account is in exactly one shard, and a record only reaches the ledger that has its account.
- A sender gives each record a new id and the cycle that's under way. It resends just the records that it made, unchanged, and gives one up only for its own acknowledgment.
- A sender's tick asks every node about each record that has waited 5s, unless it searched in the last 5s. An owner answers if the sender's route is older than its own, and a newer route sends all of that shard's waiting records to the node that it names.
- The shard chosen to even out two nodes isn't pinned, and leaves both with less measured load than the busier one had.

The proof is in layers. src/conduct.stet says what a node may save and send, and src/node.stet and src/machine.stet are proved to keep to that. src/shard_model.stet proves the protocol for one shard, and src/witness.stet matches each real effect to one of its steps.

### Where the proofs stop

- They assume that messages aren't forged or damaged, that no two senders have the same id, that clocks agree, and that a save is whole and honest. `--lying-disks` breaks the last of those on purpose.
- They assume that a node stops only in its own turn, and that no maintenance begins or ends until it has restarted. That the simulator keeps to this is only tested.
- They say what never goes wrong, and not that anything finishes.
- They end at the machines. Setting those up from the command line, pins included, is only tested. So is the simulator's loop, which carries packets between them and gathers their invoices.
- The rule about owners leaves out a shard that has no accounts.
- They're about the steps that don't panic. Beyond making a change, it's proved that receiving a well-formed message and finishing queued effects panic only if a counter overflows, and that nodes send only well-formed messages. A tick's arithmetic, in totals and rebalancing, isn't proved to fit.

## What's checked at run time

- A machine panics if it's stopped before its node is drained.
- A node panics on a message that isn't well formed, or a move to a node or of a shard that doesn't exist. A machine panics if time goes backward.
- The audit checks the billing and ownership rules again on every run, that no node stopped too soon, that the cluster caught up and every drain ended, and that each pinned shard ended on its node.

## What's only tested

`stet test --scripts` runs the tests. The rules below hold in every run that the tests try, but they aren't proved.

### Billing and senders

- The cluster catches up once failures clear, so every record is acknowledged, every move finishes and every cycle is closed.
- Once a shard's owner has run for 15s with no message lost or held up, it has every record that was made before then, whichever other nodes are down. The steps of a search are proved, but not how long they take together.
- Searching for owners adds at most half to the messages of three sample runs.
- A sender retries a record on time, and by the newest route that it knows.

### Moves and rebalancing

- Each `--move` gets its shard to its node, once and in order, whichever nodes crash.
- Nodes rebalance when their loads are uneven enough, and a busy node gives to an idle one.

### Maintenance

- Every drain ends, and takes at most 5s if nothing goes wrong.
- A drain spreads its shards evenly if nothing goes wrong.
- A drain gives no shard to a node that was already down when it began.
- Nodes take their turns in order, and each stops for as long as was asked.
- A `--move` waits while either of its ends is in maintenance.
- A straddle never moves a shard to a node in maintenance.

### Pinned shards

- A draining node keeps its own pinned shards until every other node has answered it. It doesn't hold back one that it has only borrowed.
- A node learns that its maintenance is over, and gets its pinned shards back.
- While a pinned shard is away, only a drain moves it anywhere but back to its node.
- Senders know where a pinned shard starts.
- A pinned shard's records count toward its node's load, and a busy node gives the best of its other shards instead.
- A straddle never picks a pinned shard.
- A command line is refused if one of its pins can't be kept.

### The simulator and the commands

- The simulator makes the faults that each scenario and option promises.
- Straddles put the close and a crash inside a move.
- A run's time grows in step with its length, with 1 to 100,000 senders.
- A seed repeats its run. The compiler does check that a run reads no clock, file or real randomness.
- The audit reports each kind of broken rule.
- A run that's over a limit is refused.
- `sweep` lists just the seeds that fail.
- `nodes` agrees with `trace` about what has happened by a time.
- Each command prints its results in the right form.

The tests stage each violation that the audit can report, put a crash at each stage of a move that straddles a close, and try generated clusters with every fault at once.
