# Reviews

## 2027-01-06, after `--pin`

No bug found.

### What was tried
- 12,000 random command lines that mix pins, moves, crashes, maintenance, lying disks and extreme weather, with ties and times close to a tick or a close. A separate checker read the output. It compared the billed records with a calm run of the same seed, checked the invoices, totals and late marks, replayed `trace` against NOTES.md's rules 6 and 11 to 16, and compared `nodes --at` with that replay. None panicked or hung, and only lying disks failed the audit.
- 2,000 runs with pins, crashes and maintenance, for rule 9: a running owner has each record within 15s.
- The given cases, README.md's main examples, and wrong command lines, such as negative, huge, missing and clashing values.
- 100,000 shards, 100,000 senders, 10,000,000 invoices, 8,640,000 records, a cycle, a stop and a delay of 2400h, a crash of a day, and a rolling restart of 100 nodes with pins.

### For the owner to decide
README.md or NOTES.md allows each of these, but they could hurt a user. The worst is first.

1. **Another node's crash can keep a pinned shard off its running node for the whole outage.**
   `trace --scenario calm --shard 1 --pin 1 1 --crash 2 5s 10m --maintain 1 10s 5s`
   Node 1 hands shard 1 over at 11s, and then runs empty until 605s, since its drain waits for node 2. A stop of 5s keeps the customer on the wrong node for ten minutes. The ticket says that a shard stays "for as long as NODE can keep it". Should a drain keep its pinned shards until it can finish?
2. **A pinned shard's billing can wait for a node that it was only lent to.**
   `nodes --at 5m --scenario calm --pin 1 1 --maintain 1 10s 5s --crash 3 12s 10m`
   Node 1 is back in service at 16s, but shard 1 is on node 3, which is down for ten minutes. README.md says only that it "comes back once the node is in service again".
3. **A rolling restart with very many busy shards takes minutes.**
   `run --shards 100000 --accounts 100000 --rate 20000 --cycles 2 --maintain 0 30s 10s --maintain 1 30s 10s --maintain 2 30s 10s --maintain 3 30s 10s`
   This takes about 145s. It takes 26s without the maintenance, 36s with 10,000 shards, and 17s with 16. README.md warns that several large values together can be slow.
4. **A long stop gets past the limit on invoices.**
   `invoices --scenario calm --accounts 10000 --maintain 1 30s 24h`
   This issues 14,400,000 invoices, and `run` needs 2.4 GB for it. The limit counts only `--cycles`, but every cycle until the stop is over is invoiced too. A stop of 2400h would be accepted, and would mean 100 times as many (not run).
5. **A stop just before a close makes records late, with no fault at all.**
   `run --scenario calm --cycles 1 --maintain 1 55s 10m`
   13 records are late, against 1 without the maintenance, though customers aren't meant to notice an upgrade.
6. **Moves that began just before a drain look like part of it.**
   `trace --scenario calm --cycles 1 --hot 0 --maintain 0 10s 5s --maintain 1 10s 5s --move 1 0 12s --move 5 0 12s --move 9 0 12s --move 13 0 12s`
   The four moves are traced after `node 1 begins to drain`, and `run` says that the drain handed over 5 shards. So it seems to give node 0 four of five, against rule 13.

## 2027-01-06, a second look

One bug found, in speed. No wrong invoice, lost record or panic.

### Bug: with many senders, a run's time grows much faster than its length
**Input:** `run --senders 2000 --cycles 3200`, which is 7,680,000 records.

**The right answer:** about a minute. README.md says that "a run's time grows in step with its length", and the same number of cycles takes 63s as `sweep --runs 16 --senders 2000 --cycles 200`.

**What it did:** it took 261s, and passed the audit. That's over the three times that test/long.sh allows, but that script only tries 3 senders. Each doubling of the length about triples the time:

| `run --cycles` | 400 | 800 | 1600 | 3200 |
|-|-|-|-|-|
| with 3 senders | 3.6s | 7.6s | 14s | 30s |
| with `--senders 2000` | 11s | 29s | 84s | 261s |

A monthly cycle shows it with only 200 senders. `run --senders 200 --rate 1 --cycles 1 --cycle-length 720h` took 247s for 2,592,000 records, where README.md gives about 15s for three million "in a 30-day cycle". It takes 24s with 3 senders, and 46s with 200 and `--scenario lossy`, which sends about as many messages.

README.md warns that several large values together can be slow. This counts anyway, since 200 senders is a 500th of the limit, and README.md rules out the growth. The times are from single runs, up to three at once on four cores.

### What else was tried
- 3,000 random command lines, to check the commands against each other: the summary, the table of invoices, `--lines`, `--json`, `--account`, `--cycle`, `trace`, `--shard`, and the exit codes, `sweep`'s included. They had cycles that end between ticks, times in microseconds, the highest seeds, total loss and a crash every millisecond. All agreed.
- A quarter of those had lying disks, to look for an audit that passes wrongly. Every run that passed billed each record once, and had one invoice for each account and cycle.
- The same 3,000 on a build from before `--pin` (56ca767). `run`, `invoices --json` and `trace` gave identical output, as the ticket requires.
- 1,000 nodes, 2,000,000 records in one second, outages of hours while usage goes on, the load after a maintenance, `--help`, and a sweep that writes to a full disk.

### For the owner to decide
README.md or NOTES.md allows each of these, but they could hurt a user. The worst is first.

1. **Rebalancing can give a shard to a node that has already crashed.**
   `trace --scenario calm --cycles 1 --shard 10 --crash 3 10.1s 10m`
   Node 2 releases shard 10 to node 3 at 10.512s. Its invoices come at 611s in place of 60s, though node 2 ran throughout. Should a giver ask the receiver first, as a drain does?
2. **An outage of hours takes minutes to simulate, if usage goes on.**
   `run --scenario calm --cycles 1 --cycle-length 8h --crash 1 1m 8h`
   This takes 232s and sends 542 million messages, against 2s and 2.4 million without the crash. With 4h for both, it takes 42s and sends 136 million. Every waiting record is retried every 8s, and README.md says only that an outage "adds to" the time.
3. **With many shards, a node stays nearly idle long after its maintenance.**
   `nodes --at 1h --scenario calm --shards 1000 --accounts 1000 --hot 0 --cycles 10 --maintain 1 10s 5s`
   Node 1 hands over 250 shards in 1s, and gets one back about every 10s. Ten minutes later it has 58, and each other node has over 310.
4. **A `--move` can be dropped without a word.**
   `trace --seed 3 --scenario calm --cycles 1 --shard 0 --move 0 1 5s --crash 0 5s 1s`
   The shard never moves, though it does with seeds 1 and 2. The trace says only that the crash "loses 1 unsaved change", so an engineer may think that a handoff was tested when none happened.
5. **`run --nodes 1000` takes 136s with every other option at its default.**
   It sends 59 million messages for 9,600 records, since every node tells every other its load. README.md warns only of several large values together.
