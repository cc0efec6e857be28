# Reviews

## 2027-01-06, after `--pin`

No bug found.

### What was tried
- 12,000 random command lines that mix pins, moves, crashes, maintenance, lying disks and extreme weather, with ties and times close to a tick or a close. A separate checker read the output. It compared the billed records with a calm run of the same seed, checked the invoices, totals and late marks, replayed `trace` against NOTES.md's rules 6 and 11 to 16, and compared `nodes --at` with that replay. None panicked or hung, and only lying disks failed the audit.
- 2,000 runs with pins, crashes and maintenance, for rule 9: a running owner has each record within 15s.
- The given cases, README.md's main examples, and wrong command lines, such as negative, huge, missing and clashing values.
- 100,000 shards, 100,000 senders, 10,000,000 invoices, 8,640,000 records, a cycle, a stop and a delay of 2400h, a crash of a day, and a rolling restart of 100 nodes with pins.

### For the owner to decide
README.md or NOTES.md allows each of these, but they could hurt a user. The worst is first.

1. **Another node's crash can keep a pinned shard off its running node for the whole outage.**
   `trace --scenario calm --shard 1 --pin 1 1 --crash 2 5s 10m --maintain 1 10s 5s`
   Node 1 hands shard 1 over at 11s, and then runs empty until 605s, since its drain waits for node 2. A stop of 5s keeps the customer on the wrong node for ten minutes. The ticket says that a shard stays "for as long as NODE can keep it". Should a drain keep its pinned shards until it can finish?
2. **A pinned shard's billing can wait for a node that it was only lent to.**
   `nodes --at 5m --scenario calm --pin 1 1 --maintain 1 10s 5s --crash 3 12s 10m`
   Node 1 is back in service at 16s, but shard 1 is on node 3, which is down for ten minutes. README.md says only that it "comes back once the node is in service again".
3. **A rolling restart with very many busy shards takes minutes.**
   `run --shards 100000 --accounts 100000 --rate 20000 --cycles 2 --maintain 0 30s 10s --maintain 1 30s 10s --maintain 2 30s 10s --maintain 3 30s 10s`
   This takes about 145s. It takes 26s without the maintenance, 36s with 10,000 shards, and 17s with 16. README.md warns that several large values together can be slow.
4. **A long stop gets past the limit on invoices.**
   `invoices --scenario calm --accounts 10000 --maintain 1 30s 24h`
   This issues 14,400,000 invoices, and `run` needs 2.4 GB for it. The limit counts only `--cycles`, but every cycle until the stop is over is invoiced too. A stop of 2400h would be accepted, and would mean 100 times as many (not run).
5. **A stop just before a close makes records late, with no fault at all.**
   `run --scenario calm --cycles 1 --maintain 1 55s 10m`
   13 records are late, against 1 without the maintenance, though customers aren't meant to notice an upgrade.
6. **Moves that began just before a drain look like part of it.**
   `trace --scenario calm --cycles 1 --hot 0 --maintain 0 10s 5s --maintain 1 10s 5s --move 1 0 12s --move 5 0 12s --move 9 0 12s --move 13 0 12s`
   The four moves are traced after `node 1 begins to drain`, and `run` says that the drain handed over 5 shards. So it seems to give node 0 four of five, against rule 13.
