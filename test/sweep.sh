#!/bin/sh
# Audits many seeds with the built program, which is much quicker than a test's build. It exits with
# 1 if any seed fails.
set -eu

for scenario in calm lossy crashy straddle storm; do
  "$PROGRAM" sweep --runs 20 --scenario "$scenario"
done

# Few shards have accounts, and their owners are often down at a close.
"$PROGRAM" sweep --runs 50 --scenario straddle --accounts 2 --max-downtime 2m

# Short cycles, so that downtimes and delays span several closes, and shards go back and forth.
"$PROGRAM" sweep --runs 300 --nodes 3 --shards 2 --accounts 5 --cycles 30 --cycle-length 1s \
  --rate 20 --crash-every 2s --max-downtime 2s --loss 30 --repeat 50 --delay 40

# A rolling restart that begins at a close, in the storm.
"$PROGRAM" sweep --runs 30 --maintain 0 59.9s 20s --maintain 1 59.9s 20s --maintain 2 59.9s 20s \
  --maintain 3 59.9s 20s --maintain 0 200s 0s

# Short stops, so that messages from one drain are still arriving during the next.
"$PROGRAM" sweep --runs 300 --nodes 3 --shards 5 --accounts 3 --cycles 60 --cycle-length 1s \
  --rate 20 --crash-every 2s --max-downtime 1s --loss 20 --repeat 50 --delay 40 --max-delay 20s \
  $(for node in 0 0 1 0 2 2 1 0; do echo --maintain $node 1s 1s; done)

# Pinned shards in the storm, and then through those short stops.
"$PROGRAM" sweep --runs 30 --pin 0 3 --pin 5 3 --pin 15 0 > pinned
test "$(cat pinned)" = "30 of 30 runs passed the audit"
"$PROGRAM" sweep --runs 300 --nodes 3 --shards 5 --accounts 3 --cycles 60 --cycle-length 1s \
  --rate 20 --crash-every 2s --max-downtime 1s --loss 20 --repeat 50 --delay 40 --max-delay 20s \
  --pin 0 0 --pin 1 0 --pin 4 2 $(for node in 0 0 1 0 2 2 1 0; do echo --maintain $node 1s 1s; done)

# Drains of pinned nodes wait for one that's down, and a crash hits a move just before them.
"$PROGRAM" sweep --runs 30 --pin 1 1 --pin 2 2 --crash 2 5s 1m --maintain 1 10s 5s \
  --maintain 2 10s 0s --move 0 1 9.99s --crash 0 9.99s 1s > waiting
test "$(cat waiting)" = "30 of 30 runs passed the audit"
