#!/bin/sh
# Audits many seeds with the built program, which is much quicker than a test's build. It exits with
# 1 if any seed fails.
set -eu

for scenario in calm lossy crashy straddle storm; do
  "$PROGRAM" sweep --runs 20 --scenario "$scenario"
done

# Few shards have accounts, and their owners are often down at a close.
"$PROGRAM" sweep --runs 50 --scenario straddle --accounts 2 --max-downtime 2m

# Short cycles, so that downtimes and delays span several closes, and shards go back and forth.
"$PROGRAM" sweep --runs 300 --nodes 3 --shards 2 --accounts 5 --cycles 30 --cycle-length 1s \
  --rate 20 --crash-every 2s --max-downtime 2s --loss 30 --repeat 50 --delay 40
