#!/bin/bash
# Checks that a run's time grows in step with its length: one long run should take about as much
# processor time as 16 that are each a sixteenth as long.
set -eu

seconds() {
  local TIMEFORMAT=%U
  { time "$PROGRAM" "$@" > /dev/null; } 2>&1
}

# Takes the options of both kinds of run, and then those of the short ones and of the long one.
compare() {
  short=$(seconds sweep --runs 16 $1 $2)
  long=$(seconds run $1 $3)
  echo "$1: ${short}s in short runs, ${long}s in a long one"

  # The extra second is for noise, since some of these times are tiny.
  awk "BEGIN { exit !($long < 3 * $short + 1) }"
}

# Each restart begins from a whole cycle's unbilled records.
compare "--scenario crashy --crash-every 1s --max-downtime 0s --cycles 1" \
  "--cycle-length 15m" "--cycle-length 240m"

# An offer of a whole cycle's records is repeated for as long as its receiver is down.
compare "--scenario calm --shards 1 --cycles 1" \
  "--cycle-length 5m --move 0 1 299s --crash 1 298s 5m" \
  "--cycle-length 80m --move 0 1 4799s --crash 1 4798s 80m"

# Every close has a move and a restart, with few records to bill but ever more ids.
compare "--scenario straddle --max-downtime 0s --cycle-length 2s" "--cycles 400" "--cycles 6400"

# The storm, with many senders that make few records each.
compare "--senders 2000 --crash-every 200ms --max-downtime 0s" "--cycles 12" "--cycles 192"

# Each restart shares all the ids with the disk, and then adds to them, however they're spread over
# the senders.
restarts="--scenario crashy --crash-every 50ms --max-downtime 0s --nodes 1 --shards 1"
for senders in 1 10 100 1000 10000 100000; do
  compare "$restarts --senders $senders --rate 1000 --cycle-length 1s" "--cycles 20" "--cycles 320"
done
