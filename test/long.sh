#!/bin/bash
# Checks that a run's time grows in step with its length: one long run should take about as much
# processor time as 16 that are each a sixteenth as long.
set -eu

seconds() {
  local TIMEFORMAT=%U
  { time "$PROGRAM" "$@" > /dev/null; } 2>&1
}

# Takes the options, the option that sets the length, and its short and long values.
compare() {
  short=$(seconds sweep --runs 16 $1 "$2" "$3")
  long=$(seconds run $1 "$2" "$4")
  echo "$1: ${short}s in short runs, ${long}s in a long one"
  awk "BEGIN { exit !($long < 3 * $short) }"
}

# Each restart begins from a whole cycle's unbilled records.
compare "--scenario crashy --crash-every 1s --max-downtime 0s --cycles 1" --cycle-length 15m 240m
