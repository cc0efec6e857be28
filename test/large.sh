#!/bin/sh
# Runs a large cluster through the storm, and checks its invoices without trusting the audit.
set -eu

size="--nodes 32 --shards 256 --accounts 10000 --senders 50 --rate 2000 --cycles 4"
"$PROGRAM" invoices --scenario storm $size > storm
"$PROGRAM" invoices --scenario calm $size > calm

# A seed gives the same usage whatever the faults, so each account is billed the same in all.
billed() {
  awk 'NR > 1 { records[$1] += $3; units[$1] += $5 }
    END { for (account in units) print account, records[account], units[account] }' "$1" | sort -n
}
billed storm > storm.billed
billed calm > calm.billed
cmp storm.billed calm.billed
test "$(awk '{ records += $2 } END { print NR, records }' storm.billed)" = "10000 480000"

# Each account has one invoice for each of the four cycles, and one more for the late records.
awk 'NR > 1 && ($1 != int((NR - 2) / 5) || $2 != (NR - 2) % 5) { exit 1 }' storm
test "$(wc -l < storm)" -eq 50001

# The same holds through a rolling restart of every node, which goes on long after the usage.
"$PROGRAM" invoices --scenario storm $size $(seq -f '--maintain %g 30s 5s' 0 31) > rolling
billed rolling > rolling.billed
cmp rolling.billed calm.billed

# A node hands over the most shards that it can have.
"$PROGRAM" nodes --at 7s --scenario calm --nodes 2 --shards 100000 --cycles 1 --cycle-length 2s \
  --maintain 1 1.9s 6s > drained
test "$(awk '{ print $3, NF - 3 }' drained | tr '\n' ' ')" = "serving 100000 stopped 0 "

# It gets its pinned shards back. A command line hasn't room to pin all of them.
"$PROGRAM" nodes --at 1h --scenario calm --nodes 2 --shards 100000 --cycles 1 --cycle-length 2s \
  --maintain 1 1.9s 1s $(seq -f '--pin %g 1' 0 19999) > returned
test "$(awk '{ print gsub(/\*/, ""), NF - 3 }' returned | tr '\n' ' ')" = "0 80000 20000 20000 "
