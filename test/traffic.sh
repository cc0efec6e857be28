#!/bin/sh
# Checks that looking for owners doesn't flood the network. Each run may send half as many messages
# again as the number beside it, which is what it would send if senders never looked.
set -eu

check() {
  sent=$("$PROGRAM" run $2 | awk '$1 == "messages" { print $2 }')
  echo "run $2: $sent messages"
  test "$sent" -le $(($1 * 3 / 2))
}

check 36048 ""
check 141482 "--scenario calm --crash 1 30s 10m"
check 1727420 "--nodes 32 --shards 256 --accounts 10000 --senders 50 --rate 2000"
