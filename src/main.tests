// These tests run the real main.
import server/scenarios { CommandResult, run_command, start_command }
import ./network { default_max_delay }
import ./scenario { default_max_downtime }

const tiny = "--nodes 2 --shards 2 --accounts 2 --cycles 2 --cycle-length 2s --rate 2"

fn with_tool(scene: fn()) { scenarios.run(main, autostart: false, scene) }

fn is_refused(arguments: Str, reason: Str) -> Bool {
  result = run_command(arguments)
  result.exit_code == 2 and result.stdout == "" and result.stderr.contains(reason)
}

test "a wrong command line exits with 2, and says why" with scenarios {
  with_tool(() => {
    expect is_refused("run --nodes 0", "--nodes")
    expect is_refused("run --loss 101", "--loss")
    expect is_refused("run --cycle-length 0s", "must be at least 1s")
    expect is_refused("run --max-delay -1s", "--max-delay has to be a length of time")
    expect is_refused("run --scenario sunny", "--scenario")
    expect is_refused("invoices --account 48", "--account must be below --accounts")
    expect is_refused("trace --shard 16", "--shard must be below --shards")
    expect is_refused("run --move 16 0 1s", "--move: SHARD must be below --shards")
    expect is_refused("run --move 0 4 1s", "--move: NODE must be below --nodes")
    expect is_refused("run --crash 4 1s 1s", "--crash: NODE must be below --nodes")
    expect is_refused("run --crash-every 0s", "must be at least 1ms")
    expect is_refused("run --maintain 4 1s 1s", "--maintain: NODE must be below --nodes")
    expect is_refused("run --nodes 1 --maintain 0 30s 1m", "--maintain needs at least 2 nodes")
    expect is_refused("nodes", "--at")
    expect is_refused("nodes --at 2400h1ms", "--at") and is_refused("nodes --at 2401h", "2400h")
    expect run_command("--help").stdout.contains("usage")
  })
}

test "every command refuses a pin that can't be kept" with scenarios {
  command = each("run", "invoices", "trace", "nodes --at 1s", "sweep")
  with_tool(() => {
    expect is_refused("{command} --pin 16 0", "--pin: SHARD must be below --shards")
    expect is_refused("{command} --pin 0 4", "--pin: NODE must be below --nodes")
    expect is_refused("{command} --pin -1 0", "--pin") and is_refused("{command} --pin 0", "--pin")
    expect is_refused("{command} --pin 3 1 --pin 3 2", "--pin: shard 3 can't be pinned to two")
    expect is_refused("{command} --pin 3 1 --pin 4 2 --pin 3 1 --pin 3 2", "--pin")
    expect is_refused("{command} --pin 3 1 --move 3 2 10s", "--pin keeps it on node 1")
    expect is_refused("{command} --move 3 1 5s --move 3 4 10s --pin 3 1", "--pin")
    expect run_command("{command} --help").stdout.contains("--pin SHARD NODE")
  })
}

// Each has the arguments and a part of their message.
const mistakes_in_order: List<(Text, Text)> = [
  ("--rate 10000000", "--rate times"),
  ("--accounts 10000000", "--accounts times"),
  ("--shard 16", "--shard must"),
  ("--pin 16 0", "--pin: SHARD"),
  ("--pin 3 0 --move 3 2 1s", "--pin keeps it"),
  ("--move 16 0 1s", "--move: SHARD"),
  ("--move 0 4 1s", "--move: NODE"),
  ("--crash 4 1s 1s", "--crash: NODE"),
  ("--maintain 4 1s 1s", "--maintain: NODE"),
  ("--nodes 1 --maintain 0 1s 1s", "--maintain needs"),
]

test "of two mistakes, the same one is reported whichever comes first" with scenarios {
  with_tool(() => {
    for at, (first, reason) in mistakes_in_order {
      for (second, _) in mistakes_in_order[at + 1..] {
        expect is_refused("trace {first} {second}", reason)
        expect is_refused("trace {second} {first}", reason)
      }
    }

    expect is_refused("run --move 16 0 1s --pin 0 4", "--pin: NODE")
  })
}

// Each has the arguments, and the option and the limit that the message must name.
const too_large: List<(Text, Text, Text)> = [
  ("--nodes 1001", "--nodes", "1000"),
  ("--shards 100001", "--shards", "100000"),
  ("--senders 100001", "--senders", "100000"),
  ("--cycle-length 2400h1ms --cycles 1 --rate 1", "--cycle-length", "2400h"),
  ("--max-delay 2400h1ms", "--max-delay", "2400h"),
  ("--crash-every 2400h1ms", "--crash-every", "2400h"),
  ("--max-downtime 2400h1ms", "--max-downtime", "2400h"),
  ("--move 0 1 1s --move 0 1 2400h1ms", "--move", "2400h"),
  ("--crash 0 2400h1ms 1s", "--crash", "2400h"),
  ("--crash 0 1s 2400h1s", "--crash", "2400h"),
  ("--maintain 0 2400h1ms 1s", "--maintain", "2400h"),
  ("--maintain 0 1s 2400h1ms", "--maintain", "2400h"),
  ("--rate 100001 --cycles 2 --cycle-length 50s", "--rate", "10000000"),
  ("--rate 4000001 --cycles 1 --cycle-length 2.5s", "--rate", "10000000"),
  ("--rate 10000001", "--rate", "10000000"),
  ("--rate 10000000 --cycles 10000000 --cycle-length 2400h --accounts 1", "--rate", "10000000"),
  ("--cycles 10000001", "--rate", "10000000"),
  ("--accounts 2500001 --cycles 4", "--accounts", "10000000"),
  ("--accounts 10000 --maintain 1 1m 500m --maintain 2 1m 500m", "--accounts", "10000000"),
  ("--accounts 10000 --crash 1 1m 500m --max-downtime 500m", "--accounts", "10000000"),
  ("--accounts 10000001", "--accounts", "10000000"),
]

test "every command refuses a run that's too large, and names the option and the limit"
    with scenarios {
  command = each("run", "invoices", "trace", "nodes --at 1s", "sweep")
  with_tool(() => {
    for (arguments, option, limit) in too_large {
      result = run_command("{command} {arguments}")
      expect result.exit_code == 2 and result.stdout == ""
      expect result.stderr.contains(option) and result.stderr.contains(" {limit}")
    }
  })
}

test "a run whose longest delay takes it just to the limit on invoices is allowed" with scenarios {
  options = "--scenario calm --nodes 1 --shards 1 --accounts 10000 --max-delay 996m"
  with_tool(() => {
    expect run_command("nodes --at 0s {options}") == CommandResult { stdout: "node 0 serving 0\n" }
  })
}

test "the help offers no range that goes past a limit" with scenarios {
  with_tool(() => {
    help = run_command("invoices --help").stdout + run_command("trace --help").stdout
    ranges = [
      ("--nodes", "(1 to 1000)"),
      ("--shards", "(1 to 100000)"),
      ("--shard", "(0 to 99999)"),
      ("--senders", "(1 to 100000)"),
      ("--accounts", "(1 to 10000000)"),
      ("--account", "(0 to 9999999)"),
      ("--cycles", "(1 to 10000000)"),
      ("--rate", "(1 to 10000000)"),
    ]

    for (option, range) in ranges {
      expect help.lines().any(line => line.starts_with("  {option} ") and line.contains(range))
    }
  })
}

test "the help gives the real defaults of the longest delay and downtime" with scenarios {
  with_tool(() => {
    help = run_command("--help").stdout
    expect help.contains("a message is held up ({default_max_delay} by default)")
    expect help.contains("a crashed node stays down ({default_max_downtime} by default)")
  })
}

test "run prints a summary" with scenarios {
  with_tool(() => {
    expect run_command("run --scenario calm {tiny}") == CommandResult {
      stdout: """
        cycle  invoices  records  late  units  busiest node
            0         2        4     0    245           75%
            1         2        4     0     79           75%

        usage     8 records, 0 redirects from nodes that weren't the owner
        messages  16 sent, 0 lost, 0 repeated, 0 delayed
        cluster   0 moves, 0 crashes, ended at 5.5s
        audit     passed

        """,
    }
  })
}

test "a lone node with no faults is sent each record once, and nothing else" with scenarios {
  with_tool(() => {
    expect run_command("run --scenario calm --nodes 1 --cycles 2") == CommandResult {
      stdout: """
        cycle  invoices  records  late   units  busiest node
            0        48     2399     0  122375          100%
            1        48     2401     1  121317          100%

        usage     4800 records, 0 redirects from nodes that weren't the owner
        messages  9600 sent, 0 lost, 0 repeated, 0 delayed
        cluster   0 moves, 0 crashes, ended at 121.5s
        audit     passed

        """,
    }
  })
}

test "a summary of one record has the singular" with scenarios {
  with_tool(() => {
    expect run_command("run --scenario calm --nodes 1 --rate 1 --cycles 1 --cycle-length 1s")
      == CommandResult {
        stdout: """
          cycle  invoices  records  late  units  busiest node
              0        48        1     0     39          100%
              1        48        0     0      0             -

          usage     1 record, 0 redirects from nodes that weren't the owner
          messages  2 sent, 0 lost, 0 repeated, 0 delayed
          cluster   0 moves, 0 crashes, ended at 2.5s
          audit     passed

          """,
      }
  })
}

// This is the usage of the first summary above, but losses make two of its records late.
test "invoices lists them as a table, line by line, or as JSON" with scenarios {
  command = "invoices --scenario calm --loss 30 {tiny}"
  with_tool(() => {
    expect run_command("{command} --account 0") == CommandResult {
      stdout: """
        account  cycle  records  late  total  node   issued
              0      0        1     0     39     0   2.028s
              0      1        2     0     33     0   4.022s
              0      2        1     1     44     0   6.013s
              0      3        0     0      0     0   8.024s
              0      4        0     0      0     0  10.021s

        """,
    }

    expect run_command("{command} --cycle 4 --lines") == CommandResult {
      stdout: """
        account 0, cycle 4, issued by node 0 at 10.021s
          total                    0

        account 1, cycle 4, issued by node 1 at 10.029s
          record 0-1              50  late, from cycle 0
          total                   50

        """,
    }

    expect run_command("{command} --account 1 --cycle 4 --json").stdout
      == `{"account":1,"cycle":4,"total":50,"node":1,"issued_ms":10029,"lines":`
        + `[{"record":"0-1","used_in_cycle":0,"units":50,"late":true}]}`
        + "\n"
  })
}

// These are the invoices of the test above.
test "each form of output marks and counts just the late records" with scenarios {
  options = "--scenario calm --loss 30 {tiny}"
  with_tool(() => {
    expect run_command("run {options}").stdout.starts_with("""
      cycle  invoices  records  late  units  busiest node
          0         2        3     0    195           66%
          1         2        3     0     35           66%
          2         2        1     1     44          100%
          3         2        0     0      0             -
          4         2        1     1     50          100%

      """)

    expect run_command("invoices {options} --account 0 --cycle 1 --lines").stdout == """
      account 0, cycle 1, issued by node 0 at 4.022s
        record 1-1              24
        record 1-2               9
        total                   33

      """

    expect run_command("invoices {options} --account 0 --json").stdout.lines()[1..3] == [
      `{"account":0,"cycle":1,"total":33,"node":0,"issued_ms":4022,"lines":[`
        + `{"record":"1-1","used_in_cycle":1,"units":24,"late":false},`
        + `{"record":"1-2","used_in_cycle":1,"units":9,"late":false}]}`,
      `{"account":0,"cycle":2,"total":44,"node":0,"issued_ms":6013,"lines":[`
        + `{"record":"0-2","used_in_cycle":1,"units":44,"late":true}]}`,
    ]
  })
}

test "the summary counts a storm's faults, and its trace has the same ones" with scenarios {
  options = "--seed 3 --crash-every 2s --max-downtime 1s --max-delay 1s {tiny}"
  with_tool(() => {
    expect run_command("run {options}").stdout.ends_with("""
      usage     8 records, 3 redirects from nodes that weren't the owner
      messages  36 sent, 5 lost, 3 repeated, 4 delayed
      cluster   1 move, 4 crashes, ended at 8.5s
      audit     passed

      """)

    events = run_command("trace {options}").stdout
    expect events.count("adopts") == 1 and events.count("crashes") == 4
    expect events.contains("4.009s  node 1 crashes, and loses 1 unsaved change\n")
    expect events.contains("of shard 0") and events.contains("of shard 1")
  })
}

test "trace shows two crashes that overlap as one" with scenarios {
  options = "--scenario calm --nodes 2 --shards 2 --accounts 1 --cycles 1 "
    + "--crash 1 5s 20s --crash 1 10s 1s"
  with_tool(() => {
    expect run_command("trace --shard 1 {options}") == CommandResult {
      stdout: " 5.000s  node 1 crashes\n25.000s  node 1 restarts\n61.000s  no more faults begin\n",
    }
  })
}

test "trace follows a shard through a move and two crashes at the close" with scenarios {
  faults = "--move 0 1 1.96s --crash 0 2s 2s --crash 1 2s 1s"
  with_tool(() => {
    expect run_command("trace --shard 0 --scenario calm {faults} {tiny}") == CommandResult {
      stdout: """
        1.961s  node 0 releases shard 0 to node 1
        1.983s  node 1 adopts shard 0, at epoch 1
        2.000s  node 0 crashes
        2.000s  node 1 crashes
        3.000s  node 1 restarts
        3.022s  node 1 invoices cycle 0 of shard 0
        4.000s  node 0 restarts
        4.003s  node 1 invoices cycle 1 of shard 0
        4.043s  node 0 drops its copy of shard 0
        5.000s  no more faults begin
        6.016s  node 1 invoices cycle 2 of shard 0

        """,
    }
  })
}

// This is the run that's traced above.
test "nodes shows the disks and the crashes after all that happened by a time" with scenarios {
  options = "--scenario calm --move 0 1 1.96s --crash 0 2s 2s --crash 1 2s 1s {tiny}"
  (time, stdout) = each(
    ("1.96s", "node 0 serving 0\nnode 1 serving 1\n"),
    ("1.961s", "node 0 serving\nnode 1 serving 1\nmoving 0\n"),
    ("2s", "node 0 crashed\nnode 1 crashed 0 1\n"),
    ("3s", "node 0 crashed\nnode 1 serving 0 1\n"),
    ("2400h", "node 0 serving\nnode 1 serving 0 1\n"),
  )

  with_tool(() => {
    expect run_command("nodes --at {time} {options}") == CommandResult { stdout }
  })
}

test "nodes shows an event at the time that trace prints for it" with scenarios {
  options = "--scenario calm --nodes 2 --shards 2 --accounts 1 --cycles 1 "
    + "--crash 0 5.0009s 1s --crash 1 5.001s 1s"
  with_tool(() => {
    expect run_command("trace {options}").stdout.contains("5.000s  node 0 crashes")
    expect run_command("nodes --at 5s {options}")
      == CommandResult { stdout: "node 0 crashed 0\nnode 1 serving 1\n" }
  })
}

test "nodes shows a drain, a stop and a rolling restart" with scenarios {
  (arguments, stdout) = each(
    (
      "--at 40s --nodes 2 --shards 6 --accounts 3 --maintain 1 30s 1m",
      "node 0 serving 0 1 2 3 4 5\nnode 1 stopped\n",
    ),
    (
      "--at 80s --nodes 2 --shards 4 --maintain 1 30s 30s --maintain 0 30s 1m",
      "node 0 stopped\nnode 1 serving 0 1 2 3\n",
    ),
    (
      "--at 100s --nodes 2 --shards 1 --crash 0 10s 1m --maintain 0 20s 1m",
      "node 0 stopped\nnode 1 serving 0\n",
    ),
    (
      "--at 60s --nodes 3 --shards 1 --crash 1 5s 20s --move 0 1 10s --crash 0 15s 1m "
        + "--maintain 1 30s 1m",
      "node 0 crashed\nnode 1 draining\nnode 2 serving\nmoving 0\n",
    ),
  )

  with_tool(() => {
    expect run_command("nodes --scenario calm {arguments}") == CommandResult { stdout }
  })
}

test "a pinned shard starts on its node, and has a star" with scenarios {
  (arguments, stdout) = each(
    (
      "--at 0s --nodes 3 --shards 6 --pin 0 2 --pin 4 2 --pin 4 2",
      "node 0 serving 3\nnode 1 serving 1\nnode 2 serving 0* 2 4* 5\n",
    ),
    (
      "--at 30s --nodes 2 --shards 1 --pin 0 1 --crash 1 10s 1m",
      "node 0 serving\nnode 1 crashed 0*\n",
    ),
    (
      "--at 20s --nodes 2 --shards 2 --accounts 1 --pin 0 1 --move 0 1 5s --move 1 0 10s",
      "node 0 serving 1\nnode 1 serving 0*\n",
    ),
  )

  with_tool(() => {
    expect run_command("nodes --scenario calm {arguments}") == CommandResult { stdout }
  })
}

test "neither uneven load nor a storm moves a pinned shard" with scenarios {
  (arguments, stdout) = each(
    (
      "--at 50s --scenario calm --nodes 2 --shards 4 --accounts 4 --hot 0 --rate 200 --cycles 1 "
        + "--pin 0 0 --pin 1 0 --pin 3 0",
      "node 0 serving 0* 1* 3*\nnode 1 serving 2\n",
    ),
    (
      "--at 1h --scenario storm --nodes 3 --shards 3 --pin 0 1 --pin 1 1 --pin 2 1",
      "node 0 serving\nnode 1 serving 0* 1* 2*\nnode 2 serving\n",
    ),
  )

  with_tool(() => {
    expect run_command("nodes {arguments}") == CommandResult { stdout }
  })
}

// Node 0 starts with every shard. Shard 0 has half of the accounts, so it's the best one to give.
test "a busy node whose best shard is pinned gives another away" with scenarios {
  options = "--scenario calm --nodes 2 --shards 3 --accounts 4 --hot 0 --rate 200 --cycles 1"
  with_tool(() => {
    expect run_command("nodes --at 50s {options} --pin 1 0")
      == CommandResult { stdout: "node 0 serving 1* 2\nnode 1 serving 0\n" }
    expect run_command("nodes --at 50s {options} --pin 0 0 --pin 1 0")
      == CommandResult { stdout: "node 0 serving 0* 1*\nnode 1 serving 2\n" }
  })
}

test "a pinned shard leaves for its node's maintenance, and then comes back" with scenarios {
  options = "--scenario calm --pin 0 1 --maintain 1 1s 1m {tiny}"
  (arguments, stdout) = each(
    ("--at 1s", "node 0 serving\nnode 1 draining 0* 1\n"),
    ("--at 1m", "node 0 serving 0* 1\nnode 1 stopped\n"),
    ("--at 63s", "node 0 serving 1\nnode 1 serving 0*\n"),
    ("--at 1h", "node 0 serving 1\nnode 1 serving 0*\n"),

    // The node that has it is down, or crashes as it's asked.
    ("--at 2m --crash 0 30s 10m", "node 0 crashed 0* 1\nnode 1 serving\n"),
    ("--at 1h --crash 0 30s 10m", "node 0 serving 1\nnode 1 serving 0*\n"),
    ("--at 1h --crash 0 62.02s 1s", "node 0 serving 1\nnode 1 serving 0*\n"),

    // Its own node crashes before it can ask, or just after.
    ("--at 2m --crash 1 62.001s 10m", "node 0 serving 0* 1\nnode 1 crashed\n"),
    ("--at 2m --crash 1 62.03s 10m", "node 0 serving 1\nnode 1 crashed\nmoving 0*\n"),
    ("--at 1h --crash 1 62.03s 10m", "node 0 serving 1\nnode 1 serving 0*\n"),
    ("--at 1h --crash 1 62.001s 10m", "node 0 serving 1\nnode 1 serving 0*\n"),
  )

  with_tool(() => {
    expect run_command("nodes {arguments} {options}") == CommandResult { stdout }
  })
}

test "a draining node keeps its pinned shard while it waits for a node that's down" with scenarios {
  options = "--scenario calm --nodes 3 --shards 5 --pin 1 1 --crash 2 1s 10m --maintain 1 10s 5s"
  with_tool(() => {
    expect run_command("nodes --at 5m {options}")
      == CommandResult { stdout: "node 0 serving 0 3 4\nnode 1 draining 1*\nnode 2 crashed 2\n" }
  })
}

// Node 0 lends a shard to each of the others, and crashes before it can ask for them back.
test "a draining node that waits for an answer hands on a pinned shard that it only borrowed"
    with scenarios {
  options = "--scenario calm --nodes 3 --shards 2 --pin 0 0 --pin 1 0 --maintain 0 10s 5.2s "
    + "--crash 0 16.3s 10m --maintain 1 20s 5s"
  with_tool(() => {
    expect run_command("nodes --at 20s {options}")
      == CommandResult { stdout: "node 0 crashed\nnode 1 draining 1*\nnode 2 serving 0*\n" }
    expect run_command("nodes --at 1m {options}")
      == CommandResult { stdout: "node 0 crashed\nnode 1 draining\nnode 2 serving 0* 1*\n" }
  })
}

test "a lent shard comes back only once its borrower has restarted" with scenarios {
  options = "--scenario calm --nodes 2 --shards 2 --accounts 1 --pin 0 1 --maintain 1 1s 1m "
    + "--crash 0 30s 10m"
  with_tool(() => {
    expect run_command("nodes --at 2m {options}")
      == CommandResult { stdout: "node 0 crashed 0* 1\nnode 1 serving\n" }
    expect run_command("nodes --at 1h {options}")
      == CommandResult { stdout: "node 0 serving 1\nnode 1 serving 0*\n" }
  })
}

test "senders know where a pinned shard starts, and that isn't a move" with scenarios {
  options = "--scenario calm --pin 0 1 --pin 1 0 {tiny}"
  with_tool(() => {
    summary = run_command("run {options}").stdout
    expect summary.contains(" 0 redirects") and summary.contains(" 16 sent")
    expect summary.contains(" 0 moves")

    events = run_command("trace {options}").stdout
    expect events.contains("node 1 invoices cycle 0 of shard 0") and not events.contains("adopts")
  })
}

test "run has a line for each maintenance, and doesn't count a stop as a crash" with scenarios {
  with_tool(() => {
    summary = run_command("run --scenario calm --maintain 1 1s 2s --maintain 0 1s 0s {tiny}").stdout
    expect summary.ends_with("""
      cluster   3 moves, 0 crashes, ended at 6.5s
      drain     node 1 began at 1s, took 1s, handed over 1 shard
      drain     node 0 began at 4s, took 1s, handed over 2 shards
      audit     passed

      """)
  })
}

test "a move to a node in maintenance waits until it's back in service" with scenarios {
  options = "--scenario calm --nodes 2 --shards 1 --cycles 1 --maintain 1 10s 2m --move 0 1 20s"
  with_tool(() => {
    expect run_command("nodes --at 100s {options}")
      == CommandResult { stdout: "node 0 serving 0\nnode 1 stopped\n" }
    expect run_command("nodes --at 1h {options}")
      == CommandResult { stdout: "node 0 serving\nnode 1 serving 0\n" }
  })
}

// With this seed, the crash loses the first moves of shards 0 and 3.
test "a move that a crash loses starts again, ahead of its shard's next" with scenarios {
  options = "--seed 4 --scenario calm --nodes 3 --shards 4 --accounts 1 --crash 0 5s 1s"
  with_tool(() => {
    expect run_command("nodes --at 20s --move 0 1 5s --move 0 2 5s --move 3 1 5s {options}")
      == CommandResult { stdout: "node 0 serving\nnode 1 serving 1 3\nnode 2 serving 0 2\n" }

    events = run_command("trace --move 0 1 5s --move 0 2 5s --move 3 1 5s {options}").stdout
    expect events.contains("loses 2 unsaved")
      and events.contains("node 1 adopts shard 0, at epoch 1")
  })
}

test "a node that crashes while draining carries on, and a crash can lengthen its stop"
    with scenarios {
  options = "--scenario calm --maintain 1 1s 2s --crash 1 1.1s 1s --crash 1 4s 4s {tiny}"
  with_tool(() => {
    expect run_command("trace {options}").stdout.lines().filter(line => line.contains("s  node 1"))
      == [
        "1.000s  node 1 begins to drain",
        "1.100s  node 1 crashes",
        "2.100s  node 1 restarts",
        "2.506s  node 1 invoices cycle 0 of shard 1",
        "3.003s  node 1 releases shard 1 to node 0",
        "3.067s  node 1 drops its copy of shard 1",
        "3.500s  node 1 stops for maintenance",
        "8.000s  node 1 is back in service",
      ]

    for (time, line) in [
      ("1s", "node 1 draining 1"),
      ("2s", "node 1 crashed 1"),
      ("2.1s", "node 1 draining 1"),
      ("7s", "node 1 stopped"),
      ("8s", "node 1 serving"),
    ] {
      expect run_command("nodes --at {time} {options}").stdout.lines()[1] == line
    }
  })
}

test "a stopped node that a crash keeps down is still shown as stopped" with scenarios {
  options = "--scenario calm --nodes 2 --shards 1 --maintain 1 10s 5s --crash 1 13s 1m"
  with_tool(() => {
    expect run_command("nodes --at 50s {options}")
      == CommandResult { stdout: "node 0 serving 0\nnode 1 stopped\n" }
  })
}

// Each of these cycles would only be invoiced to bill records that had waited for a former owner.
test "records don't wait for a former owner that's down" with scenarios {
  arguments = each(
    "--cycle 10 --scenario calm --cycles 2 --hot 0 --nodes 2 --shards 1 --move 0 1 1s "
      + "--crash 0 1.1s 10m",
    "--cycle 2 --scenario calm --cycles 1 --cycle-length 20s --nodes 40 --shards 1 --senders 20 "
      + "--rate 2 --move 0 7 1s --move 0 23 2s --crash 0 3s 38s --crash 7 3s 38s",
    "--cycle 10 --scenario lossy --cycles 2 --nodes 3 --shards 1 --senders 200 --rate 1 "
      + "--move 0 2 1s --crash 0 30s 10m",
  )

  with_tool(() => {
    expect run_command("invoices --json {arguments}") == CommandResult { stdout: "" }
  })
}

test "sweep counts the seeds that pass" with scenarios {
  with_tool(() => {
    expect run_command("sweep --runs 3 {tiny}")
      == CommandResult { stdout: "3 of 3 runs passed the audit\n" }
  })
}

test "sweep lists just the seeds that fail when they're run alone" with scenarios {
  faults = "--lying-disks --scenario calm --move 0 1 1s --crash 0 1s 1s {tiny}"
  with_tool(() => {
    var failing = List<Text>()
    for seed in 3..=8 {
      if run_command("run --seed {seed} {faults}").exit_code == 1 { failing.push("seed {seed}") }
    }

    // Seed 2 would fail too, so a sweep that began or ended one seed early would differ.
    expect failing == ["seed 3", "seed 4", "seed 6", "seed 8"]

    swept = run_command("sweep --seed 3 --runs 6 {faults}")
    expect swept.exit_code == 1
    expect swept.stdout.lines().map(line => copy line.cut(':').0)
      == failing + ["2 of 6 runs passed the audit"]
  })
}

test "sweep refuses to go past the last seed that can be run alone" with scenarios {
  with_tool(() => {
    expect is_refused("sweep --seed 4294967295 --runs 2", "--runs")
    expect is_refused("sweep --seed 4294967295 --runs 2 {tiny}", "--runs")
    expect run_command("sweep --seed 4294967294 --runs 2 {tiny}").exit_code == 0
  })
}

test "a failed audit exits with 1, and says what was broken" with scenarios {
  // With this seed, the crash loses the release, whose offer has already gone out.
  faults = "--seed 2 --lying-disks --scenario calm --move 0 1 1s --crash 0 1s 1s {tiny}"
  with_tool(() => {
    result = run_command("run {faults}")
    expect result.exit_code == 1 and result.stdout.contains("audit     FAILED")
    expect result.stderr == """
      violation: shard 0 had two owners at once
      violation: account 0 was invoiced twice or out of order for cycle 0
      violation: record 1-0 was billed twice
      violation: account 0 was invoiced twice or out of order for cycle 1

      """
    expect run_command("invoices {faults}").exit_code == 1
    expect run_command("trace {faults}").exit_code == 1
    expect run_command("nodes --at 0s {faults}").exit_code == 1

    swept = run_command("sweep --runs 1 {faults}")
    expect swept.exit_code == 1 and swept.stdout.starts_with("seed 2: FAILED")
    expect swept.stdout.ends_with("0 of 1 run passed the audit\n")
  })
}

test "options take the place of the scenario's faults" with scenarios {
  with_tool(() => {
    lossy = run_command("run --scenario lossy {tiny}")
    expect lossy != run_command("run --scenario calm {tiny}")
    expect lossy == run_command("run --scenario calm --loss 20 --repeat 20 --delay 20 {tiny}")

    crashy = run_command("trace --scenario crashy --crash-every 1s {tiny}")
    expect crashy.stdout.contains("crashes")
    expect crashy == run_command("trace --scenario calm --crash-every 1s {tiny}")
  })
}

test "a reader that goes away ends the tool with 141" with scenarios {
  with_tool(() => {
    process = start_command("run {tiny}")
    process.close_output()
    expect process.wait_for_exit(1m) == 141
  })
}
