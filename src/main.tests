// These tests run the real main.
import server/scenarios { CommandResult, run_command, start_command }

const tiny = "--nodes 2 --shards 2 --accounts 2 --cycles 2 --cycle-length 2s --rate 2"

fn with_tool(scene: fn()) { scenarios.run(main, autostart: false, scene) }

fn is_refused(arguments: Str, reason: Str) -> Bool {
  result = run_command(arguments)
  result.exit_code == 2 and result.stdout == "" and result.stderr.contains(reason)
}

test "a wrong command line exits with 2, and says why" with scenarios {
  with_tool(() => {
    expect is_refused("run --nodes 0", "--nodes")
    expect is_refused("run --loss 101", "--loss")
    expect is_refused("run --cycle-length 0s", "must be at least 1s")
    expect is_refused("run --max-delay -1s", "--max-delay has to be a length of time")
    expect is_refused("run --scenario sunny", "--scenario")
    expect run_command("--help").stdout.contains("usage")
  })
}

test "run prints a summary" with scenarios {
  with_tool(() => {
    expect run_command("run --scenario calm {tiny}") == CommandResult {
      stdout: """
        cycle  invoices  records  late  units  busiest node
            0         2        4     0    245           75%
            1         2        4     0     79           75%

        usage     8 records, 0 redirects from nodes that weren't the owner
        messages  16 sent, 0 lost, 0 repeated, 0 delayed
        cluster   0 moves, 0 crashes, ended at 5.5s
        audit     passed

        """,
    }
  })
}

test "a reader that goes away ends the tool with 141" with scenarios {
  with_tool(() => {
    process = start_command("run {tiny}")
    process.close_output()
    expect process.wait_for_exit(1m) == 141
  })
}
