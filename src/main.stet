// rebalancer COMMAND [OPTIONS]
//
// Runs a seeded simulation and prints what came of it. It exits with 1 if the audit finds a broken
// rule, with 2 for a wrong command line, and with 3 if output was lost.
import cli
import io
import ./listing
import ./options { Options }
import ./report
import ./simulator

fn execute(chosen: Options) -> u8 {
  outcome = simulator.run(chosen.to_scenario())
  text = match chosen.command {
    :run => report.summary(outcome)
    :invoices(wanted) => listing.text(outcome.invoices, wanted)
    :trace(wanted) => report.trace(outcome, wanted.shard)
  }

  io.with_stdout(add => add(text))
  if outcome.violations.is_empty() { return 0 }
  io.print_error(report.violations(outcome))
  1
}

fn main() -> u8 {
  chosen = cli.read<Options>("rebalancer") catch e { return cli.report(e) }
  if chosen.mistake() is some(mistake) { return cli.report(cli.invalid("rebalancer", mistake)) }
  execute(chosen) catch e { io.report(3, "rebalancer: output was lost: {e}") }
}
