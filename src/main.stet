// rebalancer COMMAND [OPTIONS]
//
// Runs a seeded simulation and prints what came of it. It exits with 1 if the audit finds a broken
// rule, with 2 for a wrong command line, and with 3 if output was lost.
import cli
import io
import ./listing
import ./options { Options }
import ./report
import ./scenario { Scenario }
import ./simulator { Outcome }
import ./snapshot

fn execute(chosen: Options) -> u8 {
  scenario = chosen.to_scenario()
  match chosen.command {
    :run => run_once(scenario, outcome => report.summary(outcome))
    :invoices(wanted) => run_once(scenario, outcome => listing.text(outcome.invoices, wanted))
    :trace(wanted) => run_once(scenario, outcome => report.trace(outcome, wanted.shard))
    :nodes(wanted) =>
      run_once(scenario, outcome => snapshot.text(scenario.layout, outcome.history, wanted.at))
    :sweep(wanted) => sweep(chosen, wanted.runs)
  }
}

fn run_once(scenario: Scenario, describe: fn(Outcome) -> Text) -> u8 {
  outcome = simulator.run(scenario)
  print(describe(outcome))
  if outcome.violations.is_empty() { return 0 }
  io.print_error(report.violations(outcome))
  1
}

// Each run is made from options that a user could give, so any that fails can be run alone.
fn sweep(take chosen: Options, runs: Int) -> u8 {
  var failed = 0
  first_seed = Int(chosen.seed)
  for seed in first_seed..first_seed + runs {
    chosen.seed = u32(seed)
    outcome = simulator.run(chosen.to_scenario())
    if outcome.violations.is_empty() { continue }
    failed += 1
    count = outcome.violations.size.with_noun("violation", "violations")
    print("seed {seed}: FAILED with {count}, such as: {outcome.violations[0]}\n")
  }

  print("{runs - failed} of {runs.with_noun("run", "runs")} passed the audit\n")
  if failed == 0 { 0 } else { 1 }
}

fn print(text: Str) { io.with_stdout(add => add(text)) }

fn main() -> u8 {
  chosen = cli.read<Options>("rebalancer") catch e { return cli.report(e) }
  if chosen.mistake() is some(mistake) { return cli.report(cli.invalid("rebalancer", mistake)) }
  execute(chosen) catch e { io.report(3, "rebalancer: output was lost: {e}") }
}
