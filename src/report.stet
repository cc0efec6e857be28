// Words the outcome of a run.
import unicode
import ./history { DrainSummary, drains_in }
import ./layout { ShardId }
import ./simulator { Outcome }
import ./times { seconds }

pub fn summary(outcome: Outcome) -> Text {
  var rows: List<List<Text>> = [["cycle", "invoices", "records", "late", "units", "busiest node"]]
  for cycle, group in outcome.invoices.group_by(issued => issued.invoice.cycle) {
    records = group.sum(issued => issued.invoice.lines.size)
    late = group.sum(issued => issued.invoice.late_count())
    units = group.sum(issued => issued.invoice.total)
    busiest = outcome.counts.busiest_share(cycle).map(share => "{share}%") else "-"
    rows.push(["{cycle}", "{group.size}", "{records}", "{late}", "{units}", busiest])
  }

  (counts, traffic) = (outcome.counts, outcome.traffic)
  redirects = counted(counts.redirects, "redirect", "redirects")
  drains = drains_in(outcome.history).map(drain => drain_line(drain)).join("")
  """
    {unicode.format_table(rows, [:right; 6])}
    usage     {counted(counts.records, "record", "records")}, {redirects} from nodes that weren't the owner
    messages  {traffic.sent} sent, {traffic.lost} lost, {traffic.repeated} repeated, {traffic.delayed} delayed
    cluster   {counted(counts.moves, "move", "moves")}, {counted(counts.crashes, "crash", "crashes")}, ended at {outcome.ended_at}
    {drains}audit     {verdict(outcome)}

    """
}

// Unlike `with_noun`, this writes no commas.
fn counted(count: Int, singular: Str, plural: Str) -> Text {
  "{count} {if count == 1 { singular } else { plural }}"
}

fn drain_line(drain: DrainSummary) -> Text {
  length = drain.stopped_at.map(time => "took {time - drain.began_at}") else "never ended"
  shards = counted(drain.shards_released, "shard", "shards")
  "drain     node {Int(drain.node)} began at {drain.began_at}, {length}, handed over {shards}\n"
}

fn verdict(outcome: Outcome) -> Text {
  if outcome.violations.is_empty() { return "passed" }
  "FAILED with {counted(outcome.violations.size, "violation", "violations")}"
}

// One line for each broken rule.
pub fn violations(outcome: Outcome) -> Text {
  outcome.violations.map(violation => "violation: {violation}").join("\n")
}

pub fn trace(outcome: Outcome, shard: Int?) -> Text {
  var rows = List<List<Text>>()
  for entry in outcome.history {
    if shard is some(wanted) and entry.event.is_about_other(ShardId(wanted)) { continue }
    rows.push([seconds(entry.time), entry.event.description()])
  }

  unicode.format_table(rows, [:right])
}
