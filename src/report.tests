import ./audit { Violation }
import ./custody { NodeId }
import ./history { Entry }
import ./network { Traffic }
import ./observer { Counts }

test "each count in the summary has no comma, and takes the singular just if it's one" {
  (n, s, es) = each((1, "", ""), (2, "s", "es"), (1001, "s", "es"))
  release = Entry { time: 1s, event: :released(NodeId(0), ShardId(0), NodeId(1)) }
  outcome = Outcome {
    ended_at: 2s,
    invoices: [],
    history: [Entry { time: 1s, event: :began_drain(NodeId(0)) }] + List.filled(n, release),
    counts: Counts { records: n, redirects: n, moves: n, crashes: n },
    traffic: Traffic { sent: n, lost: n, repeated: n, delayed: n },
    violations: List.filled(n, Violation.never_settled),
  }

  expect summary(outcome).ends_with("""
    usage     {n} record{s}, {n} redirect{s} from nodes that weren't the owner
    messages  {n} sent, {n} lost, {n} repeated, {n} delayed
    cluster   {n} move{s}, {n} crash{es}, ended at 2s
    drain     node 0 began at 1s, never ended, handed over {n} shard{s}
    audit     FAILED with {n} violation{s}

    """)
}
