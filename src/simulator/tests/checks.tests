// The rules that the simulator's tests hold a whole run to.
import /src/custody { NodeId }
import /src/history { drains_in }
import /src/layout { Layout, ShardId }
import /src/scenario { Scenario }
import /src/simulator { Outcome }
import /src/workload { Workload }
import ./hindsight { journey_of, outages_in }

// Checks the invoices on the disks against the scenario's usage, and the history against its moves,
// without the audit's help.
pub fn expect_sound(scenario: Scenario, outcome: Outcome) {
  expect outcome.violations == []

  var unbilled = List.filled(scenario.layout.accounts, 0)
  var workload = Workload(scenario.seed, scenario.layout, scenario.demand)
  loop {
    usage = workload.next()
    if usage.time >= scenario.usage_end() { break }
    unbilled[usage.account] += usage.units
  }

  cycles = outcome.ended_at / scenario.layout.cycle_length
  expect cycles >= scenario.cycles and outcome.invoices.size == scenario.layout.accounts * cycles
  for at, issued in outcome.invoices {
    expect (issued.invoice.account, issued.invoice.cycle) == (at / cycles, at % cycles)
    unbilled[issued.invoice.account] -= issued.invoice.total
  }

  expect unbilled.all(units => units == 0)
  expect_moves_made(scenario, outcome)
}

// Each planned move finds its shard on its node or gets it there, in order, whatever else moves it.
fn expect_moves_made(scenario: Scenario, outcome: Outcome) {
  for shard, moves in scenario.moves.sorted_by(move => move.time).group_by(move => move.shard) {
    journey = journey_of(shard, scenario.layout, outcome)
    var done = 0
    for step in journey.steps {
      if step.event is not :released(_, _, _) { continue }
      while moves.get(done) is some(move)
          and step.before == :owned_by(move.to)
          and move.time <= step.time {
        done += 1
      }
    }

    expect moves[done..].all(move => journey.end == :owned_by(move.to))
  }
}

// Checks the rules of maintenance against a run's history, without the audit's help.
pub fn expect_orderly(scenario: Scenario, outcome: Outcome) {
  layout = scenario.layout
  var turns = scenario.maintenance.sorted_by(planned => planned.time)
  var away: NodeId? = none, began_at = 0s, stopped_at: Duration? = none, free_at = 0s
  var down_since = Map<NodeId, Duration>(), up_since = List.filled(layout.nodes, 0s)
  for entry in outcome.history {
    match entry.event {
      :began_drain(node) => {
        expect away is none and node == turns[0].node and not down_since.has(node)
        expect entry.time == max(turns[0].time, max(free_at, up_since[Int(node)]))
        away = node
        began_at = entry.time
      }
      :stopped(node) => {
        expect away == node and not down_since.has(node)
        stopped_at = entry.time
      }
      :back_in_service(node) => {
        due = (stopped_at.take() else panic("it never stopped")) + turns.remove(0).downtime
        ends = scenario.crashes
          .filter(crash => crash.node == node and crash.time <= entry.time)
          .map(crash => crash.time + crash.downtime)
        expect away.take() == node and entry.time == (ends + [due]).max()
        free_at = entry.time
      }
      :released(giver, _, to) => {
        // A move that began before the drain may take 30ms more to be saved.
        if away == giver and entry.time > began_at + 30ms and down_since.get(to) is some(since) {
          expect since >= began_at
        }
      }
      :crashed(node, _) => down_since[node] = entry.time
      :restarted(node) => {
        expect down_since.swap_remove(node) is not none
        up_since[Int(node)] = entry.time
      }
      :adopted(_, _, _) | :dropped_ledger(_, _) | :invoiced(_, _, _) | :faults_cleared => {}
    }
  }

  expect turns.is_empty()
  expect_no_wait_for_a_stop(layout, outcome)
}

fn expect_no_wait_for_a_stop(layout: Layout, outcome: Outcome) {
  for at in 0..layout.shards {
    var stopped: NodeId? = none
    for step in journey_of(ShardId(at), layout, outcome).steps {
      if step.event is :stopped(node) { stopped = node }
      if step.event is :back_in_service(_) { stopped = none }
      if stopped is some(node) { expect not step.after.needs(node) }
    }
  }
}

// Each drain takes at most 5s, and gives none of the other nodes more than an even share.
pub fn expect_quick_even_drains(outcome: Outcome, others: Int) {
  for drain in drains_in(outcome.history) {
    stopped_at = drain.stopped_at else panic("the drain never ended")
    expect stopped_at - drain.began_at <= 5s

    // This leaves out a planned move that had begun before the drain, but wasn't saved yet.
    receivers = outcome.history.filter_map(entry => {
      :released(giver, _, to) = entry.event else return none
      is_during = drain.began_at + 30ms < entry.time <= stopped_at
      if giver == drain.node and is_during { to } else { none }
    })

    share = receivers.size.ceil_div(others)
    expect receivers.all(node => receivers.count(each => each == node) <= share)
  }
}

// Checks the rules of pins against a run's history, without the audit's help.
pub fn expect_pins_kept(scenario: Scenario, outcome: Outcome) {
  outages = outages_in(outcome)
  for shard, home in scenario.layout.pins {
    journey = journey_of(shard, scenario.layout, outcome)
    expect journey.start == :owned_by(home) and journey.end == :owned_by(home)

    var draining: NodeId? = none, began_at = 0s
    for step in journey.steps {
      match step.event {
        :began_drain(node) => {
          draining = node
          began_at = step.time
        }
        :stopped(_) => draining = none
        :released(giver, _, to) => {
          expect step.before == :owned_by(giver) and (draining == giver or to == home)

          // A node that has been down for all of the drain can't have answered it.
          expect giver != home
            or not outages.any(outage => outage.from <= began_at and step.time <= outage.until)
        }
        :invoiced(node, _, _) => { expect step.before == :owned_by(node) }
        else => {}
      }
    }
  }
}
