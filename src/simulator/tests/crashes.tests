// When nodes crash, and how long they stay down.
import /src/layout { Layout }
import /src/scenario { Scenario }
import /src/simulator { run }
import ./checks { expect_sound }
import ./hindsight { crashes_in, outages_in }
import ./setups { DrawnOutage, Tenths, crash, planned_crashes, small }

test "a node stays down until the last of its overlapping crashes is over" {
  scenario = Scenario { ..small(1), crashes: [crash(0, 1s, 20s), crash(0, 2s, 1s)] }
  outcome = run(scenario)
  expect_sound(scenario, outcome)
  expect outcome.counts.crashes == 1 and outcome.invoices[0].time >= 21s
}

test "a crash's downtime is spread over all of the longest downtime" {
  max_downtime = each(1s, 1m)
  var downtimes = List<Duration>()
  for seed in 0..30 {
    // A lone node crashes once, at the only close.
    layout = Layout { ..small(seed).layout, nodes: 1 }
    outcome = run(Scenario { ..small(seed), layout, cycles: 1, straddles: true, max_downtime })
    restart = outcome.history.last_where(entry => entry.event is :restarted(_)) else panic("down")
    downtimes.push(restart.time - crashes_in(outcome)[0].0)
  }

  expect downtimes.min() is some(shortest) and shortest < max_downtime / 4
  expect downtimes.max() is some(longest) and max_downtime * 3 / 4 < longest <= max_downtime
}

test "random crashes come about as often as asked, hit every node, and stop with the faults" {
  scenario = Scenario { ..small(1), crash_every: 20ms, max_downtime: 0s }
  crashes = crashes_in(run(scenario))

  // Faults go on for 7s, which is time for about 350.
  expect 300 < crashes.size < 400 and Set.of(crashes.map(((_, node)) => node)).size == 3
  expect crashes.last() is some((time, _)) and 6.9s < time < 7s
}

test "random crashes keep a node down for as long as the longest downtime" {
  outcomes =
    List.filled_by(5, seed => run(Scenario { ..small(seed), crash_every: 1s, max_downtime: 1m }))
  expect outcomes.any(outcome => outcome.ended_at > 45s)
  expect outcomes.all(
    outcome => outcome.history.all(entry => entry.event is not :restarted(_) or entry.time < 67s)
  )
}

test "frequent crashes keep restarting the nodes, and don't just hold them down" {
  outcome = run(Scenario { ..small(1), crash_every: 10ms, max_downtime: 500ms })

  // In 7s of faults, each of the three nodes has time to be down 14 times, even at the longest.
  expect outcome.counts.crashes >= 3 * 14
}

test "crashes come as often as asked, while there's a running node to crash" (seed: Int) {
  // About half of the nodes are down at a time, and 7s of faults is time for about 140 crashes.
  layout = Layout { ..small(seed).layout, nodes: 30 }
  outcome = run(Scenario { ..small(seed), layout, crash_every: 50ms, max_downtime: 1.5s })
  expect 100 < outcome.counts.crashes < 190
}

test "a node is down for as long as was planned, and otherwise at most the longest downtime" (
  seed: Int,
  crash_every: Tenths,
  max_downtime: Tenths,
  crashes: List<DrawnOutage>,
) {
  scenario = Scenario {
    ..small(seed),
    crash_every: 50ms + 100ms * crash_every,
    max_downtime: 100ms * max_downtime,
    straddles: true,
    crashes: planned_crashes(small(seed).layout, crashes),
  }

  outages = outages_in(run(scenario))
  for outage in outages {
    expect outage.until <= outage.from + scenario.max_downtime or scenario.crashes.any(crash => {
      crash.node == outage.node and crash.time + crash.downtime == outage.until
    })
  }

  for crash in scenario.crashes {
    expect outages.any(outage => {
      outage.node == crash.node
        and outage.from <= crash.time
        and crash.time + crash.downtime <= outage.until
    })
  }
}
