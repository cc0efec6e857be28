// When a `--move` starts, and in what order.
import /src/custody { NodeId }
import /src/layout { Layout, ShardId }
import /src/network { Weather }
import /src/scenario { Scenario }
import /src/simulator { run }
import /src/workload { Demand }
import ./checks { expect_sound }
import ./hindsight { Outage, outages_in, receivers_of }
import ./setups {
  DrawnMove, DrawnOutage, bad_weather, crash, maintain, move, planned_crashes, planned_moves, small,
}

test "a planned move waits for its shard's owner to restart" {
  scenario = Scenario { ..small(1), crashes: [crash(0, 1s, 20s)], moves: [move(0, 1, 2s)] }
  outcome = run(scenario)
  expect_sound(scenario, outcome)
  expect outcome.history.any(entry => {
    entry.event == :adopted(NodeId(1), ShardId(0), 1) and 21s < entry.time < 22s
  })
}

test "planned moves that wait for a restart keep their order" {
  scenario = Scenario {
    ..small(1),
    crashes: [crash(0, 1s, 5s)],
    moves: [move(0, 1, 2.4s), move(0, 2, 3s)],
  }

  expect receivers_of(ShardId(0), run(scenario)) == [NodeId(1), NodeId(2)]
}

test "a planned move doesn't miss an owner that's only up for a moment" {
  scenario = Scenario {
    ..small(1),
    crashes: [crash(0, 1s, 1.1s), crash(0, 2.4s, 20s)],
    moves: [move(0, 1, 1.5s)],
  }

  expect run(scenario).history.any(entry => {
    entry.event == :adopted(NodeId(1), ShardId(0), 1) and entry.time < 2.4s
  })
}

test "a backlog of planned moves doesn't fail the audit" {
  moves = List.filled_by(2000, at => move(0, (at + 1) % 3, 1s))
  scenario = Scenario { ..small(1), moves }
  outcome = run(scenario)
  expect_sound(scenario, outcome)
  expect outcome.counts.moves == 2000
}

test "a move waits for a maintenance at the same time, but not for the one after, and keeps its order" {
  scenario = Scenario {
    ..small(1),
    maintenance: [maintain(1, 1s, 5s), maintain(1, 1s, 5s)],
    moves: [1, 2].map(to => move(0, to, 1s)),
  }

  outcome = run(scenario)
  expect_sound(scenario, outcome)
  back = outcome.history.first_where(entry => entry.event is :back_in_service(_)) else panic("away")
  expect outcome.history.any(entry => {
    entry.event == :released(NodeId(0), ShardId(0), NodeId(1))
      and back.time < entry.time <= back.time + 30ms
  })

  expect outcome.history.last_where(entry => entry.event is :adopted(_, ShardId(0), _))?.event
    is some(:adopted(NodeId(2), _, _))
}

test "a move from a draining node to one that's down starts from the shard's next owner" {
  scenario = Scenario {
    ..small(1),
    crashes: [crash(2, 0.5s, 10s)],
    maintenance: [maintain(0, 1s, 1s)],
    moves: [move(0, 2, 1.1s)],
  }

  outcome = run(scenario)
  expect_sound(scenario, outcome)
  expect receivers_of(ShardId(0), outcome) == [NodeId(1), NodeId(2)]
}

// Returns the first moment from `time` on when a node is running.
fn next_up(node: NodeId, time: Duration, outages: [Outage]) -> Duration {
  var up = time
  for outage in outages {
    if outage.node == node and outage.from <= up <= outage.until { up = outage.until }
  }

  up
}

// Chance could explain any spread of nine records, so the nodes make no moves of their own.
test "each shard's planned moves happen in order, as soon as a running node owns it" (
  seed: Int,
  moves: List<DrawnMove>,
  crashes: List<DrawnOutage>,
  is_stormy: Bool,
  is_crashy: Bool,
) {
  layout = small(seed).layout
  scenario = Scenario {
    ..small(seed),
    cycles: 1,
    demand: Demand { senders: 2, rate: 3, hot_share: 0 },
    weather: if is_stormy { bad_weather } else { Weather {} },
    crash_every: if is_crashy { 20ms } else { none },  // often enough to hit most saves
    max_downtime: 50ms,
    crashes: planned_crashes(layout, crashes),
    moves: planned_moves(Layout { ..layout, shards: 2 }, moves, unit: 30ms),
  }

  outcome = run(scenario)
  expect_sound(scenario, outcome)
  outages = outages_in(outcome)
  for shard in [ShardId(0), ShardId(1)] {
    history = outcome.history.filter(entry => not entry.event.is_about_other(shard))
    releases = history.filter(entry => entry.event is :released(_, _, _))
    adoptions = history.filter(entry => entry.event is :adopted(_, _, _))
    planned = scenario.moves.filter(move => move.shard == shard).sorted_by(move => move.time)

    var owner = scenario.layout.first_owner(shard), owned_since = 0s, done = 0
    for move in planned {
      if move.to == owner { continue }
      expect releases[done].event == :released(owner, shard, move.to)

      // A save takes up to 30ms, and a crash in that time may make the move start again.
      var due = next_up(owner, max(move.time, owned_since), outages)
      for entry in history[..history.find(releases[done]) else panic("not in the history")] {
        if entry.event is :crashed(node, lost) and node == owner and lost > 0 {
          if entry.time <= due + 30ms { due = max(due, next_up(owner, entry.time, outages)) }
        }
      }

      expect move.time <= releases[done].time <= due + 30ms

      owner = move.to
      owned_since = adoptions[done].time
      done += 1
    }

    expect releases.size == done
  }
}
