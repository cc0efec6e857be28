import ./dice { Percent }
import ./network { Weather }
import ./simulator/tests/hindsight {
  Outage, crashes_in, journey_of, outages_in, receivers_of, tenures_of,
}
import ./simulator/tests/setups {
  DrawnMove, DrawnOutage, DrawnPin, Faults, Few, Tenths, bad_weather, crash, maintain,
  maintenance_in_a_storm, maintenance_in_clear_weather, move, pinning, planned_crashes,
  planned_moves, small, sparse, with_every_fault, with_pins,
}
import ./workload { Demand }

// Checks the invoices on the disks against the scenario's usage, and the history against its moves,
// without the audit's help.
fn expect_sound(scenario: Scenario, outcome: Outcome) {
  expect outcome.violations == []

  var unbilled = List.filled(scenario.layout.accounts, 0)
  var workload = Workload(scenario.seed, scenario.layout, scenario.demand)
  loop {
    usage = workload.next()
    if usage.time >= scenario.usage_end() { break }
    unbilled[usage.account] += usage.units
  }

  cycles = outcome.ended_at / scenario.layout.cycle_length
  expect cycles >= scenario.cycles and outcome.invoices.size == scenario.layout.accounts * cycles
  for at, issued in outcome.invoices {
    expect (issued.invoice.account, issued.invoice.cycle) == (at / cycles, at % cycles)
    unbilled[issued.invoice.account] -= issued.invoice.total
  }

  expect unbilled.all(units => units == 0)
  expect_moves_made(scenario, outcome)
}

// Each planned move finds its shard on its node or gets it there, in order, whatever else moves it.
fn expect_moves_made(scenario: Scenario, outcome: Outcome) {
  for shard, moves in scenario.moves.sorted_by(move => move.time).group_by(move => move.shard) {
    journey = journey_of(shard, scenario.layout, outcome)
    var done = 0
    for step in journey.steps {
      if step.event is not :released(_, _, _) { continue }
      while moves.get(done) is some(move)
          and step.before == :owned_by(move.to)
          and move.time <= step.time {
        done += 1
      }
    }

    expect moves[done..].all(move => journey.end == :owned_by(move.to))
  }
}

test "all usage is billed once, over a bad network" (seed: Int) {
  scenario = Scenario { ..small(seed), weather: bad_weather }
  expect_sound(scenario, run(scenario))
}

test "records that go to a former owner are billed by the new one" {
  scenario = Scenario { ..small(1), moves: [move(0, 2, 1s)] }

  outcome = run(scenario)
  expect_sound(scenario, outcome)
  expect outcome.counts.moves == 1 and outcome.counts.redirects >= 2
  expect outcome.invoices[0].node == NodeId(2)
}

test "usage that no message could deliver is billed late, once the network clears" {
  scenario = Scenario { ..small(1), weather: Weather { loss: 100 } }
  outcome = run(scenario)
  expect_sound(scenario, outcome)
  expect outcome.invoices.all(issued => issued.invoice.lines.all(line => line.is_late))
}

// A move takes up to 100ms, so these times put the close and the crash in each of its steps.
test "a move and a crash that straddle the close leave one invoice per account" {
  move_at = 3s + 20ms * each(-4..2)
  crash_at = move_at + 15ms * each(0..7)
  victims = each([0, 0], [1, 1], [0, 1])
  scenario = Scenario {
    ..small(crash_at.ms()),
    moves: [move(0, 1, move_at)],
    crashes: victims.map(node => crash(node, crash_at, 4s)),
  }

  expect_sound(scenario, run(scenario))
}

test "a node stays down until the last of its overlapping crashes is over" {
  scenario = Scenario { ..small(1), crashes: [crash(0, 1s, 20s), crash(0, 2s, 1s)] }
  outcome = run(scenario)
  expect_sound(scenario, outcome)
  expect outcome.counts.crashes == 1 and outcome.invoices[0].time >= 21s
}

test "a seed repeats its run exactly" (seed: Int) {
  scenario = Scenario { ..small(seed), weather: bad_weather }
  expect run(scenario) == run(scenario)
}

fn hot_accounts(scenario: Scenario) -> List<Int> {
  var workload = Workload(scenario.seed, scenario.layout, scenario.demand), accounts = Set<Int>()
  for _ in 0..100 { accounts.add(workload.next().account) }
  accounts.keys()
}

test "two hot accounts that start on one node are parted by one move" {
  layout = Layout { nodes: 3, shards: 6, accounts: 6, cycle_length: 40s }
  demand = Demand { senders: 2, rate: 30, hot_share: 100 }
  var tried = 0
  for seed in 0..30 {
    // Each account has a shard to itself, and starts on the node with its number, modulo 3.
    scenario = Scenario { seed, layout, cycles: 1, demand }
    hot = hot_accounts(scenario)
    if hot.size != 3 or Set.of(hot.map(account => account % 3)).size != 2 { continue }

    outcome = run(scenario)
    expect_sound(scenario, outcome)
    expect outcome.counts.moves == 1
    expect outcome.counts.busiest_share(0) is some(share) and share < 50
    tried += 1
  }

  expect tried >= 3
}

test "a straddle crashes a node at each close, in the middle of a move" {
  var moves = 0
  for seed in 0..10 {
    scenario = Scenario { ..small(seed), straddles: true, max_downtime: 1s }
    outcome = run(scenario)
    expect_sound(scenario, outcome)
    expect 2 <= outcome.counts.crashes <= 4
    moves += outcome.counts.moves
  }

  // A move doesn't happen if its giver crashes before saving it.
  expect 10 < moves < 20
}

// A cycle of 2.8s is closed at 3s too, by the first tick after its end.
test "straddles put the close and a crash inside a move, and hit the giver, the receiver or both" {
  layout = Layout { ..small(0).layout, cycle_length: each(3s, 2.8s) }
  var straddled = 0, closed_by_giver = 0, victims = Set<(Bool, Bool)>()
  for seed in 0..60 {
    outcome = run(Scenario { ..small(seed), layout, cycles: 1, straddles: true, max_downtime: 1s })

    // There's no move if its giver crashed before saving it.
    release = outcome.history.first_where(entry => entry.event is :released(_, _, _)) else continue
    :released(giver, shard, receiver) = release.event else panic("not a release")
    adoption = outcome.history.first_where(entry => entry.event == :adopted(receiver, shard, 1))
      else panic("the move never finished")

    crashes = crashes_in(outcome)
    if release.time < 3s < adoption.time and crashes[0].0 < adoption.time { straddled += 1 }

    hit = crashes.map(((_, node)) => node)
    expect hit.all(node => node == giver or node == receiver)
    victims.add((hit.has(giver), hit.has(receiver)))

    issued = outcome.invoices.first_where(each => layout.shard_of(each.invoice.account) == shard)
    if issued?.node == giver { closed_by_giver += 1 }
  }

  expect straddled >= 15 and closed_by_giver >= 3
  expect victims == Set.of([(true, false), (false, true), (true, true)])
}

test "every close of a cycle with usage has a straddle, and nothing else crashes" (seed: Int) {
  outcome = run(Scenario { ..small(seed), cycles: 3, straddles: true, max_downtime: 1s })
  closes = crashes_in(outcome).map(((time, _)) => (time + 100ms).round_down(250ms))
  expect Set.of(closes) == Set.of([3s, 6s, 9s])
}

test "a straddle moves any shard that has an account, and no other" {
  var moved = Set<ShardId>()
  for seed in 0..20 {
    scenario = Scenario { ..small(seed), layout: sparse, straddles: true, max_downtime: 1s }
    outcome = run(scenario)
    expect_sound(scenario, outcome)
    expect outcome.counts.crashes >= 2
    for entry in outcome.history {
      if entry.event is :released(_, shard, _) { moved.add(shard) }
    }
  }

  expect moved == Set.of([ShardId(0), ShardId(8)])
}

test "there's no straddle while only empty shards have a running owner, but they can be moved" (
  seed: Int,
) {
  scenario = Scenario {
    ..small(seed),
    layout: sparse,
    straddles: true,
    crashes: [0, 2].map(node => crash(node, 1s, 10s)),
    moves: [move(1, 2, 0.5s)],
  }

  outcome = run(scenario)
  expect_sound(scenario, outcome)
  expect outcome.counts.crashes == 2 and outcome.counts.moves == 1
  expect receivers_of(ShardId(1), outcome) == [NodeId(2)]
}

test "a straddle picks among the shards that aren't pinned" (seed: Int) {
  layout = pinning(small(seed).layout, [(0, 0), (2, 0)])
  scenario = Scenario { ..small(seed), layout, straddles: true, max_downtime: 1s }
  outcome = run(scenario)
  expect_sound(scenario, outcome)
  expect outcome.counts.crashes >= 2
  expect outcome.counts.moves == receivers_of(ShardId(1), outcome).size
}

test "there's no straddle if each shard that has an account is pinned" (seed: Int) {
  scenario = Scenario { ..small(seed), layout: pinning(sparse, [(0, 1), (8, 1)]), straddles: true }
  outcome = run(scenario)
  expect_sound(scenario, outcome)
  expect outcome.counts.crashes == 0 and outcome.counts.moves == 0
}

test "a long delay holds records up for many cycles" {
  scenario = Scenario { ..small(1), weather: Weather { delay: 100, max_delay: 5m } }
  outcome = run(scenario)
  expect_sound(scenario, outcome)

  // Hardly any arrive before the network clears, after the second close.
  on_time = outcome.invoices.sum(issued => issued.invoice.lines.count(line => not line.is_late))
  expect on_time <= 3 and outcome.ended_at > 5m
}

test "a crash's downtime is spread over all of the longest downtime" {
  max_downtime = each(1s, 1m)
  var downtimes = List<Duration>()
  for seed in 0..30 {
    // A lone node crashes once, at the only close.
    layout = Layout { ..small(seed).layout, nodes: 1 }
    outcome = run(Scenario { ..small(seed), layout, cycles: 1, straddles: true, max_downtime })
    restart = outcome.history.last_where(entry => entry.event is :restarted(_)) else panic("down")
    downtimes.push(restart.time - crashes_in(outcome)[0].0)
  }

  expect downtimes.min() is some(shortest) and shortest < max_downtime / 4
  expect downtimes.max() is some(longest) and max_downtime * 3 / 4 < longest <= max_downtime
}

test "random crashes come about as often as asked, hit every node, and stop with the faults" {
  scenario = Scenario { ..small(1), crash_every: 20ms, max_downtime: 0s }
  crashes = crashes_in(run(scenario))

  // Faults go on for 7s, which is time for about 350.
  expect 300 < crashes.size < 400 and Set.of(crashes.map(((_, node)) => node)).size == 3
  expect crashes.last() is some((time, _)) and 6.9s < time < 7s
}

test "random crashes keep a node down for as long as the longest downtime" {
  outcomes =
    List.filled_by(5, seed => run(Scenario { ..small(seed), crash_every: 1s, max_downtime: 1m }))
  expect outcomes.any(outcome => outcome.ended_at > 45s)
  expect outcomes.all(
    outcome => outcome.history.all(entry => entry.event is not :restarted(_) or entry.time < 67s)
  )
}

test "frequent crashes keep restarting the nodes, and don't just hold them down" {
  outcome = run(Scenario { ..small(1), crash_every: 10ms, max_downtime: 500ms })

  // In 7s of faults, each of the three nodes has time to be down 14 times, even at the longest.
  expect outcome.counts.crashes >= 3 * 14
}

test "each copy that the network makes of a message arrives, however late" {
  weather = Weather { repeat: 100, delay: 100, max_delay: 1h }
  var simulation = Simulation(Scenario { ..small(1), weather })
  for _ in 0..20 {
    simulation.send(:to_node(NodeId(0), :confirm(ShardId(0), 1)))
  }

  var arrivals = List<Duration>()
  while simulation.agenda.pop() is some((time, happening)) {
    if happening is :arrival(_) { arrivals.push(time) }
  }

  expect arrivals.size == 40 and arrivals[39] > 45m
}

test "a planned move waits for its shard's owner to restart" {
  scenario = Scenario { ..small(1), crashes: [crash(0, 1s, 20s)], moves: [move(0, 1, 2s)] }

  outcome = run(scenario)
  expect_sound(scenario, outcome)
  expect outcome.history.any(entry => {
    entry.event == :adopted(NodeId(1), ShardId(0), 1) and 21s < entry.time < 22s
  })
}

test "planned moves that wait for a restart keep their order" {
  scenario = Scenario {
    ..small(1),
    crashes: [crash(0, 1s, 5s)],
    moves: [move(0, 1, 2.4s), move(0, 2, 3s)],
  }

  expect receivers_of(ShardId(0), run(scenario)) == [NodeId(1), NodeId(2)]
}

test "a planned move doesn't miss an owner that's only up for a moment" {
  scenario = Scenario {
    ..small(1),
    crashes: [crash(0, 1s, 1.1s), crash(0, 2.4s, 20s)],
    moves: [move(0, 1, 1.5s)],
  }

  expect run(scenario).history.any(entry => {
    entry.event == :adopted(NodeId(1), ShardId(0), 1) and entry.time < 2.4s
  })
}

test "a backlog of planned moves doesn't fail the audit" {
  moves = List.filled_by(2000, at => move(0, (at + 1) % 3, 1s))

  scenario = Scenario { ..small(1), moves }
  outcome = run(scenario)
  expect_sound(scenario, outcome)
  expect outcome.counts.moves == 2000
}

test "faults go on until a planned move or crash that comes after the usage" {
  scenario = each(
    Scenario { ..small(1), moves: [move(0, 1, 20s)] },
    Scenario { ..small(1), crashes: [crash(0, 20s, 1s)] },
  )

  outcome = run(scenario)
  expect_sound(scenario, outcome)
  expect outcome.history.has(Entry { time: 20s, event: :faults_cleared })
  expect outcome.counts.moves + outcome.counts.crashes == 1
}

test "a run's audit wants an invoice for each cycle that ended before the run did" {
  var simulation = Simulation(small(1))
  simulation.now = 3s
  expect simulation.finish([]).violations
    == List.filled_by(6, account => Violation.missing_invoice(account, 0))
}

test "a cluster gets two cycles, a minute and a second per node to settle" {
  var simulation = Simulation(small(1))
  simulation.crash(NodeId(0), 30s)
  expect simulation.deadline() == 30s + 6s + 1m + 3s
}

data Shape {
  nodes: Few,
  shards: Few,
  accounts: Few,
  senders: Few,
  cycles: Few,
  cycle_tenths: Tenths,
}

test "the rules hold for any small cluster, with every fault at once" (
  seed: Int,
  shape: Shape,
  faults: Faults,
  moves: List<DrawnMove>,
) {
  Shape { nodes, shards, accounts, senders, cycles, cycle_tenths } = shape
  calm = Scenario {
    seed,
    layout: Layout { nodes, shards, accounts, cycle_length: 1s + 100ms * cycle_tenths },
    cycles,
    demand: Demand { senders, rate: 10, hot_share: 50 },
  }

  scenario = with_every_fault(calm, faults, moves)
  expect_sound(scenario, run(scenario))
}

// This shows that the faults are harsh enough, and the audit sharp enough, to catch a real mistake.
test "if messages don't wait for saves, records are lost and shards get two owners or none" {
  var found = List<Violation>()
  for seed in 0..40 {
    scenario = Scenario { ..small(seed), straddles: true, crash_every: 500ms, max_downtime: 200ms }
    expect_sound(scenario, run(scenario))
    found.append(run(Scenario { ..scenario, has_lying_disks: true }).violations)
  }

  expect found.any(violation => violation is :never_billed(_))
  expect found.any(violation => violation is :two_owners(_))
  expect found.any(violation => violation is :out_of_turn(_, _))
  expect found.any(violation => violation is :no_owner(_)) and found.has(:never_settled)
}

test "a node is down for as long as was planned, and otherwise at most the longest downtime" (
  seed: Int,
  crash_every: Tenths,
  max_downtime: Tenths,
  crashes: List<DrawnOutage>,
) {
  scenario = Scenario {
    ..small(seed),
    crash_every: 50ms + 100ms * crash_every,
    max_downtime: 100ms * max_downtime,
    straddles: true,
    crashes: planned_crashes(small(seed).layout, crashes),
  }

  outages = outages_in(run(scenario))
  for outage in outages {
    expect outage.until <= outage.from + scenario.max_downtime or scenario.crashes.any(crash => {
      crash.node == outage.node and crash.time + crash.downtime == outage.until
    })
  }

  for crash in scenario.crashes {
    expect outages.any(outage => {
      outage.node == crash.node
        and outage.from <= crash.time
        and crash.time + crash.downtime <= outage.until
    })
  }
}

test "crashes come as often as asked, while there's a running node to crash" (seed: Int) {
  // About half of the nodes are down at a time, and 7s of faults is time for about 140 crashes.
  layout = Layout { ..small(seed).layout, nodes: 30 }
  outcome = run(Scenario { ..small(seed), layout, crash_every: 50ms, max_downtime: 1.5s })
  expect 100 < outcome.counts.crashes < 190
}

// Returns the first moment from `time` on when a node is running.
fn next_up(node: NodeId, time: Duration, outages: [Outage]) -> Duration {
  var up = time
  for outage in outages {
    if outage.node == node and outage.from <= up <= outage.until { up = outage.until }
  }

  up
}

// Chance could explain any spread of nine records, so the nodes make no moves of their own.
test "each shard's planned moves happen in order, as soon as a running node owns it" (
  seed: Int,
  moves: List<DrawnMove>,
  crashes: List<DrawnOutage>,
  is_stormy: Bool,
  is_crashy: Bool,
) {
  layout = small(seed).layout
  scenario = Scenario {
    ..small(seed),
    cycles: 1,
    demand: Demand { senders: 2, rate: 3, hot_share: 0 },
    weather: if is_stormy { bad_weather } else { Weather {} },
    crash_every: if is_crashy { 20ms } else { none },  // often enough to hit most saves
    max_downtime: 50ms,
    crashes: planned_crashes(layout, crashes),
    moves: planned_moves(Layout { ..layout, shards: 2 }, moves, unit: 30ms),
  }

  outcome = run(scenario)
  expect_sound(scenario, outcome)
  outages = outages_in(outcome)
  for shard in [ShardId(0), ShardId(1)] {
    history = outcome.history.filter(entry => not entry.event.is_about_other(shard))
    releases = history.filter(entry => entry.event is :released(_, _, _))
    adoptions = history.filter(entry => entry.event is :adopted(_, _, _))
    planned = scenario.moves.filter(move => move.shard == shard).sorted_by(move => move.time)

    var owner = scenario.layout.first_owner(shard), owned_since = 0s, done = 0
    for move in planned {
      if move.to == owner { continue }
      expect releases[done].event == :released(owner, shard, move.to)

      // A save takes up to 30ms, and a crash in that time may make the move start again.
      var due = next_up(owner, max(move.time, owned_since), outages)
      for entry in history[..history.find(releases[done]) else panic("not in the history")] {
        if entry.event is :crashed(node, lost) and node == owner and lost > 0 {
          if entry.time <= due + 30ms { due = max(due, next_up(owner, entry.time, outages)) }
        }
      }

      expect move.time <= releases[done].time <= due + 30ms

      owner = move.to
      owned_since = adoptions[done].time
      done += 1
    }

    expect releases.size == done
  }
}

// Cycles of a second make each invoice say in which second its records were made and accepted.
test "after 15s of clear weather, a running owner has every record that was made before them" (
  seed: Int,
  nodes: Few,
  shards: Few,
  senders: Few,
  moves: List<DrawnMove>,
  crashes: List<DrawnOutage>,
  loss: Percent?,
) {
  layout = Layout { nodes: nodes * 2, shards, accounts: 5, cycle_length: 1s }
  scenario = Scenario {
    seed,
    layout,
    cycles: 20,
    demand: Demand { senders: senders * senders, rate: 2, hot_share: 0 },
    weather: if loss is some(percent) {
      Weather { ..bad_weather, loss: percent }
    } else {
      Weather {}
    },
    moves: planned_moves(layout, moves),
    crashes: planned_crashes(layout, crashes, unit: 300ms, downtime_unit: 1s),
  }

  outcome = run(scenario)
  expect_sound(scenario, outcome)
  clear_from = if loss is none { 0s } else { scenario.faults_end() + bad_weather.longest_trip() }
  tenures = List.filled_by(shards, at => tenures_of(ShardId(at), layout, outcome))
  for issued in outcome.invoices {
    for line in issued.invoice.lines {
      made_by = 1s * (line.record.cycle + 1)
      for tenure in tenures[Int(layout.shard_of(line.record.account))] {
        due = max(made_by, max(tenure.from, clear_from)).round_up(1s) + 15s
        if due <= tenure.until { expect 1s * issued.invoice.cycle < due }
      }
    }
  }
}

test "faults go on until a maintenance is due, and the run until it's over" {
  scenario = Scenario { ..small(1), maintenance: [maintain(0, 20s, 10m), maintain(1, 1s, 10m)] }
  outcome = run(scenario)
  expect_sound(scenario, outcome)
  expect outcome.history.has(Entry { time: 20s, event: :faults_cleared })
  expect outcome.history.count(entry => entry.event is :back_in_service(_)) == 2
  expect outcome.counts.crashes == 0 and outcome.ended_at > 20m
}

// The command line refuses a lone node, since it has nobody to give its shards to.
test "a drain that never ends fails the audit" {
  layout = Layout { ..small(1).layout, nodes: 1 }
  outcome = run(Scenario { ..small(1), layout, maintenance: [maintain(0, 1s, 1s)] })
  expect outcome.violations == [:never_drained(NodeId(0)), :never_settled]
}

test "a move waits for a maintenance at the same time, but not for the one after, and keeps its order" {
  scenario = Scenario {
    ..small(1),
    maintenance: [maintain(1, 1s, 5s), maintain(1, 1s, 5s)],
    moves: [1, 2].map(to => move(0, to, 1s)),
  }

  outcome = run(scenario)
  expect_sound(scenario, outcome)
  back = outcome.history.first_where(entry => entry.event is :back_in_service(_)) else panic("away")
  expect outcome.history.any(entry => {
    entry.event == :released(NodeId(0), ShardId(0), NodeId(1))
      and back.time < entry.time <= back.time + 30ms
  })

  expect outcome.history.last_where(entry => entry.event is :adopted(_, ShardId(0), _))?.event
    is some(:adopted(NodeId(2), _, _))
}

test "a move from a draining node to one that's down starts from the shard's next owner" {
  scenario = Scenario {
    ..small(1),
    crashes: [crash(2, 0.5s, 10s)],
    maintenance: [maintain(0, 1s, 1s)],
    moves: [move(0, 2, 1.1s)],
  }

  outcome = run(scenario)
  expect_sound(scenario, outcome)
  expect receivers_of(ShardId(0), outcome) == [NodeId(1), NodeId(2)]
}

test "a straddle only crashes the owner while the other node is in maintenance" (seed: Int) {
  scenario = Scenario {
    ..small(seed),
    layout: Layout { ..small(seed).layout, nodes: 2, shards: 1 },
    straddles: true,
    max_downtime: 1s,
    maintenance: [maintain(1, 0s, 1m)],
  }

  outcome = run(scenario)
  expect_sound(scenario, outcome)
  expect outcome.counts.moves == 0 and outcome.counts.crashes >= 2
  expect crashes_in(outcome).all(((_, node)) => node == NodeId(0))
}

test "a straddle's receiver isn't in maintenance, nor down if the giver is draining" {
  var simulation = Simulation(Scenario { ..small(1), layout: Layout { ..sparse, nodes: 4 } })
  simulation.crash(NodeId(3), 1m)
  simulation.perform(:maintenance_due(maintain(1, 0s, 1s)))
  expect simulation.straddle_receivers(NodeId(0)) == [NodeId(2), NodeId(3)]
  expect simulation.straddle_receivers(NodeId(1)) == [NodeId(2), NodeId(0)]
}

// Checks the rules of maintenance against a run's history, without the audit's help.
fn expect_orderly(scenario: Scenario, outcome: Outcome) {
  layout = scenario.layout
  var turns = scenario.maintenance.sorted_by(planned => planned.time)
  var away: NodeId? = none, began_at = 0s, stopped_at: Duration? = none, free_at = 0s
  var down_since = Map<NodeId, Duration>(), up_since = List.filled(layout.nodes, 0s)
  for entry in outcome.history {
    match entry.event {
      :began_drain(node) => {
        expect away is none and node == turns[0].node and not down_since.has(node)
        expect entry.time == max(turns[0].time, max(free_at, up_since[Int(node)]))
        away = node
        began_at = entry.time
      }
      :stopped(node) => {
        expect away == node and not down_since.has(node)
        stopped_at = entry.time
      }
      :back_in_service(node) => {
        due = (stopped_at.take() else panic("it never stopped")) + turns.remove(0).downtime
        ends = scenario.crashes
          .filter(crash => crash.node == node and crash.time <= entry.time)
          .map(crash => crash.time + crash.downtime)
        expect away.take() == node and entry.time == (ends + [due]).max()
        free_at = entry.time
      }
      :released(giver, _, to) => {
        // A move that began before the drain may take 30ms more to be saved.
        if away == giver and entry.time > began_at + 30ms and down_since.get(to) is some(since) {
          expect since >= began_at
        }
      }
      :crashed(node, _) => down_since[node] = entry.time
      :restarted(node) => {
        expect down_since.swap_remove(node) is not none
        up_since[Int(node)] = entry.time
      }
      :adopted(_, _, _) | :dropped_ledger(_, _) | :invoiced(_, _, _) | :faults_cleared => {}
    }
  }

  expect turns.is_empty()
  expect_no_wait_for_a_stop(layout, outcome)
}

fn expect_no_wait_for_a_stop(layout: Layout, outcome: Outcome) {
  for at in 0..layout.shards {
    var stopped: NodeId? = none
    for step in journey_of(ShardId(at), layout, outcome).steps {
      if step.event is :stopped(node) { stopped = node }
      if step.event is :back_in_service(_) { stopped = none }
      if stopped is some(node) { expect not step.after.needs(node) }
    }
  }
}

test "the rules hold through any maintenance, with every fault at once" (
  seed: Int,
  shards: Few,
  faults: Faults,
  turns: List<DrawnOutage>,
  moves: List<DrawnMove>,
  crashes: List<DrawnOutage>,
) {
  scenario = maintenance_in_a_storm(seed, shards, faults, turns, moves, crashes)
  outcome = run(scenario)
  expect_sound(scenario, outcome)
  expect_orderly(scenario, outcome)
}

test "in clear weather, a drain ends within 5s and gives no node more than an even share" (
  seed: Int,
  others: Few,
  shards: Few,
  repeat: Percent,
  turns: List<DrawnOutage>,
  moves: List<DrawnMove>,
) {
  scenario = maintenance_in_clear_weather(seed, others, shards, repeat, turns, moves)
  outcome = run(scenario)
  expect_sound(scenario, outcome)
  expect_orderly(scenario, outcome)
  expect_quick_even_drains(outcome, others)
}

fn expect_quick_even_drains(outcome: Outcome, others: Int) {
  for drain in history.drains_in(outcome.history) {
    stopped_at = drain.stopped_at else panic("the drain never ended")
    expect stopped_at - drain.began_at <= 5s

    // This leaves out a planned move that had begun before the drain, but wasn't saved yet.
    receivers = outcome.history.filter_map(entry => {
      :released(giver, _, to) = entry.event else return none
      is_during = drain.began_at + 30ms < entry.time <= stopped_at
      if giver == drain.node and is_during { to } else { none }
    })

    share = receivers.size.ceil_div(others)
    expect receivers.all(node => receivers.count(each => each == node) <= share)
  }
}

test "customers don't notice a long maintenance" {
  scenario = Scenario {
    seed: each(1..=3),
    layout: Layout { nodes: 4, shards: 16, accounts: 48, cycle_length: 1m },
    cycles: 4,
    demand: Demand { senders: 3, rate: 40, hot_share: 50 },
    maintenance: [maintain(1, 30s, 10m)],
  }

  outcome = run(scenario)
  expect_sound(scenario, outcome)
  expect outcome.invoices.all(issued => issued.time <= 1m * (issued.invoice.cycle + 1) + 1s)
  expect outcome.invoices.sum(issued => issued.invoice.late_count()) < 10
}

test "rebalancing gives shards to a node that's back in service" {
  scenario = Scenario {
    ..small(1),
    layout: Layout { nodes: 2, shards: 6, accounts: 6, cycle_length: 30s },
    cycles: 1,
    maintenance: [maintain(1, 1s, 1s)],
  }

  expect run(scenario).history.any(entry => entry.event is :adopted(NodeId(1), _, _))
}

// Checks the rules of pins against a run's history, without the audit's help.
fn expect_pins_kept(scenario: Scenario, outcome: Outcome) {
  outages = outages_in(outcome)
  for shard, home in scenario.layout.pins {
    journey = journey_of(shard, scenario.layout, outcome)
    expect journey.start == :owned_by(home) and journey.end == :owned_by(home)

    var draining: NodeId? = none, began_at = 0s
    for step in journey.steps {
      match step.event {
        :began_drain(node) => {
          draining = node
          began_at = step.time
        }
        :stopped(_) => draining = none
        :released(giver, _, to) => {
          expect step.before == :owned_by(giver) and (draining == giver or to == home)

          // A node that has been down for all of the drain can't have answered it.
          expect giver != home
            or not outages.any(outage => outage.from <= began_at and step.time <= outage.until)
        }
        :invoiced(node, _, _) => { expect step.before == :owned_by(node) }
        else => {}
      }
    }
  }
}

test "only a drain takes a pinned shard away, and it comes back, with every fault at once" (
  seed: Int,
  shards: Few,
  faults: Faults,
  pins: List<DrawnPin>,
  turns: List<DrawnOutage>,
  moves: List<DrawnMove>,
  crashes: List<DrawnOutage>,
) {
  scenario = with_pins(maintenance_in_a_storm(seed, shards, faults, turns, moves, crashes), pins)
  outcome = run(scenario)
  expect_sound(scenario, outcome)
  expect_orderly(scenario, outcome)
  expect_pins_kept(scenario, outcome)
}

test "in clear weather, pins don't slow or skew a drain, and their shards are back in a second" (
  seed: Int,
  others: Few,
  shards: Few,
  repeat: Percent,
  pins: List<DrawnPin>,
  turns: List<DrawnOutage>,
) {
  unpinned = maintenance_in_clear_weather(seed, others, shards, repeat, turns, moves: [])
  scenario = with_pins(unpinned, pins)
  outcome = run(scenario)
  expect_sound(scenario, outcome)
  expect_orderly(scenario, outcome)
  expect_pins_kept(scenario, outcome)
  expect_quick_even_drains(outcome, others)

  // Nothing moves a pinned shard once there has been no maintenance for a second.
  var free_since: Duration? = 0s
  for entry in outcome.history {
    if entry.event is :began_drain(_) { free_since = none }
    if entry.event is :back_in_service(_) { free_since = entry.time }
    if entry.event is :adopted(_, shard, _) and scenario.layout.pins.has(shard) {
      expect entry.time <= (free_since else entry.time) + 1s
    }
  }
}

test "in a rolling restart, a pinned shard is back within 2s, during the next node's stop" {
  scenario = Scenario {
    ..small(each(0..10)),
    layout: pinning(small(0).layout, [(0, 0), (1, 0), (2, 0)]),
    maintenance: [0, 1, 2].map(node => maintain(node, 1s, 10s)),
  }

  outcome = run(scenario)
  expect_sound(scenario, outcome)
  expect_pins_kept(scenario, outcome)
  expect outcome.history.has(Entry { time: 12s, event: :back_in_service(NodeId(0)) })
  expect outcome.history.all(entry => entry.event is not :adopted(_, _, _) or entry.time < 14s)
}

test "rebalancing leaves a pinned shard alone, on its node or away from it" {
  scenario = Scenario {
    seed: each(0..5),
    layout: pinning(Layout { nodes: 3, shards: 6, accounts: 6, cycle_length: 30s }, [
      (0, 0),
      (1, 0),
      (2, 0),
      (3, 0),
    ]),
    cycles: 2,
    demand: Demand { senders: 2, rate: 40, hot_share: 80 },
    maintenance: [maintain(0, 25s, 1m)],
  }

  outcome = run(scenario)
  expect_sound(scenario, outcome)
  expect_pins_kept(scenario, outcome)
}
