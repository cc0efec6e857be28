// Reads a run's history for the simulator's tests. The audit and src/snapshot.stet work out much
// the same things, and this must not share their code, or one slip would fool both.
import /src/custody { NodeId }
import /src/history { Event }
import /src/layout { Layout, ShardId }
import /src/simulator { Outcome }

pub type Place = owned_by(NodeId) | moving(from: NodeId, to: NodeId)

// A shard needs its owner, or both ends of its move.
pub fn Place.needs(self, node: NodeId) -> Bool {
  match self {
    :owned_by(owner) => node == owner
    :moving(from, to) => node == from or node == to
  }
}

// An event, and where one shard was on either side of it.
pub data Step { time: Duration, event: Event, before: Place, after: Place }

pub data Journey { start: Place, steps: List<Step>, end: Place }

// Follows a shard through every event that isn't about some other shard.
pub fn journey_of(shard: ShardId, layout: Layout, outcome: Outcome) -> Journey {
  start = Place.owned_by(layout.first_owner(shard))
  var steps = List<Step>(), place = start
  for entry in outcome.history {
    if entry.event.is_about_other(shard) { continue }
    before = place
    if entry.event is :released(giver, _, to) { place = :moving(giver, to) }
    if entry.event is :adopted(node, _, _) { place = :owned_by(node) }
    steps.push(Step { time: entry.time, event: entry.event, before, after: place })
  }

  Journey { start, steps, end: place }
}

// A time during which a shard had the same running owner.
pub data Tenure { from: Duration, until: Duration }

pub fn tenures_of(shard: ShardId, layout: Layout, outcome: Outcome) -> List<Tenure> {
  var tenures = List<Tenure>(), down = Set<NodeId>(), since: Duration? = 0s
  for step in journey_of(shard, layout, outcome).steps {
    if step.event is :crashed(node, _) { down.add(node) }
    if step.event is :restarted(node) { _ = down.swap_remove(node) }

    if step.after is :owned_by(node) and not down.has(node) {
      since = since else step.time
    } else if since.take() is some(from) {
      tenures.push(Tenure { from, until: step.time })
    }
  }

  if since is some(from) { tenures.push(Tenure { from, until: outcome.ended_at }) }
  tenures
}

pub fn receivers_of(shard: ShardId, outcome: Outcome) -> List<NodeId> {
  outcome.history.filter_map(entry => {
    if entry.event is :released(_, released, to) and released == shard { to } else { none }
  })
}

pub fn crashes_in(outcome: Outcome) -> List<(Duration, NodeId)> {
  outcome.history.filter_map(entry => {
    :crashed(node, _) = entry.event else return none
    (entry.time, node)
  })
}

pub data Outage { node: NodeId, from: Duration, until: Duration }

pub fn outages_in(outcome: Outcome) -> List<Outage> {
  var outages = List<Outage>(), crashed_at = Map<NodeId, Duration>()
  for entry in outcome.history {
    if entry.event is :crashed(node, _) { crashed_at[node] = entry.time }
    if entry.event is :restarted(node) {
      from = crashed_at.swap_remove(node) else panic("a running node restarted")
      outages.push(Outage { node, from, until: entry.time })
    }
  }

  expect crashed_at.is_empty()
  outages
}
