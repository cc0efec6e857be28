// Watches a run, and keeps its audit, its history and its counts. Nothing here affects the run.
import ./audit { Audit }
import ./custody { NodeId }
import ./history { Entry, Event, event_for }
import ./layout { Layout }
import ./node { Effect }
import ./usage { Cycle, Record }

pub data Counts {
  records: Int = 0,
  redirects: Int = 0,
  moves: Int = 0,
  crashes: Int = 0,
  // how many records each node took during each cycle
  accepted: Map<Cycle, Map<NodeId, Int>> = Map(),
}

// Returns the percentage of the records accepted during a cycle that the busiest node took.
pub fn Counts.busiest_share(self, cycle: Cycle) -> Int? {
  loads = (try @accepted.get(cycle)).values()
  (try loads.max()) * 100 / loads.sum()
}

pub type Observer {
  layout: Layout,
  pub readonly audit: Audit,
  pub readonly history: List<Entry> = [],
  pub readonly counts: Counts = Counts {},
}

pub fn Observer.new(layout: Layout) -> Observer { Observer { layout, audit: Audit(layout) } }

pub fn Observer.note_usage(edit self, record: Record) {
  @audit.note_usage(record)
  @counts.records += 1
}

// Notes an effect that has reached a node's disk or the network.
pub fn Observer.note_effect(edit self, id: NodeId, effect: Effect, now: Duration) {
  @audit.note_effect(id, effect, now)
  match effect {
    :save(_, :accept(_)) =>
      @counts.accepted.get_or_insert(@layout.cycle_at(now), Map()).increment(id)
    :send(:to_sender(_, :redirect(_, _))) => @counts.redirects += 1
    else => {}
  }

  if effect is :save(shard, change) and event_for(id, shard, change) is some(event) {
    @note_event(event, now)
  }
}

pub fn Observer.note_event(edit self, event: Event, now: Duration) {
  @history.push(Entry { time: now, event })
  match event {
    :adopted(_, _, _) => @counts.moves += 1
    :crashed(_, _) => @counts.crashes += 1
    :stopped(id) => @audit.note_stop(id)
    :back_in_service(id) => @audit.note_return(id)
    else => {}
  }
}
