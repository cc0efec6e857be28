// Plays the operator, who takes the node of each `--maintain` through its turn:
//  1. At its time, a turn joins the queue.
//  2. Once the turn before is over and its node is running, that node is told to drain.
//  3. On the first tick that finds the node drained, it's stopped for its downtime.
//  4. When it restarts, it's told that it's back in service.
// src/drain.stet has the node's side of this.
part of simulator

type Turn = nobody | draining(NodeId, downtime: Duration) | stopped(NodeId)

type Maintenance {
  turn: Turn = :nobody,
  waiting: Deque<PlannedMaintenance> = Deque(),  // the turns that are due, in order
  notices: List<Notice>,                         // by node, the latest that was about it
  notices_given: Int = 0,
}

fn Maintenance.new(layout: Layout) -> Maintenance {
  Maintenance { notices: List.filled(layout.nodes, Notice {}) }
}

// Returns the node that's in maintenance.
fn Maintenance.away(self) -> NodeId? {
  match @turn {
    :draining(id, _) | :stopped(id) => id
    :nobody => none
  }
}

fn Maintenance.has_stopped(self, id: NodeId) -> Bool { @turn == :stopped(id) }

fn Maintenance.is_over(self) -> Bool { @turn is :nobody and @waiting.is_empty() }

fn Maintenance.notice_about(self, id: NodeId) -> Notice { @notices[Int(id)] }

fn Simulation.queue_maintenance(edit self, planned: PlannedMaintenance) {
  @maintenance.waiting.push_back(planned)
  @begin_next_drain()
}

fn Simulation.begin_next_drain(edit self) {
  PlannedMaintenance { node, downtime, .. } = @maintenance.waiting.first() else return
  if @maintenance.turn is not :nobody or not @machines[Int(node)].is_up() { return }

  _ = @maintenance.waiting.pop_front()
  @maintenance.turn = :draining(node, downtime)
  @note(:began_drain(node))
  @give_notice(node)
  @quiet_at = max(@quiet_at, @now)
}

// A node has restarted after a crash. That may have lost its notice before it was saved, or have
// held up its turn.
fn Simulation.resume_maintenance(edit self, id: NodeId) {
  @on_node(id, :message(:notice(@maintenance.notice_about(id))))
  @begin_next_drain()
}

fn Simulation.stop_if_drained(edit self) {
  :draining(id, downtime) = @maintenance.turn else return
  if not @machines[Int(id)].is_drained() { return }

  @maintenance.turn = :stopped(id)
  @machines[Int(id)].stop()
  @keep_down(id, downtime)
  @note(:stopped(id))
}

// The moves that waited for this turn start before the next one can hold them up again.
fn Simulation.return_to_service(edit self, id: NodeId) {
  @maintenance.turn = :nobody
  @note(:back_in_service(id))
  @give_notice(id)
  @start_all_waiting_moves()
  @begin_next_drain()
}

// Tells a node that its turn has begun or ended. The others have to hear of it over the network.
fn Simulation.give_notice(edit self, id: NodeId) {
  @maintenance.notices_given += 1
  notice = Notice { number: @maintenance.notices_given, away: @maintenance.away() }
  @maintenance.notices[Int(id)] = notice
  @on_node(id, :message(:notice(notice)))
}
