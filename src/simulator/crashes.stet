// Takes nodes down and restarts them. A crash is planned by `--crash`, comes at random, or is part
// of a straddle, which aims a move and a crash at a cycle's close.
part of simulator

// About how long a move takes when nothing goes wrong: three saves and two messages.
const move_time = 80ms

type Crashes {
  dice: Dice,
  down_until: List<Duration>,  // by node, the end of its latest crash or stop
}

fn Crashes.new(seed: Int, layout: Layout) -> Crashes {
  Crashes { dice: Dice(seed, :crashes), down_until: List.filled(layout.nodes, 0s) }
}

// A node that's already down stays so until both crashes are over. Only a planned crash may do that
// to it, since any other would keep it down for more than the longest downtime.
fn Simulation.crash(edit self, id: NodeId, downtime: Duration) {
  @keep_down(id, downtime)
  if not @machines[Int(id)].is_up() { return }

  (kept, lost_saves) = @machines[Int(id)].crash(@now, edit @disk_dice)
  @carry_out(id, kept)
  @note(:crashed(id, lost_saves))
  @moves.note_crash(id)
}

fn Simulation.keep_down(edit self, id: NodeId, downtime: Duration) {
  back_at = @now + downtime
  @crashes.down_until[Int(id)] = max(@crashes.down_until[Int(id)], back_at)
  @quiet_at = max(@quiet_at, back_at)
  @agenda.add(back_at, :restart(id))
}

fn Simulation.restart(edit self, id: NodeId) {
  if @machines[Int(id)].is_up() or @now < @crashes.down_until[Int(id)] { return }
  @machines[Int(id)].restart()
  if @maintenance.has_stopped(id) {
    @return_to_service(id)
  } else {
    @note(:restarted(id))
    @resume_maintenance(id)
    @start_all_waiting_moves()
  }
}

fn Simulation.schedule_random_crash(edit self) {
  average = @scenario.crash_every else return
  time = @now + @crashes.dice.time_between(1ms, average * 2)
  if time < @scenario.fault_cutoff() { @agenda.add(time, :random_crash) }
}

fn Simulation.random_crash(edit self) {
  running = @machines.filter_map(machine => if machine.is_up() { machine.id } else { none })
  if not running.is_empty() {
    victim = running[@crashes.dice.below(running.size)]
    @crash(victim, @random_downtime())
  }

  @schedule_random_crash()
}

fn Simulation.random_downtime(edit self) -> Duration {
  @crashes.dice.time_between(0s, @scenario.max_downtime)
}

// Nodes close a cycle on the first tick after its end.
fn Simulation.schedule_straddle(edit self, cycle: Cycle) {
  if not @scenario.straddles or cycle >= @scenario.cycles { return }
  close = (@scenario.layout.cycle_length * (cycle + 1)).round_up(tick_interval)
  @agenda.add(close + @crashes.dice.time_between(-move_time, move_time / 4), :straddle(cycle))
}

// Starts a move as a cycle closes, and crashes its giver, its receiver or both partway through.
fn Simulation.straddle(edit self, cycle: Cycle) {
  @schedule_straddle(cycle + 1)
  shards = List.filled_by(@scenario.layout.shards, at => ShardId(at))

  // Moving a shard that has no accounts would test no billing.
  occupied = shards.filter(shard => not @scenario.layout.accounts_of(shard).is_empty())
  unpinned = occupied.filter(shard => not @scenario.layout.is_pinned(shard))
  movable = unpinned.filter_map(shard => (shard, try @running_owner(shard)))
  if movable.is_empty() { return }

  // A node that has nowhere to move a shard only crashes.
  (shard, giver) = movable[@crashes.dice.below(movable.size)]
  receivers = @straddle_receivers(giver)
  receiver = if receivers.is_empty() {
    giver
  } else {
    receivers[@crashes.dice.below(receivers.size)]
  }

  @order_move(giver, shard, receiver)

  choices: List<List<NodeId>> = [[giver], [receiver], [giver, receiver]]
  for victim in choices[@crashes.dice.below(choices.size)] {
    time = @now + @crashes.dice.time_between(0s, move_time)
    @agenda.add(time, :straddle_crash(victim, @random_downtime()))
  }
}

// A node in maintenance isn't given a shard, and doesn't give one to a node that's down.
fn Simulation.straddle_receivers(self, giver: NodeId) -> List<NodeId> {
  others = List.filled_by(@machines.size - 1, at => NodeId((Int(giver) + 1 + at) % @machines.size))
  away = @maintenance.away()
  others.filter(id => away != id and (away != giver or @machines[Int(id)].is_up()))
}
