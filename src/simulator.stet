// Runs a scenario in simulated time. Usage and faults go on for the scenario's cycles. Then the
// faults clear, and the run continues until the cluster has nothing left to do.
part simulator/maintenance, simulator/moves

import ./agenda { Agenda }
import ./audit { Violation }
import ./custody { Custody, NodeId }
import ./dice { Dice }
import ./history { Entry, Event }
import ./layout { Layout, ShardId }
import ./machine { Input, Issued, Machine }
import ./messages { Packet, ToNode }
import ./network { Network, Traffic }
import ./node { Effect }
import ./notice { Notice }
import ./observer { Counts, Observer }
import ./scenario { PlannedMaintenance, PlannedMove, Scenario }
import ./sender { Sender }
import ./usage { Cycle, SenderId }
import ./workload { Usage, Workload }

const tick_interval = 500ms

// About how long a move takes when nothing goes wrong: three saves and two messages.
const move_time = 80ms

pub data Outcome {
  ended_at: Duration,
  invoices: List<Issued>,  // from every node's disk, by account and then by cycle
  history: List<Entry>,
  counts: Counts,
  traffic: Traffic,
  violations: List<Violation>,
}

type Happening =
  | tick
  | usage(Usage)
  | arrival(Packet)
  | effects_ready(NodeId)
  | move_due(PlannedMove)
  | planned_crash(NodeId, downtime: Duration)
  | maintenance_due(PlannedMaintenance)
  | restart(NodeId)
  | random_crash
  | straddle(Cycle)
  | straddle_crash(NodeId, downtime: Duration)
  | clear_up

type Simulation {
  scenario: Scenario,
  now: Duration = 0s,
  agenda: Agenda<Happening> = Agenda.new(),
  workload: Workload,
  senders: List<Sender>,
  busy_senders: Set<SenderId> = Set(),  // no other has a record waiting, so no other needs a tick
  network: Network,
  machines: List<Machine>,
  disk_dice: Dice,
  crash_dice: Dice,
  down_until: List<Duration>,  // by node
  quiet_at: Duration,  // when the last crash, stop, delay and wait of a move or drain are over
  moves: Moves,
  maintenance: Maintenance,
  observer: Observer,
}

// It can read no clock, file or real randomness, so the scenario alone decides the run.
pub fn run(scenario: Scenario) -> Outcome uses nothing {
  var simulation = Simulation(scenario)
  loop {
    (time, happening) = simulation.agenda.pop() else panic("a tick is always on the agenda")
    simulation.now = time
    if happening is :tick and time > simulation.quiet_at {
      if simulation.is_settled() { return simulation.finish([]) }
      if time > simulation.deadline() { return simulation.finish(simulation.unfinished_work()) }
    }

    simulation.perform(happening)
  }
}

fn Simulation.new(scenario: Scenario) -> Simulation {
  (seed, layout) = (scenario.seed, scenario.layout)
  var simulation = Simulation {
    scenario,
    workload: Workload(seed, layout, scenario.demand),
    senders: List.filled_by(scenario.demand.senders, id => Sender(id, layout)),
    network: Network(Dice(seed, :network), scenario.weather),
    machines: List.filled_by(layout.nodes, id => Machine(NodeId(id), layout)),
    disk_dice: Dice(seed, :disks),
    crash_dice: Dice(seed, :crashes),
    down_until: List.filled(layout.nodes, 0s),
    quiet_at: scenario.faults_end() + scenario.weather.longest_trip(),
    moves: Moves(layout),
    maintenance: Maintenance(layout),
    observer: Observer(layout),
  }

  simulation.agenda.add(0s, :tick)
  simulation.schedule_usage()
  simulation.schedule_random_crash()
  simulation.schedule_straddle(0)
  for planned in scenario.maintenance {
    simulation.agenda.add(planned.time, :maintenance_due(planned))
  }

  for move in scenario.moves { simulation.agenda.add(move.time, :move_due(move)) }
  for crash in scenario.crashes {
    simulation.agenda.add(crash.time, :planned_crash(crash.node, crash.downtime))
  }

  simulation.agenda.add(scenario.faults_end(), :clear_up)
  simulation
}

fn Simulation.perform(edit self, take happening: Happening) {
  now = @now
  match take happening {
    :tick => @tick()
    :usage(usage) => @submit(usage)
    :arrival(:to_node(id, message)) => @deliver(id, message)
    :arrival(:to_sender(id, message)) => @send_all(@senders[id].receive(message, now))
    :effects_ready(id) => @carry_out(id, @machines[Int(id)].complete(now))
    :move_due(move) => @queue_move(move)
    :planned_crash(id, downtime) => @crash(id, downtime)
    :maintenance_due(planned) => @queue_maintenance(planned)
    :restart(id) => @restart(id)
    :random_crash => @random_crash()
    :straddle(cycle) => @straddle(cycle)
    :straddle_crash(id, downtime) => if @machines[Int(id)].is_up() { @crash(id, downtime) }
    :clear_up => {
      @network.clear_up()
      @note(:faults_cleared)
    }
  }
}

fn Simulation.tick(edit self) {
  now = @now
  @stop_if_drained()
  for id in 0..@machines.size { @on_node(NodeId(id), :tick) }
  @busy_senders.retain(id => not @senders[id].is_idle())
  for id in @busy_senders.keys().sorted() { @send_all(@senders[id].tick(now)) }
  @agenda.add(now + tick_interval, :tick)
}

fn Simulation.schedule_usage(edit self) {
  usage = @workload.next()
  if usage.time < @scenario.usage_end() { @agenda.add(usage.time, :usage(usage)) }
}

fn Simulation.submit(edit self, usage: Usage) {
  (record, packet) = @senders[usage.sender].submit(usage.account, usage.units, @now)
  @busy_senders.add(usage.sender)
  @observer.note_usage(record)
  @send(packet)
  @schedule_usage()
}

fn Simulation.deliver(edit self, id: NodeId, take message: ToNode) {
  offered: ShardId? = if message is :offer(shard, _) { shard } else { none }
  @on_node(id, :message(message))
  if offered is some(shard) { @start_waiting_moves(shard) }
}

fn Simulation.on_node(edit self, id: NodeId, take input: Input) {
  ready_at = @machines[Int(id)].run(input, @now, edit @disk_dice)
  if @scenario.has_lying_disks { @carry_out(id, @machines[Int(id)].send_early()) }
  if ready_at is some(time) { @agenda.add(time, :effects_ready(id)) }
}

// Takes the effects that a machine has completed out into the world.
fn Simulation.carry_out(edit self, id: NodeId, take effects: List<Effect>) {
  for effect in take effects {
    @observer.note_effect(id, effect, @now)
    @moves.note_effect(id, effect)
    if take effect is :send(packet) { @send(packet) }
  }
}

fn Simulation.note(edit self, event: Event) { @observer.note_event(event, @now) }

fn Simulation.send(edit self, packet: Packet) {
  for trip in @network.send() { @agenda.add(@now + trip, :arrival(packet)) }
}

fn Simulation.send_all(edit self, packets: [Packet]) {
  for packet in packets { @send(packet) }
}

fn Simulation.running_owner(self, shard: ShardId) -> NodeId? {
  NodeId(try @machines.find_where(machine => machine.is_serving(shard)))
}

// A node that's already down stays so until both crashes are over. Only a planned crash may do that
// to it, since any other would keep it down for more than the longest downtime.
fn Simulation.crash(edit self, id: NodeId, downtime: Duration) {
  @keep_down(id, downtime)
  if not @machines[Int(id)].is_up() { return }

  (kept, lost_saves) = @machines[Int(id)].crash(@now, edit @disk_dice)
  @carry_out(id, kept)
  @note(:crashed(id, lost_saves))
  @moves.note_crash(id)
}

fn Simulation.keep_down(edit self, id: NodeId, downtime: Duration) {
  back_at = @now + downtime
  @down_until[Int(id)] = max(@down_until[Int(id)], back_at)
  @quiet_at = max(@quiet_at, back_at)
  @agenda.add(back_at, :restart(id))
}

fn Simulation.restart(edit self, id: NodeId) {
  if @machines[Int(id)].is_up() or @now < @down_until[Int(id)] { return }
  @machines[Int(id)].restart()
  if @maintenance.has_stopped(id) {
    @return_to_service(id)
  } else {
    @note(:restarted(id))
    @resume_maintenance(id)
    @start_all_waiting_moves()
  }
}

fn Simulation.schedule_random_crash(edit self) {
  average = @scenario.crash_every else return
  time = @now + @crash_dice.time_between(1ms, average * 2)
  if time < @scenario.faults_end() { @agenda.add(time, :random_crash) }
}

fn Simulation.random_crash(edit self) {
  running = @machines.filter_map(machine => if machine.is_up() { machine.id } else { none })
  if not running.is_empty() {
    victim = running[@crash_dice.below(running.size)]
    @crash(victim, @random_downtime())
  }

  @schedule_random_crash()
}

fn Simulation.random_downtime(edit self) -> Duration {
  @crash_dice.time_between(0s, @scenario.max_downtime)
}

// Nodes close a cycle on the first tick after its end.
fn Simulation.schedule_straddle(edit self, cycle: Cycle) {
  if not @scenario.straddles or cycle >= @scenario.cycles { return }
  close = (@scenario.layout.cycle_length * (cycle + 1)).round_up(tick_interval)
  @agenda.add(close + @crash_dice.time_between(-move_time, move_time / 4), :straddle(cycle))
}

// Starts a move as a cycle closes, and crashes its giver, its receiver or both partway through.
fn Simulation.straddle(edit self, cycle: Cycle) {
  @schedule_straddle(cycle + 1)
  shards = List.filled_by(@scenario.layout.shards, at => ShardId(at))

  // Moving a shard that has no accounts would test no billing.
  occupied = shards.filter(shard => not @scenario.layout.accounts_of(shard).is_empty())
  unpinned = occupied.filter(shard => not @scenario.layout.is_pinned(shard))
  movable = unpinned.filter_map(shard => (shard, try @running_owner(shard)))
  if movable.is_empty() { return }

  // A node that has nowhere to move a shard only crashes.
  (shard, giver) = movable[@crash_dice.below(movable.size)]
  receivers = @straddle_receivers(giver)
  receiver = if receivers.is_empty() { giver } else { receivers[@crash_dice.below(receivers.size)] }
  @order_move(giver, shard, receiver)

  choices: List<List<NodeId>> = [[giver], [receiver], [giver, receiver]]
  for victim in choices[@crash_dice.below(choices.size)] {
    time = @now + @crash_dice.time_between(0s, move_time)
    @agenda.add(time, :straddle_crash(victim, @random_downtime()))
  }
}

// A node in maintenance isn't given a shard, and doesn't give one to a node that's down.
fn Simulation.straddle_receivers(self, giver: NodeId) -> List<NodeId> {
  others = List.filled_by(@machines.size - 1, at => NodeId((Int(giver) + 1 + at) % @machines.size))
  away = @maintenance.away()
  others.filter(id => away != id and (away != giver or @machines[Int(id)].is_up()))
}

fn Simulation.is_settled(self) -> Bool {
  cycle = @scenario.layout.cycle_at(@now)
  @moves.have_all_started()
    and @maintenance.is_over()
    and @scenario.layout.pins.all((shard, home) => @machines[Int(home)].is_serving(shard))
    and @senders.all(sender => sender.is_idle())
    and @machines.all(machine => {
      machine.is_idle() and machine.saved.all(custody => has_no_work(custody, cycle))
    })
}

fn has_no_work(custody: Custody, cycle: Cycle) -> Bool {
  ledger = custody.ledger else return true
  custody.is_owner() and ledger.open_cycle == cycle and ledger.unbilled.is_empty()
}

// A sound cluster needs seconds for its retries and redirects, and then one close for the late
// records. This allows much more than that.
fn Simulation.deadline(self) -> Duration {
  layout = @scenario.layout
  @quiet_at + 1m + 1s * layout.nodes + layout.cycle_length * 2
}

fn Simulation.unfinished_work(self) -> List<Violation> {
  if @maintenance.away() is some(id) {
    [:never_drained(id), :never_settled]
  } else {
    [:never_settled]
  }
}

fn Simulation.finish(self, troubles: [Violation]) -> Outcome {
  var invoices = @machines.flat_map(machine => machine.invoices)
  invoices.sort_by(issued => (issued.invoice.account, issued.invoice.cycle))
  violations = @observer.audit.verdict(@scenario.layout.cycle_at(@now)) + troubles
  Outcome {
    ended_at: @now,
    invoices,
    history: @observer.history,
    counts: @observer.counts,
    traffic: @network.traffic,
    violations,
  }
}
