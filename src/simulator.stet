// Runs a scenario in simulated time. Usage and faults go on for the scenario's cycles. Then the
// faults clear, and the run continues until the cluster has nothing left to do.
//
// This file has the loop, which carries usage, packets and effects between the senders and the
// machines. Each of its parts makes one kind of trouble for them, and keeps the state for that.
part simulator/crashes, simulator/maintenance, simulator/moves

import ./agenda { Agenda }
import ./audit { Violation }
import ./custody { Custody, NodeId }
import ./dice { Dice }
import ./history { Entry, Event }
import ./layout { Layout, ShardId }
import ./machine { Input, Issued, Machine }
import ./messages { Packet, ToNode }
import ./network { Network, Traffic }
import ./node { Effect }
import ./notice { Notice }
import ./observer { Counts, Observer }
import ./plans { PlannedMaintenance, PlannedMove }
import ./scenario { Scenario }
import ./sender { Sender }
import ./usage { Cycle, SenderId }
import ./workload { Usage, Workload }

const tick_interval = 500ms

pub data Outcome {
  ended_at: Duration,
  invoices: List<Issued>,  // from every node's disk, by account and then by cycle
  history: List<Entry>,
  counts: Counts,
  traffic: Traffic,
  violations: List<Violation>,
}

type Happening =
  | tick
  | usage(Usage)
  | arrival(Packet)
  | effects_ready(NodeId)
  | move_due(PlannedMove)
  | planned_crash(NodeId, downtime: Duration)
  | maintenance_due(PlannedMaintenance)
  | restart(NodeId)
  | random_crash
  | straddle(Cycle)
  | straddle_crash(NodeId, downtime: Duration)
  | clear_up

type Simulation {
  scenario: Scenario,
  now: Duration = 0s,
  agenda: Agenda<Happening> = Agenda.new(),
  workload: Workload,
  senders: List<Sender>,
  busy_senders: Set<SenderId> = Set(),  // no other has a record waiting, so no other needs a tick
  network: Network,
  machines: List<Machine>,
  disk_dice: Dice,
  quiet_at: Duration,  // when the last crash, stop, delay and wait of a move or drain are over
  crashes: Crashes,
  moves: Moves,
  maintenance: Maintenance,
  observer: Observer,
}

// It can read no clock, file or real randomness, so the scenario alone decides the run.
pub fn run(scenario: Scenario) -> Outcome uses nothing {
  var simulation = Simulation(scenario)
  loop {
    (time, happening) = simulation.agenda.pop() else panic("a tick is always on the agenda")
    simulation.now = time
    if happening is :tick and time > simulation.quiet_at {
      if simulation.is_settled() { return simulation.finish([]) }
      if time > simulation.deadline() { return simulation.finish(simulation.unfinished_work()) }
    }

    simulation.perform(happening)
  }
}

fn Simulation.new(scenario: Scenario) -> Simulation {
  (seed, layout) = (scenario.seed, scenario.layout)
  var simulation = Simulation {
    scenario,
    workload: Workload(seed, layout, scenario.demand),
    senders: List.filled_by(scenario.demand.senders, id => Sender(id, layout)),
    network: Network(Dice(seed, :network), scenario.weather),
    machines: List.filled_by(layout.nodes, id => Machine(NodeId(id), layout)),
    disk_dice: Dice(seed, :disks),
    quiet_at: scenario.fault_cutoff() + scenario.weather.longest_trip(),
    crashes: Crashes(seed, layout),
    moves: Moves(layout),
    maintenance: Maintenance(layout),
    observer: Observer(layout),
  }

  simulation.agenda.add(0s, :tick)
  simulation.schedule_usage()
  simulation.schedule_random_crash()
  simulation.schedule_straddle(0)
  for planned in scenario.maintenance {
    simulation.agenda.add(planned.time, :maintenance_due(planned))
  }

  for move in scenario.moves { simulation.agenda.add(move.time, :move_due(move)) }
  for crash in scenario.crashes {
    simulation.agenda.add(crash.time, :planned_crash(crash.node, crash.downtime))
  }

  simulation.agenda.add(scenario.fault_cutoff(), :clear_up)
  simulation
}

fn Simulation.perform(edit self, take happening: Happening) {
  now = @now
  match take happening {
    :tick => @tick()
    :usage(usage) => @submit(usage)
    :arrival(:to_node(id, message)) => @deliver(id, message)
    :arrival(:to_sender(id, message)) => @send_all(@senders[id].receive(message, now))
    :effects_ready(id) => @carry_out(id, @machines[Int(id)].complete(now))
    :move_due(move) => @queue_move(move)
    :planned_crash(id, downtime) => @crash(id, downtime)
    :maintenance_due(planned) => @queue_maintenance(planned)
    :restart(id) => @restart(id)
    :random_crash => @random_crash()
    :straddle(cycle) => @straddle(cycle)
    :straddle_crash(id, downtime) => if @machines[Int(id)].is_up() { @crash(id, downtime) }
    :clear_up => {
      @network.clear_up()
      @note(:faults_cleared)
    }
  }
}

fn Simulation.tick(edit self) {
  now = @now
  @stop_if_drained()
  for id in 0..@machines.size { @on_node(NodeId(id), :tick) }
  @busy_senders.retain(id => not @senders[id].is_idle())
  for id in @busy_senders.keys().sorted() { @send_all(@senders[id].tick(now)) }
  @agenda.add(now + tick_interval, :tick)
}

fn Simulation.schedule_usage(edit self) {
  usage = @workload.next()
  if usage.time < @scenario.usage_end() { @agenda.add(usage.time, :usage(usage)) }
}

fn Simulation.submit(edit self, usage: Usage) {
  (record, packet) = @senders[usage.sender].submit(usage.account, usage.units, @now)
  @busy_senders.add(usage.sender)
  @observer.note_usage(record)
  @send(packet)
  @schedule_usage()
}

fn Simulation.deliver(edit self, id: NodeId, take message: ToNode) {
  offered: ShardId? = if message is :offer(shard, _) { shard } else { none }
  @on_node(id, :message(message))
  if offered is some(shard) { @start_waiting_moves(shard) }
}

fn Simulation.on_node(edit self, id: NodeId, take input: Input) {
  ready_at = @machines[Int(id)].run(input, @now, edit @disk_dice)
  if @scenario.has_lying_disks { @carry_out(id, @machines[Int(id)].send_early()) }
  if ready_at is some(time) { @agenda.add(time, :effects_ready(id)) }
}

// Takes the effects that a machine has completed out into the world.
fn Simulation.carry_out(edit self, id: NodeId, take effects: List<Effect>) {
  for effect in take effects {
    @observer.note_effect(id, effect, @now)
    @moves.note_effect(id, effect)
    if take effect is :send(packet) { @send(packet) }
  }
}

fn Simulation.note(edit self, event: Event) { @observer.note_event(event, @now) }

fn Simulation.send(edit self, packet: Packet) {
  for trip in @network.send() { @agenda.add(@now + trip, :arrival(packet)) }
}

fn Simulation.send_all(edit self, packets: [Packet]) {
  for packet in packets { @send(packet) }
}

fn Simulation.running_owner(self, shard: ShardId) -> NodeId? {
  NodeId(try @machines.find_where(machine => machine.is_serving(shard)))
}

fn Simulation.is_settled(self) -> Bool {
  cycle = @scenario.layout.cycle_at(@now)
  @moves.have_all_started()
    and @maintenance.is_over()
    and @scenario.layout.pins.all((shard, home) => @machines[Int(home)].is_serving(shard))
    and @senders.all(sender => sender.is_idle())
    and @machines.all(machine => {
      machine.is_idle() and machine.saved.all(custody => has_no_work(custody, cycle))
    })
}

fn has_no_work(custody: Custody, cycle: Cycle) -> Bool {
  ledger = custody.ledger else return true
  custody.is_owner() and ledger.open_cycle == cycle and ledger.unbilled.is_empty()
}

// A sound cluster needs seconds for its retries and redirects, and then one close for the late
// records. This allows much more than that.
fn Simulation.deadline(self) -> Duration {
  layout = @scenario.layout
  @quiet_at + 1m + 1s * layout.nodes + layout.cycle_length * 2
}

fn Simulation.unfinished_work(self) -> List<Violation> {
  if @maintenance.away() is some(id) {
    [:never_drained(id), :never_settled]
  } else {
    [:never_settled]
  }
}

fn Simulation.finish(self, troubles: [Violation]) -> Outcome {
  var invoices = @machines.flat_map(machine => machine.invoices)
  invoices.sort_by(issued => (issued.invoice.account, issued.invoice.cycle))
  violations = @observer.audit.verdict(@scenario.layout.cycle_at(@now)) + troubles
  Outcome {
    ended_at: @now,
    invoices,
    history: @observer.history,
    counts: @observer.counts,
    traffic: @network.traffic,
    violations,
  }
}
