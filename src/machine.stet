// The simulated computer that a node runs on. Its disk takes time to save, and a crash leaves
// nothing but what's on that disk.
import ./conduct { Past, State, is_state_of, leads, replay_joined, replay_later, replay_saves }
import ./custody { Custody, NodeId }
import ./dice { Dice }
import ./layout { Layout, ShardId }
import ./messages { ToNode }
import ./node { Effect, Node, first_state }
import ./notice { Notice }
import ./usage { Invoice, next_number }

const fastest_save = 1ms
const slowest_save = 30ms

// An invoice is issued when it reaches a disk, and it stays there when its shard moves on.
pub data Issued { invoice: Invoice, node: NodeId, time: Duration }

// All that can prompt a node to act.
pub type Input = message(ToNode) | tick | move(ShardId, to: NodeId)

type Queued { effect: Effect, ready_at: Duration }

pub type Machine {
  pub readonly id: NodeId,
  pub readonly layout: Layout,
  pub readonly clock: Duration = 0s,

  // Every message that has reached this machine, before or since a crash.
  pub readonly heard: ProofOnly<List<ToNode>> = proof_only([]),

  // The memory, which a crash wipes.
  node: Node?,
  queue: Deque<Queued> = Deque(),

  // The disk.
  pub readonly saved: List<Custody>,
  pub readonly notice: Notice = Notice {},
  pub readonly invoices: List<Issued> = [],
}
  claim @clock >= 0s and is_state_of(@saved, @id, @layout)

  // The memory is the disk with the queued saves made, and each queued effect will be allowed when
  // its turn comes.
  claim match @node {
    some(node) => identical((node.id, node.layout), (@id, @layout))
      and leads(
        State { shards: @saved, notice: @notice },
        effects_in(@queue),
        Past { node: @id, layout: @layout, heard: @heard, now: @clock },
        node.state(),
      )
    none => @queue.is_empty()
  }

  claim if @node is some(node) {
    node.counts_only_on(Past { node: @id, layout: @layout, heard: @heard, now: @clock })
  }

  // No cycle is invoiced before it ends.
  claim every issued in @invoices { @layout.has_ended(issued.invoice.cycle, issued.time) }

  claim every method { @id == old @id and identical(@layout, old @layout) }

spec fn effects_in(queue: Deque<Queued>) -> [Effect] { queue.items().map(queued => queued.effect) }

pub spec fn Machine.past(self) -> Past {
  Past { node: @id, layout: @layout, heard: @heard, now: @clock }
}

pub spec fn Machine.disk(self) -> State { State { shards: @saved, notice: @notice } }

pub spec fn Machine.issued(self) -> [Invoice] { @invoices.map(issued => issued.invoice) }

// Just these effects have reached the disk or the network since `before`, and each was allowed.
pub spec fn Machine.has_done(self, effects: [Effect], before: Machine) -> Bool {
  leads(before.disk(), effects, @past(), @disk())
    and @issued() == before.issued() + effects.flat_map(effect => effect.invoices())
    and identical(@heard, before.heard)
}

pub spec fn Machine.has_disk_of(self, other: Machine) -> Bool {
  identical(@disk(), other.disk()) and @invoices == other.invoices
}

pub fn Machine.new(id: NodeId, layout: Layout) -> Machine {
  saved = first_state(id, layout)
  Machine { id, layout, node: Node(id, layout, saved, Notice {}), saved }
}

pub fn Machine.is_up(self) -> Bool { @node is not none }

pub fn Machine.is_serving(self, shard: ShardId) -> Bool { @node is some(node) and node.owns(shard) }

// It's up, and all that its node has done is saved and sent.
pub fn Machine.is_idle(self) -> Bool { @is_up() and @queue.is_empty() }

// Its node has decided that it may stop, and all that led to that is saved.
pub fn Machine.is_drained(self) -> Bool {
  claim if result {
    @notice.away == @id
      and (every custody in @saved { custody.ledger is none })
      and every other in 0..@layout.nodes {
        NodeId(other) == @id or @past().has_promise(NodeId(other), @notice)
      }
  }

  @node is some(node) and @queue.is_empty() and node.is_drained()
}

// Lets the node act, unless it's down, and queues its effects. If there are any, it returns the
// time when `complete` will have finished them all.
pub fn Machine.run(edit self, take input: Input, now: Duration, edit dice: Dice) -> Duration? {
  require now >= @clock

  claim @clock == now and @has_disk_of(old self) and @is_up() == (old self).is_up()
  claim every message in @heard {
    (old self).past().has_heard(message) or identical(old input, :message(message))
  }

  @advance(now)
  if input is :message(message) { @hear(proof_only(message)) }
  spec past = @past()
  spec disk = @disk()
  spec queued = effects_in(@queue)
  edit node = @node else return none
  spec memory = node.state()
  spec told = if input is :message(message) {
    Past { ..past, heard: [message], now: 0s }
  } else {
    Past { ..past, heard: [] }
  }

  effects = match take input {
    :message(message) => node.receive(message)
    :tick => node.tick(now)
    :move(shard, to) => node.move_shard(shard, to)
  }

  proof replay_later(memory, effects, told, past)
  proof replay_joined(disk, queued, effects, past)
  if effects.is_empty() { return none }

  var ready_at = now
  if effects.any(effect => effect is not :send(_)) {
    ready_at += dice.time_between(fastest_save, slowest_save)
  }

  if @queue.last() is some(last) { ready_at = max(ready_at, last.ready_at) }
  enqueue(edit @queue, effects, ready_at)
  ready_at
}

fn enqueue(edit queue: Deque<Queued>, take effects: List<Effect>, ready_at: Duration) {
  claim identical(effects_in(queue), effects_in(old queue) + old effects)

  for effect in take effects { queue.push_back(Queued { effect, ready_at }) }
}

// Returns the effects that are ready, in order. Their saves are now on the disk, and their packets
// are for the caller to send.
pub fn Machine.complete(edit self, now: Duration) -> List<Effect> {
  require now >= @clock

  claim never panics except [next_number]
  claim @clock == now and @has_done(result, old self)
  claim if not (old self).is_up() { not @is_up() and result.is_empty() }

  @advance(now)
  var done = List<Effect>()
  while @queue.first() is some(first) and first.ready_at <= now { done.push(@complete_first()) }

  done
}

// Returns the queued sends without waiting for the saves before them, as a lying disk would allow.
pub fn Machine.send_early(edit self) -> List<Effect> {
  sends = @queue.map(queued => queued.effect).filter(effect => effect is :send(_))
  @drop_sends()
  sends
}

// Cuts the power. The disk finishes any number of the queued saves, in order, and nothing more is
// sent. It returns the saves that were finished, and how many were lost.
pub fn Machine.crash(edit self, now: Duration, edit dice: Dice) -> (List<Effect>, Int) {
  require now >= @clock

  claim @clock == now and @has_done(result.0, old self)
  claim not @is_up() and ((old self).is_up() or result.0.is_empty())

  @advance(now)
  @drop_sends()
  var done = List<Effect>()
  for _ in 0..dice.below(@queue.size + 1) {
    invariant @clock == now
      and @id == old @id
      and identical(@layout, old @layout)
      and @has_done(done, old self)

    done.push(@complete_first())
  }

  lost = @queue.size
  @queue.clear()
  @node = none
  (done, lost)
}

// Shuts down for maintenance. Unlike a crash, this loses no save.
pub fn Machine.stop(edit self) {
  require @is_drained()

  @node = none
}

pub fn Machine.restart(edit self) {
  require not @is_up()

  @node = Node(@id, @layout, @saved, @notice)
}

fn Machine.advance(edit self, now: Duration) {
  proved require now >= @clock

  claim identical(self, Machine { ..old self, clock: now })

  proof replay_later(@disk(), effects_in(@queue), @past(), Past { ..@past(), now })
  @clock = now
}

fn Machine.hear(edit self, message: ProofOnly<ToNode>) {
  claim identical(@heard, old @heard + [message])

  proof replay_later(@disk(), effects_in(@queue), @past(), Past {
    ..@past(),
    heard: @heard + [message],
  })

  @heard = proof_only(@heard + [message])
}

fn Machine.drop_sends(edit self) {
  spec effects = effects_in(@queue)
  proof replay_saves(@disk(), effects, @past())
  @queue.retain(queued => queued.effect is not :send(_))
  prove identical(effects_in(@queue), effects.filter(effect => effect is not :send(_)))
}

fn Machine.complete_first(edit self) -> Effect {
  claim @clock == old @clock and @has_done([result], old self)

  spec past = @past()
  spec disk = @disk()
  spec effects = effects_in(@queue)
  Queued { effect, .. } = @queue.pop_front() else panic("nothing is queued")
  prove identical(effects, [effect] + effects_in(@queue))
  proof replay_joined(disk, [effect], effects_in(@queue), past)
  if effect is :save(shard, change) {
    @saved[Int(shard)].apply(change)
    if change is :close_cycle(invoices) {
      @invoices.append(invoices.map(invoice => Issued { invoice, node: @id, time: @clock }))
    }
  }

  if effect is :save_notice(notice) { @notice = notice }

  effect
}

// Once nothing is queued, the disk has just what the memory has.
pub proof fn disk_catches_up(machine: Machine) {
  claim if machine.is_idle() {
    machine.node is some(node) and identical(node.state(), machine.disk())
  }
}
