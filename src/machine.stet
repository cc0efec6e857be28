// The simulated computer that a node runs on. Its disk takes time to save, and a crash leaves
// nothing but what's on that disk.
import ./custody { Custody, NodeId }
import ./dice { Dice }
import ./layout { Layout, ShardId }
import ./messages { ToNode }
import ./node { Effect, Node, first_state }
import ./usage { Invoice }

const fastest_save = 1ms
const slowest_save = 30ms

// An invoice is issued when it reaches a disk, and it stays there when its shard moves on.
pub data Issued { invoice: Invoice, node: NodeId, time: Duration }

// All that can prompt a node to act.
pub type Input = message(ToNode) | tick | move(ShardId, to: NodeId)

type Queued { effect: Effect, ready_at: Duration }

pub type Machine {
  id: NodeId,
  layout: Layout,

  // The memory, which a crash wipes.
  node: Node?,
  queue: Deque<Queued> = Deque(),

  // The disk.
  pub readonly saved: List<Custody>,
  pub readonly invoices: List<Issued> = [],
}

pub fn Machine.new(id: NodeId, layout: Layout) -> Machine {
  saved = first_state(id, layout)
  Machine { id, layout, node: Node(id, layout, saved), saved }
}

pub fn Machine.is_up(self) -> Bool { @node is not none }

pub fn Machine.is_serving(self, shard: ShardId) -> Bool { @node is some(node) and node.owns(shard) }

// It's up, and all that its node has done is saved and sent.
pub fn Machine.is_idle(self) -> Bool { @is_up() and @queue.is_empty() }

// Lets the node act, unless it's down, and queues its effects. If there are any, it returns the
// time when `complete` will have finished them all.
pub fn Machine.run(edit self, take input: Input, now: Duration, edit dice: Dice) -> Duration? {
  edit node = @node else return none
  effects = match take input {
    :message(message) => node.receive(message)
    :tick => node.tick(now)
    :move(shard, to) => node.move_shard(shard, to)
  }

  if effects.is_empty() { return none }

  var ready_at = now
  if effects.any(effect => effect is :save(_, _)) {
    ready_at += dice.time_between(fastest_save, slowest_save)
  }

  if @queue.last() is some(last) { ready_at = max(ready_at, last.ready_at) }
  for effect in take effects { @queue.push_back(Queued { effect, ready_at }) }
  ready_at
}

// Returns the effects that are ready, in order. Their saves are now on the disk, and their packets
// are for the caller to send.
pub fn Machine.complete(edit self, now: Duration) -> List<Effect> {
  var done = List<Effect>()
  while @queue.first() is some(first) and first.ready_at <= now { done.push(@complete_first(now)) }

  done
}

// Returns the queued sends without waiting for the saves before them, as a lying disk would allow.
pub fn Machine.send_early(edit self) -> List<Effect> {
  sends = @queue.map(queued => queued.effect).filter(effect => effect is :send(_))
  @drop_sends()
  sends
}

// Cuts the power. The disk finishes any number of the queued saves, in order, and nothing more is
// sent. It returns the saves that were finished, and how many were lost.
pub fn Machine.crash(edit self, now: Duration, edit dice: Dice) -> (List<Effect>, Int) {
  @drop_sends()
  var done = List<Effect>()
  for _ in 0..dice.below(@queue.size + 1) { done.push(@complete_first(now)) }
  lost = @queue.size
  @queue.clear()
  @node = none
  (done, lost)
}

pub fn Machine.restart(edit self) {
  require not @is_up()

  @node = Node(@id, @layout, @saved)
}

fn Machine.drop_sends(edit self) { @queue.retain(queued => queued.effect is :save(_, _)) }

fn Machine.complete_first(edit self, now: Duration) -> Effect {
  Queued { effect, .. } = @queue.pop_front() else panic("nothing is queued")
  if effect is :save(shard, change) {
    @saved[Int(shard)].apply(change)
    if change is :close_cycle(invoices) {
      for invoice in invoices { @invoices.push(Issued { invoice, node: @id, time: now }) }
    }
  }

  effect
}
