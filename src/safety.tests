import ./samples { record }

// Node 0 starts with shard 0, which has account 0, and node 1 with shard 1.
const small = Layout { nodes: 2, shards: 2, accounts: 2, cycle_length: 1m }

type Scene { cluster: Cluster = Cluster(small, watched: record(1)), dice: Dice }

fn Scene.play(edit self, steps: [Step]) {
  for step in steps { @cluster.step(step, edit @dice) }
}

// Lets a node finish its queued effects.
fn Scene.settle(edit self, at: Size) { @play([:wait(@cluster.now + 50ms), :complete(at)]) }

fn Scene.deliver_latest(edit self) { @play([:deliver(@cluster.witness.sent.size - 1)]) }

// This shows that the steps can reach the states that the proof is about.
test "a move and a crash that straddle a close give one invoice, and then a late record" {
  var adoption_survived = Set<Bool>()
  for seed in 0..8 {
    var scene = Scene { dice: Dice(seed, :disks) }
    scene.play([:wait(59.9s), :move(0, ShardId(0), NodeId(1))])
    scene.settle(0)
    scene.deliver_latest()
    scene.play([:wait(1m), :crash(1), :tick(0), :restart(1)])
    adoption_survived.add(scene.cluster.machines[1].is_serving(ShardId(0)))

    // The giver offers the shard again, and the receiver closes the cycle.
    scene.settle(0)
    scene.deliver_latest()
    scene.play([:tick(1)])
    scene.settle(1)
    scene.deliver_latest()
    scene.settle(0)
    expect scene.cluster.machines[0].saved[0].ledger is none

    // Only the new owner answers a search.
    search = Search { sender: 0, epochs: Map.of_pairs([(ShardId(0), 0)]) }
    for node in [0, 1] {
      scene.play([:search(NodeId(node), search)])
      scene.deliver_latest()
      scene.settle(node)
      expect (scene.cluster.witness.sent.last() is some(:to_sender(_, :found(_, _)))) == (node == 1)
    }

    // The record goes to the former owner first, and then twice to the new one.
    for node in [0, 1, 1] {
      scene.play([:submit(NodeId(node), record(1))])
      scene.deliver_latest()
      scene.settle(node)
      expect scene.cluster.witness.model.is_acknowledged == (node == 1)
    }

    scene.play([:wait(2m), :tick(0), :tick(1)])
    scene.settle(0)
    scene.settle(1)
    expect scene.cluster.machines[0].invoices.is_empty()
    expect scene.cluster.machines[1].invoices
        .map(issued => issued.invoice)
        .filter(invoice => invoice.account == 0)
        .map(invoice => (invoice.cycle, invoice.total, invoice.late_count()))
      == [(0, 0, 0), (1, 1, 1)]
  }

  expect adoption_survived.size == 2
}

// Ticks a node, and delivers all that follows from that.
fn Scene.exchange(edit self, at: Size) {
  var next = @cluster.witness.sent.size
  @play([:tick(at)])
  @settle(at)
  while next < @cluster.witness.sent.size {
    @play([:deliver(next)])
    for node in 0..2 { @settle(node) }
    next += 1
  }
}

test "a node can stop once it has drained, and a promise outlasts its maker's crash" {
  var scene = Scene { dice: Dice(1, :disks) }
  scene.play([:announce(NodeId(0)), :tell(NodeId(0))])
  scene.deliver_latest()
  for _ in 0..2 {
    scene.play([:stop(0)])
    expect scene.cluster.stopped is none
    scene.exchange(0)
  }

  scene.play([:stop(0), :crash(1), :restart(1), :move(1, ShardId(0), NodeId(0))])
  expect scene.cluster.stopped == 0 and scene.cluster.machines[1].is_serving(ShardId(0))

  scene.play([:restart(0), :announce(none), :tell(NodeId(1))])
  scene.deliver_latest()
  scene.play([:move(1, ShardId(0), NodeId(0))])
  scene.exchange(1)
  expect scene.cluster.machines[0].is_serving(ShardId(0))
}
