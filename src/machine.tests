import ./samples { record }

fn fresh() -> Machine {
  Machine(NodeId(0), Layout { nodes: 1, shards: 1, accounts: 1, cycle_length: 1m })
}

fn Machine.submit(edit self, sequence: Int, edit dice: Dice) -> ignorable Duration? {
  @run(:message(:submit(record(sequence))), 0s, edit dice)
}

test "even a repeat isn't acknowledged until the first copy is on the disk" (seed: Int) {
  var machine = fresh(), dice = Dice(seed, :disks)
  saved_at = machine.submit(1, edit dice) else panic("nothing to do")
  expect machine.submit(1, edit dice) == saved_at
  expect machine.complete(saved_at - 1us).is_empty()
  expect machine.complete(saved_at) is [:save(_, _), :send(_), :send(_)]
  expect machine.is_idle()
}

test "a crash keeps any number of the unfinished saves, and a restart has only those" {
  var outcomes = Set<Int>()
  for seed in 0..40 {
    var machine = fresh(), dice = Dice(seed, :disks)
    for sequence in 0..3 { machine.submit(sequence, edit dice) }
    (kept, lost) = machine.crash(0s, edit dice)
    expect kept.size + lost == 3 and kept.all(effect => effect is :save(_, _))
    expect machine.submit(9, edit dice) is none and machine.complete(1s).is_empty()

    machine.restart()
    _ = machine.run(:tick, 1m, edit dice)
    _ = machine.complete(2m)
    expect machine.invoices[0].invoice.lines.map(line => line.record)
      == List.filled_by(kept.size, sequence => record(sequence))
    outcomes.add(kept.size)
  }

  expect outcomes == Set.of([0, 1, 2, 3])
}

test "a notice is saved like any other change, and a restart goes by what was saved" {
  layout = Layout { nodes: 2, shards: 1, accounts: 1, cycle_length: 1m }
  var outcomes = Set<Int>()
  for seed in 0..20 {
    var machine = Machine(NodeId(0), layout), dice = Dice(seed, :disks)
    notice = Notice { number: 1, away: NodeId(1) }
    expect machine.run(:message(:notice(notice)), 0s, edit dice) is some(time) and time > 0s
    (_, lost) = machine.crash(0s, edit dice)
    machine.restart()
    _ = machine.run(:move(ShardId(0), NodeId(1)), 0s, edit dice)
    expect machine.is_serving(ShardId(0)) == (lost == 0)
    outcomes.add(lost)
  }

  expect outcomes == Set.of([0, 1])
}
