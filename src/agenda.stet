// What's going to happen in a simulation, and when.

type Entry<T> { time: Duration, order: Int, item: T }

// Ties go to whatever was added first, so that a run doesn't depend on how the heap breaks them.
fn is_earlier<T>(a: Entry<T>, b: Entry<T>) -> Bool { (a.time, a.order) < (b.time, b.order) }

pub type Agenda<T> { entries: Heap<Entry<T>> = Heap(), added: Int = 0 }

pub fn Agenda.new<T>() -> Agenda<T> { Agenda {} }

pub fn Agenda.add(edit self, time: Duration, take item: T) {
  @entries.push(Entry { time, order: @added, item }, is_earlier)
  @added += 1
}

pub fn Agenda.pop(edit self) -> (Duration, T)? {
  Entry { time, item, .. } = try @entries.pop(is_earlier)
  (time, item)
}

test "items come out by time, and then in the order that they were added" (seconds: List<u8>) {
  var agenda = Agenda.new<Int>(), added = List<(Duration, Int)>()
  for at, second in seconds {
    agenda.add(1s * (second % 4), at)
    added.push((1s * (second % 4), at))
  }

  for entry in added.sorted() { expect agenda.pop() == entry }
  expect agenda.pop() is none
}
