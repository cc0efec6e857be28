import ./samples { record }

test "a list keeps its records in order across pages, and a copy of it doesn't change" {
  // With this many, the next record joins two pages into one that has to be joined again.
  many = records_per_page * (page_ratio + 2)
  size = each(0, 1, records_per_page - 1, records_per_page, records_per_page * 2 + 1, many)
  records = List.filled_by(size, at => record(at))
  var list = RecordList.of(records)
  earlier = copy list
  list.push(record(size))

  expect earlier.list() == records and earlier.is_empty() == (size == 0)
  expect list.list() == records + [record(size)] and not list.is_empty()
}

test "a set of ids agrees with a plain one, and a copy of it doesn't change" (picks: List<u8>) {
  // These fall on both sides of the edges of volumes.
  var ids = List<RecordId>()
  for sequence in [0, 1, sequences_per_volume - 1, sequences_per_volume, sequences_per_volume * 2] {
    for sender in 0..2 { ids.push(RecordId { sender, sequence }) }
  }

  var set = IdSet(), model = Set<RecordId>()
  for pick in picks {
    earlier = copy set
    set.add(ids[Int(pick) % ids.size])
    expect ids.all(id => earlier.has(id) == model.has(id))

    model.add(ids[Int(pick) % ids.size])
    expect ids.all(id => set.has(id) == model.has(id))
  }
}

test "a volume keeps just its own ids as its pages are joined, and so does a copy of it" {
  size = ids_per_page * each(1, 2, page_ratio + 2)
  ids = List.filled_by(size + 2, sender => RecordId { sender, sequence: 0 })
  var volume = Volume {}
  for id in ids[..size] { volume.add(id) }
  earlier = copy volume
  volume.add(ids[size])

  expect ids.all(id => earlier.has(id) == (id.sender < size))
  expect ids.all(id => volume.has(id) == (id.sender <= size))
}

test "there are only ever a few pages to share, and the one that changes next is small" {
  var list = RecordList(), volume = Volume {}
  for at in 0..100_000 {
    list.push(record(at))
    volume.add(RecordId { sender: at, sequence: 0 })
    expect list.pages.size <= 5 and list.pages[list.pages.size - 1].value.size <= 512
    expect volume.pages.size <= 5 and volume.pages[volume.pages.size - 1].value.size <= 4096
  }
}
