import ./samples { record }

test "a list keeps its records in order across pages, and a copy of it doesn't change" {
  size = each(0, 1, records_per_page - 1, records_per_page, records_per_page * 2 + 1)
  records = List.filled_by(size, at => record(at))
  var list = RecordList.of(records)
  earlier = copy list
  list.push(record(size))

  expect earlier.list() == records and earlier.is_empty() == (size == 0)
  expect list.list() == records + [record(size)] and not list.is_empty()
}

test "a set of ids agrees with a plain one, and a copy of it doesn't change" (picks: List<u8>) {
  // These fall on both sides of the edges of pages.
  var ids = List<RecordId>()
  for sequence in [0, 1, sequences_per_page - 1, sequences_per_page, sequences_per_page * 2] {
    for sender in 0..2 { ids.push(RecordId { sender, sequence }) }
  }

  var set = IdSet(), model = Set<RecordId>()
  for pick in picks {
    earlier = copy set
    set.add(ids[Int(pick) % ids.size])
    expect ids.all(id => earlier.has(id) == model.has(id))

    model.add(ids[Int(pick) % ids.size])
    expect ids.all(id => set.has(id) == model.has(id))
  }
}
