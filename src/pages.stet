// A list of records and a set of ids that are cheap to copy, since a ledger is copied for each
// offer and each restart. Two ideas keep them fast:
//
// - Pages make a copy cheap. Copies share their pages until one of them changes a page. New items
//   go in the last page, which is small, so the first change after a copy is cheap too. Full pages
//   are joined into ever larger ones, so there are never more than a few.
// - Volumes keep the set quick as it grows, since it never forgets an id. Each holds one range of
//   sequence numbers, in pages of its own. Senders number their records in order, so a run only
//   searches and joins the pages of a few recent volumes.
//
// The set needs both. Without volumes, every new id is looked for among all the old ones, and a
// long run with a few senders takes about 15% more time. Without pages, the first change after a
// copy would copy a whole volume, and with many senders one volume has all of a run's ids.
import ./usage { Record, RecordId }

const sequences_per_volume = 8192

// The last page is full at these sizes.
const records_per_page = 512
const ids_per_page = 4096

// A page is joined to the one before, unless that's this many times as large. So a large page
// seldom changes, and copying it then costs little for each item that's added.
const page_ratio = 8

fn should_join(page_sizes: [Int]) -> Bool {
  page_sizes.last_items(2) is [before, last] and before < last * page_ratio
}

pub type RecordList { pages: List<Frozen<List<Record>>> = [] }

pub fn RecordList.new() -> RecordList { RecordList {} }

pub fn RecordList.of(records: [Record]) -> RecordList {
  claim result.items() == records

  var list = RecordList()
  for record in records { list.push(record) }
  list
}

pub spec fn RecordList.items(self) -> [Record] { @pages.flat_map(page => page.value) }

pub fn RecordList.is_empty(self) -> Bool { @pages.is_empty() }

pub fn RecordList.list(self) -> List<Record> {
  claim result == @items()

  @pages.flat_map(page => page.value)
}

pub fn RecordList.push(edit self, record: Record) {
  claim @items() == old @items() + [record]

  if @pages.last() is some(last) and last.value.size < records_per_page {
    @pages[@pages.size - 1].edit_value(page => page.push(record))
  } else {
    @join_pages()
    @pages.push(Frozen.of(List.filled(1, record)))
  }
}

fn RecordList.join_pages(edit self) {
  claim @items() == old @items()

  while should_join(@pages.map(page => page.value.size)) {
    invariant @items() == old @items()

    last = @pages.remove(@pages.size - 1)
    @pages[@pages.size - 1].edit_value(page => page.extend(last.value))
  }
}

pub type IdSet { volumes: Map<Int, Frozen<Volume>> = Map() }

pub fn IdSet.new() -> IdSet { IdSet {} }

pub fn IdSet.has(self, id: RecordId) -> Bool {
  @volumes.get(volume_of(id)) is some(volume) and volume.value.has(id)
}

pub fn IdSet.add(edit self, id: RecordId) {
  claim every other: RecordId { @has(other) == (other == id or (old self).has(other)) }

  edit volume = @volumes.get_or_insert_by(volume_of(id), () => Frozen.of(Volume {}))
  volume.edit_value(ids => ids.add(id))
}

fn volume_of(id: RecordId) -> Int { id.sequence / sequences_per_volume }

// The ids in one range of sequence numbers.
//
// It's paged just as a RecordList is, but the proof needs `add` and `join_pages` written out for
// each. A list's joins have to keep its order, and a set's its members. One generic loop couldn't
// state either, so the two share only `should_join`.
type Volume { pages: List<Frozen<Set<RecordId>>> = [] }

fn Volume.has(self, id: RecordId) -> Bool { @pages.any(page => page.value.has(id)) }

fn Volume.add(edit self, id: RecordId) {
  claim every other: RecordId { @has(other) == (other == id or (old self).has(other)) }

  if @pages.last() is some(last) and last.value.size < ids_per_page {
    _ = @pages[@pages.size - 1].edit_value(page => page.add(id))
  } else {
    @join_pages()
    @pages.push(Frozen.of(Set.of([id])))
  }
}

fn Volume.join_pages(edit self) {
  claim every id: RecordId { @has(id) == (old self).has(id) }

  while should_join(@pages.map(page => page.value.size)) {
    last = @pages.remove(@pages.size - 1)
    @pages[@pages.size - 1].edit_value(page => page.add_all(last.value))
  }
}
