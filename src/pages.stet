// A list of records and a set of ids that are cheap to copy. A ledger is copied for each offer and
// each restart, and only grows, so its copies share their pages until one of them changes a page.
import ./usage { Record, RecordId }

const records_per_page = 512
const sequences_per_page = 4096

pub type RecordList { pages: List<Frozen<List<Record>>> = [] }

pub fn RecordList.new() -> RecordList { RecordList {} }

pub fn RecordList.of(records: [Record]) -> RecordList {
  claim result.items() == records

  var list = RecordList()
  for record in records { list.push(record) }
  list
}

pub spec fn RecordList.items(self) -> [Record] { @pages.flat_map(page => page.value) }

pub fn RecordList.is_empty(self) -> Bool { @pages.is_empty() }

pub fn RecordList.list(self) -> List<Record> {
  claim result == @items()

  @pages.flat_map(page => page.value)
}

pub fn RecordList.push(edit self, record: Record) {
  claim @items() == old @items() + [record]

  if @pages.last() is some(last) and last.value.size < records_per_page {
    @pages[@pages.size - 1].edit_value(page => page.push(record))
  } else {
    @pages.push(Frozen.of(List.filled(1, record)))
  }
}

// Senders number their records in order, so new ids go in a few recent pages.
pub type IdSet { pages: Map<Int, Frozen<Set<RecordId>>> = Map() }

pub fn IdSet.new() -> IdSet { IdSet {} }

pub fn IdSet.has(self, id: RecordId) -> Bool {
  @pages.get(page_of(id)) is some(page) and page.value.has(id)
}

pub fn IdSet.add(edit self, id: RecordId) {
  claim every other: RecordId { @has(other) == (other == id or (old self).has(other)) }

  edit page = @pages.get_or_insert_by(page_of(id), () => Frozen.of(Set<RecordId>()))
  _ = page.edit_value(ids => ids.add(id))
}

fn page_of(id: RecordId) -> Int { id.sequence / sequences_per_page }
