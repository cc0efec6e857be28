// Usage records, and the invoices that they end up on.

pub type AccountId = Int
pub type SenderId = Int

// Billing cycles are numbered from 0.
pub type Cycle = Int

// Steps a cycle or an epoch. No run is long enough to overflow one, but a proof can't know that, so
// this is the panic that the claims allow.
pub fn next_number(number: Int) -> Int { number + 1 }

// A sender numbers its records, and keeps a record's number when it sends it again.
pub data RecordId { sender: SenderId, sequence: Int }

RecordId is Shown {
  fn text(self) -> Text { "{@sender}-{@sequence}" }
}

// `cycle` is when the usage happened, which may be long before the record arrives.
pub data Record { id: RecordId, account: AccountId, cycle: Cycle, units: u16 }

pub data Line { record: Record, is_late: Bool }

pub data Invoice { account: AccountId, cycle: Cycle, lines: List<Line>, total: Int }

pub fn Invoice.late_count(self) -> Int { @lines.count(line => line.is_late) }

pub spec fn Invoice.times_listed(self, record: Record) -> Int {
  @lines.count(line => line.record == record)
}

// The total adds up, and the lines that are marked late are just those from earlier cycles.
pub spec fn Invoice.is_consistent(self) -> Bool {
  @total == @lines.sum(line => line.record.units)
    and every line in @lines { line.is_late == (line.record.cycle < @cycle) }
}

pub fn invoice_for(account: AccountId, cycle: Cycle, records: [Record]) -> Invoice {
  claim result.account == account and result.cycle == cycle and result.is_consistent()
  claim every record: Record { result.times_listed(record) == records.count_of(record) }

  lines = records.map(record => Line { record, is_late: record.cycle < cycle })
  Invoice { account, cycle, lines, total: lines.sum(line => Int(line.record.units)) }
}
