import ./samples { record }
import ./usage { Line }

fn two_accounts() -> Ledger { Ledger(Accounts { first: 0, end: 2 }) }

fn Ledger.bill(edit self) -> List<Invoice> {
  invoices = @invoices()
  @close_cycle()
  invoices
}

test "each account gets an invoice with its own total, even if it used nothing" {
  var ledger = Ledger(Accounts { first: 4, end: 7 })
  ledger.accept(record(1, account: 6, units: 65_535))
  ledger.accept(record(2, account: 4, units: 3))
  ledger.accept(record(3, account: 6, units: 5))
  expect ledger.bill().map(invoice => (invoice.account, invoice.cycle, invoice.total))
    == [(4, 0, 3), (5, 0, 0), (6, 0, 65_540)]
}

test "a repeat is ignored, before and after its record is billed" {
  var ledger = two_accounts()
  ledger.accept(record(1))
  ledger.accept(record(1))
  expect ledger.bill()[0].lines == [Line { record: record(1), is_late: false }]

  ledger.accept(record(1))
  expect ledger.bill()[0].lines.is_empty()
}

test "a record whose cycle was invoiced goes on the next invoice, marked late" {
  var ledger = two_accounts()
  _ = ledger.bill()
  _ = ledger.bill()
  ledger.accept(record(1, cycle: 0))
  ledger.accept(record(2, cycle: 2))
  invoice = ledger.bill()[0]
  expect invoice.cycle == 2
  expect invoice.lines.map(line => (line.record.id.sequence, line.is_late))
    == [(1, true), (2, false)]
}

test "a record from a later cycle waits for that cycle's invoice" {
  var ledger = two_accounts()
  ledger.accept(record(1, cycle: 1))
  expect ledger.bill()[0].lines.is_empty()
  expect ledger.bill()[0].lines == [Line { record: record(1, cycle: 1), is_late: false }]
  expect ledger.unbilled.is_empty()
}
