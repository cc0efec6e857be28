// The books of one shard. They move from node to node as a whole, so a new owner knows which
// records were already accepted and which cycles were already invoiced.
import ./pages { IdSet, RecordList }
import ./usage { AccountId, Cycle, Invoice, Record, invoice_for, next_number }

// The accounts from `first` up to, but not including, `end`.
pub data Accounts { first: AccountId, end: AccountId } where 0 <= first <= end

pub fn Accounts.has(self, account: AccountId) -> Bool { @first <= account < @end }

pub fn Accounts.is_empty(self) -> Bool { @first == @end }

pub type Ledger {
  pub readonly accounts: Accounts,
  pub readonly open_cycle: Cycle = 0,  // the first cycle that hasn't been invoiced
  pub readonly unbilled: RecordList = RecordList(),

  // Ids stay here after they're billed, since a repeat of a message may come at any time.
  pub readonly accepted: IdSet = IdSet(),
}
  // A record of any other account would be on no invoice, and be dropped at the next close.
  claim every record in @unbilled.items() { @accounts.has(record.account) }

pub fn Ledger.new(accounts: Accounts) -> Ledger { Ledger { accounts } }

// Keeps a record for billing, unless it's a repeat.
pub fn Ledger.accept(edit self, record: Record) {
  require @accounts.has(record.account)

  // It keeps just what it was given. The cluster's proof can't show that, since it leaves out any
  // record that has the watched one's id and differs from it.
  spec before = (old @unbilled).items()
  claim @unbilled.items() == if (old @accepted).has(record.id) { before } else { before + [record] }

  if @accepted.has(record.id) { return }
  @accepted.add(record.id)
  @unbilled.push(record)
}

// Each account has one invoice for the open cycle, which lists just its records that are due. An
// owner that's behind with its invoices may hold records from later cycles, and those wait for
// their own.
pub spec fn Ledger.is_billed_by(self, invoices: [Invoice]) -> Bool {
  invoices.size == @accounts.end - @accounts.first and every at, invoice in invoices {
    invoice.account == @accounts.first + at
      and invoice.cycle == @open_cycle
      and invoice.is_consistent()
      and every record: Record {
        invoice.times_listed(record)
          == if record.account == invoice.account and record.cycle <= @open_cycle {
            @unbilled.items().count_of(record)
          } else {
            0
          }
      }
  }
}

pub fn Ledger.invoices(self) -> List<Invoice> {
  claim @is_billed_by(result)

  due = @unbilled.list()
    .filter(record => record.cycle <= @open_cycle)
    .group_by(record => record.account)
  List.filled_by(@accounts.end - @accounts.first, at => {
    account = @accounts.first + at
    invoice_for(account, @open_cycle, due.get(account) else [])
  })
}

// Drops the records that `invoices` lists, and opens the next cycle.
pub fn Ledger.close_cycle(edit self) {
  claim every record: Record {
    @unbilled.items().count_of(record)
      == if record.cycle <= old @open_cycle { 0 } else { (old @unbilled).items().count_of(record) }
  }

  closed = @open_cycle
  @unbilled = RecordList.of(@unbilled.list().filter(record => record.cycle > closed))
  @open_cycle = next_number(@open_cycle)
}
