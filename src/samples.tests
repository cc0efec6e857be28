// Values that the tests of several modules use.
import ./usage { AccountId, Cycle, Record, RecordId }

pub fn record(sequence: Int, account: AccountId = 0, cycle: Cycle = 0, units: u16 = 1) -> Record {
  Record { id: RecordId { sender: 0, sequence }, account, cycle, units }
}
