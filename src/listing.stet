// Lists invoices, for a person or as JSON.
import json { Json }
import unicode
import ./machine { Issued }
import ./options { Listing }
import ./times { seconds, shown_ms }
import ./usage { Line }

pub fn text(all: [Issued], wanted: Listing) -> Text {
  chosen = all.filter(issued => {
    (wanted.account is none or wanted.account == issued.invoice.account)
      and (wanted.cycle is none or wanted.cycle == issued.invoice.cycle)
  })

  if wanted.json { return chosen.map(issued => json_line(issued)).join("") }
  if wanted.lines { return chosen.map(issued => itemized(issued)).join("\n") }
  overview(chosen)
}

fn overview(chosen: [Issued]) -> Text {
  var rows: List<List<Text>> = [["account", "cycle", "records", "late", "total", "node", "issued"]]
  for issued in chosen {
    invoice = issued.invoice
    numbers = [
      invoice.account,
      invoice.cycle,
      invoice.lines.size,
      invoice.late_count(),
      invoice.total,
      Int(issued.node),
    ]
    rows.push(numbers.map(number => "{number}") + [seconds(issued.time)])
  }

  unicode.format_table(rows, [:right; 7])
}

fn itemized(issued: Issued) -> Text {
  invoice = issued.invoice
  var output = "account {invoice.account}, cycle {invoice.cycle}, "
  output.add("issued by node {Int(issued.node)} at {seconds(issued.time)}\n")
  for line in invoice.lines {
    output.add(item("record {line.record.id}", line.record.units))
    output.add(if line.is_late { "  late, from cycle {line.record.cycle}\n" } else { "\n" })
  }

  output + item("total", invoice.total) + "\n"
}

fn item(label: Str, units: Int) -> Text { "  {label.pad_end(18)} {"{units}".pad_start(7)}" }

data LineJson { record: Text, used_in_cycle: Int, units: Int, late: Bool }

data InvoiceJson is Json {
  account: Int,
  cycle: Int,
  total: Int,
  node: Int,
  issued_ms: Int,
  lines: List<LineJson>,
}

fn json_line(issued: Issued) -> Text {
  invoice = issued.invoice
  json.encode(InvoiceJson {
    account: invoice.account,
    cycle: invoice.cycle,
    total: invoice.total,
    node: Int(issued.node),
    issued_ms: shown_ms(issued.time),
    lines: invoice.lines.map(line => line_json(line)),
  }) + "\n"
}

fn line_json(line: Line) -> LineJson {
  record = line.record
  LineJson {
    record: "{record.id}",
    used_in_cycle: record.cycle,
    units: record.units,
    late: line.is_late,
  }
}
