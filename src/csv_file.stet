// Reads the rows of any CSV file. A file with a bad row is refused, since skipping the row could
// hide a lot's decline.
import csv

// Everything that's wrong with a file.
pub data BadFile { problems: List<Text> }

pub data BadRow { reason: Text }

fn open<Row: csv.Csv>(text: Str, optional_columns: [Str]) -> csv.Reader {
  var reader = csv.named_reader(text, ',')
  reader.rename_columns(name => name.trim().lower_ascii())
  missing = csv.column_names<Row>()
    .filter(name => not reader.names.has(name) and not optional_columns.has(name))
  if not missing.is_empty() {
    fail BadFile { problems: missing.map(name => "there's no column named {name}") }
  }

  reader
}

// This is only public so that a caller's claims can name its calls.
pub fn add_row<Row: csv.Csv + Owned>(
  reader: csv.Reader,
  optional_columns: [Str],
  add: fn(Row) fails BadRow,
) {
  add(reader.decode<Row>(csv.RecordOptions { allow_missing: optional_columns, trim_cells: true }))
}

spec fn no_row_failed() -> Bool {
  csv.Reader.next never failed and csv.Reader.decode never failed and add_row never failed
}

// Passes each row to `add`, carries on past bad ones, and then fails if there were any.
pub fn each_row<Row: csv.Csv + Owned>(
  text: Str,
  add: fn(Row) fails BadRow,
  optional_columns: [Str] = [],
) {
  claim if succeeds { no_row_failed() } except [add]

  var problems = List<Text>()
  {
    var reader = open<Row>(text, optional_columns)
    while reader.next() {
      invariant if problems.is_empty() { no_row_failed() }

      if reader.row.all(cell => cell.is_blank()) { continue }
      add_row<Row>(reader, optional_columns, add) catch e {
        problems.push(match e {
          csv.RecordError(cell) => "line {cell.line}: {cell.column} {cell.message}"
          BadRow(row) => "line {reader.line}: {row.reason}"
        })
      }
    }
  } catch csv.ParseError(e) {
    problems.push("line {e.line}: {e.kind.message()}")
  }

  if not problems.is_empty() { fail BadFile { problems } }
}
