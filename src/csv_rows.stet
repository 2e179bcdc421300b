// Reads the rows of any CSV file that has a header, and finds their cells by its names.
import csv
import ./invalid { Invalid }

// Returns each row with the number of its line.
pub fn read_rows<Row: csv.Csv + Owned>(text: Str) -> List<(Size, Row)> {
  var reader = read_header<Row>(text), rows = List<(Size, Row)>()
  while next_row<Row>(edit reader) is some(row) { rows.push((reader.line, row)) }

  rows
}

// Returns a reader for the rows that follow the header.
pub fn read_header<Row: csv.Csv + Owned>(text: Str) -> csv.Reader {
  var reader = csv.named_reader(text, ',')
  check_no_hidden_row(reader.names, reader.line)
  reader.rename_columns(name => name.trim().lower_ascii())

  // Without this, a file with one row and no header would pass for an empty one.
  for column in csv.column_names<Row>() {
    if not reader.names.has(column) {
      fail Invalid { message: "the header has no {column} column" }
    }
  }

  reader
}

// Returns none at the end of the file. Otherwise the reader is left on the row that's returned.
pub fn next_row<Row: csv.Csv + Owned>(edit reader: csv.Reader) -> Row? {
  while reader.next() {
    check_no_hidden_row(reader.row, reader.line)
    if reader.row.all(cell => cell.is_blank()) { continue }  // Spreadsheets export such rows.
    return reader.decode<Row>(csv.RecordOptions { trim_cells: true })
  }

  none
}

// Two lone quotes, such as ditto marks, make one cell of all that's between them. That's valid CSV.
fn check_no_hidden_row(cells: [Text], line: Size) {
  for cell in cells {
    if (cell.has('\n') or cell.has('\r')) and cell.count(",") >= cells.size - 1 {
      problem = "a cell has a line break and enough commas to hide a row"
      fail Invalid { message: "{problem}, so look for a stray quote or ditto mark, on line {line}" }
    }
  }
}
