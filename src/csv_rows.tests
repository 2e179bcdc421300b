data NamedRow is csv.Csv { name: Text }

// Returns a header and three rows, in which only the first column is used.
fn plain_table(columns: Size) -> List<List<Text>> {
  List.filled_by(4, row => List.filled_by(columns, column => {
    if row == 0 and column == 0 { "name" } else { "cell {row} {column}" }
  }))
}

fn table_text(cells: [List<Text>], line_end: Str) -> Text {
  cells.map(row => row.join(",") + line_end).join("")
}

test "wherever two ditto marks stand, the file is refused" {
  columns = each(1..=4)
  line_end = each("\n", "\r\n")
  for first in columns..4 * columns {
    for second in first + 1..4 * columns {
      var cells = plain_table(columns)
      for at in [first, second] { cells[at / columns][at % columns] = "\"" }
      expect read_rows<NamedRow>(table_text(cells, line_end)) fails
    }
  }
}

table CellPiece | text: Str {
  word          | "tea"
  comma         | ","
  two_commas    | ", ,"
  quote         | "\"\""
  line_feed     | "\n"
  both          | "\r\n"
  lone_return   | "\r"
}

type Columns = Size where 2 <= it <= 6
type TableRow = Size where it <= 3

test "a cell is refused just if it has a line break and a whole row's commas, even in the header" (
  columns: Columns,
  row: TableRow,
  is_used: Bool,
  pieces: List<CellPiece>,
) {
  var cells = plain_table(columns)
  column = if is_used and row > 0 { 0 } else { columns - 1 }
  cells[row][column] = "\"a{pieces.map(piece => piece.text).join("")}\""
  text = "\n" + table_text(cells, "\n")

  commas = pieces.count(piece => piece is :comma) + 2 * pieces.count(piece => piece is :two_commas)
  if commas + 1 >= columns and pieces.any(piece => piece is :line_feed | :both | :lone_return) {
    problem = {
      _ = read_rows<NamedRow>(text)
      "none"
    } catch e {
      "{e}"
    }

    expect problem.contains("hide a row") and problem.ends_with(", on line {row + 2}")
  } else {
    expect read_rows<NamedRow>(text).size == 3
  }
}
