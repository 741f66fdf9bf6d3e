// Reads the CSV tables that people keep by hand or in a spreadsheet.
import csv
import unicode

// Something that's wrong with a table.
pub data Mistake { line: Int, message: Text }

pub data Row { line: Int, cells: List<Text> }

pub fn Row.mistake(self, message: Str) -> Mistake { Mistake { line: @line, message } }

// Returns the trimmed cells of these columns, in this order. Other columns are for people's notes,
// and a row that has nothing else is skipped.
pub fn rows(text: Str, columns: [Str]) -> List<Row> {
  read_rows(text, columns) catch csv.ParseError(problem) {
    fail Mistake { line: problem.line, message: "{problem.kind.message()}" }
  }
}

fn read_rows(text: Str, columns: [Str]) -> List<Row> {
  var reader = csv.named_reader(text, ',')
  reader.rename_columns(name => unicode.trim(name).lower_ascii())
  positions = columns.map(column => {
    reader.names.find_where(name => name == column)
      else fail Mistake { line: 1, message: "the header has no column \"{column}\"" }
  })

  var found = List<Row>()
  while reader.next() {
    row = Row { line: reader.line, cells: positions.map(at => tidy(reader.row[at])) }
    if row.cells.any(cell => cell.has_controls()) {
      fail row.mistake("a cell has a line break or another control character")
    }

    if row.cells.any(cell => not cell.is_empty()) { found.push(row) }
  }

  found
}

fn tidy(cell: Str) -> Text {
  unicode.trim_where(cell, char => char.is_space() or unicode.is_default_ignorable(char))
}
