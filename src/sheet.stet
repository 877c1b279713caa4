// Lays out rows for people or as CSV. The widths are fixed beforehand, so that a long run can be
// printed as it goes.
import printf

pub type Format = aligned | csv

// CSV keeps every digit.
pub fn Format.number(self, value: F64) -> Text {
  if self == :csv { return "{value}" }
  if value.abs() >= 1e6 { return printf.format_double(value, 'e', 6) }
  text = value.to_fixed(6)
  if text == "-0.000000" { "0.000000" } else { text }
}

pub data Column { title: Text, width: Size, is_numeric: Bool }

pub fn numbers(title: Str) -> Column {
  Column { title, width: max(title.size, 11), is_numeric: true }
}

// A column that's wide enough for any of `choices`.
pub fn words(title: Str, choices: [Text]) -> Column {
  var width = title.size
  for choice in choices { width = max(width, choice.size) }
  Column { title, width, is_numeric: false }
}

pub data Sheet { format: Format, columns: List<Column> }

pub fn Sheet.header(self) -> Text { @row(@columns.map(column => column.title)) }

// Cells are made of names and numbers, so none needs quotes.
pub fn Sheet.row(self, cells: [Text]) -> Text {
  require cells.size == @columns.size

  if @format == :csv { return cells.join(",") }
  var line = ""
  for at, column in @columns {
    cell = cells[at]
    line.add(
      if column.is_numeric { cell.pad_start(column.width) } else { cell.pad_end(column.width) }
    )
    line.add("  ")
  }

  line.trim_end()
}

expect Format.aligned.number(-1e-16) == "0.000000"
expect Format.aligned.number(-2.5e12) == "-2.500000e+12"
expect Format.csv.number(0.1 + 0.2) == "0.30000000000000004"
