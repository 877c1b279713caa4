// Reads a table from the text of a CSV file. README.md describes the layout.
import ./tables { Axis, Table }

// `line` counts every line of the file, from 1.
pub data BadRow { file: Text, line: Int, message: Text }

type Row { file: Str, line: Int, cells: List<Str> }

fn Row.fault(self, message: Str) -> BadRow { BadRow { file: @file, line: @line, message } }

fn Row.number(self, at: Size) -> F64 {
  @cells[at].to_float() else fail @fault("expected a finite number, but found `{@cells[at]}`")
}

fn Row.point_after(self, earlier: [F64], at: Size) -> F64 {
  point = @number(at)
  if earlier.last() is some(last) and point <= last {
    fail @fault("the points have to increase, but {point} comes after {last}")
  }

  point
}

// Returns none if there are too few points.
pub fn parse(name: Str, is_clamped: Bool, file: Str, text: Str) -> Table? {
  var first = List<F64>(), second = List<F64>(), columns = List<List<F64>>()
  for index, line in text.lines() {
    if line.is_blank() or line.trim_start().starts_with("#") { continue }
    row = Row { file, line: index + 1, cells: line.split(',').map(cell => cell.trim()) }
    width = row.cells.size
    if columns.is_empty() {
      if width < 2 {
        fail row.fault("expected two or more cells, with commas between them")
      }

      if row.cells.all(cell => cell.to_float() is not none) {
        fail row.fault("a heading is needed, but the first row is all numbers")
      }

      if width > 2 {
        for at in 1..width { second.push(row.point_after(second, at)) }
      }

      columns = List.filled(width - 1, [])
      continue
    }

    if width != columns.size + 1 {
      fail row.fault("expected {columns.size + 1} cells, as in the first row, but found {width}")
    }

    first.push(row.point_after(first, 0))
    for at in 1..width { columns[at - 1].push(row.number(at)) }
  }

  if first.size < 2 { return none }
  Table {
    name,
    first: Axis(first, is_clamped),
    second: if second.is_empty() { none } else { Axis(second, is_clamped) },
    columns,
  }
}
