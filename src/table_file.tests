fn parsed(text: Str) -> Table? { parse("lift", false, "lift.csv", text) }

test "a first row of two cells is a heading, even if one is a number" {
  line = try parsed("{each("x,height", "x,7", "-5,height", ",")}\n0,1\n2,3")
  expect line.first.points == [0.0, 2.0] and line.second is none and line.columns == [[1.0, 3.0]]
}

type Width = Int where 2 <= it <= 4

test "every row of numbers is one of the table's points, or else the file is refused" (
  start: i8,
  values: [i8; 3],
  width: Width,
  has_heading: Bool,
) {
  var text = each("", "\u{feff}", "# x,h\r\n", "\u{feff}\n \n")
  line = text.count("\n") + 1
  if has_heading { text.add("x,1,2,3".first_bytes(2 * width - 1) + "\n") }
  (points, form) = ([0, 1, 2].map(row => F64(Int(start) + row)), each("", ".50 ", "e-1\r"))
  for point in points {
    text.add("{point}, {values[..width - 1].map(value => "{value}{form}").join(",")}\n")
  }

  table = parsed(text) catch found {
    expect not has_heading and found.line == line and found.message.contains("heading is needed")
    return
  }

  expect (try table).first.points == points
}

test "a wider first row has the points of a second input" {
  grid = try parsed("speed, 2000, 3000\n40, 0.20, 0.26\n70, 0.14, 0.18\n")
  expect grid.first.points == [40.0, 70.0] and (try grid.second).points == [2000.0, 3000.0]
  expect grid.columns == [[0.20, 0.14], [0.26, 0.18]]
}

test "blank lines, comments, spaces, carriage returns and a byte-order mark are ignored" {
  expect parsed("\u{feff}# a, b, c\r\nx,y\r\n \t\r\n 0 ,\t+1\r\r\n  # 1,1\n1.1e2,-.5\r")
    == parsed("x,y\n0,1\n110,-0.5")
}

test "an input needs two points" {
  expect parsed(each("", "# none", "x,y", "x,y\n1,1", "x,1,2\n0,0,0")) is none
}

test "a bad row is named by its line, counting every line" {
  (text, line, message) = each(
    ("# a\n\nx;y\n0;0", 3, "expected two or more cells, with commas between them"),
    ("x,y\n0,0\n\n1,1,", 4, "expected 2 cells, as in the first row, but found 3"),
    ("x,1,2\n0,0", 2, "expected 3 cells, as in the first row, but found 2"),
    ("x,y\n40,0\n40,1", 3, "the points have to increase, but 40 comes after 40"),
    ("x,1,3,2", 1, "the points have to increase, but 2 comes after 3"),
    ("x,y,z", 1, "expected a finite number, but found `y`"),
    ("x,y\n0,", 2, "expected a finite number, but found ``"),
    ("x,y\n0,nan", 2, "expected a finite number, but found `nan`"),
    ("x,y\ninf,0", 2, "expected a finite number, but found `inf`"),
    ("x,y\n0,1e999", 2, "expected a finite number, but found `1e999`"),
  )
  _ = parsed(text) catch found {
    expect found == BadRow { file: "lift.csv", line, message }
    return
  }

  panic("the file was accepted")
}

test "a damaged file is read or refused, with no panic" (position: u8, inserted: Text, cut: u8) {
  sample = "speed,1,2\n40,0.2,0.3\n50,1,2\n70,-1,1e3\n"
  at = Int(position) % sample.size
  text = "{sample[..at]}{inserted}{sample[min(at + Int(cut) % 8, sample.size)..]}"
  _ = parsed(text) catch found { expect 1 <= found.line <= text.count("\n") + 1 }
}
