import random { Rng }

fn hole(is_clamped: Bool) -> Table {
  first = Axis([0.0, 100.0, 110.0], is_clamped)
  Table { name: "ground", first, second: none, columns: [[0.0, 2.5, -0.5]] }
}

fn lift(is_clamped: Bool) -> Table {
  Table {
    name: "lift",
    first: Axis([40.0, 70.0], is_clamped),
    second: Axis([2000.0, 3000.0, 5000.0], is_clamped),
    columns: [[0.20, 0.14], [0.26, 0.18], [0.34, 0.22]],
  }
}

test "a value is linear in each input between points" {
  is_clamped = each(false, true)
  expect hole(is_clamped).value(40.0) == 1.0 and hole(is_clamped).value(105.0) == 1.0
  expect lift(is_clamped).grid_value(50.0, 3500.0).is_near(0.25, 1e-15)
}

test "a point has the slope of the stretch that begins there, or at the last, ends there" {
  ground = hole(each(false, true))
  expect [0.0, 99.0, 100.0, 110.0].map(x => ground.slope(x)) == [0.025, 0.025, -0.3, -0.3]
}

test "just outside its range a table has nothing, unless it's clamped" {
  (x, edge) = each((-5e-324, 0.0), (110.00000000000001, -0.5), (F64.infinity(), -0.5))
  expect hole(false).value(x).is_nan() and hole(false).slope(x).is_nan()
  expect hole(true).value(x) == edge and hole(true).slope(x) == 0.0
}

test "each of two inputs has its own range" {
  (x, y, held) = each((90.0, 2500.0, 0.16), (55.0, 0.0, 0.17), (0.0, 9000.0, 0.34))
  expect lift(false).grid_value(x, y).is_nan()
  expect lift(true).grid_value(x, y).is_near(held, 1e-15)
}

test "clamping doesn't hide an input that has no value" {
  nan = F64.nan()
  expect hole(true).value(nan).is_nan() and hole(true).slope(nan).is_nan()
  expect lift(true).grid_value(nan, 0.0).is_nan() and lift(true).grid_value(0.0, nan).is_nan()
}

test "the largest numbers don't overflow" {
  ends: List<F64> = [-1.5e308, 1.5e308]
  line = Table { name: "line", first: Axis(ends, false), second: none, columns: [ends] }
  expect line.value(0.0) == 0.0 and line.value(1e308).is_near(1e308, 1e294)
  expect line.slope(0.0) == 1.0
}

const awkward: List<F64> = [
  -1.7e308, -1e17, -0.3, -5e-324, 0.0, 5e-324, 0.1, 0.3, 0.30000000000000004, 7.0, 1e308,
]

fn awkward_axis(edit rng: Rng) -> Axis { Axis(rng.sample(awkward, 2).sorted(), false) }

test "a table is exact at its points and within their values between, at any size" (seed: u64) {
  var rng = random.new(seed)
  (first, second) = (awkward_axis(edit rng), awkward_axis(edit rng))
  columns = List.filled_by(2, _ => List.filled_by(2, _ => awkward[rng.below(awkward.size)]))
  line = Table { name: "line", first, second: none, columns: [columns[0]] }
  grid = Table { name: "grid", first, second, columns }
  for row, x in first.points {
    expect line.value(x) == columns[0][row]
    for column, y in second.points { expect grid.grid_value(x, y) == columns[column][row] }
  }

  (ends, corners) = (columns[0].sorted(), (columns[0] + columns[1]).sorted())
  for x in awkward.filter(x => first.covers(x)) {
    expect ends[0] <= line.value(x) <= ends[1] and not line.slope(x).is_nan()
    for y in awkward.filter(y => second.covers(y)) {
      expect corners[0] <= grid.grid_value(x, y) <= corners[3]
    }
  }
}
