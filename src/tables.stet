// A table of measurements, which is linear in each input between its points.

// The points at which one input was measured.
pub type Axis { pub readonly points: List<F64>, pub readonly is_clamped: Bool }
  claim @points.size >= 2 and is_increasing(@points)

spec fn is_increasing(points: [F64]) -> Bool {
  every j in 0..points.size {
    every i in 0..j { points[i] < points[j] }
  }
}

pub fn Axis.new(take points: List<F64>, is_clamped: Bool) -> Axis {
  require points.size >= 2
  require every at in 1..points.size { points[at - 1] < points[at] }

  Axis { points, is_clamped }
}

pub fn Axis.low(self) -> F64 { @points[0] }
pub fn Axis.high(self) -> F64 { @points[@points.size - 1] }

// Whether the table has values for this input.
pub fn Axis.covers(self, input: F64) -> Bool {
  if @is_clamped { not input.is_nan() } else { @low() <= input <= @high() }
}

// How many of the points are at or below this input.
pub fn Axis.rank(self, input: F64) -> Size { @points.partition_point(point => point <= input) }

// An input is this share of the way from one point to the next. At a point, the two are the same.
data Place { below: Size, above: Size, share: F64 = 0.0 }

fn Axis.place(self, input: F64) -> Place? {
  claim (result is none) == @is_outside(input)
  claim if result is some(found) { @is_between(input, found.below, found.above) }

  if not @covers(input) { return none }
  above = @rank(input)
  if above == 0 { return Place { below: 0, above } }
  below = above - 1
  if above == @points.size or input == @points[below] { return Place { below, above: below } }
  Place { below, above, share: ratio(@points[below], input, @points[below], @points[above]) }
}

pub fn Axis.has_point(self, input: F64) -> Bool {
  @place(input) is some(place) and @points[place.below] == input
}

// At a point, this is the slope of the stretch that begins there, or at the last, ends there.
fn Axis.slope(self, input: F64, value_at: fn(Size) -> F64) -> F64 {
  if not @covers(input) { return F64.nan() }
  if input < @low() or input > @high() { return 0.0 }
  end = min(@rank(input), @points.size - 1)
  ratio(value_at(end - 1), value_at(end), @points[end - 1], @points[end])
}

// One difference over another. They're halved if either is too large to hold.
fn ratio(from: F64, to: F64, start: F64, end: F64) -> F64 {
  if (to - from).is_finite() and (end - start).is_finite() { return (to - from) / (end - start) }
  (to / 2.0 - from / 2.0) / (end / 2.0 - start / 2.0)
}

fn blend(from: F64, to: F64, share: F64) -> F64 {
  claim is_within(result, from, to)

  if from == to { return from }
  rise = to - from
  value = if rise.is_finite() { from + share * rise } else { (1.0 - share) * from + share * to }

  // Rounding could take it a last bit past `to`.
  value.clamp(min(from, to), max(from, to))
}

// A column has a value for each point of the first input. There's a column for each point of the
// second, or just one if there's no second.
pub data Table { name: Text, first: Axis, second: Axis?, columns: List<List<F64>> }

pub fn Table.input_count(self) -> Size {
  if @second is none { 1 } else { 2 }
}

// The axis of the first input, which is 0, or of the second.
pub fn Table.axis(self, input: Size) -> read Axis {
  if input == 0 { return @first }
  @second else panic("the table has one input")
}

// A table was read at inputs that are outside its ranges.
pub data Miss { table: Text, inputs: List<F64>, ranges: List<(F64, F64)> }

pub fn Table.miss(self, inputs: [F64]) -> Miss {
  ranges = List.filled_by(inputs.size, at => (@axis(at).low(), @axis(at).high()))
  Miss { table: @name, inputs, ranges }
}

fn Table.in_column(self, column: Size, row: Place) -> F64 {
  blend(@columns[column][row.below], @columns[column][row.above], row.share)
}

// The value of a table with one input. Like the others below, it's NaN if there's none.
pub fn Table.value(self, x: F64) -> F64 {
  claim if @first.is_outside(x) { result.is_nan() }
  claim if @first.place(x) is some(down) {
    is_within(result, @columns[0][down.below], @columns[0][down.above])
  }

  row = @first.place(x) else return F64.nan()
  @in_column(0, row)
}

// The value of a table with two inputs.
pub fn Table.grid_value(self, x: F64, y: F64) -> F64 {
  claim if @first.is_outside(x) or @axis(1).is_outside(y) { result.is_nan() }
  claim if (@first.place(x), @axis(1).place(y)) is (some(down), some(across)) {
    is_among(
      result,
      @columns[across.below][down.below],
      @columns[across.below][down.above],
      @columns[across.above][down.below],
      @columns[across.above][down.above],
    )
  }

  second = @axis(1)
  (some(row), some(column)) = (@first.place(x), second.place(y)) else return F64.nan()
  blend(@in_column(column.below, row), @in_column(column.above, row), column.share)
}

pub fn Table.slope(self, x: F64) -> F64 {
  claim if @first.is_outside(x) { result.is_nan() }
  claim if @first.is_clamped and (x < @first.low() or x > @first.high()) { result == 0.0 }

  @first.slope(x, row => @columns[0][row])
}

// The slope along each of two inputs.
pub fn Table.grid_slopes(self, x: F64, y: F64) -> (F64, F64) {
  second = @axis(1)
  (
    @first.slope(x, row => @grid_value(@first.points[row], y)),
    second.slope(y, column => @grid_value(x, second.points[column])),
  )
}

// The size of the measurements that a value is made from, which is what its rounding goes by. `y`
// is for a table with two inputs.
pub fn Table.magnitude(self, x: F64, y: F64? = none) -> F64 {
  column: Place? = if (@second, y) is (some(second), some(input)) {
    second.place(input)
  } else {
    Place { below: 0, above: 0 }
  }

  (some(row), some(across)) = (@first.place(x), column) else return F64.nan()
  var largest = 0.0
  for values in @columns[across.below..across.above + 1] {
    largest = max(largest, values[row.below].abs() + values[row.above].abs())
  }

  largest
}

// The rest of this file defines the terms of the claims above.

spec fn Axis.is_outside(self, input: F64) -> Bool {
  input.is_nan() or (not @is_clamped and (input < @points[0] or input > @points[@points.size - 1]))
}

// The input is strictly between two neighboring points. Or they're one point, and the input is at
// it, or beyond it if it's an edge.
spec fn Axis.is_between(self, input: F64, below: Size, above: Size) -> Bool {
  above < @points.size
    and if below == above {
      input == @points[below]
        or (below == 0 and input < @points[0])
        or (above == @points.size - 1 and input > @points[above])
    } else {
      above == below + 1 and @points[below] < input < @points[above]
    }
}

// The value is beyond neither of two others, and is exactly theirs if they agree.
spec fn is_within(value: F64, a: F64, b: F64) -> Bool { is_among(value, a, b, a, b) }

spec fn is_among(value: F64, a: F64, b: F64, c: F64, d: F64) -> Bool {
  if a == b and b == c and c == d { return value == a }
  value.is_nan()
    or ((value >= a or value >= b or value >= c or value >= d)
      and (value <= a or value <= b or value <= c or value <= d))
}
