// Cuts a step into equal cells, for a search along it. They're numbered from 1.
import ./search

// A fraction of a step can't tell more positions than this apart.
pub const finest_division = 1 << 52

// The cells cover the step as far as the fraction `reach`.
pub data Cells { count: Size, reach: F64 = 1.0 }

// Cells that each take no longer than the resolution, in a step of this length.
pub fn Cells.new(length: F64, resolution: F64, reach: F64 = 1.0) -> Cells {
  count = (reach * length / resolution).ceil().to_int_clamped(1, finest_division)
  Cells { count, reach }
}

// The fraction of the step at which a cell ends.
pub fn Cells.end(self, cell: Int) -> F64 {
  if cell == @count { @reach } else { F64(cell) / F64(@count) * @reach }
}

// The first cell that ends at a fraction where something holds. `may_hold` is a quick test of all
// that's between two fractions, which lets the search skip it.
pub fn Cells.first_where(
  self,
  holds: pure fn(F64) -> Bool uses nothing,
  may_hold: pure fn(F64, F64) -> Bool uses nothing,
) -> Int? {
  search.first_crossed(
    @count,
    cell => holds(@end(cell)),
    (from, to) => may_hold(@end(from), @end(to)),
  )
}
