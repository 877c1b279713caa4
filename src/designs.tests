import ./parser

fn values(overrides: [(Size, F64)]) -> List<List<F64>> {
  parsed = parser.parse(`
    param a = 1; param b = 2; param total = a + 10 * b
    mode only {}
    design swapped { a = b; b = a }
    design doubled { a = 2 * a }
    `)
  all(parsed).map(design => parameters(parsed, design, Map.of_pairs(overrides)))
}

test "a design reads the baseline, and what's derived from its changes follows" {
  expect values([]) == [[1.0, 2.0, 21.0], [2.0, 1.0, 12.0], [2.0, 2.0, 22.0]]
}

test "an override holds in every design" {
  expect values([(1, 5.0)]) == [[1.0, 5.0, 51.0], [5.0, 5.0, 55.0], [2.0, 5.0, 52.0]]
}
