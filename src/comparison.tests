import ./parser

test "each kind of measure is taken at its moment, before any reset" {
  parsed = parser.parse(`
    state x = 0; state laps = 0
    mode only {
      x' = 1
      event lap when x - 1 rises { x := 0; laps := laps + 1 }
      event unreached when x - 2 rises
    }
    measure a = laps at first lap; measure b = laps at last lap; measure c = 10 * laps at end
    measure d = count lap; measure e = count unreached; measure f = x at last unreached
    `)
  expect trial(parsed, "", Givens {}, Settings { until: 3.5 }).values
    == [0.0, 2.0, 30.0, 3.0, 0.0, none]
}

test "a change is a share of the baseline's size" {
  expect change_cell(-1.0, -2.0) == "(+50.0%)" and change_cell(1.0, 4.0) == "(-75.0%)"
  expect change_cell(1.0, 1e-16) == "" and change_cell(none, 1.0) == ""
}
