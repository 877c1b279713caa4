import ./parser

const source = `
  state a = 1; state b = 2; state c = 3; state d = 4
  mode first {
    a' = b
    event turn when a falls { a := b; b := c; goto second; c := a + b }
  }
  mode second { b' = -1 }
  `

test "resets read the values from before the event" {
  var machine = Machine(parser.parse(source), Givens {})
  machine.fire(machine.active().events[0])
  expect machine.point.state == [2.0, 3.0, 3.0, 4.0]
}

test "only the active mode's rates apply" {
  var machine = Machine(parser.parse(source), Givens {})
  expect machine.rates(machine.point) == [2.0, 0.0, 0.0, 0.0]
  machine.fire(machine.active().events[0])
  expect machine.rates(machine.point) == [0.0, -1.0, 0.0, 0.0]
}
