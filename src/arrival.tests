import ./formula { Givens }
import ./parser
import ./snapshot { Snapshot }

// The flip that's ahead of a skid whose slip is down to its last bit.
fn flip_for(grip: Str, quantity: Str) -> Flip? {
  source = """
    state vx = 30.000000000000004; state rim = 30
    let slip = vx - rim; let grip = {grip}
    mode skid \{ vx' = -grip; rim' = grip; event rolls when {quantity} falls }
    """
  machine = Machine(parser.parse(source), Givens {})
  var stepper = Stepper { tolerance: 1e-9, max_step: 0.1 }
  step = stepper.step(machine.point, 10.0, point => machine.rates(point))

  // The slip was 5 when its watch began.
  at_first = Snapshot { ..machine.snapshot(machine.active().events[0].formula), value: 5.0 }
  first_flip(machine, [Watch(:falls, at_first)], machine.course(machine.point), step)
}

test "a slip that's down to its last bit arrives only if it has kept its speed" {
  quantity = each("slip", "sign(slip)")
  expect flip_for("10 * sign(slip)", quantity) is some(:at_zero(_, _, _))
  expect flip_for("10 * slip", quantity) is none
}
