param g = 9.81                  # a design, or --set, can change a param
param restitution = 0.6

state x = 0; state vx = 20      # each state variable, with its value at t = 0
state y = 0; state vy = 10

let speed = hypot(vx, vy)       # a name for an expression

mode flight {                   # a run starts in the first mode
  let drag = 0.004 * speed      # this name is only for this mode
  x' = vx; vx' = -drag * vx
  y' = vy; vy' = -drag * vy - g

  event apex when vy falls      # this is only logged
  event hop when y falls if vy < -1 { vy := -restitution * vy }
  event settle when y falls if vy >= -1 { y := 0; vy := 0; goto roll }
}

mode roll {                     # y and vy have no rate here, so they hold still
  x' = vx; vx' = -0.3 * g
  event rest when vx falls { stop }
}

design lively { restitution = 1.2 * restitution }

measure carry = x at first hop  # or `at last hop`
measure total = x at end
measure hops = count hop
measure height = y at highest   # or `at lowest`, and either with `in flight`
