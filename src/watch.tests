fn at(value: F64, slope: F64) -> Snapshot {
  Snapshot { time: 0.0, value, slope, slack: 1e-9, blur: 0.0, slope_blur: 0.0 }
}

fn Watch.fires(self, direction: Direction, value: F64) -> Bool {
  @is_armed(direction) and @has_crossed(value)
}

test "as a mode begins, a quantity at zero has yet to cross, and one past it has crossed" {
  (direction, up) = each((Direction.falls, 1.0), (Direction.rises, -1.0))
  expect Watch(direction, at(up, 0.0)).fires(direction, -up)
  expect not Watch(direction, at(up, 0.0)).fires(direction, 0.0)
  expect Watch(direction, at(0.0, -up)).fires(direction, -up)
  expect Watch(direction, at(-1e-16 * up, up)).fires(direction, -2e-16 * up)
  expect not Watch(direction, at(-1e-16 * up, -up)).fires(direction, -up)
  expect not Watch(direction, at(-0.1 * up, 0.0)).fires(direction, -up)
}

test "leaving zero isn't crossing it" {
  slope = each(-1.0, 0.0, 1.0)
  expect not Watch(:crosses, at(each(-1e-16, 0.0, 1e-16), slope)).fires(:crosses, slope + 0.5)
}

test "a quantity that's turned back or stopped fires again before it sinks further" {
  watch = Watch { side: :above }.after_resets(-1e-16, at(-1e-16, each(3.0, 0.0, -1e-15)))
  expect watch.fires(:falls, -2e-16)
  expect not watch.has_crossed(-1e-16) and not watch.has_crossed(1.0)
}

test "a quantity that's only slowed has passed through" {
  watch = Watch { side: :above }.after_resets(-1e-16, at(each(-1e-16, 0.0), -0.5))
  expect not watch.has_crossed(-1.0) and watch.fires(:rises, 1.0)
}

test "the true zero returns once the quantity is clear" {
  var watch = Watch.on_side(:above, -1e-10)
  watch.relax(-1e-11)
  expect not watch.has_crossed(-1e-11)
  watch.relax(0.5)
  expect watch.has_crossed(-1e-11)
}
