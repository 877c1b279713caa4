import ./formula { Givens }
import ./parser
import ./snapshot { Origin, Snapshot }
import ./stepper { Stepper }

// Searches one step, from t = 0 to 10, along which x = t.
fn first_of(quantities: [Text]) -> Crossing? {
  var source = "state x = 0; mode only \{ x' = 1\n"
  for at, quantity in quantities { source.add("event e{at} when {quantity} crosses\n") }
  machine = Machine(parser.parse(source + "}"), Givens {})
  var stepper = Stepper { tolerance: 1e-9, max_step: 10.0, proposed: 10.0 }
  step = stepper.step(machine.point, 10.0, point => machine.rates(point))
  expect step.length == 10.0
  watches = machine.active().events.map(event => Watch(:crosses, machine.snapshot(event.formula)))
  earliest(machine, watches, step, 1e-5)
}

type Few = Int where 1 <= it <= 4

test "the earliest crossing wins, even by a nanosecond" (moments: [(Few, Few); 5]) {
  times = moments.map(((seconds, nanoseconds)) => F64(seconds) + 1e-9 * F64(nanoseconds))
  found = try first_of(times.map(time => "x - {time}"))
  first = try times.min()
  expect found.point.time.is_near(first, 1e-12)
  expect found.events == [0, 1, 2, 3, 4].filter(event => times[event] == first)
}

test "a crossing is found though both ends of the step are on one side" {
  (quantity, time) = each(
    ("(x - 3) * (x - 3.0001)", 3.0),
    ("abs(x - 7.3) - 1e-5", 7.29999),
    ("exp(-((x - 4.2) / 0.001)^2) - exp(-1)", 4.199),
    ("cos(200 * pi * t)", 0.0025),
  )
  expect (try first_of([quantity])).point.time.is_near(time, 1e-12)
}

test "a quantity that only touches zero, or stays there, doesn't cross" {
  expect first_of(["(x - 5)^2", "max(5 - x, 0)", "0 * x"]) is none
}

test "a held quantity's rebound neither crosses nor cuts the search short" {
  source = """
    state y = 0; state vy = {each(1e-6, 1e-30)}
    mode only \{ y' = vy; vy' = -1; event held when y rises; event later when t - 0.5 rises }
    """
  machine = Machine(parser.parse(source), Givens {})
  var stepper = Stepper { tolerance: 1e-9, max_step: 1.0, proposed: 1.0 }
  step = stepper.step(machine.point, 1.0, point => machine.rates(point))
  var watches = machine.active().events.map(event => {
    now = machine.snapshot(event.formula)
    Watch(:rises, Snapshot { ..now, origin: Origin { launch: now.slope } })
  })

  expect watches[0].rebound is not none
  watches[0].footing = :stuck
  expect earliest(machine, watches, step, 1e-5) is some(found) and found.events == [1]
}

test "a later cell or tick is never earlier in the step" (
  cells: u32,
  cell: u32,
  tick: u64,
  reach: u8,
) {
  machine = Machine(parser.parse(`mode only {}`), Givens {})
  step = try stepper.straight_step(machine.point, 1.0, [])
  scan = Scan {
    machine,
    watches: [],
    step,
    cells: Cells { count: Int(cells) + 1, reach: F64(reach) / 255.0 },
  }

  (at, within_cell) = (Int(cell) % scan.cells.count + 1, Int(tick % u64(finest_division)))
  expect scan.tick(at, 0) == scan.cells.end(at - 1)
  expect scan.tick(at, within_cell) <= scan.tick(at, within_cell + 1) <= scan.cells.end(at)
}
