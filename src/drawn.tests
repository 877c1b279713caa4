// Draws models of several modes, with conditions, resets and gotos. Every variable follows a line
// or a parabola, so exact.tests can work out their event logs by algebra.
import random { Rng }
import ./tables { Axis, Table }
import ./model { Direction, Sequel }

pub type Variable = y | v | n

// `y' = v` if it moves, `v' = pull` and `n' = drift`.
pub data Stage { moves: Bool, pull: F64, drift: F64, rules: List<Rule> }

// An event for when a variable passes a level. If it's mirrored, it's written the other way up.
pub data Rule {
  name: Text,
  variable: Variable,
  level: F64,
  direction: Direction,
  is_mirrored: Bool,
  condition: Condition?,
  resets: List<Reset>,
  sequel: Sequel,
}

pub data Condition { variable: Variable, bound: F64, is_below: Bool }

// `target := factor * source + offset`
pub data Reset { target: Variable, factor: F64, source: Variable, offset: F64 }

pub data Sketch { start: List<F64>, stages: List<Stage> }

// There are so few that events often share one, and resets often land on one.
const levels: List<F64> = [0.0, 0.7]

fn number(edit rng: Rng) -> F64 { F64(rng.below(401) - 200) / 100.0 }
fn one_in(edit rng: Rng, count: Int) -> Bool { rng.below(count) == 0 }
fn variable(edit rng: Rng) -> Variable { Variable.all[rng.below(Variable.all.size)] }
fn level(edit rng: Rng) -> F64 { levels[rng.below(levels.size)] }

fn place(edit rng: Rng) -> F64 {
  if one_in(edit rng, 4) { level(edit rng) } else { number(edit rng) }
}

fn rate(edit rng: Rng) -> F64 {
  if one_in(edit rng, 5) { 0.0 } else { number(edit rng) }
}

fn reset(edit rng: Rng, target: Variable) -> Reset {
  match rng.below(3) {
    0 => Reset { target, factor: 0.0, source: target, offset: place(edit rng) }
    1 => Reset { target, factor: -0.8, source: target, offset: 0.0 }
    else => Reset { target, factor: 0.5, source: variable(edit rng), offset: number(edit rng) }
  }
}

fn rule(edit rng: Rng, name: Str, stage_count: Int) -> Rule {
  var resets = List<Reset>()
  for target in Variable.all {
    if one_in(edit rng, 2) { resets.push(reset(edit rng, target)) }
  }

  Rule {
    name,
    variable: variable(edit rng),
    level: level(edit rng),
    direction: Direction.all[rng.below(Direction.all.size)],
    is_mirrored: one_in(edit rng, 2),
    condition: if one_in(edit rng, 3) {
      Condition {
        variable: variable(edit rng),
        bound: number(edit rng),
        is_below: one_in(edit rng, 2),
      }
    } else {
      none
    },
    resets,
    sequel: match rng.below(30) {
      0 => :stop
      1..=15 => :switch(rng.below(stage_count))
      else => :stay
    },
  }
}

pub fn sketch(edit rng: Rng) -> Sketch {
  count = 2 + rng.below(3)
  Sketch {
    start: Variable.all.map(_ => place(edit rng)),
    stages: List.filled_by(count, stage => Stage {
      moves: not one_in(edit rng, 5),
      pull: rate(edit rng),
      drift: rate(edit rng),
      rules: List.filled_by(3 + rng.below(5), at => rule(edit rng, "e{stage}{at}", count)),
    }),
  }
}

// A speed of zero is left exact, since the least speed really takes `y` across a level.
fn blurred(target: Variable, value: F64, error: F64) -> F64 {
  if target == :v and value == 0.0 { value } else { value + error }
}

fn Rule.source(self, error: F64) -> Text {
  quantity = if @is_mirrored {
    "{@level} - {@variable.name}"
  } else {
    "{@variable.name} - {@level}"
  }

  direction: Direction = match @direction {
    :falls if @is_mirrored => :rises
    :rises if @is_mirrored => :falls
    else => @direction
  }

  var text = "event {@name} when {quantity} {direction.name}"
  if @condition is some(test) {
    text.add(" if {test.variable.name} {if test.is_below { "<" } else { ">" }} {test.bound}")
  }

  var actions = @resets.map(
    it => "{it.target.name} := {it.factor} * {it.source.name} + {blurred(it.target, it.offset, error)}"
  )
  match @sequel {
    :stay => {}
    :switch(target) => actions.push("goto m{target}")
    :stop => actions.push("stop")
  }

  "{text} \{ {actions.join("; ")} }"
}

// `error` is added to the first values, and to the resets of an event that changes the mode.
pub fn Sketch.source(self, error: F64 = 0.0) -> Text {
  var text = ""
  for known in Variable.all {
    text.add("state {known.name} = {blurred(known, @start[Int(known)], error)}\n")
  }

  for at, stage in @stages {
    text.add("mode m{at} \{ v' = {stage.pull}; n' = {stage.drift}")
    if stage.moves { text.add("; y' = v") }
    for event in stage.rules {
      is_leaving = event.sequel is :switch(target) and target != at
      text.add("\n{event.source(if is_leaving { error } else { 0.0 })}")
    }

    text.add(" }\n")
  }

  text
}

// Its points begin near -5, and some of them are very close together.
fn axis(edit rng: Rng, is_clamped: Bool) -> Axis {
  var points: List<F64> = [number(edit rng) - 5.0]
  for _ in 0..rng.between(1, 20) {
    points.push(points[points.size - 1] + 4.0 * F64(0.001).pow(rng.float()))
  }

  Axis(points, is_clamped)
}

pub fn jagged_table(edit rng: Rng, input_count: Size) -> Frozen<Table> {
  is_clamped = one_in(edit rng, 2)
  first = axis(edit rng, is_clamped)
  second: Axis? = if input_count == 2 { axis(edit rng, is_clamped) } else { none }
  columns = List.filled_by(second?.points.size else 1, _ => first.points.map(_ => number(edit rng)))
  Frozen.of(Table { name: "jagged", first, second, columns })
}
