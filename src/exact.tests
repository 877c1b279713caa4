// Works out a drawn model's event log by algebra, from the rules in README.md and NOTES.md, and
// compares real runs with it. It shares no code with them.
import random
import ./drawn { Rule, Sketch, Stage, Variable }
import ./formula { Givens }
import ./parser
import ./run { Firing }
import ./settings { Settings }

const until = 10.0

// Values and times that are closer than this could fall either way in a real run.
const margin = 1e-3

// What comes next depends on rounding, so the exact log ends here.
type TooClose {}

// How a variable came to be where it is, which matters if that's on a level.
type Origin = set_exactly | arrived(heading: F64) | stood | rounded

type Entry { name: Text, time: F64, next_stage: Size, before: List<F64>, after: List<F64> }

// Resets stopped or turned back a variable that had this heading, and left it at this place.
type Turn { variable: Variable, heading: F64, place: F64 }

type Exact {
  sketch: Sketch,
  is_blurred: Bool,  // The real run's first values and gotos put its variables a little out.
  state: List<F64>,
  origins: List<Origin> = [:set_exactly, :set_exactly, :set_exactly],
  stage: Size = 0,
  time: F64 = 0.0,
  sides: List<F64> = [],   // For each rule, 1 is above its level, -1 is below and 0 is neither.
  turns: List<Turn> = [],  // These are the ones since the last move.
  log: List<Entry> = [],
  stopped_by: Text? = none,
  is_cut_short: Bool = false,
}

fn Exact.active(self) -> read Stage { @sketch.stages[@stage] }

fn Exact.speed(self, variable: Variable) -> F64 {
  match variable {
    :y => if @active().moves { @state[Int(Variable.v)] } else { 0.0 }
    :v => @active().pull
    :n => @active().drift
  }
}

fn Exact.pull(self, variable: Variable) -> F64 {
  if variable == :y and @active().moves { @active().pull } else { 0.0 }
}

fn sure_sign(value: F64) -> F64 {
  if 0.0 < value.abs() < margin { fail TooClose {} }
  value.sign()
}

fn Exact.height(self, rule: Rule) -> F64 { @state[Int(rule.variable)] - rule.level }

fn Exact.heading(self, variable: Variable) -> F64 {
  speed = @speed(variable)
  if variable == :y
      and @active().moves
      and speed == 0.0
      and @origins[Int(Variable.v)] != :set_exactly {
    fail TooClose {}
  }

  sure_sign(speed)
}

// Which way a variable is about to go, even if it has no speed yet.
fn Exact.way(self, variable: Variable) -> F64 {
  if @heading(variable) == 0.0 { @pull(variable).sign() } else { @heading(variable) }
}

// Whether it was turned on its level, and has been sent its old way again.
fn Exact.is_sent_back(self, variable: Variable) -> Bool {
  @turns.has(Turn { variable, heading: @heading(variable), place: @state[Int(variable)] })
}

fn Exact.first_side(self, rule: Rule) -> F64 {
  if @height(rule) != 0.0 { return sure_sign(@height(rule)) }
  heading = @heading(rule.variable)
  is_sent_back = @is_sent_back(rule.variable)
  if rule.direction == :crosses {
    return if is_sent_back { -heading } else { heading }
  }

  waiting = if rule.direction == :falls { 1.0 } else { -1.0 }
  if heading != -waiting or is_sent_back { return waiting }
  match @origins[Int(rule.variable)] {
    :set_exactly | :stood => waiting
    :arrived(earlier) => if earlier == heading { heading } else { waiting }
    :rounded => fail TooClose {}
  }
}

fn Exact.enter(edit self, stage: Size) {
  @stage = stage
  @sides = @active().rules.map(rule => @first_side(rule))
}

// How long it is until a rule's variable leaves its side, or only grazes its level.
type Wait { rule: Size, time: F64, is_graze: Bool = false }

fn Exact.wait(self, at: Size) -> Wait? {
  rule = @active().rules[at]
  (height, speed, pull) = (@height(rule), @speed(rule.variable), @pull(rule.variable))
  if height == 0.0 {
    way = @way(rule.variable)
    if way == 0.0 or (way == @sides[at] and speed == 0.0) { return none }
    if way != @sides[at] { return Wait { rule: at, time: 0.0 } }
  }

  if pull == 0.0 {
    return if height * speed < 0.0 { Wait { rule: at, time: -height / speed } } else { none }
  }

  (turn_time, turn_height) = (-speed / pull, height - speed * speed / (2.0 * pull))
  spread = max(-2.0 * turn_height / pull, 0.0).sqrt()
  if turn_time > 0.0 and turn_height.abs() < margin {
    return Wait { rule: at, time: max(turn_time - spread, 0.0), is_graze: true }
  }

  time = if @sides[at] == pull.sign() { turn_time - spread } else { turn_time + spread }
  if spread > 0.0 and time > 0.0 { Wait { rule: at, time } } else { none }
}

fn Exact.move(edit self, time: F64) {
  @time += time
  if time > 0.0 { @turns.clear() }
  for variable in Variable.all {
    is_moving = if variable == :y { @active().moves } else { @speed(variable) != 0.0 }
    if is_moving {
      @origins[Int(variable)] = :rounded
    } else if time > margin and @origins[Int(variable)] != :set_exactly {
      @origins[Int(variable)] = :stood
    }
  }

  @state = Variable.all.map(it => @state[Int(it)] + time * (@speed(it) + time * @pull(it) / 2.0))
}

// Moves to the earliest crossing, and returns the rules that share it.
fn Exact.next_crossing(edit self) -> List<Size> {
  rules = copy @active().rules
  var waits = List<Wait>()
  for at in 0..rules.size {
    if @wait(at) is some(wait) and @time + wait.time < until + margin { waits.push(wait) }
  }

  first = waits.min_by(wait => wait.time) else {
    @move(until - @time)
    @time = until
    return []
  }

  origins = @origins
  @move(first.time)
  (variable, level) = (rules[first.rule].variable, rules[first.rule].level)
  tied = waits.filter(wait => wait.time < first.time + margin)
  is_exact_tie = tied.all(wait => {
    not wait.is_graze and (rules[wait.rule].variable, rules[wait.rule].level) == (variable, level)
  })

  if not is_exact_tie or @time > until - margin { fail TooClose {} }

  // From a standstill, it takes a while to cover a rounding error, or to show on either side.
  is_delayed = @speed(variable) == 0.0
    and (@is_blurred
      or origins[Int(variable)] != :set_exactly
      or tied.any(wait => @sides[wait.rule] == 0.0))
  if is_delayed and tied.any(wait => @sides[wait.rule] != 0.0) { fail TooClose {} }
  @state[Int(variable)] = level
  if first.time > 0.0 { @origins[Int(variable)] = :arrived(-@sides[first.rule]) }

  // If it crosses at once, the others are still as they were put or turned.
  @turns.retain(turn => turn.variable != variable)
  if first.time == 0.0 and @speed(variable) != 0.0 {
    for other in Variable.all {
      if other != variable and origins[Int(other)] == :set_exactly {
        @origins[Int(other)] = :set_exactly
      }
    }
  }

  tied.map(wait => wait.rule)
}

fn Exact.is_due(self, at: Size) -> Bool {
  rule = @active().rules[at]
  is_its_way = match rule.direction {
    :falls => @sides[at] > 0.0
    :rises => @sides[at] < 0.0
    :crosses => @sides[at] != 0.0
  }

  if not is_its_way { return false }
  condition = rule.condition else return true
  excess = @state[Int(condition.variable)] - condition.bound
  if excess.abs() < margin { fail TooClose {} }
  (excess < 0.0) == condition.is_below
}

fn Exact.fire(edit self, rule: Rule) {
  // Any more at one moment might be diagnosed as endless.
  if @log.count(entry => entry.time > @time - margin) == 10 { fail TooClose {} }
  for variable in Variable.all {
    if @origins[Int(variable)] is :arrived(heading) and @speed(variable).sign() != heading {
      @origins[Int(variable)] = :rounded
    }
  }

  (before, speeds) = (@state, Variable.all.map(variable => @speed(variable)))
  for reset in rule.resets {
    @state[Int(reset.target)] = reset.factor * before[Int(reset.source)] + reset.offset
    @origins[Int(reset.target)] = if reset.factor == 0.0 { :set_exactly } else { :rounded }
  }

  next_stage = if rule.sequel is :switch(target) { target } else { @stage }
  for variable in Variable.all {
    heading = speeds[Int(variable)].sign()
    if next_stage == @stage and heading != 0.0 and @speed(variable).sign() != heading {
      @turns.push(Turn { variable, heading, place: @state[Int(variable)] })
    }
  }

  @log.push(Entry { name: rule.name, time: @time, next_stage, before, after: @state })
}

// Fires those of the crossed rules that are due. Returns the rules that their resets carry across.
fn Exact.handle(edit self, crossed: [Size]) -> List<Size> {
  rules = copy @active().rules
  heights = rules.map(rule => @height(rule))
  due = crossed.filter(at => @is_due(at))
  for at in due {
    @fire(rules[at])
    if rules[at].sequel == :stop {
      @stopped_by = rules[at].name
      return []
    }

    if rules[at].sequel is :switch(target) and target != @stage {
      @enter(target)
      return []
    }
  }

  targets = due.flat_map(at => rules[at].resets.map(reset => reset.target))
  var carried = List<Size>()
  for at, rule in rules {
    side = sure_sign(@height(rule))
    is_own_reset = due.has(at) and rule.resets.any(reset => reset.target == rule.variable)
    if side == 0.0 {
      if targets.has(rule.variable) and @origins[Int(rule.variable)] == :rounded {
        fail TooClose {}
      }

      if crossed.has(at) {
        @sides[at] = @side_on_level(rule.variable, @sides[at], targets)
      }
    } else if not crossed.has(at) {
      if side != @sides[at] { carried.push(at) }
    } else if side * heights[at] < 0.0 and not is_own_reset {
      @sides[at] = -side
      carried.push(at)
    } else {
      @sides[at] = side
    }
  }

  carried
}

// A variable that has just crossed stays on its old side if resets have stopped or turned it.
fn Exact.side_on_level(self, variable: Variable, old_side: F64, targets: [Variable]) -> F64 {
  is_acted_on = targets.has(variable) or (variable == :y and targets.has(:v))
  if old_side == 0.0 {
    if is_acted_on { fail TooClose {} }
    return @way(variable)
  }

  is_turned = is_acted_on and (@heading(variable) != -old_side or @is_sent_back(variable))
  if is_turned { old_side } else { -old_side }
}

const longest_log = 30

fn Exact.play(edit self) {
  @enter(0)
  while @time < until and @stopped_by is none {
    // Rounding errors may grow from one event to the next.
    if @log.size >= longest_log { fail TooClose {} }
    var crossed = @next_crossing()
    while not crossed.is_empty() { crossed = @handle(crossed) }
  }
}

// Many drawn models drift away from their levels at once, so this draws until one doesn't.
fn lively(seed: u64, is_blurred: Bool = false) -> Exact {
  var rng = random.new(seed)
  loop {
    sketch = drawn.sketch(edit rng)
    var exact = Exact { sketch, is_blurred, state: sketch.start }
    exact.play() catch TooClose(_) { exact.is_cut_short = true }
    if exact.log.size >= 4 { return exact }
  }
}

fn are_near(actual: [F64], exact: [F64]) -> Bool {
  Variable.all.all(variable => actual[Int(variable)].is_near(exact[Int(variable)], 1e-6))
}

fn Entry.matches(self, firing: Firing) -> Bool {
  (firing.name, firing.next_mode) == (@name, @next_stage)
    and firing.before.time.is_near(@time, 1e-6)
    and are_near(firing.before.state, @before)
    and are_near(firing.after.state, @after)
}

fn expect_exact_log(seed: u64, max_step: F64 = 10.0, resolution: F64 = 1e-5, error: F64 = 0.0) {
  exact = lively(seed, is_blurred: error != 0.0)
  settings = Settings { until: min(exact.time + margin, until), max_step, resolution }
  var firings = List<Firing>()
  model = parser.parse(exact.sketch.source(error))
  outcome = run.simulate(model, Givens {}, settings, happening => {
    if happening is :fired(firing) { firings.push(firing) }
  })

  known = firings.first_items(exact.log.size)
  expect known.map(firing => firing.name) == exact.log.map(entry => entry.name)
  for at, entry in exact.log { expect entry.matches(known[at]) }
  if exact.is_cut_short {
    expect outcome.point.time > exact.time - margin
    expect firings[known.size..].all(firing => firing.before.time > exact.time - margin)
  } else {
    expect firings.size == known.size and outcome.mode == exact.stage
    expect outcome.ending == if exact.stopped_by is some(name) { :stopped(name) } else { :time_up }
    expect are_near(outcome.point.state, exact.state)
  }
}

test "a model of several modes has its exact event log" (seed: u64) {
  (max_step, resolution) = each((10.0, 1e-5), (0.1, 1e-5), (1.0, 1e-8))
  expect_exact_log(seed, max_step, resolution)
}

test "thousands of models have their exact logs, and most of those reach the end" {
  set_time_limit(120s)
  var whole = 0, events = 0, switches = 0, at_once = 0
  for seed in 0..3000 {
    expect_exact_log(u64(seed))
    exact = lively(u64(seed))
    if not exact.is_cut_short { whole += 1 }
    events += exact.log.size
    for at in 1..exact.log.size {
      if exact.log[at].next_stage != exact.log[at - 1].next_stage { switches += 1 }
      if exact.log[at].time == exact.log[at - 1].time { at_once += 1 }
    }
  }

  expect whole > 2000 and events > 30_000 and switches > 5000 and at_once > 5000
}

test "a log is the same whichever side of its levels rounding puts a model" {
  set_time_limit(120s)
  for seed in 0..1000 {
    expect_exact_log(u64(seed), error: if seed % 2 == 0 { 2e-16 } else { -2e-16 })
  }
}

test "the drawn models that have gone wrong" {
  expect_exact_log(each(2440, 164_078, 447_405, 1_014_161, 1_648_415))
}

test "the drawn models that turn a variable and send it on again" {
  expect_exact_log(each(8092, 11_659, 17_694, 24_668, 41_281, 55_572, 98_150, 100_128, 111_259))
}
