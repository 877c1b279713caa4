// A formula is a list of nodes, each of which reads only earlier ones. So one loop evaluates it,
// however deeply its definitions nest, and a `let` that it uses twice is worked out once.
import ./operators { Binary, Unary }
import ./tables { Miss, Table }

// A time, and the value of each state variable then.
pub data Point { time: F64, state: List<F64> }

pub type Variable = time | state(Size)

pub fn Point.value_of(self, variable: Variable) -> F64 {
  if variable is :state(at) { @state[at] } else { @time }
}

// This point, with one variable moved by an amount.
pub fn Point.nudged(self, variable: Variable, amount: F64) -> Point {
  var point = copy self
  if variable is :state(at) { point.state[at] += amount } else { point.time += amount }
  point
}

// Formulas that don't vary are read here.
pub const no_point = Point { time: 0.0, state: [] }

// What a design gives its formulas to read. It doesn't change during a run.
pub data Givens {
  parameters: List<F64> = [],
  tables: List<Frozen<Table>> = [],
  misses: Map<Size, Miss> = Map(),  // These are for the parameters that a table left with no value.
}

// The operands are positions of earlier nodes.
pub type Node =
  | constant(F64)
  | time
  | parameter(Size)
  | state(Size)
  | unary(Unary, Size)
  | binary(Binary, Size, Size)
  | choice(condition: Size, yes: Size, no: Size)
  | table_value(table: Size, x: Size)
  | table_slope(table: Size, x: Size)
  | grid_value(table: Size, x: Size, y: Size)

// The last node is the result.
pub type Formula { pub readonly nodes: List<Node> }

// The position of the table that it reads.
pub fn Node.table(self) -> Size? {
  match self {
    :table_value(table, _) | :table_slope(table, _) | :grid_value(table, _, _) => table
    else => none
  }
}

pub fn Node.variable(self) -> Variable? {
  match self {
    :time => Variable.time
    :state(at) => Variable.state(at)
    else => none
  }
}

pub fn Node.operands(self) -> List<Size> {
  match self {
    :constant(_) | :time | :parameter(_) | :state(_) => []
    :unary(_, x) | :table_value(_, x) | :table_slope(_, x) => [x]
    :binary(_, x, y) | :grid_value(_, x, y) => [x, y]
    :choice(condition, yes, no) => [condition, yes, no]
  }
}

fn Node.renumbered(self, moved_to: [Size]) -> Node {
  match self {
    :constant(_) | :time | :parameter(_) | :state(_) => self
    :unary(operator, x) => :unary(operator, moved_to[x])
    :binary(operator, x, y) => :binary(operator, moved_to[x], moved_to[y])
    :choice(condition, yes, no) => :choice(moved_to[condition], moved_to[yes], moved_to[no])
    :table_value(table, x) => :table_value(table, moved_to[x])
    :table_slope(table, x) => :table_slope(table, moved_to[x])
    :grid_value(table, x, y) => :grid_value(table, moved_to[x], moved_to[y])
  }
}

// Picks the nodes that `root` needs out of those of a whole model.
pub fn Formula.extract(graph: [Node], root: Size) -> Formula {
  var is_needed = List.filled(root + 1, false)
  is_needed[root] = true
  for at in reverse 0..root + 1 {
    if is_needed[at] {
      for operand in graph[at].operands() { is_needed[operand] = true }
    }
  }

  var nodes = List<Node>(), moved_to = List<Size>()
  for at in 0..=root {
    moved_to.push(nodes.size)
    if is_needed[at] { nodes.push(graph[at].renumbered(moved_to)) }
  }

  Formula { nodes }
}

// Whether the value can change during a run.
pub fn Formula.varies(self) -> Bool { @nodes.any(node => node is :time | :state(_)) }

pub fn Formula.reads(self, state: Size) -> Bool { @nodes.has(:state(state)) }

pub fn Formula.reads_a_table(self) -> Bool { @nodes.any(node => node.table() is not none) }

pub fn Formula.shares_a_variable(self, other: Formula) -> Bool {
  @nodes.any(node => node is :time | :state(_) and other.nodes.has(node))
}

// Whether it reads the state, but reads that and the time only inside `sign`, a table's slope or a
// condition.
pub fn Formula.only_jumps(self) -> Bool {
  var has_slope = List<Bool>()
  for node in @nodes {
    has_slope.push(match node {
      :time | :state(_) => true
      :unary(:sign, _) | :table_slope(_, _) => false
      :choice(_, yes, no) => has_slope[yes] or has_slope[no]
      else => node.operands().any(operand => has_slope[operand])
    })
  }

  @nodes.any(node => node is :state(_)) and not has_slope[@nodes.size - 1]
}

// Whether a state variable goes into this node's value.
spec fn is_from_state(nodes: [Node], at: Int) -> Bool {
  decreases at

  0 <= at < nodes.size and match nodes[at] {
    :constant(_) | :time | :parameter(_) => false
    :state(_) => true
    :unary(_, x) | :table_value(_, x) | :table_slope(_, x) => x < at and is_from_state(nodes, x)
    :binary(_, x, y) | :grid_value(_, x, y) =>
      (x < at and is_from_state(nodes, x)) or (y < at and is_from_state(nodes, y))
    :choice(x, y, z) => (x < at and is_from_state(nodes, x))
      or (y < at and is_from_state(nodes, y))
      or (z < at and is_from_state(nodes, z))
  }
}

// Whether the node only adds or multiplies what comes from the state, or takes its sine or cosine.
spec fn is_smooth(nodes: [Node], node: Node) -> Bool {
  node is :state(_) | :unary(:negate | :sin | :cos, _) | :binary(:add | :subtract | :multiply, _, _)
    or (node is :binary(:divide, _, divisor) and not is_from_state(nodes, divisor))
    or (node is :binary(:power, _, exponent)
      and nodes.get(exponent) is some(:constant(power))
      and (power == 2.0 or power == 3.0 or power == 4.0))
}

// Whether the value may jump as the state changes, as `sign(vx)` does. Nearly any operator can be
// made to, as in `tanh(1e30 * vx)`, so this lists the few that can't. A wrong yes only costs time.
pub fn Formula.may_flip(self) -> Bool {
  claim result
    == any at, node in @nodes { is_from_state(@nodes, at) and not is_smooth(@nodes, node) }

  var has_state = List<Bool>()
  for at, node in @nodes {
    invariant every done in 0..at { has_state[done] == is_from_state(@nodes, done) }

    has_state.push(node is :state(_) or node.operands().any(operand => has_state[operand]))
    is_safe = match node {
      :state(_) | :unary(:negate | :sin | :cos, _) => true
      :binary(:add | :subtract | :multiply, _, _) => true
      :binary(:divide, _, y) => not has_state[y]
      :binary(:power, _, y) => @nodes[y] is :constant(power) and [2.0, 3.0, 4.0].has(power)
      else => false
    }

    if has_state[at] and not is_safe { return true }
  }

  false
}

pub fn Formula.node_values(self, givens: Givens, point: Point) -> List<F64> {
  var values = List.filled(@nodes.size, 0.0)
  for at, node in @nodes {
    values[at] = match node {
      :constant(number) => number
      :time => point.time
      :parameter(index) => givens.parameters[index]
      :state(index) => point.state[index]
      :unary(operator, x) => operator.apply(values[x])
      :binary(operator, x, y) => operator.apply(values[x], values[y])
      :choice(condition, _, _) if values[condition].is_nan() => F64.nan()
      :choice(condition, yes, no) => if values[condition] == 1.0 { values[yes] } else { values[no] }
      :table_value(table, x) => givens.tables[table].value(values[x])
      :table_slope(table, x) => givens.tables[table].slope(values[x])
      :grid_value(table, x, y) => givens.tables[table].grid_value(values[x], values[y])
    }
  }

  values
}

pub fn Formula.value(self, givens: Givens, point: Point) -> F64 {
  @node_values(givens, point)[@nodes.size - 1]
}

// The value of a formula that doesn't vary.
pub fn Formula.fixed_value(self, parameters: [F64], tables: [Frozen<Table>]) -> F64 {
  @value(Givens { parameters, tables }, no_point)
}

// Which nodes the result needs, given whether the condition at a position may be 1, or may be 0.
pub fn Formula.needs(self, may_be: fn(Size, F64) -> Bool) -> List<Bool> {
  var is_needed = List.filled(@nodes.size, false)
  is_needed[@nodes.size - 1] = true
  for at, node in reverse @nodes {
    if not is_needed[at] { continue }
    if node is :choice(condition, yes, no) {
      is_needed[condition] = true
      if may_be(condition, 1.0) { is_needed[yes] = true }
      if may_be(condition, 0.0) { is_needed[no] = true }
    } else {
      for operand in node.operands() { is_needed[operand] = true }
    }
  }

  is_needed
}

// The first table that the formula needs outside its range here, itself or through a parameter.
pub fn Formula.miss(self, givens: Givens, point: Point) -> Miss? {
  values = @node_values(givens, point)
  is_needed = @needs((condition, truth) => values[condition] == truth)
  for at, node in @nodes {
    if not (is_needed[at] and values[at].is_nan()) { continue }
    if node is :parameter(index) and givens.misses.get(index) is some(miss) { return miss }
    table = node.table() else continue
    inputs = node.operands().map(operand => values[operand])
    if not inputs.any(input => input.is_nan()) { return givens.tables[table].miss(inputs) }
  }

  none
}

// Whether a table is read at one of its points, where it may have a corner.
pub fn Formula.is_at_a_point(self, givens: Givens, point: Point) -> Bool {
  values = @node_values(givens, point)
  for node in @nodes {
    table = node.table() else continue
    for input, operand in node.operands() {
      if givens.tables[table].axis(input).has_point(values[operand]) { return true }
    }
  }

  false
}
