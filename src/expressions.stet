// Parses expressions into formulas. A name has to be declared before it's used, so definitions
// can't form a cycle.
import math { pi }
import ./formula { Formula, Node }
import ./operators { Binary, Unary }
import ./tokens { Token, Tokens }

// A condition is kept as 1 or 0, but can't stand for a number: it would never cross zero.
pub type Sort = number | condition

type Term { node: Size, sort: Sort }

type KnownTable { position: Size, input_count: Size }

pub type Reader {
  pub tokens: Tokens,
  graph: List<Node>,
  names: Map<Text, Term>,
  tables: Map<Text, KnownTable> = Map(),
}

const reserved_words: List<Text> = [
  "if", "then", "else", "and", "or", "not", "let", "event", "when", "falls", "rises", "crosses",
  "goto", "stop", "at", "count",
]

pub fn Reader.new(source: Str) -> Reader {
  var reader = Reader { tokens: Tokens(source), graph: [], names: Map() }
  reader.names["t"] = reader.add(:time, :number)
  reader.names["pi"] = reader.add(:constant(pi), :number)
  reader
}

fn Reader.add(edit self, node: Node, sort: Sort) -> Term {
  @graph.push(node)
  Term { node: @graph.size - 1, sort }
}

fn Reader.check_unused(self, name: Token) {
  if reserved_words.has(name.text) { fail name.mistake("`{name.text}` is a reserved word") }
  if @names.has(name.text) or @tables.has(name.text) {
    fail name.mistake("`{name.text}` is already defined")
  }
}

fn Reader.bind(edit self, name: Token, term: Term) {
  @check_unused(name)
  @names[name.text] = term
}

// Gives a name to the model's next table.
pub fn Reader.declare_table(edit self, name: Token, input_count: Size) {
  @check_unused(name)
  if unary_function(name.text) is not none or binary_function(name.text) is not none {
    fail name.mistake("`{name.text}` is already a built-in function")
  }

  @tables[name.text] = KnownTable { position: @tables.size, input_count }
}

// Gives a name to a parameter or a state variable.
pub fn Reader.declare(edit self, name: Token, node: Node) {
  term = @add(node, :number)
  @bind(name, term)
}

// Reads an expression, and gives it a name. Returns its formula, unless it's a condition.
pub fn Reader.define(edit self, name: Token) -> Formula? {
  term = @whole_expression()
  @bind(name, term)
  if term.sort == :number { Formula.extract(@graph, term.node) } else { none }
}

pub fn Reader.forget(edit self, name: Str) { _ = @names.swap_remove(name) }

pub fn Reader.formula(edit self, sort: Sort) -> Formula {
  start = @tokens.peek()
  term = @whole_expression()
  if term.sort != sort {
    fail start.mistake("expected a {sort.name}, but this is a {term.sort.name}")
  }

  Formula.extract(@graph, term.node)
}

fn Reader.whole_expression(edit self) -> Term {
  start = @tokens.peek()
  @expression(0) catch TooDeep(_) { fail start.mistake("this expression is nested too deeply") }
}

const not_precedence = 3
const minus_precedence = 7

table precedence(operator: Str) -> Int? {
  "or"                                       => 1
  "and"                                      => 2
  "<" or "<=" or ">" or ">=" or "==" or "!=" => 4
  "+" or "-"                                 => 5
  "*" or "/"                                 => 6
  "^"                                        => 8
  else                                       => none
}

// Reads as far as an operator whose precedence is no higher than `floor`.
fn Reader.expression(edit self, floor: Int) -> Term {
  max_depth 1000

  var left = @operand()
  while precedence(@tokens.peek().text) is some(level) and level > floor {
    operator = @tokens.advance()
    groups_right = operator.text == "^"
    right = @expression(if groups_right { level - 1 } else { level })
    left = @combine(operator, left, right)
  }

  left
}

fn Term.used_as(self, sort: Sort, user: Token) -> Size {
  if @sort != sort {
    fail user.mistake("`{user.text}` needs a {sort.name}, not a {@sort.name}")
  }

  @node
}

fn Reader.combine(edit self, operator: Token, left: Term, right: Term) -> Term {
  sort: Sort = if operator.text is "and" | "or" { :condition } else { :number }
  x = left.used_as(sort, operator)
  y = right.used_as(sort, operator)
  match operator.text {
    "and" => @add(:choice(x, y, x), :condition)
    "or" => @add(:choice(x, x, y), :condition)
    "<" => @add(:binary(:less, x, y), :condition)
    ">" => @add(:binary(:less, y, x), :condition)
    "<=" => @add(:binary(:at_most, x, y), :condition)
    ">=" => @add(:binary(:at_most, y, x), :condition)
    "==" => @equality(x, y)
    "!=" => @negation(@equality(x, y).node)
    "+" => @add(:binary(:add, x, y), :number)
    "-" => @add(:binary(:subtract, x, y), :number)
    "*" => @add(:binary(:multiply, x, y), :number)
    "/" => @add(:binary(:divide, x, y), :number)
    "^" => @add(:binary(:power, x, y), :number)
    else => panic("an operator has a precedence but no meaning")
  }
}

fn Reader.equality(edit self, x: Size, y: Size) -> Term {
  at_most = @add(:binary(:at_most, x, y), :condition).node
  at_least = @add(:binary(:at_most, y, x), :condition).node
  @add(:choice(at_most, at_least, at_most), :condition)
}

fn Reader.negation(edit self, condition: Size) -> Term {
  zero = @add(:constant(0.0), :number).node
  @add(:binary(:at_most, condition, zero), :condition)
}

fn Reader.operand(edit self) -> Term {
  token = @tokens.peek()
  if @tokens.eat("(") {
    inner = @expression(0)
    @tokens.demand(")")
    inner
  } else if @tokens.eat("-") {
    x = @expression(minus_precedence).used_as(:number, token)
    @add(:unary(:negate, x), :number)
  } else if @tokens.eat("not") {
    @negation(@expression(not_precedence).used_as(:condition, token))
  } else if @tokens.eat("if") {
    @conditional(token)
  } else if token.kind == :number {
    number =
      @tokens.advance().text.to_float() else fail token.mistake("`{token.text}` isn't a number")
    @add(:constant(number), :number)
  } else if token.kind == :name and not reserved_words.has(token.text) {
    _ = @tokens.advance()
    if @tables.get(token.text) is some(table) { return @lookup(token, table) }
    if @tokens.eat("(") { return @call(token) }
    @names.get(token.text) else fail token.mistake("`{token.text}` isn't defined above this point")
  } else {
    fail @tokens.expected("a value")
  }
}

fn Reader.conditional(edit self, keyword: Token) -> Term {
  condition = @expression(0).used_as(:condition, keyword)
  @tokens.demand("then")
  yes = @expression(0)
  otherwise = @tokens.peek()
  @tokens.demand("else")
  no = @expression(0).used_as(yes.sort, otherwise)
  @add(:choice(condition, yes.node, no), yes.sort)
}

fn unary_function(name: Str) -> Unary? {
  function = try Unary.from_name(name)
  if function != :negate { function } else { none }
}

fn binary_function(name: Str) -> Binary? {
  function = try Binary.from_name(name)
  if function is :min | :max | :hypot | :atan2 { function } else { none }
}

fn Reader.arguments(edit self, name: Token) -> List<Size> {
  var arguments = List<Size>()
  while arguments.is_empty() or @tokens.eat(",") {
    arguments.push(@expression(0).used_as(:number, name))
  }

  @tokens.demand(")")
  arguments
}

fn Reader.call(edit self, name: Token) -> Term {
  arguments = @arguments(name)
  if unary_function(name.text) is some(function) {
    [x] = arguments else fail name.mistake("`{name.text}` takes one argument")
    return @add(:unary(function, x), :number)
  }

  if binary_function(name.text) is some(function) {
    [x, y] = arguments else fail name.mistake("`{name.text}` takes two arguments")
    return @add(:binary(function, x, y), :number)
  }

  fail name.mistake("there's no function called `{name.text}`")
}

fn Reader.lookup(edit self, name: Token, table: KnownTable) -> Term {
  is_slope = @tokens.eat("'")
  if not @tokens.eat("(") {
    fail name.mistake("`{name.text}` is a table, so it needs its inputs in parentheses")
  }

  inputs = @arguments(name)
  if table.input_count == 2 {
    if is_slope {
      fail name.mistake("`{name.text}` has two inputs, so it has no slope")
    }

    [x, y] = inputs else fail name.mistake("`{name.text}` takes two inputs")
    return @add(:grid_value(table.position, x, y), :number)
  }

  [x] = inputs else fail name.mistake("`{name.text}` takes one input")
  node: Node = if is_slope {
    :table_slope(table.position, x)
  } else {
    :table_value(table.position, x)
  }

  @add(node, :number)
}
