// Parses the statements of a model. README.md describes the language.
import ./designs
import ./expressions { Reader }
import ./formula { Formula }
import ./model {
  Definition, Design, Direction, Equation, Event, Extreme, Measure, Method, Mode, Model, Peak,
  Sequel,
}
import ./table_file
import ./tables { Table }
import ./tokens { Token }

type Parser { reader: Reader, model: Model, switches: List<Switch> = [] }

// A `goto` may name a later mode, so it's resolved once they've all been read.
type Switch { mode: Size, event: Size, target: Token }

// Why a file's text can't be had.
pub data Unreadable { reason: Text }

pub fn no_files(_name: Str) -> Text { fail Unreadable { reason: "the model isn't in a folder" } }

// `read_file` is given a name inside the model's folder, with no part that's empty, `.` or `..`.
pub fn parse(source: Str, read_file: fn(Str) -> Text fails Unreadable = no_files) -> Model {
  var parser = Parser { reader: Reader(source), model: Model {} }

  while parser.reader.tokens.next_statement().kind != :file_end {
    parser.declaration(read_file)
    parser.reader.tokens.end_statement()
  }

  if parser.model.modes.is_empty() { fail parser.reader.tokens.expected("at least one `mode`") }
  parser.resolve_switches()
  parser.model
}

fn Parser.declaration(edit self, read_file: fn(Str) -> Text fails Unreadable) {
  if @reader.tokens.eat("param") {
    (name, formula) = @fixed_definition()
    @reader.declare(name, :parameter(@model.parameters.size))
    @model.parameters.push(Definition { name: name.text, formula })
  } else if @reader.tokens.eat("table") {
    (name, file) = (@name_being_defined(), @file_name())
    table = load_table(name.text, @reader.tokens.eat("clamped"), file, read_file)
    @reader.declare_table(name, table.input_count())
    @model.tables.push(Frozen.of(table))
  } else if @reader.tokens.eat("state") {
    (name, formula) = @fixed_definition()
    @reader.declare(name, :state(@model.states.size))
    @model.states.push(Definition { name: name.text, formula })
  } else if @reader.tokens.eat("let") {
    name = @name_being_defined()
    if @reader.define(name) is some(formula) {
      @model.lets.push(Definition { name: name.text, formula })
    }
  } else if @reader.tokens.eat("mode") {
    @mode()
  } else if @reader.tokens.eat("design") {
    @design(read_file)
  } else if @reader.tokens.eat("measure") {
    @measure()
  } else {
    fail @reader.tokens.expected("`param`, `table`, `state`, `let`, `mode`, `design` or `measure`")
  }
}

fn Parser.file_name(edit self) -> Token {
  if @reader.tokens.peek().kind != :quoted {
    fail @reader.tokens.expected("a file's name in quotes")
  }

  @reader.tokens.advance()
}

fn load_table(
  name: Str,
  is_clamped: Bool,
  file: Token,
  read_file: fn(Str) -> Text fails Unreadable,
) -> Table {
  written = file.text.trim_chars(`"`)
  parts = written.split('/').filter(part => part is not "" | ".")
  if written.starts_with("/") or parts.has("..") {
    fail file.mistake("`{written}` has to be relative to the model's folder, with no `..` part")
  }

  text = read_file(parts.join("/")) catch failure {
    fail file.mistake("can't read `{written}`: {failure.reason}")
  }

  table_file.parse(name, is_clamped, written, text)
    else fail file.mistake("`{written}` has too few points. Each input needs two or more")
}

fn Parser.fixed_definition(edit self) -> (Token, Formula) {
  name = @name_being_defined()
  value = @reader.formula(:number)
  if value.varies() {
    fail name.mistake("`{name.text}` is set before the run, so it can't depend on `t` or a state")
  }

  (name, value)
}

fn Parser.name_being_defined(edit self) -> Token {
  name = @reader.tokens.name()
  @reader.tokens.demand("=")
  name
}

fn Parser.new_name(edit self, kind: Str, taken: [Text]) -> Text {
  name = @reader.tokens.name()
  if taken.has(name.text) {
    fail name.mistake("there's already {kind} called `{name.text}`")
  }

  name.text
}

fn Parser.mode(edit self) {
  name = @new_name("a mode", @model.modes.map(other => other.name))
  var mode = Mode { name, rates: [], events: [] }, local_names = List<Text>()
  @reader.tokens.demand(`{`)
  while @reader.tokens.is_in_block() {
    if @reader.tokens.eat("let") {
      local = @name_being_defined()
      _ = @reader.define(local)
      local_names.push(local.text)
    } else if @reader.tokens.eat("event") {
      mode.events.push(@event(mode.events))
    } else {
      state = @state_without(mode.rates, "already has a rate in this mode")
      @reader.tokens.demand("'")
      @reader.tokens.demand("=")
      mode.rates.push(Equation { state, formula: @reader.formula(:number) })
    }

    @reader.tokens.end_statement()
  }

  for local in local_names { @reader.forget(local) }
  @model.modes.push(mode)
}

// Reads the name of a state variable that none of the equations is for.
fn Parser.state_without(edit self, equations: [Equation], complaint: Str) -> Size {
  name = @reader.tokens.name()
  state = @model.states.find_where(known => known.name == name.text)
    else fail name.mistake("`{name.text}` isn't a state that's declared above this point")

  if equations.any(equation => equation.state == state) {
    fail name.mistake("`{name.text}` {complaint}")
  }

  state
}

fn Parser.event(edit self, earlier: [Event]) -> Event {
  place = @reader.tokens.peek()
  name = @new_name("an event in this mode", earlier.map(other => other.name))
  @reader.tokens.demand("when")
  formula = @reader.formula(:number)
  direction = Direction.from_name(@reader.tokens.peek().text)
    else fail @reader.tokens.expected("`falls`, `rises` or `crosses`")

  _ = @reader.tokens.advance()
  condition: Formula? = if @reader.tokens.eat("if") { @reader.formula(:condition) } else { none }
  var event = Event { name, formula: formula, direction, condition, resets: [], sequel: :stay }
  if @reader.tokens.eat(`{`) { @actions(edit event, earlier.size) }
  if not event.resets.is_empty() and event.formula.only_jumps() {
    fail place.mistake(
      "event `{event.name}` has a reset, but its quantity only jumps, so small bounces would go "
        + "unseen. Watch the quantity itself, such as `y`, and not its `sign` or an `if` on it"
    )
  }

  event
}

fn Parser.actions(edit self, edit event: Event, position: Size) {
  var has_sequel = false
  while @reader.tokens.is_in_block() {
    word = @reader.tokens.peek()
    if word.text is "goto" | "stop" {
      if has_sequel {
        fail word.mistake("an event can have only one `goto` or `stop`")
      }

      has_sequel = true
    }

    if @reader.tokens.eat("goto") {
      target = @reader.tokens.name()
      @switches.push(Switch { mode: @model.modes.size, event: position, target })
    } else if @reader.tokens.eat("stop") {
      event.sequel = :stop
    } else {
      state = @state_without(event.resets, "is already reset by this event")
      @reader.tokens.demand(":=")
      event.resets.push(Equation { state, formula: @reader.formula(:number) })
    }

    @reader.tokens.end_statement()
  }
}

fn Parser.design(edit self, read_file: fn(Str) -> Text fails Unreadable) {
  var design = Design { name: @new_name("a design", designs.all(@model).map(other => other.name)) }
  @reader.tokens.demand(`{`)
  while @reader.tokens.is_in_block() {
    if @model.tables.find_where(known => known.name == @reader.tokens.peek().text) is some(at) {
      @change_table(edit design, at, read_file)
    } else {
      @change_parameter(edit design)
    }

    @reader.tokens.end_statement()
  }

  @model.designs.push(design)
}

fn Parser.change_parameter(edit self, edit design: Design) {
  (name, value) = @fixed_definition()
  at = @model.parameters.find_where(known => known.name == name.text)
    else fail name.mistake("`{name.text}` isn't a parameter that's declared above this point")

  if design.changes.has(at) {
    fail name.mistake("`{name.text}` is already set by this design")
  }

  design.changes[at] = value
}

fn Parser.change_table(
  edit self,
  edit design: Design,
  at: Size,
  read_file: fn(Str) -> Text fails Unreadable,
) {
  (name, file) = (@name_being_defined(), @file_name())
  if design.tables.has(at) {
    fail name.mistake("`{name.text}` is already set by this design")
  }

  usual = @model.tables[at]
  table = load_table(name.text, usual.first.is_clamped, file, read_file)
  if table.input_count() != usual.input_count() {
    fail file.mistake(
      "`{name.text}` has {usual.input_count().with_noun("input", "inputs")}, but this file has {table.input_count()}"
    )
  }

  design.tables[at] = Frozen.of(table)
}

fn Parser.measure(edit self) {
  name = @new_name("a measure", @model.measures.map(other => other.name))
  @reader.tokens.demand("=")
  method = @method()
  @model.measures.push(Measure { name, method })
}

fn Parser.method(edit self) -> Method {
  if @reader.tokens.eat("count") { return :count(@event_name()) }
  value = @reader.formula(:number)
  @reader.tokens.demand("at")
  if @reader.tokens.eat("first") { return :at_first(@event_name(), value) }
  if @reader.tokens.eat("last") { return :at_last(@event_name(), value) }
  if @reader.tokens.eat("end") { return :at_end(value) }
  extreme = Extreme.from_name(@reader.tokens.peek().text)
    else fail @reader.tokens.expected("`first`, `last`, `end`, `highest` or `lowest`")

  _ = @reader.tokens.advance()
  mode: Size? = if @reader.tokens.eat("in") { @declared_mode() } else { none }
  :at_peak(Peak { formula: value, extreme, mode })
}

fn Parser.declared_mode(edit self) -> Size {
  name = @reader.tokens.name()
  @model.modes.find_where(mode => mode.name == name.text)
    else fail name.mistake("`{name.text}` isn't a mode that's declared above this point")
}

fn Parser.event_name(edit self) -> Text {
  name = @reader.tokens.name()
  if not @model.event_names().has(name.text) {
    fail name.mistake("`{name.text}` isn't an event that's declared above this point")
  }

  name.text
}

fn Parser.resolve_switches(edit self) {
  for switch in @switches {
    target = @model.modes.find_where(mode => mode.name == switch.target.text)
      else fail switch.target.mistake("there's no mode called `{switch.target.text}`")

    sequel: Sequel = if target == switch.mode { :stay } else { :switch(target) }
    @model.modes[switch.mode].events[switch.event].sequel = sequel
  }
}
