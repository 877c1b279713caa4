// A model as it's written, with every name resolved.
import ./formula { Formula }
import ./tables { Table }

pub data Model {
  parameters: List<Definition> = [],
  tables: List<Frozen<Table>> = [],
  states: List<Definition> = [],
  lets: List<Definition> = [],  // These are the numbers that are defined outside any mode.
  modes: List<Mode> = [],       // A run starts in the first.
  designs: List<Design> = [],
  measures: List<Measure> = [],
}

// A number by which designs are compared. Events that share a name count as one.
pub data Measure { name: Text, method: Method }

pub type Method =
  | count(event: Text)
  | at_first(event: Text, formula: Formula)
  | at_last(event: Text, formula: Formula)
  | at_end(formula: Formula)
  | at_peak(Peak)

pub type Extreme = highest | lowest

// A formula's highest or lowest value, in one mode or else over the whole run.
pub data Peak { formula: Formula, extreme: Extreme, mode: Size? }

pub fn Peak.counts_in(self, mode: Size) -> Bool { @mode is none or @mode == mode }

// `changes` gives new values to parameters, and `tables` replaces tables, by their positions.
pub data Design {
  name: Text,
  changes: Map<Size, Formula> = Map(),
  tables: Map<Size, Frozen<Table>> = Map(),
}

// A parameter or a `let` and its value, or a state variable and its first value.
pub data Definition { name: Text, formula: Formula }

// A state variable that has no rate in a mode holds still there.
pub data Mode { name: Text, rates: List<Equation>, events: List<Event> }

// Gives a state variable its rate, or its value after an event.
pub data Equation { state: Size, formula: Formula }

pub type Direction = falls | rises | crosses
pub type Sequel = stay | switch(mode: Size) | stop

// `formula` works out the event's quantity, which fires it by crossing zero.
pub data Event {
  name: Text,
  formula: Formula,
  direction: Direction,
  condition: Formula?,
  resets: List<Equation>,
  sequel: Sequel,
}

pub fn Model.mode_names(self) -> List<Text> { @modes.map(mode => mode.name) }

pub fn Model.event_names(self) -> List<Text> {
  @modes.flat_map(mode => mode.events.map(event => event.name))
}

pub fn Mode.reads_a_table(self) -> Bool {
  @rates.any(rate => rate.formula.reads_a_table())
    or @events.any(event => event.formula.reads_a_table())
}

pub fn Event.only_logs(self) -> Bool { @sequel == :stay and @resets.is_empty() }

pub fn Event.resets_part_of(self, formula: Formula) -> Bool {
  @resets.any(reset => formula.reads(reset.state))
}
