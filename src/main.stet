// fairway: runs a model of continuous motion and sudden events. Only this module does any I/O.
import cli
import io
import scan
import ./comparison
import ./designs
import ./event_log
import ./formula { Givens }
import ./model { Design, Model }
import ./parser { Unreadable }
import ./run { Outcome }
import ./settings { Settings }
import ./sheet { Format }
import ./table_file { BadRow }
import ./tokens { Mistake }
import ./trajectory { Sampling }

// Runs a model of continuous motion and sudden events, such as a golf ball's flight, bounce and
// roll.
data Options {
  command: Command,
  overrides: List<(Text, F64)>,   // give a parameter this value, in every design
  csv: Bool,                      // print CSV, with every digit
  until: Seconds = 60.0,          // end the run at this time
  tolerance: Tolerance = 1e-9,    // the error allowed in one step
  max_step: Seconds = 0.1,        // the longest step
  resolution: Seconds = 1e-5,     // crossings of one quantity are told apart down to this time
  step_limit: Count = 1_000_000,  // give up after this many steps
}

Options is cli.Cli { command as "COMMAND", overrides as "--set NAME=VALUE" }

type Command =
  | trajectory(model: cli.File, design: Text?, Rows)  // print the state over time
  | events(model: cli.File, design: Text?)            // print the event log
  | compare(model: cli.File)                          // print each design's measures side by side

data Rows {
  interval: Seconds = 0.1,  // the time between rows
  show: List<Text>,         // add a column for this `let`
}

Rows is cli.Cli { interval as "--every", show as "--show NAME" }

type Seconds = F64 where it > 0.0 and it.is_finite(), "has to be above zero"
type Tolerance = F64 where 1e-14 <= it <= 0.1, "has to be from 1e-14 to 0.1"
type Count = Int where it > 0, "has to be above zero"

// Something that the user gave can't be used.
data Refusal { message: Text }

const exit_diagnosed: u8 = 1
const exit_refused: u8 = 2

fn Options.settings(self) -> Settings {
  // A setting has a default, so one that's left out here would quietly ignore its option.
  claim identical(
    (result.until, result.tolerance, result.max_step, result.resolution, result.step_limit),
    (@until, @tolerance, @max_step, @resolution, @step_limit),
  )

  Settings {
    until: @until,
    tolerance: @tolerance,
    max_step: @max_step,
    resolution: @resolution,
    step_limit: @step_limit,
  }
}

fn Options.format(self) -> Format {
  if @csv { :csv } else { :aligned }
}

// Not even a link can lead out of the model's folder. A heading needn't be UTF-8, as it isn't used.
fn read_beside(model: cli.File, name: Str) -> Text {
  path = model.setting().parent_folder().inside(name)
    else fail Unreadable { reason: "that isn't a file's name" }

  bytes = io.read(path) catch error { fail Unreadable { reason: "{error.reason}" } }
  bytes.utf8_lossy()
}

fn load(file: cli.File) -> Model {
  text = io.read_text(file.path())
  source = text.trim_prefix("\u{feff}")
  parser.parse(source, name => read_beside(file, name)) catch failure {
    match failure {
      Mistake(mistake) => {
        at = scan.position(source, mistake.offset)
        fail Refusal { message: "{file.text()}:{at.line}:{at.column}: {mistake.message}" }
      }
      BadRow(row) => fail Refusal { message: "{row.file}:{row.line}: {row.message}" }
    }
  }
}

// Says why a run ended, unless the model stopped it, and returns the exit code.
fn conclude(model: Model, outcome: Outcome, subject: Str = "") -> u8 {
  place =
    "t = {Format.aligned.number(outcome.point.time)}, in mode `{model.modes[outcome.mode].name}`"
  match outcome.ending {
    :stopped(_) => 0
    :time_up => {
      io.print_error("fairway: {subject}reached --until at {place}")
      0
    }
    :diagnosed(diagnosis) => {
      io.print_error("fairway: {subject}stopped at {place}: {diagnosis.explanation()}")
      exit_diagnosed
    }
  }
}

// The givens of the design with this name, or else of the baseline.
fn Options.givens(self, model: Model, name: Str?) -> Givens {
  claim before designs.givens(of, chosen, _) {
    identical(of, model) and chosen.name == (name else "baseline")
  }

  claim if succeeds {
    last designs.givens returned values and identical(result, values)
  }

  wanted = name else designs.baseline_name
  known = designs.all(model)
  design = known.first_where(candidate => candidate.name == wanted) else {
    names = known.map(candidate => candidate.name).join(", ")
    fail Refusal { message: "there's no design called `{wanted}`. The model has: {names}" }
  }

  var overrides = Map<Size, F64>()
  for (parameter, value) in @overrides {
    at = model.parameters.find_where(candidate => candidate.name == parameter)
      else fail Refusal { message: "--set: there's no parameter called `{parameter}`" }

    overrides[at] = value
  }

  designs.givens(model, design, overrides)
}

fn Rows.sampling(self, model: Model) -> Sampling {
  extras = @show.map(name => {
    copy (model.lets.first_where(known => known.name == name)
      else fail Refusal { message: "--show: no `let` outside a mode defines the number `{name}`" })
  })

  Sampling { interval: @interval, extras }
}

fn compare(options: Options, model: Model, print: fn(Str)) -> u8 {
  // Each column is run with the givens that its name would get alone.
  claim before comparison.trial(_, design, givens, _) {
    last Options.givens(_, _, name) returned alone and name == design and identical(givens, alone)
  }

  if model.measures.is_empty() {
    fail Refusal {
      message: "there's nothing to compare. Add a line such as `measure total = x at end`",
    }
  }

  trials = designs.all(model).map(design => {
    comparison.trial(model, design.name, options.givens(model, design.name), options.settings())
  })

  for line in comparison.lines(model.measures, trials, options.format()) { print(line) }

  var exit_code: u8 = 0
  for trial in trials {
    exit_code = max(exit_code, conclude(model, trial.outcome, "design `{trial.design}` "))
  }

  exit_code
}

fn execute(options: Options, print: fn(Str)) -> u8 {
  // Every command starts its runs from the same model and settings, and by one rule for givens.
  claim before run.simulate(model, givens, settings, _) {
    identical(settings, options.settings())
      and last load returned loaded
      and identical(model, loaded)
      and last Options.givens(options, model, _) returned chosen
      and identical(givens, chosen)
  }

  loaded = match options.command {
    :trajectory(file, _, _) | :events(file, _) | :compare(file) => load(file)
  }

  (settings, format) = (options.settings(), options.format())
  match options.command {
    :trajectory(_, design, rows) => {
      (givens, sampling) = (options.givens(loaded, design), rows.sampling(loaded))
      conclude(loaded, trajectory.write(loaded, givens, settings, sampling, format, print))
    }
    :events(_, design) => {
      givens = options.givens(loaded, design)
      conclude(loaded, event_log.write(loaded, givens, settings, format, print))
    }
    :compare(_) => compare(options, loaded, print)
  }
}

fn main() -> u8 {
  options = cli.read<Options>("fairway") catch e { return cli.report(e) }
  execute(options, line => Console.print(line)) catch failure {
    match failure {
      Refusal(refusal) => io.print_error("fairway: {refusal.message}")
      io.Error(error) => io.print_error("fairway: {error.unquoted()}")
    }

    exit_refused
  }
}
