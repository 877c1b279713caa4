import ./formula { Givens, Point }
import ./parser

// Each of these times ends a step, and fires the one event, which has this action.
fn history_of(action: Str, times: [F64]) -> History {
  source = "state n = 0; mode m \{ event e when n rises \{ {action} } }"
  var machine = Machine(parser.parse(source), Givens {})
  var history = History(machine)
  event = copy machine.active().events[0]
  for at, time in times {
    machine.move_to(Point { ..machine.point, time })
    history.add_crossings(at + 1, machine, [Watch.by_sign(-1.0)], [0])
    before = machine.course(machine.point)
    machine.fire(event)
    history.add_firing(event, 0, before, machine)
  }

  history
}

fn steps_of(deeds: [Deed]) -> List<Int> { jolts(deeds).map(jolt => jolt.step) }

test "a step, a time and a moment each reach further back" {
  history = history_of("", [0.5, 1.0, 1.0 + 1e-11, 1.0 + 1e-11 + 1e-14])
  expect history.this_step().map(deed => deed.step()) == [4, 4]
  expect history.this_time().map(deed => deed.step()) == [3, 3, 4, 4]
  expect history.this_moment().map(deed => deed.step()) == [2, 2, 3, 3, 4, 4]
}

test "a firing replaces its event's earlier ones, but for those that did something at this time" {
  times = [0.5, 1.0, 1.0 + 1e-11, 1.0 + 1e-11 + 1e-14]
  expect steps_of(history_of("n := n + 1", times).deeds) == [4, 3]
  expect steps_of(history_of("", times).deeds) == [4]
}

test "a long run keeps its start, and only a few other deeds" {
  history = history_of("n := n + 1", List.filled_by(1000, at => F64(at)))
  expect history.deeds[0] is :start(_) and history.deeds.size <= 6
}
