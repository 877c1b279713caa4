// The earliest crossing is handled first, then its ties, and then those that their resets make.
import server/scenarios { run_command }
import ../main { lines, refused, with_model }
import ./helpers/story { climb }

test "events fire in order of time, and only in their direction" {
  expect climb(`event b when x - 1.00002 rises; event a when 1.00001 - x falls`).log()
    == "a@1.00001 b@1.00002"
  expect climb(`event a when sin(x) falls`).log() == "a@3.141593 a@9.424778"
  expect climb(`event a when sin(x) rises`).log() == "a@0 a@6.283185"
  expect climb(`event a when sin(x) crosses`).log() == "a@3.141593 a@6.283185 a@9.424778"
  expect climb(`event a when sin(x) falls if t > 4`).log() == "a@9.424778"
}

test "an earlier event can prevent a later one in the same step" {
  action = each("x := -20", "goto other", "stop")
  expect climb("event b when x - 1.000000001 rises; event a when x - 1 rises \{ {action} }").log()
    == "a@1"
}

test "tied events fire in the order written, until one leaves the mode" {
  story = climb(`
    event a when x - 1 rises { n := 1 }
    event skipped when x - 1 rises if n == 1
    event b when x - 1 rises { n := 10 * n; goto other }
    event c when x - 1 rises { stop }
    `)
  expect story.log() == "a@1 b@1" and story.outcome.point.state[1] == 10.0
  expect story.outcome.ending == :time_up and story.outcome.point.time == 10.0
}

test "the log has the earliest event first, and then ties until one leaves the mode"
    with scenarios {
  source = `
    state x = 0; state n = 0
    mode up {
      x' = 1
      event late when x - 1.00002 rises { stop }
      event one when x - 1 rises { n := 1 }
      event skipped when x - 1 rises if n == 1
      event ten when x - 1 rises { n := 10 * n; goto wait }
      event cut_off when x - 1 rises { stop }
      event early when x - 0.99998 rises
    }
    mode wait {}
    `
  with_model(source, "events m --until 3 --max-step 10", result => {
    expect result.exit_code == 0 and result.stderr.contains("--until")
    expect result.stdout == lines([
      "          t  event    from  to              x            n  changes",
      "   0.999980  early    up    up       0.999980     0.000000",
      "   1.000000  one      up    up       1.000000     0.000000  n := 1.000000",
      "   1.000000  ten      up    wait     1.000000     1.000000  n := 10.000000",
    ])
  })
}

test "an event log shows a swap, from the values that a design and --set give" with scenarios {
  source = `
    param first = 1; param second = 2
    state a = first; state b = second
    mode before { a' = 1; event swap when t - 1 rises { a := b; b := a; goto after } }
    mode after { b' = -2; event done when b - 28 falls { stop } }
    design big { first = 10 * second }
    `
  with_model(source, "events m big --set second=3", result => {
    expect result.exit_code == 0
    expect result.stdout == lines([
      "          t  event  from    to                a            b  changes",
      "   1.000000  swap   before  after     31.000000     3.000000  a := 3.000000; b := 31.000000",
      "   2.500000  done   after   after      3.000000    28.000000",
    ])
    expect run_command("events m small")
      == refused("there's no design called `small`. The model has: baseline, big")
  })
}

test "a reset can carry another event's quantity across zero, but not its own" {
  expect climb(`event a when x - 4 crosses { x := 0 }; event b when x - 2 falls`).log()
    == "a@4 b@4 a@8 b@8"
}

test "a quantity that one reset carries across zero, and another carries back, crosses twice" {
  resets = `event a when x - 7 rises { x := 0 }; event b when x - 2 falls { x := 3 }`
  expect climb("{resets}; event c when x - 1 rises").log() == "c@1 a@7 b@7 c@7"
  expect climb("{resets}; event c when x - 1 crosses").log() == "c@1 a@7 b@7 c@7 c@7"
  expect climb(resets.replace("falls", "crosses if t > 3")).log() == "a@7 b@7"
}

test "the log has the events that resets carry across zero and back" with scenarios {
  source = `
    state x = 0
    mode up {
      x' = 1
      event wrap when x - 7 rises { x := 0 }
      event lift when x - 2 falls { x := 3 }
      event mark when x - 1 crosses
    }
    `
  with_model(source, "events m --until 9", result => {
    expect result.exit_code == 0
    expect result.stdout == lines([
      "          t  event  from  to            x  changes",
      "   1.000000  mark   up    up     1.000000",
      "   7.000000  wrap   up    up     7.000000  x := 0.000000",
      "   7.000000  lift   up    up     0.000000  x := 3.000000",
      "   7.000000  mark   up    up     3.000000",
      "   7.000000  mark   up    up     3.000000",
    ])
  })
}
