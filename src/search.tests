test "a lone position is found among a trillion, by skipping" {
  needle = 123_456_789_012
  expect first_crossed(1 << 40, k => k == needle, (a, b) => a < needle <= b) == needle
  expect first_crossed(1 << 40, _ => false, (_, _) => false) is none
  expect narrow(1 << 40, k => k >= needle) == needle
}

test "ties keep their order" {
  var candidates = List<Candidate>()
  for event, position in [7, 3, 9, 3] { candidates.push(Candidate { event, position }) }
  expect earliest(candidates).map(candidate => candidate.event) == [1, 3]
}
