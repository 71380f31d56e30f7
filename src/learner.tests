import random

const usual = Terms { next_code: 0, overhead: 70, max_phrase_bytes: 1000 }
const warning = "crevasse field reported east of the flag line, keep to the marked route"

fn proposals(runs: [Text], terms: Terms = usual) -> List<Text> {
  var learner = Learner.new()
  for run in runs { learner.note(run) }
  learner.propose(terms).map(phrase => phrase.utf8_lossy())
}

fn times(count: Int, run: Str) -> List<Text> { List.filled(count, copy run) }

test "a phrase is offered once repeating it has cost more than an offer would" {
  // Each repeat wastes 70 bytes, and the offer costs 70 + 72.
  expect proposals(times(3, warning)).is_empty()
  expect proposals(times(4, warning)) == [warning]
}

test "the fixed parts of a form are learned, and its numbers aren't" {
  runs = List.filled_by(8, i => "temperature at the depot {i * 7} degrees, wind in knots {i * 3}")
  expect proposals(runs) == ["temperature at the depot ", " degrees, wind in knots "]
}

test "a phrase isn't offered twice" {
  var learner = Learner.new()
  for _ in 0..10 { learner.note(warning) }
  expect learner.propose(usual).size == 1

  learner.note("something else")
  expect learner.propose(Terms { ..usual, next_code: 1 }).is_empty()
}

test "an offer stays within its datagram and the table" {
  runs = times(9, warning) + times(30, "no change")
  expect proposals(runs) == [warning, "no change"]
  expect proposals(runs, Terms { ..usual, max_phrase_bytes: 81 }) == [warning]
  expect proposals(runs, Terms { ..usual, next_code: capacity - 1 }) == [warning]
  expect proposals(runs, Terms { ..usual, next_code: capacity }).is_empty()
}

test "noise teaches nothing, and pushes older text out" {
  var learner = Learner.new(), rng = random.new(1)
  for _ in 0..3 { learner.note(warning) }
  for _ in 0..200 {
    learner.note(List.filled_by(100, _ => u8(32 + rng.below(95))))
    expect learner.propose(usual).is_empty() and learner.sample_size <= max_sample_size
  }

  learner.note(warning)
  learner.new_size = max_sample_size
  expect learner.propose(usual).is_empty()
}

test "places that overlap aren't counted twice" {
  expect proposals(["-".repeat(80)]).is_empty()
  expect proposals(times(8, "-".repeat(4 * 255 + 4))) == ["-".repeat(255), "----"]
}
