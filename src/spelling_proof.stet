// Why `spell` reads back, and why nothing shorter would do.
part of spelling

spec fn token_size(first: u8) -> Int {
  if first < first_long { 1 } else { 2 }
}

spec fn literal_bytes(byte: u8) -> [u8] {
  if is_reserved(byte) { [escape, byte] } else { [byte] }
}

spec fn code_bytes(code: Code) -> [u8] {
  if code < short_codes { return [u8(first_short + code)] }
  [u8(first_long + (code - short_codes) / 256), u8((code - short_codes) % 256)]
}

proof fn literal_means_byte(phrases: [Phrase], byte: u8) {
  claim meaning(phrases, literal_bytes(byte)) == [byte]
}

proof fn code_means_phrase(phrases: [Phrase], code: Code) {
  require code < phrases.size
  claim meaning(phrases, code_bytes(code)) == phrases[code]
}

proof fn meanings_join(phrases: [Phrase], front: [u8], back: [u8]) {
  claim if meaning(phrases, front) is some(start) and meaning(phrases, back) is some(end) {
    meaning(phrases, front + back) == start + end
  }

  if front.size > 0 and token_size(front[0]) <= front.size {
    size = token_size(front[0])
    meanings_join(phrases, front[size..], back)
  }
}

// The step can be taken at this position, and its cost is what it says.
spec fn fits(phrases: [Phrase], text: [u8], steps: [Step], at: Int, step: Step) -> Bool {
  if not (0 <= at < text.size and steps.size == text.size + 1) { return false }
  code = step.code else return step.cost == literal_size(text[at]) + steps[at + 1].cost
  code < phrases.size
    and text[at..].starts_with(phrases[code])
    and step.cost == code_size(code) + steps[at + phrases[code].size].cost
}

// Beginning with this code, if that's possible, costs at least `cost`.
spec fn is_no_cheaper(
  phrases: [Phrase],
  text: [u8],
  steps: [Step],
  at: Int,
  code: Int,
  cost: Int,
) -> Bool {
  if not (0 <= at < text.size and steps.size == text.size + 1 and 0 <= code < phrases.size) {
    return true
  }

  if not text[at..].starts_with(phrases[code]) { return true }
  cost <= (if code < short_codes { 1 } else { 2 }) + steps[at + phrases[code].size].cost
}

spec fn is_best(phrases: [Phrase], text: [u8], steps: [Step], at: Int, step: Step) -> Bool {
  fits(phrases, text, steps, at, step)
    and step.cost <= literal_size(text[at]) + steps[at + 1].cost
    and every code in 0..phrases.size { is_no_cheaper(phrases, text, steps, at, code, step.cost) }
}

spec fn is_best_from(phrases: [Phrase], text: [u8], steps: [Step], from: Int) -> Bool {
  steps.size == text.size + 1 and steps[text.size].cost == 0 and every at in 0..text.size {
    if at >= from { is_best(phrases, text, steps, at, steps[at]) }
  }
}

// Any spelling begins with some step, which costs no less than the best one. Its rest follows by
// induction.
proof fn none_is_shorter(phrases: [Phrase], text: [u8], steps: [Step], at: Int, other: [u8]) {
  require is_best_from(phrases, text, steps, 0) and 0 <= at <= text.size
  require meaning(phrases, other) == text[at..]
  claim steps[at].cost <= other.size
  decreases other.size

  if other.size == 0 { return }
  first = other[0]
  rest = other[token_size(first)..]
  if first == escape or not is_reserved(first) {
    none_is_shorter(phrases, text, steps, at + 1, rest)
  } else {
    code = if first < first_long {
      first - first_short
    } else {
      short_codes + 256 * (first - first_long) + other[1]
    }

    none_is_shorter(phrases, text, steps, at + phrases[code].size, rest)
  }
}
