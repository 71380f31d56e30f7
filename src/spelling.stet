// A spelling is a text in which some phrases have been replaced by their codes. Codes are written
// with bytes that ordinary UTF-8 text doesn't have, so the rest of the text costs nothing extra.
//
//   0x0e to 0x1f            the codes 0 to 17
//   0xfb to 0xfe, any byte  the codes 18 to 1041
//   0xff, any byte          that byte
//   any other byte          itself
part spelling_proof

import ./phrasebook { Code, Phrase, Phrasebook, code_size, short_codes }

const first_short = 0x0e
const first_long = 0xfb
const escape = 0xff

// The text that a spelling stands for, or none if it's cut short or has a code that isn't there.
pub spec fn meaning(phrases: [Phrase], spelling: [u8]) -> [u8]? {
  first = spelling.first() else return []
  if 0x0e <= first <= 0x1f {
    return (try phrases.get(first - 0x0e)) + (try meaning(phrases, spelling[1..]))
  }

  if first < 0xfb { return [first] + (try meaning(phrases, spelling[1..])) }
  second = try spelling.get(1)
  if first == 0xff { return [second] + (try meaning(phrases, spelling[2..])) }
  (try phrases.get(18 + 256 * (first - 0xfb) + second)) + (try meaning(phrases, spelling[2..]))
}

pub fn expand(phrases: [Phrase], spelling: [u8]) -> List<u8>? {
  claim result == meaning(phrases, spelling)

  var text = List<u8>(), at = 0
  while at < spelling.size {
    invariant match meaning(phrases, spelling[at..]) {
      some(rest) => meaning(phrases, spelling) == text + rest
      none => meaning(phrases, spelling) is none
    }

    first = spelling[at]
    if not is_reserved(first) {
      text.push(first)
    } else if first < first_long {
      text.extend(try phrases.get(Int(first) - first_short))
    } else if first == escape {
      text.push(try spelling.get(at + 1))
    } else {
      second = try spelling.get(at + 1)
      text.extend(try phrases.get(short_codes + 256 * (Int(first) - first_long) + Int(second)))
    }

    at += if first < first_long { 1 } else { 2 }
  }

  text
}

// Adding phrases to a table never changes what a spelling means.
pub proof fn meaning_is_kept(phrases: [Phrase], more: [Phrase], spelling: [u8]) {
  require phrases.is_prefix_of(more) and meaning(phrases, spelling) is not none
  claim meaning(more, spelling) == meaning(phrases, spelling)

  if spelling.size > 0 {
    meaning_is_kept(phrases, more, spelling[token_size(spelling[0])..])
  }
}

// Returns the shortest spelling of a text.
pub fn spell(book: Phrasebook, text: [u8]) -> List<u8> {
  claim meaning(book.phrases, result) == text
  claim every other: List<u8> {
    if meaning(book.phrases, other) == text { result.size <= other.size }
  }

  steps = plan(book, text)
  var spelling = List<u8>(), at = 0
  while at < text.size {
    invariant 0 <= at <= text.size and meaning(book.phrases, spelling) == text[..at]
    invariant spelling.size + steps[at].cost == steps[0].cost

    if steps[at].code is some(code) {
      proof meanings_join(book.phrases, spelling, code_bytes(code))
      proof code_means_phrase(book.phrases, code)
      put_code(edit spelling, code)
      at += book.phrases[code].size
    } else {
      proof meanings_join(book.phrases, spelling, literal_bytes(text[at]))
      proof literal_means_byte(book.phrases, text[at])
      put_literal(edit spelling, text[at])
      at += 1
    }
  }

  prove every other: List<u8> {
    if meaning(book.phrases, other) == text { steps[0].cost <= other.size }
  } by {
    none_is_shorter(book.phrases, text, steps, 0, other)
  }

  spelling
}

// Returns the parts of the text that a spelling has no codes for.
pub fn literal_runs(spelling: [u8]) -> List<List<u8>> {
  var runs = List<List<u8>>(), run = List<u8>(), at = 0
  while at < spelling.size {
    first = spelling[at]
    if not is_reserved(first) {
      run.push(first)
    } else if first == escape {
      run.push(spelling.get(at + 1) else panic("a spelling doesn't end with an escape"))
    } else if not run.is_empty() {
      runs.push(replace(edit run, []))
    }

    at += if first < first_long { 1 } else { 2 }
  }

  if not run.is_empty() { runs.push(run) }
  runs
}

// How best to spell a text from some position on: begin with this code, or else with a literal
// byte. `cost` is the size of that whole spelling.
data Step { code: Code?, cost: Int }

// Finds the best step at each position, working back from the end. Always taking the longest
// phrase would be wrong, since it may overlap a better one.
fn plan(book: Phrasebook, text: [u8]) -> List<Step> {
  claim is_best_from(book.phrases, text, result, 0)

  var steps = List.filled(text.size + 1, Step { code: none, cost: 0 })
  for at in reverse 0..text.size {
    invariant is_best_from(book.phrases, text, steps, at)

    steps[at] = best_step(book, text, steps, at)
  }

  steps
}

fn best_step(book: Phrasebook, text: [u8], steps: [Step], at: Size) -> Step {
  require at < text.size and steps.size == text.size + 1

  // No byte costs more than two, so the sums can't overflow.
  proved require every later in at + 1..steps.size {
    0 <= steps[later].cost <= 2 * (text.size - later)
  }

  claim 0 <= result.cost <= 2 * (text.size - at)
  claim is_best(book.phrases, text, steps, at, result)

  var best = Step { code: none, cost: literal_size(text[at]) + steps[at + 1].cost }
  codes = book.codes_starting_with(text[at])
  for tried, code in codes {
    // The best step so far can be taken, and none of the codes that were tried beats it.
    invariant fits(book.phrases, text, steps, at, best)
    invariant every other in codes[..tried] {
      is_no_cheaper(book.phrases, text, steps, at, other, best.cost)
    }

    phrase = book.phrases[code]
    if text[at..].starts_with(phrase) {
      cost = code_size(code) + steps[at + phrase.size].cost
      if cost < best.cost { best = Step { code, cost } }
    }
  }

  best
}

fn is_reserved(byte: u8) -> Bool {
  first_short <= byte < first_short + short_codes or byte >= first_long
}

fn literal_size(byte: u8) -> Int {
  if is_reserved(byte) { 2 } else { 1 }
}

fn put_literal(edit spelling: List<u8>, byte: u8) {
  claim spelling == old spelling + literal_bytes(byte)

  if is_reserved(byte) { spelling.push(escape) }
  spelling.push(byte)
}

fn put_code(edit spelling: List<u8>, code: Code) {
  claim spelling == old spelling + code_bytes(code)

  if code < short_codes {
    spelling.push(u8(first_short + code))
  } else {
    spelling.push(u8(first_long + (code - short_codes) / 256))
    spelling.push(u8((code - short_codes) % 256))
  }
}
