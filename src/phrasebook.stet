// A table of phrases. A phrase's code is its position, and the table only grows.

// The first codes take one byte to write, and the rest take two.
pub const short_codes = 18
pub const capacity = short_codes + 4 * 256

pub const max_phrase_size = 255

pub type Phrase = List<u8> where 1 <= it.size <= max_phrase_size
pub type Code = Int where 0 <= it < capacity

pub fn code_size(code: Code) -> Int {
  if code < short_codes { 1 } else { 2 }
}

pub type Phrasebook { pub readonly phrases: List<Phrase>, by_first_byte: List<List<Code>> }
  claim @phrases.size <= capacity and @by_first_byte.size == 256
  claim every codes in @by_first_byte {
    every code in codes { code < @phrases.size }
  }
  claim every code, phrase in @phrases { @by_first_byte[phrase[0]].has(code) }

pub fn Phrasebook.new() -> Phrasebook {
  claim result.phrases.is_empty()

  Phrasebook { phrases: [], by_first_byte: List.filled(256, List<Code>()) }
}

pub fn Phrasebook.size(self) -> Size { @phrases.size }

// Gives the phrases the next codes.
pub fn Phrasebook.extend(edit self, phrases: [Phrase]) {
  require @phrases.size + phrases.size <= capacity
  claim @phrases == old @phrases + phrases

  for phrase in phrases { @add(phrase) }
}

fn Phrasebook.add(edit self, phrase: Phrase) {
  require @phrases.size < capacity
  claim @phrases == old @phrases + [phrase]

  @by_first_byte[phrase[0]].push(@phrases.size)
  @phrases.push(phrase)
}

pub fn Phrasebook.codes_starting_with(self, byte: u8) -> [Code] {
  claim every code in result { code < @phrases.size }
  claim every code, phrase in @phrases {
    if phrase[0] == byte { result.has(code) }
  }

  @by_first_byte[byte]
}
