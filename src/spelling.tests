import ./phrasebook { capacity }

fn book_of(phrases: [Str]) -> Phrasebook {
  var book = Phrasebook.new()
  for phrase in phrases { book.extend([copy phrase.bytes]) }
  book
}

test "the format, worked by hand" {
  book = book_of(List.filled_by(capacity, code => "<{code}>").map(phrase => phrase[..]))
  expect spell(book, "a<0><17>") == ['a', 0x0e, 0x1f]
  expect spell(book, "<18><274><1041>") == [0xfb, 0, 0xfc, 0, 0xfe, 0xff]
  expect spell(book, [0x0d, 0x0e, 0x1f, 0xfa, 0xfb])
    == [0x0d, 0xff, 0x0e, 0xff, 0x1f, 0xfa, 0xff, 0xfb]
  for code in 0..capacity {
    expect expand(book.phrases, spell(book, "<{code}>")) == "<{code}>".bytes
  }
}

test "text in any language costs nothing extra" {
  text = "Восток: −68°C\r\n\t风速 🚜"
  expect spell(book_of([]), text) == text.bytes
}

test "the longest phrase isn't always the cheapest" {
  expect spell(book_of(["wind s", "wind ", "south-east"]), "wind south-east") == [0x0f, 0x10]
}

test "a spelling that's cut short, or has an unknown code, is refused" {
  expect expand(book_of(["calm"]).phrases, [each(u8(0x0f), 0xfb, 0xff)]) is none
  expect expand(book_of(["calm"]).phrases, [0xfb, 0]) is none
}

test "any bytes read back" (phrases: List<Phrase>, picks: List<u8>) {
  var book = Phrasebook.new(), text = List<u8>()
  book.extend(phrases.first_items(capacity))
  for pick in picks {
    if phrases.get(Int(pick)) is some(phrase) { text.extend(phrase) } else { text.push(pick) }
  }

  expect expand(book.phrases, spell(book, text)) == text
}

test "literal runs are what lies between the codes" {
  expect literal_runs([0x0e, 'a', 0xff, 0x0e, 0xfb, 'x', 0x0f, 'b']) == [['a', 0x0e], ['b']]
}
