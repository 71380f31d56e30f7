// Lists each repeat with its count, for a text whose runs are separated by bars.
fn repeats_in(text: Str) -> List<Text> {
  var runs = List<Span>(), start = 0
  for run in text.split('|') {
    runs.push(Span { start, end: start + run.size })
    start += run.size + 1
  }

  find(text, runs)
    .map(each => "{text.bytes[each.starts[0]..][..each.size].utf8_lossy()}*{each.starts.size}")
    .sorted()
}

expect repeats_in("").is_empty()
expect repeats_in("calm|gale").is_empty()
expect repeats_in("calm|calm|calm sea|calm sea") == [" sea*2", "calm sea*2", "calm*4"]
expect repeats_in("low -34|low -38") == ["low -*2"]
expect repeats_in("windy|windless|unwind").is_empty()
expect repeats_in("今日风速|明日风向") == ["日风*2"]

type Piece = wind | snow | space | digit

test "every repeat is really there" (pieces: List<Piece>) {
  text = pieces
    .map(piece => match piece {
      :wind => "wind"
      :snow => "snow"
      :space => " "
      :digit => "4"
    })
    .join("")
    .into_bytes()
  for repeat in find(text, [Span { start: 0, end: text.size }]) {
    phrase = text[repeat.starts[0]..][..repeat.size]
    expect Set.of(repeat.starts).size == repeat.starts.size >= 2
    expect repeat.starts.all(start => text[start..].starts_with(phrase))
  }
}
