fn on(topic: Topic, number: Int) -> Bulletin { Bulletin { topic, text: "{number}".into_bytes() } }

test "each topic keeps its own latest bulletins, by their numbers" {
  (keep, count) = (each(0, 1, 3, 1000), each(0, 1, 3, 4, 1002))
  var archive = Archive.new(7, keep)
  expect archive.add(on("route", 0)) == 0
  for number in 0..count { expect archive.add(on("wx", number)) == number }

  expect archive.extent("wx") == Extent { count, kept: min(keep, count) }
  for number in -1..=count {
    is_kept = 0 <= number < count and count - number <= keep
    expect archive.line("wx", number)?.utf8_lossy()
      == if is_kept { some("wx {number}") } else { none }
  }

  expect (archive.line("route", 0) is none) == (keep == 0)
  expect archive.extent("fuel") == Extent {} and archive.line("fuel", 0) is none
}
