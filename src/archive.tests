fn on(topic: Topic, number: Int) -> Bulletin { Bulletin { topic, text: "{number}".into_bytes() } }

test "each topic keeps its own latest bulletins, by their numbers" {
  (keep, count) = (each(0, 1, 3, 1000), each(0, 1, 3, 4, 1002))
  var archive = Archive.new(7, keep)
  expect archive.add(on("route", 0), Clock.monotonic()) == 0
  for number in 0..count {
    expect archive.add(on("wx", number), Clock.monotonic()) == number
  }

  expect archive.extent("wx") == Extent { count, kept: min(keep, count) }
  for number in -1..=count {
    is_kept = 0 <= number < count and count - number <= keep
    expect archive.line("wx", number)?.utf8_lossy()
      == if is_kept { some("wx {number}") } else { none }
  }

  expect (archive.line("route", 0) is none) == (keep == 0)
  expect archive.extent("fuel") == Extent {} and archive.line("fuel", 0) is none
}

test "a mark is recognized only if the topics have lately had it" {
  start = Clock.monotonic()
  var archive = Archive.new(7, keep: 0)
  published: List<Topic> = ["wx", "route", "fuel", "wx", "wx"]
  for second, topic in published { _ = archive.add(on(topic, 0), start + second * 1s) }

  // A crew with 3 and 0 has as many as one with 2 and 1, but has missed a bulletin.
  (wx, route, since) = (each(0..=4), each(0..=2), each(2..=5))
  expect archive.had_mark(["wx", "route"], progress.mark_of([wx, route]), start + since * 1s)
    == (route == 1 and max(since - 2, 1) <= wx <= 3)
}
