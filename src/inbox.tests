import tasks

fn standing(run: Run, wx: Size, kept: Depth = 3) -> Standing {
  Standing { run, extents: [Extent { count: wx, kept: min(wx, kept) }, Extent {}] }
}

fn copy_of(session: Id, topic: Str, number: Number) -> Arrival {
  Arrival { session, number, line: "{topic} {number}".into_bytes(), at: Clock.monotonic() }
}

fn Inbox.told(edit self) -> List<Text> {
  var lines = List<Text>()
  while @pop(Clock.monotonic()) is some(event) {
    lines.push(match event {
      :bulletin(line) => line.utf8_lossy()
      :missed(topic, count) => "missed {count} on {topic}"
      :restarted => "restarted"
    })
  }

  lines
}

test "a topic begins with its latest kept bulletins, or as many as there are" {
  (depth, first) = each((0, 5), (2, 3), (3, 2), (1000, 2))
  var inbox = Inbox.new(["wx", "route"], depth)
  inbox.accept(1, standing(run: 7, wx: 5))
  for number in 0..6 { _ = inbox.hold(copy_of(1, "wx", number)) }
  expect inbox.told() == List.filled_by(6 - first, i => "wx {first + i}")
}

test "a gap holds up only its own topic, and a new session carries on from it" {
  var inbox = Inbox.new(["wx", "route"], depth: 0)
  inbox.accept(1, standing(run: 7, wx: 0))
  for (topic, number) in [("wx", 1), ("route", 0), ("fuel", 0)] {
    _ = inbox.hold(copy_of(1, topic, number))
  }

  expect inbox.told() == ["route 0"] and inbox.mark() == progress.mark_of([2, 1])

  inbox.accept(2, standing(run: 7, wx: 3))
  for topic in ["wx", "route"] { _ = inbox.hold(copy_of(2, topic, 0)) }
  expect inbox.told() == ["wx 0", "wx 1"] and inbox.mark() == progress.mark_of([3, 1])
}

test "a copy that overtakes its own session's acceptance isn't lost" {
  var inbox = Inbox.new(["wx", "route"], depth: 0)
  inbox.accept(1, standing(run: 7, wx: 0))
  inbox.hold_early(copy_of(2, "wx", 0))
  inbox.hold_early(copy_of(3, "wx", 1))
  expect inbox.told().is_empty()

  inbox.accept(3, standing(run: 7, wx: 2, kept: 0))
  expect inbox.told() == ["missed 1 on wx", "wx 1"]
}

test "a topic begins no later than its earliest copy, in the session that's accepted" {
  var inbox = Inbox.new(["wx", "route"], depth: 1)
  for (session, number) in [(u32(1), 0), (2, 3), (2, 2)] {
    inbox.hold_early(copy_of(session, "wx", number))
  }

  inbox.hold_early(copy_of(2, "route", 0))
  inbox.accept(2, standing(run: 7, wx: 5))
  expect inbox.told() == ["wx 2", "wx 3", "route 0"] and inbox.tracks()[0].lacks(4)
}

test "after a restart, what was waiting comes first, and then the new broker's first bulletin" {
  var inbox = Inbox.new(["wx", "route"], depth: 0)
  inbox.accept(1, standing(run: 7, wx: 0))
  _ = inbox.hold(copy_of(1, "wx", 2))
  inbox.accept(2, standing(run: 8, wx: 4))
  _ = inbox.hold(copy_of(2, "wx", 1))

  // These are left over from the first broker.
  _ = inbox.hold(copy_of(1, "route", 0))
  inbox.update(standing(run: 7, wx: 9))
  expect inbox.told() == ["missed 2 on wx", "wx 2", "restarted", "missed 1 on wx", "wx 1"]
}

test "a copy's wait counts from its arrival, even if its session was accepted later" {
  start = Clock.monotonic()
  var inbox = Inbox.new(["wx", "route"], depth: 0, max_wait: 2s)
  inbox.accept(1, standing(run: 7, wx: 0))
  inbox.hold_early(Arrival { ..copy_of(2, "wx", 3), at: start - 1500ms })
  _ = inbox.hold(Arrival { ..copy_of(1, "wx", 1), at: start - 1s })
  expect inbox.deadline() == start + 1s

  inbox.accept(2, standing(run: 7, wx: 4, kept: 4))
  expect inbox.deadline() == start + 500ms and inbox.told().is_empty()
  _ = tasks.sleep(500ms)
  expect inbox.told() == ["missed 1 on wx", "wx 1", "missed 1 on wx", "wx 3"]
}
