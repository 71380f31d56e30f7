import tasks

fn Track.pop_all(edit self, is_over: Bool = false) -> List<Event> {
  var events = List<Event>()
  while @pop(is_over, Clock.monotonic()) is some(event) { events.push(event) }
  events
}

fn Track.arrive(edit self, numbers: [Number]) {
  for number in numbers { @hold(number, "wx {number}", Clock.monotonic()) }
}

fn told(number: Int) -> Event { :bulletin("wx {number}".into_bytes()) }

test "bulletins are told once and in order, as soon as all the earlier ones have been" (
  arrivals: List<u8>,
) {
  var track = Track.new("wx", first: 2), events = List<Event>(), arrived = Set<Int>()
  for arrival in arrivals {
    number = Int(arrival % 8)
    track.arrive([number])
    _ = arrived.add(number)
    events.append(track.pop_all())

    var expected = List<Event>()
    while arrived.has(2 + expected.size) { expected.push(told(2 + expected.size)) }
    expect events == expected
  }
}

test "what's gone is counted at its place, around the bulletins that did come" {
  var track = Track.new("wx", first: 0)
  track.arrive([5, 2])
  expect track.pop_all().is_empty()

  track.update(Extent { count: 9, kept: 2 })
  track.update(Extent { count: 6, kept: 2 })
  expect track.pop_all() == [:missed("wx", 2), told(2), :missed("wx", 2), told(5), :missed("wx", 1)]

  track.arrive([6, 8])
  expect track.pop_all().is_empty()
  for number in 0..12 { expect track.lacks(number) == (number == 7) }
}

test "when a run is over, only the gaps before what was waiting are counted" {
  var track = Track.new("wx", first: 0)
  track.arrive([1, 4])
  track.update(Extent { count: 9, kept: 9 })
  expect track.pop_all(is_over: true) == [:missed("wx", 1), told(1), :missed("wx", 2), told(4)]
}

test "each bulletin has its own wait, which a second copy doesn't prolong" {
  start = Clock.monotonic()
  var track = Track.new("wx", first: 0, max_wait: 4s)
  track.arrive([2])
  _ = tasks.sleep(2s)
  track.arrive([4, 2])
  track.update(Extent { count: 7, kept: 7 })
  expect track.deadline() == start + 4s and track.pop(false, start + 4s - 1us) is none

  _ = tasks.sleep(2s)
  expect track.pop_all() == [:missed("wx", 2), told(2)] and track.deadline() == start + 6s
  _ = tasks.sleep(2s)
  expect track.pop_all() == [:missed("wx", 1), told(4)] and track.deadline() is none

  // What was given up on is no longer due, and what has nothing behind it still is.
  track.arrive([0, 3])
  _ = tasks.sleep(24h)
  expect track.pop_all().is_empty()
  for number in 0..9 { expect track.lacks(number) == (5 <= number < 7) }
}

test "an overdue bulletin brings out the earlier ones that came after it" {
  var track = Track.new("wx", first: 0, max_wait: 2s)
  track.arrive([4])
  _ = tasks.sleep(1s)
  track.arrive([2, 6, 5, 8])
  _ = tasks.sleep(1s)
  expect track.pop_all() == [:missed("wx", 2), told(2), :missed("wx", 1), told(4), told(5), told(6)]
}

test "a wait that has ended gives up on nothing later" {
  start = Clock.monotonic()
  var track = Track.new("wx", first: 0, max_wait: 2s)
  track.arrive([1])
  _ = tasks.sleep(1s)
  track.arrive([3, 0])
  expect track.pop_all() == [told(0), told(1)]
  _ = tasks.sleep(1s)
  expect track.pop_all().is_empty() and track.deadline() == start + 3s
}

test "without a limit, a bulletin waits for good" {
  var track = Track.new("wx", first: 0)
  track.arrive([1])
  expect track.deadline() is none and track.pop(false, MonotonicTime.distant_future()) is none
}
