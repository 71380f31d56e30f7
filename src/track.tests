fn Track.pop_all(edit self, is_over: Bool = false) -> List<Event> {
  var events = List<Event>()
  while @pop(is_over) is some(event) { events.push(event) }
  events
}

fn Track.arrive(edit self, numbers: [Number]) {
  for number in numbers { @hold(number, "wx {number}") }
}

fn told(number: Int) -> Event { :bulletin("wx {number}".into_bytes()) }

test "bulletins are told once and in order, as soon as all the earlier ones have been" (
  arrivals: List<u8>,
) {
  var track = Track.new("wx", first: 2), events = List<Event>(), arrived = Set<Int>()
  for arrival in arrivals {
    number = Int(arrival % 8)
    track.arrive([number])
    _ = arrived.add(number)
    events.append(track.pop_all())

    var expected = List<Event>()
    while arrived.has(2 + expected.size) { expected.push(told(2 + expected.size)) }
    expect events == expected
  }
}

test "what's gone is counted at its place, around the bulletins that did come" {
  var track = Track.new("wx", first: 0)
  track.arrive([5, 2])
  expect track.pop_all().is_empty()

  track.update(Extent { count: 9, kept: 2 })
  track.update(Extent { count: 6, kept: 2 })
  expect track.pop_all() == [:missed("wx", 2), told(2), :missed("wx", 2), told(5), :missed("wx", 1)]

  track.arrive([6, 8])
  expect track.pop_all().is_empty()
  for number in 0..12 { expect track.lacks(number) == (number == 7) }
}

test "when a run is over, only the gaps before what was waiting are counted" {
  var track = Track.new("wx", first: 0)
  track.arrive([1, 4])
  track.update(Extent { count: 9, kept: 9 })
  expect track.pop_all(is_over: true) == [:missed("wx", 1), told(1), :missed("wx", 2), told(4)]
}
