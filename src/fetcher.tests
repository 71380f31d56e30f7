import ./archive { Depth, Extent }
import ./packet { WantedCount }

fn tracks_with(counts: [Depth]) -> List<Track> {
  counts.map(count => {
    var track = Track.new("wx", first: 0)
    track.update(Extent { count, kept: count })
    track
  })
}

fn wanted(topic: u8, first: Number, count: WantedCount) -> Wanted { Wanted { topic, first, count } }

fn Fetcher.receive(
  edit self,
  edit tracks: List<Track>,
  place: Size,
  number: Number,
  now: MonotonicTime,
) {
  tracks[place].hold(number, "", now)
  @note_copy(place, number, tracks, now)
}

// A copy of the first topic comes, and the fetcher asks for whatever is then due.
fn Fetcher.answer(edit self, edit tracks: List<Track>, number: Number, now: MonotonicTime) {
  @receive(edit tracks, 0, number, now)
  _ = @requests(tracks, now)
}

test "a gap is asked for at once, and only once, without what has come" {
  now = Clock.monotonic()
  var fetcher = Fetcher.new(), tracks = tracks_with([0, 0])
  expect fetcher.requests(tracks, now).is_empty() and fetcher.deadline() is none

  for number in [2, 4] { tracks[1].hold(number, "", now) }
  expect fetcher.requests(tracks, now) == [wanted(1, 0, 2), wanted(1, 3, 1)]
  tracks[1].hold(6, "", now)
  expect fetcher.requests(tracks, now + 1s) == [wanted(1, 5, 1)]

  fetcher.receive(edit tracks, 1, 0, now)
  expect fetcher.requests(tracks, now + 2s).is_empty() and fetcher.deadline() == now + 2200ms
  expect fetcher.requests(tracks, now + 2200ms).is_empty() and fetcher.deadline() == now + 3s
  expect fetcher.requests(tracks, now + 3s) == [wanted(1, 1, 1), wanted(1, 3, 1)]
}

test "an unanswered request is repeated less and less often" {
  start = Clock.monotonic()
  var fetcher = Fetcher.new()
  seconds = List
    .filled_by(220, second => second)
    .filter(second => not fetcher.requests(tracks_with([1]), start + second * 1s).is_empty())
  expect seconds == [0, 3, 9, 21, 45, 93, 153, 213]
}

test "a repeat waits three times as long as the slowest of the last 8 answers" {
  start = Clock.monotonic()
  var fetcher = Fetcher.new(), tracks = tracks_with([20])
  _ = fetcher.requests(tracks, start)
  for number in 1..6 { fetcher.answer(edit tracks, number, start + 2s) }
  for number in 6..14 {
    _ = fetcher.requests(tracks, start + 2s)
    expect fetcher.deadline() == start + 6s
    fetcher.answer(edit tracks, number, start + 2s)
  }

  _ = fetcher.requests(tracks, start + 2s)
  expect fetcher.deadline() == start + 3s
}

test "it pauses for the rest of an answer for as long as one takes, and no longer" {
  (delay, pause) = each((10ms, 200ms), (2s, 2s))
  start = Clock.monotonic()
  var fetcher = Fetcher.new(), tracks = tracks_with([20])
  _ = fetcher.requests(tracks, start)
  for number in 0..5 {
    fetcher.answer(edit tracks, number, start + delay + number * 1ms)
  }

  expect fetcher.deadline() == start + delay + pause
  expect fetcher.requests(tracks, start + delay + pause) == [wanted(0, 6, 5)]
}

test "word that some bulletins are gone is part of an answer too" {
  now = Clock.monotonic()
  var fetcher = Fetcher.new(), tracks = tracks_with([20])
  _ = fetcher.requests(tracks, now)
  tracks[0].update(Extent { count: 20, kept: 18 })
  fetcher.note_standing(tracks, now)
  expect fetcher.requests(tracks, now).is_empty() and fetcher.deadline() == now + 200ms
}

test "giving up brings no pause, even if part of an answer comes at that very moment" {
  start = Clock.monotonic()
  var fetcher = Fetcher.new()
  var tracks: List<Track> = [Track.new("wx", first: 0, max_wait: 2s)]
  fetcher.receive(edit tracks, 0, 2, start)
  fetcher.receive(edit tracks, 0, 20, start + 1s)
  expect fetcher.requests(tracks, start + 1s) == [wanted(0, 0, 2), wanted(0, 3, 4)]

  if each(false, true) { fetcher.receive(edit tracks, 0, 0, start + 2s) }
  while tracks[0].pop(false, start + 2s) is not none {}
  expect fetcher.requests(tracks, start + 2s) == [wanted(0, 7, 2)]
}

test "slow answers are forgotten once nothing is lacking" {
  start = Clock.monotonic()
  var fetcher = Fetcher.new(), tracks = tracks_with([1])
  _ = fetcher.requests(tracks, start)
  fetcher.answer(edit tracks, 0, start + 2s)
  tracks[0].hold(2, "", start + 2s)
  expect fetcher.requests(tracks, start + 2s) == [wanted(0, 1, 1)]
  expect fetcher.deadline() == start + 5s
}

test "a long gap that's never answered doesn't hold up another topic" {
  now = Clock.monotonic()
  var fetcher = Fetcher.new(), tracks = tracks_with([20, 0])
  expect fetcher.requests(tracks, now) == [wanted(0, 0, 6)]

  tracks[1].hold(20, "", now)
  for first in 0..20 by 2 {
    expect fetcher.requests(tracks, now) == [wanted(1, first, 2)]
    fetcher.receive(edit tracks, 1, first, now)
    expect fetcher.requests(tracks, now).is_empty()
    fetcher.receive(edit tracks, 1, first + 1, now)
  }
}

test "topics take turns, with 8 bulletins unanswered at most, until each has come once" {
  now = Clock.monotonic()
  var fetcher = Fetcher.new(), tracks = tracks_with(List.filled(16, 100))
  var coming = Deque<(Int, Number)>(), topics = List<u8>()
  for _ in 0..1600 {
    for request in fetcher.requests(tracks, now) {
      topics.push(request.topic)
      for i in 0..request.count { coming.push_back((Int(request.topic), request.first + i)) }
    }

    expect coming.size <= 8
    (place, number) = coming.pop_front() else panic("it has stopped asking")
    expect tracks[place].lacks(number)
    fetcher.receive(edit tracks, place, number, now)
  }

  expect fetcher.requests(tracks, now).is_empty() and fetcher.deadline() is none
  expect topics[..16] == List.filled_by(16, place => u8(place)) and topics.size < 1600 / 3
}
