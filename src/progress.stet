// How a keepalive shows, in eight bytes, whether its subscriber has heard of every bulletin.
import ./bulletin { Topic, Topics }
import ./patience

// A checksum of how many bulletins each of a session's topics has had.
pub type Mark = u64

// A subscriber takes a request for lost after this long, and the broker does the same for a copy.
const max_transit = patience.first

pub fn mark_of(counts: [Size]) -> Mark {
  var mark = Mark(0)
  for count in counts { mark = mark *% 0x9e37_79b9_7f4a_7c15 +% u64(count) }
  mark
}

// A keepalive may have crossed any copy that was sent this long before it arrived. Subscribing
// shows the session's round trip, which is doubled since it varies.
pub fn transit_time(round_trip: Duration) -> Duration { min(round_trip * 2 + 100ms, max_transit) }

// The topics of the bulletins whose copies may still be on their way, oldest first.
pub type Recent { published: Deque<(Topic, MonotonicTime)> = Deque() }

pub fn Recent.new() -> Recent { Recent {} }

pub fn Recent.note(edit self, topic: Topic, now: MonotonicTime) {
  while @published.first() is some((_, at)) and at < now - max_transit { @published.pop_front() }
  @published.push_back((topic, now))
}

// Whether the topics, which now have these counts, have had this mark at any time from `since` on.
pub fn Recent.had_mark(
  self,
  topics: Topics,
  take counts: List<Size>,
  mark: Mark,
  since: MonotonicTime,
) -> Bool {
  require counts.size == topics.size

  if mark_of(counts) == mark { return true }
  for index in reverse 0..@published.size {
    (topic, at) = @published[index]
    if at < since { break }
    for place, name in topics {
      if name == topic {
        counts[place] = Size.of(counts[place] - 1) else panic("it was counted")
      }
    }

    if mark_of(counts) == mark { return true }
  }

  false
}
