// Which missing bulletins a session asks for, and when.
import ./bulletin { Number }
import ./packet { Wanted, max_wanted }
import ./patience
import ./track { Track }

// One topic never takes all the room, so a long gap in it doesn't hold up the others.
const max_per_topic = 6

// On a slow link, an answer queues behind the earlier ones. So it's only taken for lost once it's
// this many times as late as the slowest of the latest.
const lateness = 3

// The copies of one answer may be this far apart, even on a fast link.
const min_pause = 200ms

data Ask {
  place: u8,  // its topic's position
  number: Number,
  sent: MonotonicTime = MonotonicTime.distant_past(),  // when it was last asked for
  due: MonotonicTime,                                  // when it's next asked for, on a fast link
  wait: Duration = patience.first,                     // and how long after that
}

pub type Fetcher {
  asks: List<Ask> = [],              // all that's unanswered, oldest first
  reached: Map<u8, Size> = Map(),    // Each topic's earlier bulletins have come, or been asked for.
  turn: Size = 0,                    // the topic that gets the first free room
  delays: List<Duration> = [],       // how long the latest answers took, while any ask is left
  pause_end: MonotonicTime? = none,  // when it stops waiting for the rest of an answer
}
  claim @asks.size <= max_wanted

pub spec fn wants_only_missing(wanted: Wanted, tracks: [Track]) -> Bool {
  tracks.get(wanted.topic) is some(track)
    and track.next <= wanted.first
    and every number, _ in track.waiting {
      not (wanted.first <= number < wanted.first + wanted.count)
    }
}

pub fn Fetcher.new() -> Fetcher { Fetcher {} }

// When there's next something to ask for, if no answer comes first.
pub fn Fetcher.deadline(self) -> MonotonicTime? {
  slowest = @slowest()
  repeat = try @asks.map(ask => ask.deadline(slowest)).min()
  min(repeat, @pause_end else repeat)
}

fn Ask.deadline(self, slowest: Duration) -> MonotonicTime { max(@due, @sent + slowest * lateness) }

fn Fetcher.slowest(self) -> Duration { @delays.max() else 0s }

// Times the answer that a copy has just brought, if it's one. It can't tell which request was
// answered, so it goes by the last. Otherwise an outage would make a fast link look slow.
pub fn Fetcher.time_answer(edit self, tracks: [Track], now: MonotonicTime) {
  ask = @asks.first_where(each => each.has_come(tracks)) else return
  @delays.push(now - ask.sent)
  if @delays.size > max_wanted { _ = @delays.remove(0) }
}

// Returns what to ask for now. Call it whenever the tracks have changed, and at the deadline.
pub fn Fetcher.requests(edit self, tracks: [Track], now: MonotonicTime) -> List<Wanted> {
  require tracks.size <= 16

  // It asks for at most 8 bulletins, and never for one that has come or been told of.
  claim result.sum(wanted => Int(wanted.count)) <= 8
  claim every wanted in result { wants_only_missing(wanted, tracks) }

  // Asking for more as each bulletin arrives would cost a request for every one. But the rest may
  // have been lost, so the pause is no longer than an answer takes.
  is_more_coming = @asks.any(ask => not ask.is_open(tracks))
    and @asks.last() is some(last)
    and last.is_open(tracks)

  @drop_closed(tracks)
  pause_end = @pause_end else (now + max(min_pause, @slowest()))
  if is_more_coming and now < pause_end {
    @pause_end = pause_end
  } else {
    @pause_end = none
    first = @turn
    for step in 0..tracks.size {
      place = (first + step) % tracks.size
      @add_asks(u8(place), tracks[place], now)
    }
  }

  // The link may be fast again by the next gap.
  if @asks.is_empty() { @delays.clear() }

  slowest = @slowest()
  var requests = List<Wanted>()
  for index, edit ask in @asks {
    invariant every each in @asks { each.is_open(tracks) }
    invariant requests.sum(wanted => Int(wanted.count)) <= index

    if now < ask.deadline(slowest) { continue }
    add_to(edit requests, ask)
    ask.sent = now
    ask.due = now + ask.wait
    ask.wait = patience.next(ask.wait)
  }

  requests
}

// Frees the room of the bulletins that are no longer lacking.
pub fn Fetcher.drop_closed(edit self, tracks: [Track]) { @asks.retain(ask => ask.is_open(tracks)) }

fn Ask.is_open(self, tracks: [Track]) -> Bool {
  tracks.get(Int(@place)) is some(track) and track.lacks(@number)
}

fn Ask.has_come(self, tracks: [Track]) -> Bool {
  tracks.get(Int(@place)) is some(track) and track.waiting.has(@number)
}

// Takes up as many of a topic's missing bulletins as there's room for, earliest first.
fn Fetcher.add_asks(edit self, place: u8, track: Track, now: MonotonicTime) {
  claim every ask in @asks {
    (old @asks).has(ask) or (ask.place == place and track.lacks(ask.number))
  }

  first = max(@reached.get(place) else 0, max(track.next, track.oldest))
  for number in first..track.count {
    if @asks.size == max_wanted or @asks.count(ask => ask.place == place) == max_per_topic {
      return
    }

    @reached[place] = number + 1
    if track.lacks(number) {
      @asks.push(Ask { place, number, due: now })
      @turn = Int(place) + 1
    }
  }
}

// Consecutive bulletins share a request.
fn add_to(edit requests: List<Wanted>, ask: Ask) {
  if edit requests.last() is some(last)
      and last.topic == ask.place
      and last.first + last.count == ask.number
      and last.count < max_wanted {
    last.count += 1
  } else {
    requests.push(Wanted { topic: ask.place, first: ask.number, count: 1 })
  }
}
