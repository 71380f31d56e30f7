// Which missing bulletins a session asks for, and when.
import ./bulletin { Number }
import ./packet { Wanted, max_wanted }
import ./patience
import ./track { Track }

// The room: how many bulletins may be unanswered at once, for all topics together.
const max_unanswered = 8

// One topic never takes all the room, so a long gap in it doesn't hold up the others.
const max_per_topic = 6

// On a slow link, an answer queues behind the earlier ones. So it's only taken for lost once it's
// this many times as late as the slowest of the latest.
const lateness = 3

// How many answers count as the latest.
const timed_answers = 8

// The copies of one answer may be this far apart, even on a fast link.
const min_pause = 200ms

data Ask {
  place: u8,  // its topic's position
  number: Number,
  sent: MonotonicTime = MonotonicTime.distant_past(),  // when it was last asked for
  due: MonotonicTime,                                  // when it's next asked for, on a fast link
  wait: Duration = patience.first,                     // and how long after that
}

fn Ask.is_for(self, place: Size, number: Number) -> Bool { @place == place and @number == number }

fn Ask.is_open(self, tracks: [Track]) -> Bool {
  tracks.get(Int(@place)) is some(track) and track.lacks(@number)
}

fn Ask.is_gone(self, tracks: [Track]) -> Bool {
  tracks.get(Int(@place)) is some(track) and @number < track.oldest
}

fn Ask.deadline(self, slowest: Duration) -> MonotonicTime { max(@due, @sent + slowest * lateness) }

pub type Fetcher {
  asks: List<Ask> = [],  // all that's unanswered, oldest first
  reached: Map<u8, Size> = Map(),  // Each topic's earlier bulletins have come, or been asked for.
  turn: Size = 0,  // the topic that gets the first free room
  delays: List<Duration> = [],  // how long the latest answers took, while any ask is left
  expects_more: Bool = false,  // Part of an answer has come since the last call of `requests`.
  pause_end: MonotonicTime? = none,  // when it stops waiting for the rest of an answer
}
  claim @asks.size <= max_unanswered

pub spec fn wants_only_missing(wanted: Wanted, tracks: [Track]) -> Bool {
  tracks.get(wanted.topic) is some(track)
    and track.next <= wanted.first
    and every number, _ in track.waiting {
      not (wanted.first <= number < wanted.first + wanted.count)
    }
}

pub fn Fetcher.new() -> Fetcher { Fetcher {} }

// When there's next something to ask for, if no answer comes first.
pub fn Fetcher.deadline(self) -> MonotonicTime? {
  slowest = @slowest()
  repeat = try @asks.map(ask => ask.deadline(slowest)).min()
  min(repeat, @pause_end else repeat)
}

fn Fetcher.slowest(self) -> Duration { @delays.max() else 0s }

// Takes word that a copy has come, for the topic in this place. If it was asked for, it's timed
// from the last request, since it might answer any. Otherwise an outage would make a fast link look
// slow.
pub fn Fetcher.note_copy(
  edit self,
  place: Size,
  number: Number,
  tracks: [Track],
  now: MonotonicTime,
) {
  ask = @asks.first_where(each => each.is_for(place, number)) else return
  @delays.push(now - ask.sent)
  if @delays.size > timed_answers { _ = @delays.remove(0) }
  @note_answer(each => each.is_for(place, number), tracks, now)
}

// Takes word that the broker has said what it keeps, which answers the asks for anything older.
pub fn Fetcher.note_standing(edit self, tracks: [Track], now: MonotonicTime) {
  @note_answer(ask => ask.is_gone(tracks), tracks, now)
}

// Answers come in order, so there's more to come if the newest ask is still unanswered. That isn't
// worth a pause when a wait is up, since the room that giving up leaves is used at once.
fn Fetcher.note_answer(
  edit self,
  is_answered: fn(Ask) -> Bool,
  tracks: [Track],
  now: MonotonicTime,
) {
  if not @asks.any(ask => is_answered(ask)) { return }
  @expects_more = @asks.last() is some(newest)
    and not is_answered(newest)
    and not tracks.any(track => track.must_give_up(now))
  @asks.retain(ask => not is_answered(ask))
}

// Returns what to ask for now. Call it whenever the tracks have changed, and at the deadline.
pub fn Fetcher.requests(edit self, tracks: [Track], now: MonotonicTime) -> List<Wanted> {
  require tracks.size <= 16

  // It asks for at most 8 bulletins, and never for one that has come or been told of.
  claim result.sum(wanted => Int(wanted.count)) <= 8
  claim every wanted in result { wants_only_missing(wanted, tracks) }

  @asks.retain(ask => ask.is_open(tracks))  // This frees the room of any that were given up on.
  @update_pause(now)
  if @pause_end is none { @take_up_gaps(tracks, now) }
  if @asks.is_empty() { @delays.clear() }  // The link may be fast again by the next gap.
  @due_requests(tracks, now)
}

// Asking for more as each bulletin arrives would cost a request for every one. So it pauses while
// an answer keeps coming. But the rest may have been lost, so that's no longer than an answer
// takes.
fn Fetcher.update_pause(edit self, now: MonotonicTime) {
  end = @pause_end else (now + max(min_pause, @slowest()))
  @pause_end = if @expects_more and now < end { end } else { none }
  @expects_more = false
}

// Gives the free room to each topic in turn.
fn Fetcher.take_up_gaps(edit self, tracks: [Track], now: MonotonicTime) {
  proved require tracks.size <= 16
  claim every ask in @asks { (old @asks).has(ask) or ask.is_open(tracks) }

  first = @turn
  for step in 0..tracks.size {
    place = (first + step) % tracks.size
    @add_asks(u8(place), tracks[place], now)
  }
}

// Takes up as many of a topic's missing bulletins as there's room for, earliest first.
fn Fetcher.add_asks(edit self, place: u8, track: Track, now: MonotonicTime) {
  claim every ask in @asks {
    (old @asks).has(ask) or (ask.place == place and track.lacks(ask.number))
  }

  first = max(@reached.get(place) else 0, max(track.next, track.oldest))
  for number in first..track.count {
    if @asks.size == max_unanswered or @asks.count(ask => ask.place == place) == max_per_topic {
      return
    }

    @reached[place] = number + 1
    if track.lacks(number) {
      @asks.push(Ask { place, number, due: now })
      @turn = Int(place) + 1
    }
  }
}

// Returns the requests for the asks that are due, and sets when each is to be repeated.
fn Fetcher.due_requests(edit self, tracks: [Track], now: MonotonicTime) -> List<Wanted> {
  proved require every ask in @asks { ask.is_open(tracks) }
  claim result.sum(wanted => Int(wanted.count)) <= @asks.size
  claim every wanted in result { wants_only_missing(wanted, tracks) }

  slowest = @slowest()
  var requests = List<Wanted>()
  for index, edit ask in @asks {
    invariant every each in @asks { each.is_open(tracks) }
    invariant requests.sum(wanted => Int(wanted.count)) <= index

    if now < ask.deadline(slowest) { continue }
    add_to(edit requests, ask)
    ask.sent = now
    ask.due = now + ask.wait
    ask.wait = patience.next(ask.wait)
  }

  requests
}

// Consecutive bulletins share a request.
fn add_to(edit requests: List<Wanted>, ask: Ask) {
  if edit requests.last() is some(last)
      and last.topic == ask.place
      and last.first + last.count == ask.number
      and last.count < max_wanted {
    last.count += 1
  } else {
    requests.push(Wanted { topic: ask.place, first: ask.number, count: 1 })
  }
}
