// A subscriber that catches up puts its copies in order, and fetches those that it lacks.
import ./archive { Depth, Standing }
import ./bulletin { Topics }
import ./fetcher { Fetcher }
import ./inbox { Arrival, Inbox }
import ./packet { Notice, Wanted }
import ./progress { Mark }
import ./reader { Reader }
import ./ticket { Id }
import ./track { Event, MaxWait }

pub type CatchUp {
  pub readonly inbox: Inbox,
  keepalive: Duration,
  fetcher: Fetcher = Fetcher.new(),  // the latest accepted session's
  next_mark: MonotonicTime = MonotonicTime.distant_past(),
}

pub fn CatchUp.new(
  topics: Topics,
  depth: Depth,
  max_wait: MaxWait?,
  keepalive: Duration,
) -> CatchUp {
  // A topic that's named twice still has each bulletin once.
  CatchUp { inbox: Inbox.new(bulletin.distinct(topics), depth, max_wait), keepalive }
}

// Takes any copy or standing in a notice, and returns whether it accepts the session `id`. That's
// what the first standing does, since it says what the session's numbers mean.
pub fn CatchUp.receive(
  edit self,
  notice: Notice,
  reader: Reader,
  id: Id,
  is_joining: Bool,
  now: MonotonicTime,
) -> Bool {
  if notice is :standing(to, standing) {
    if to != id or standing.extents.size != @inbox.topics.size { return false }
    if is_joining { @accept(id, standing, now) } else { @update(standing, now) }
    return is_joining
  }

  if reader.arrival_in(notice, now) is some(arrival) {
    if is_joining and arrival.session == id { @inbox.hold_early(arrival) } else { @hold(arrival) }
  }

  false
}

fn CatchUp.accept(edit self, id: Id, standing: Standing, now: MonotonicTime) {
  proved require standing.extents.size == @inbox.topics.size

  @inbox.accept(id, standing)
  @fetcher = Fetcher.new()
  @next_mark = now + @keepalive
}

fn CatchUp.update(edit self, standing: Standing, now: MonotonicTime) {
  proved require standing.extents.size == @inbox.topics.size

  @inbox.update(standing)
  @fetcher.note_standing(@inbox.tracks(), now)
}

fn CatchUp.hold(edit self, arrival: Arrival) {
  place = @inbox.hold(arrival) else return
  @fetcher.note_copy(place, arrival.number, @inbox.tracks(), arrival.at)
}

pub fn CatchUp.next_event(edit self, now: MonotonicTime) -> Event? { @inbox.pop(now) }

pub fn CatchUp.fetches(edit self, now: MonotonicTime) -> List<Wanted> {
  @fetcher.requests(@inbox.tracks(), now)
}

// Returns the mark for a confirmation to carry, once in each keepalive's interval. Confirming an
// offer puts off the keepalive, so that confirmation may have to take its place.
pub fn CatchUp.due_mark(edit self, now: MonotonicTime) -> Mark? {
  if now < @next_mark { return none }
  @next_mark = now + @keepalive
  @inbox.mark()
}

// When a wait will next be up, or a fetch be due. Only a fetch needs a session.
pub fn CatchUp.deadline(self, is_joined: Bool) -> MonotonicTime {
  var earliest = @inbox.deadline() else MonotonicTime.distant_future()
  if is_joined and @fetcher.deadline() is some(due) { earliest = min(earliest, due) }
  earliest
}
