// A subscriber's side of the protocol: what it sends and when, and what it makes of each notice.
// Nothing here waits or touches the network.
import ./archive { Depth }
import ./bulletin { Topics }
import ./catch_up { CatchUp }
import ./delivery { Delivery }
import ./fetcher { wants_only_missing }
import ./inbox { Inbox }
import ./packet { Notice, Refusal, Request }
import ./patience
import ./reader { Reader }
import ./roster { silence_limit }
import ./ticket { Id, Ticket, lifetime, random_id }
import ./track { Event, MaxWait }

// A session that's never confirmed starts within its ticket's life, and ends soon after it has been
// silent for too long.
const abandoned_life = lifetime + silence_limit + 1m

// Several of these fit in the time that the broker lets a subscriber be silent.
pub type Keepalive = Duration where 1s <= it <= 10m, "must be from 1s to 10m"

pub type Phase = greeting | joining(Ticket) | joined

pub type Subscriber {
  keepalive: Keepalive,
  pub readonly delivery: Delivery,
  pub readonly reader: Reader,
  pub readonly id: Id,
  pub readonly phase: Phase = :greeting,
  patience: Duration = patience.first,
  next_request: MonotonicTime = MonotonicTime.distant_past(),

  // When each id was refused, since the last acceptance. Another copy of its request may have
  // started a session all the same.
  abandoned: Map<Id, MonotonicTime> = Map(),
}
  claim @reader.tables.has(@id)
  claim if @phase is :joining(ticket) { ticket.id == @id }
  claim if @phase is :joined and @inbox() is some(inbox) { inbox.session == @id }

pub fn Subscriber.new(
  topics: Topics,
  keepalive: Keepalive,
  catch_up: Depth? = none,
  max_wait: MaxWait? = none,
) -> Subscriber uses Random {
  claim result.phase is :greeting
  claim every _, phrases in result.reader.tables { phrases.is_empty() }

  var reader = Reader.new()
  id = new_session(edit reader)
  delivery: Delivery = match catch_up {
    some(depth) => :catching_up(CatchUp.new(topics, depth, max_wait, keepalive))
    none => :direct(topics, Deque())
  }

  Subscriber { keepalive, delivery, reader, id }
}

pub fn Subscriber.inbox(self) -> read Inbox? { @delivery.inbox() }

fn new_session(edit reader: Reader) -> Id {
  claim not (old reader.tables).has(result)
  claim every id: Id {
    reader.tables.get(id) == if id == result { some([]) } else { (old reader.tables).get(id) }
  }

  loop {
    id = random_id()
    if reader.begin(id) { return id }
  }
}

// When there may next be something to send or to tell. A wait runs out even without a session.
pub fn Subscriber.deadline(self) -> MonotonicTime {
  // It never sleeps past the end of a wait.
  claim every now: MonotonicTime {
    if now < result and @inbox() is some(inbox) {
      every track in inbox.tracks() { not track.has_overdue(0, now) }
    }
  }

  min(@next_request, @delivery.deadline(is_joined: @phase is :joined))
}

// Returns all that's due to be sent.
pub fn Subscriber.requests(edit self, now: MonotonicTime) -> List<Request> {
  if now < @next_request { return @fetches(now) }
  request = @request(now)
  [request] + @fetches(now)
}

// Returns the request that starts the session or keeps it, and sets the time for the next.
pub fn Subscriber.request(edit self, now: MonotonicTime) -> Request {
  @next_request = now + if @phase is :joined { @keepalive } else { @patience }
  @patience = if @phase is :joined { patience.first } else { patience.next(@patience) }
  match @phase {
    :greeting => :hello(@id)
    :joining(ticket) => @delivery.subscription(ticket)
    :joined => @confirmation(now)
  }
}

fn Subscriber.confirmation(edit self, now: MonotonicTime) -> Request {
  phrase_count = @reader.phrase_count(@id) else panic("a session has a table")
  match @delivery.due_mark(now) {
    some(mark) => :keepalive(@id, phrase_count, mark)
    none => :confirm(@id, phrase_count)
  }
}

// Returns the requests for missing bulletins that are due.
pub fn Subscriber.fetches(edit self, now: MonotonicTime) -> List<Request> {
  claim every request in result {
    request is :fetch(_, wanted)
      and @inbox() is some(held)
      and wants_only_missing(wanted, held.tracks())
  }

  if @phase is not :joined { return [] }
  @delivery.fetches(now).map(wanted => :fetch(@id, wanted))
}

// Returns the next thing to tell the crew, if anything needn't wait.
pub fn Subscriber.next_event(edit self, now: MonotonicTime) -> Event? { @delivery.next_event(now) }

// Acts on a notice. Any bulletin in it comes out of `next_event`.
pub fn Subscriber.receive(edit self, notice: Notice, now: MonotonicTime) {
  // An id is never taken up twice, and keeps its first ticket.
  claim if @id != old @id {
    not (old @reader.tables).has(@id) and @phase is :greeting
  } else {
    @phase == old @phase or @phase is :joined or old @phase is :greeting
  }

  // Each copy that comes in the present session is kept until the acceptance, and placed from then.
  claim if (old self).inbox() is some(was)
      and @inbox() is some(inbox)
      and @reader.arrival_in(notice, now) is some(it)
      and it.session == @id {
    (if @phase is :joining(_) { inbox.early.has(it) })
      and if @phase is :joined { inbox.has_placed(it, was) }
  }

  claim if (old self).inbox() is some(was)
      and @inbox() is some(inbox)
      and old @phase is :joining(_) {
    every it in was.early {
      if it.session == @id {
        if @phase is :joined { inbox.has_placed(it, was) } else { inbox.early.has(it) }
      }
    }
  }

  is_joining = @phase is :joining(_)
  if @delivery.receive(notice, @reader, @id, is_joining, now) { @note_joined(now) }
  match notice {
    // Only the first ticket for an id is used. The broker starts one session at most for a ticket,
    // so an id never stands for two tables.
    :ticket(ticket) if ticket.id == @id and @phase is :greeting => {
      @phase = :joining(ticket)
      @next_request = now
    }
    :offer(id, first_code, phrases) if id == @id => {
      @reader.learn(id, first_code, phrases)
      @next_request = now
    }
    // Once there's a session, any other refusal is of a late copy of the request for it.
    :refused(id, refusal) if id == @id and (refusal is :no_session or @phase is not :joined) =>
      @start_again(refusal, now)
    else => {}
  }
}

fn Subscriber.note_joined(edit self, now: MonotonicTime) {
  proved require if @inbox() is some(inbox) { inbox.session == @id }

  Log.line("subscribed")
  @phase = :joined
  @abandoned.clear()  // This session has taken the place of any other.
  @patience = patience.first
  @next_request = now + @keepalive
}

fn Subscriber.start_again(edit self, refusal: Refusal, now: MonotonicTime) {
  Log.line("subscribing again: {refusal.message}")
  if @phase is :joined { @next_request = now }
  if refusal is not :no_session { @abandoned[@id] = now }
  @id = new_session(edit @reader)
  @phase = :greeting
}

// The sessions that the broker may still have.
pub fn Subscriber.open_sessions(self, now: MonotonicTime) -> List<Id> {
  var ids = @abandoned.keys().filter(id => now - @abandoned[id] < abandoned_life)
  if @phase is not :greeting { ids.push(@id) }
  ids
}
