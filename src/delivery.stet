// The two ways that bulletins get to a crew. This is the only place that asks which one is in use.
import ./bulletin { Topics }
import ./catch_up { CatchUp }
import ./inbox { Inbox }
import ./packet { Notice, Request, Wanted }
import ./progress { Mark }
import ./reader { Reader }
import ./ticket { Id, Ticket }
import ./track { Event }

pub type Delivery =
  | direct(Topics, untold: Deque<List<u8>>)  // Each copy is handed on as it comes.
  | catching_up(CatchUp)

pub fn Delivery.inbox(self) -> read Inbox? {
  :catching_up(catch_up) = self else return none
  catch_up.inbox
}

// The lines that a crew which doesn't catch up is about to be told, in order.
pub spec fn Delivery.untold(self) -> [List<u8>] {
  :direct(_, untold) = self else return []
  untold.items()
}

// The request that starts a session.
pub fn Delivery.subscription(self, ticket: Ticket) -> Request {
  match self {
    :direct(topics, _) => :subscribe(ticket, topics)
    :catching_up(catch_up) => :subscribe_to_catch_up(ticket, catch_up.inbox.topics)
  }
}

// Takes any bulletin in a notice, and returns whether the notice accepts the session `id`, which
// only one that's still joining can be.
pub fn Delivery.receive(
  edit self,
  notice: Notice,
  reader: Reader,
  id: Id,
  is_joining: Bool,
  now: MonotonicTime,
) -> Bool {
  match edit self {
    :direct(_, untold) => {
      if reader.line_in(notice) is some(line) { untold.push_back(line) }

      // An offer shows that there's a session, even if its acceptance was lost.
      is_joining and notice is :accepted(to) | :offer(to, _, _) and to == id
    }
    :catching_up(catch_up) => catch_up.receive(notice, reader, id, is_joining, now)
  }
}

pub fn Delivery.next_event(edit self, now: MonotonicTime) -> Event? {
  match edit self {
    :direct(_, untold) => :bulletin(try untold.pop_front())
    :catching_up(catch_up) => catch_up.next_event(now)
  }
}

pub fn Delivery.fetches(edit self, now: MonotonicTime) -> List<Wanted> {
  if edit self is :catching_up(catch_up) { catch_up.fetches(now) } else { [] }
}

pub fn Delivery.due_mark(edit self, now: MonotonicTime) -> Mark? {
  if edit self is :catching_up(catch_up) { catch_up.due_mark(now) } else { none }
}

pub fn Delivery.deadline(self, is_joined: Bool) -> MonotonicTime {
  match self {
    :direct(_, _) => MonotonicTime.distant_future()
    :catching_up(catch_up) => catch_up.deadline(is_joined)
  }
}
