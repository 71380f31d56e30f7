import addr
import net { fake_sender }
import random
import ./archive { Depth, Extent, Standing }
import ./bulletin { Number, Topic, Topics }
import ./packet { Wanted }
import ./progress { mark_of }
import ./testing/fixtures { base_address, crew_address, new_broker, signed_bulletin, ticket_from }
import ./ticket { Id }

// Returns the notices that a request causes, whoever they go to.
fn Broker.ask(edit self, sender: net.Peer, request: Request, now: MonotonicTime) -> List<Notice> {
  @handle(sender, request.encode(), now).map(each => each.notice)
}

// Asks for a session with the id 1, and returns the answer.
fn Broker.subscribe(
  edit self,
  sender: net.Peer,
  topics: Topics,
  now: MonotonicTime,
) -> List<Notice> {
  ticket = ticket_from(edit self, sender, 1, now)
  @ask(sender, :subscribe(ticket, topics), now)
}

// Hellos that come faster than the clock ticks get stamps that are ahead of it, so their tickets
// last a little longer than two minutes.
fn Broker.ticket_in_a_flood(edit self, sender: net.Peer, id: Id, now: MonotonicTime) -> Ticket {
  for _ in 0..100 { _ = ticket_from(edit self, sender, id, now) }
  ticket_from(edit self, sender, id, now)
}

// The crew has a catching-up session, and then each of its topics has this many bulletins.
fn stocked_broker(topics: Topics, count: Size, now: MonotonicTime) -> Broker {
  var broker = new_broker(now, keep: 100)
  ticket = ticket_from(edit broker, crew_address(), 1, now)
  _ = broker.ask(crew_address(), :subscribe_to_catch_up(ticket, topics), now)
  for topic in bulletin.distinct(topics) {
    for _ in 0..count {
      _ = broker.archive.add(Bulletin { topic, text: "calm".bytes }, now)
    }
  }

  broker
}

test "a bulletin can't be replayed in the last moments of its ticket" {
  start = Clock.monotonic()
  var broker = new_broker(start)
  _ = broker.subscribe(crew_address(), ["wx"], start)
  spent = broker.ticket_in_a_flood(base_address(), 9, start)
  request = signed_bulletin(spent, "wx calm")
  expect broker.ask(base_address(), request, start) == [:accepted(9), :plain("wx calm".bytes)]

  for micros in 0..200 {
    now = start + 2m + micros * 1us
    broker.expire(now)
    expect broker.ask(base_address(), request, now)
      == [if micros < spent.stamp { :accepted(9) } else { :refused(9, :bad_ticket) }]
  }
}

test "a session can't be started again in the last moments of its ticket" {
  start = Clock.monotonic()
  var broker = new_broker(start)
  request = Request.subscribe(broker.ticket_in_a_flood(crew_address(), 1, start), ["wx"])
  expect broker.ask(crew_address(), request, start) == [:accepted(1)]
  _ = broker.ask(crew_address(), :leave(1), start)

  for micros in 0..200 {
    now = start + 2m + micros * 1us
    broker.expire(now)
    expect broker.ask(crew_address(), request, now) == [:refused(1, :bad_ticket)]
  }
}

test "a receipt is forgotten once its ticket has expired" {
  start = Clock.monotonic()
  var broker = new_broker(start)
  spent = ticket_from(edit broker, base_address(), 9, start)
  _ = broker.ask(base_address(), signed_bulletin(spent, "wx calm"), start)
  broker.expire(start + 119s)
  expect broker.receipts.size == 1
  broker.expire(start + 121s)
  expect broker.receipts.is_empty()
}

// Anyone on the broker's IPv6 link can send from [::]:0.
test "a hello from an address that's all zeros doesn't stop the broker" {
  now = Clock.monotonic()
  var broker = new_broker(now)
  _ = broker.ask(fake_sender([0; 16], 0), :hello(1), now)
  expect broker.subscribe(crew_address(), ["wx"], now) == [:accepted(1)]
}

test "whatever a stranger sends, from whatever address, a crew still gets its bulletins" (
  requests: List<Request>,
) {
  address = each("::", "0.0.0.0", "::ffff:0.0.0.0", "255.255.255.255", "fe80::1", "ff02::1")
  stranger =
    fake_sender((addr.parse(address) else panic("it's an address")).bytes(), each(u16(0), 65535))
  now = Clock.monotonic()
  var broker = new_broker(now)
  _ = broker.subscribe(crew_address(), ["wx"], now)
  _ = broker.subscribe(stranger, ["route"], now)
  for request in requests { _ = broker.ask(stranger, request, now) }

  spent = ticket_from(edit broker, base_address(), 9, now)
  sent = broker.handle(base_address(), signed_bulletin(spent, "wx calm").encode(), now)
  expect sent.filter(each => each.to == crew_address()).map(each => each.notice)
    == [:plain("wx calm".bytes)]
  expect broker.shut_down().any(each => each.to == crew_address())
}

test "a bulletin is kept once, though nobody subscribes and its request is repeated" {
  now = Clock.monotonic()
  var broker = new_broker(now)
  spent = ticket_from(edit broker, base_address(), 9, now)
  for text in ["calm", "calm", "gale"] {
    _ = broker.ask(base_address(), signed_bulletin(spent, "wx {text}"), now)
  }

  expect broker.archive.count("wx") == 1 and broker.archive.line("wx", 0) == "wx calm".bytes
}

test "a keepalive is answered if it has missed a copy that can't still be on its way" {
  (round_trip, transit) = each((0s, 100ms), (600ms, 1300ms), (9s, 3s))
  start = Clock.monotonic() + 1h
  var broker = new_broker(start - 1h)
  ticket = ticket_from(edit broker, crew_address(), 1, start - round_trip)
  _ = broker.ask(crew_address(), :subscribe_to_catch_up(ticket, ["wx"]), start)
  spent = ticket_from(edit broker, base_address(), 9, start)
  _ = broker.ask(base_address(), signed_bulletin(spent, "wx calm"), start)

  (behind, late) = (Request.keepalive(1, 0, mark_of([0])), start + transit + 1ms)
  expect broker.ask(crew_address(), behind, start + transit).is_empty()
  expect broker.ask(crew_address(), :keepalive(1, 0, mark_of([1])), late).is_empty()
  expect broker.ask(base_address(), behind, late) == [:refused(1, :no_session)]
  expect broker.roster.total().catch_up == 0

  expect broker.ask(crew_address(), behind, late)
    == [:standing(1, Standing { run: 7, extents: [Extent { count: 1, kept: 1 }] })]
  expect broker.roster.total().catch_up == 28 + 23
}

test "a mark means nothing to a session that doesn't catch up" {
  now = Clock.monotonic()
  var broker = new_broker(now)
  _ = broker.subscribe(crew_address(), ["wx"], now)
  expect broker.ask(crew_address(), :keepalive(1, 0, mark_of([5])), now).is_empty()
}

test "whatever a session asks for, it's sent each bulletin once, and few answers besides" (
  seed: u64,
) {
  var rng = random.new(seed), now = Clock.monotonic()
  start = now
  topics: Topics = List.filled_by(1 + rng.below(16), _ => ["wx", "route"][rng.below(2)])
  count = 1 + rng.below(200)
  var broker = stocked_broker(topics, count, now)

  // It goes round some of the bulletins, in either direction, or else asks at random.
  (reach, stride, interval) = (1 + rng.below(count), rng.below(18) - 8, rng.below(2000) * 1us)
  var answered = 0, bytes = 0
  for index in 0..2000 {
    back = if stride == 9 { rng.below(reach) } else { (index * stride).floor_mod(reach) }
    place = u8(rng.below(topics.size))
    wanted = Wanted { topic: place, first: count - 1 - back, count: 1 + rng.below(8) }
    answer = broker.ask(crew_address(), :fetch(1, wanted), now)
    if not answer.is_empty() { answered += 1 }
    bytes += 28 + 15 + answer.sum(notice => 28 + notice.size())
    now += interval
  }

  expect answered <= bulletin.distinct(topics).size * count + 100 + (now - start).ms() / 100
  expect broker.roster.total().catch_up == bytes
}

test "a session may go back 100 times at once and 10 times a second, and forward at any rate" {
  now = Clock.monotonic()
  var broker = stocked_broker(["wx"], count: 90, now: now)
  again = Request.fetch(1, Wanted { topic: 0, first: 0, count: 1 })
  expect broker.ask(crew_address(), :fetch(1, Wanted { topic: 0, first: 0, count: 8 }), now).size
    == 8
  for (at, allowed) in [(now, 100), (now + 1s, 10)] {
    for index in 0..200 {
      expect broker.ask(crew_address(), again, at).is_empty() == (index >= allowed)
    }
  }

  for first in 8..90 {
    onward = Request.fetch(1, Wanted { topic: 0, first, count: 1 })
    expect broker.ask(crew_address(), onward, now + 1s).size == 1
  }

  // The limit is each session's own.
  ticket = ticket_from(edit broker, base_address(), 1, now)
  _ = broker.ask(base_address(), :subscribe_to_catch_up(ticket, ["wx"]), now + 1s)
  for _ in 0..2 { expect broker.ask(base_address(), again, now + 1s).size == 1 }
}
