// Who is subscribed. An address has at most one session at a time.
import addr
import net
import ./allowance { Allowance }
import ./archive { Archive }
import ./bulletin { Number, Topic, Topics }
import ./packet { Notice, Outgoing, Page, Refusal, Wanted }
import ./progress { Mark }
import ./savings { Savings, Tally }
import ./session { Session, numbered_prefix }
import ./subscription { Subscription, carries_on, has_confirmed, is_new }
import ./ticket { Id, Issuer, Ticket, address_of }

// A session ends if its subscriber is silent for this long.
pub const silence_limit = 30m

// No line of a report is longer, even with an IPv6 address and the largest numbers.
const max_line_size = 247

pub data Quota { total: Size, per_network: Size }

// A seat outlasts its session until the ticket has expired. Otherwise a late copy of the request
// could start the same session again.
type Seat {
  stamp: u64,
  network: addr.Addr,
  joined: MonotonicTime,
  expires: MonotonicTime,
  subscription: Subscription?,
  allowance: Allowance,
}

pub type Roster {
  quota: Quota,
  seats: Map<net.Peer, Seat> = Map(),
  past: Savings = Savings {},  // of the sessions that have ended
}
  claim every peer, seat in @seats {
    if seat.subscription is some(subscription) { subscription.session.header_size == headers(peer) }
  }

  // Only sending and fetching change the totals, however sessions start and end.
  claim every method except [distribute, fetch, check_mark] { @tally() == (old self).tally() }
  claim every method except [join, expire] {
    every peer: net.Peer { @stamp_at(peer) == (old self).stamp_at(peer) }
  }

// UDP's header has 8 bytes, IPv4's has 20 and IPv6's has 40.
pub spec fn headers(peer: net.Peer) -> Int {
  8 + if peer.endpoint() is some(endpoint) and endpoint.address is :v4(_) { 20 } else { 40 }
}

pub spec fn Roster.subscription_at(self, peer: net.Peer) -> Subscription? {
  (try @seats.get(peer)).subscription
}

// The stamp of the latest ticket that an address has subscribed with, if that's still remembered.
pub spec fn Roster.stamp_at(self, peer: net.Peer) -> u64? { @seats.get(peer)?.stamp }

pub spec fn Roster.differs_only_at(self, was: Roster, peer: net.Peer) -> Bool {
  every other: net.Peer {
    other == peer or identical(@seats.get(other), was.seats.get(other))
  }
}

pub spec fn Roster.is_reader(self, peer: net.Peer, topic: Topic) -> Bool {
  @subscription_at(peer) is some(subscription) and subscription.topics.has(topic)
}

// Each subscriber to the topic is sent one copy of the line, and perhaps its session's offer.
// Nobody else is sent anything.
pub spec fn Roster.is_distribution(
  self,
  sent: [Outgoing],
  topic: Topic,
  number: Int,
  line: [u8],
) -> Bool {
  (every peer: net.Peer {
    copies_to(peer, sent) == if @is_reader(peer, topic) { 1 } else { 0 }
  })
    and every each in sent {
      is_due(each.notice, @subscription_at(each.to), topic, number, line)
    }
}

spec fn copies_to(peer: net.Peer, sent: [Outgoing]) -> Int {
  sent.count(each => each.to == peer and is_copy(each.notice))
}

spec fn is_due(notice: Notice, to: Subscription?, topic: Topic, number: Int, line: [u8]) -> Bool {
  some(Subscription { topics, session }) = to else return false
  is_right = session.means(notice, number, line) and session.is_shortest(notice, number, line)
  topics.has(topic) and (is_right or session.is_offering(notice))
}

// The session at this address has fetched too much for this request to be answered.
pub spec fn Roster.is_over_limit(self, peer: net.Peer, wanted: Wanted, now: MonotonicTime) -> Bool {
  @seats.get(peer) is some(seat)
    and seat.subscription?.topics.get(Int(wanted.topic)) is some(topic)
    and seat.allowance.is_exceeded(topic, wanted, now)
}

// What these datagrams put on the wire.
pub spec fn bytes_of(sent: [Outgoing]) -> Int {
  sent.sum(each => headers(each.to) + each.notice.size())
}

// The savings of every session, past or present.
pub spec fn Roster.tally(self) -> Tally { @past.tally().plus(tally_of(@seats.values())) }

spec fn tally_of(seats: [Seat]) -> Tally {
  Tally {
    bulletins: seats.sum(seat => seat.subscription?.session.savings.bulletins else 0),
    plain: seats.sum(seat => seat.subscription?.session.savings.plain else 0),
    sent: seats.sum(seat => seat.subscription?.session.savings.sent else 0),
    teaching: seats.sum(seat => seat.subscription?.session.savings.teaching else 0),
    catch_up: seats.sum(seat => seat.subscription?.session.savings.catch_up else 0),
  }
}

// What these datagrams put on the wire, and what their copies of the line would have without codes.
// An offer is answered with seven bytes.
pub spec fn cost_of(sent: [Outgoing], line: [u8]) -> Tally {
  Tally {
    bulletins: sent.count(each => is_copy(each.notice)),
    plain: sent.sum(each => match each.notice {
      :plain(_) | :coded(_, _) => headers(each.to) + 1 + line.size
      :numbered_plain(_, number, _) | :numbered_coded(_, number, _) =>
        headers(each.to) + numbered_prefix(number) + line.size
      else => 0
    }),
    sent: sent.sum(each => if is_copy(each.notice) {
      headers(each.to) + each.notice.size()
    } else {
      0
    }),
    teaching: sent.sum(each => if each.notice is :offer(_, _, _) {
      2 * headers(each.to) + each.notice.size() + 7
    } else {
      0
    }),
    catch_up: 0,
  }
}

pub spec fn is_copy(notice: Notice) -> Bool {
  notice is :plain(_) | :coded(_, _) | :numbered_plain(_, _, _) | :numbered_coded(_, _, _)
}

pub fn Roster.new(quota: Quota) -> Roster {
  claim every peer: net.Peer { result.subscription_at(peer) is none }
  claim result.tally() == Savings {}.tally()

  Roster { quota }
}

// Starts a session in place of any older one at this address. Repeating a request changes nothing.
// The caller has checked the ticket.
pub fn Roster.join(
  edit self,
  peer: net.Peer,
  ticket: Ticket,
  topics: Topics,
  now: MonotonicTime,
  catches_up: Bool = false,
) fails Refusal {
  spec is_used = (old self).stamp_at(peer) is some(stamp) and ticket.stamp <= stamp
  claim @differs_only_at(old self, peer)
  claim if is_used or fails {
    identical(self, old self)
  } else {
    @stamp_at(peer) == ticket.stamp
      and is_new(@subscription_at(peer), ticket.id, topics, catches_up)
  }

  claim if not is_used and (old self).stamp_at(peer) is not none { succeeds }

  address = address_of(peer).address
  network = network_of(address)
  if @seats.get(peer) is some(seat) {
    if ticket.stamp == seat.stamp and seat.subscription is not none { return }
    if ticket.stamp <= seat.stamp { fail :bad_ticket }
  } else if not @has_room(network) {
    fail :full
  }

  @end_session(peer)
  subscription = Subscription {
    topics,
    session: Session.new(ticket.id, header_size(address), catches_up),
  }

  @seats[peer] = Seat {
    stamp: ticket.stamp,
    network,
    joined: now,
    expires: now + silence_limit,
    subscription,
    allowance: Allowance.new(now),
  }
}

pub fn Roster.session_id(self, peer: net.Peer) -> Id? { @seats.get(peer)?.subscription?.session.id }

// What tells a subscriber that it has its session. One that catches up has to know where its
// topics stand.
pub fn Roster.acceptance(self, peer: net.Peer, id: Id, archive: Archive) -> Notice {
  claim if @subscription_at(peer) is some(it) and it.session.id == id and it.session.catches_up {
    it.is_standing(result, archive)
  } else {
    result == :accepted(id)
  }

  if @seats.get(peer)?.subscription is some(it) and it.session.id == id and it.session.catches_up {
    return it.standing(archive)
  }

  :accepted(id)
}

// Takes a confirmation, which also shows that the subscriber is still there.
pub fn Roster.confirm(edit self, peer: net.Peer, id: Id, phrase_count: u16, now: MonotonicTime)
    fails Refusal {
  spec was = (old self).subscription_at(peer)
  claim @differs_only_at(old self, peer)
  claim succeeds == (was?.session.id == id)
  claim if fails { identical(self, old self) }
  claim if was is some(it) and it.session.id == id and it.session.table().size == phrase_count {
    has_confirmed(it, @subscription_at(peer))
  } else {
    carries_on(was, @subscription_at(peer))
  }

  edit seat = @seats.get(peer) else fail :no_session
  edit subscription = seat.subscription else fail :no_session
  if subscription.session.id != id { fail :no_session }
  subscription.session.confirm(phrase_count)
  seat.expires = now + silence_limit
}

pub fn Roster.leave(edit self, peer: net.Peer, id: Id, now: MonotonicTime) {
  claim @differs_only_at(old self, peer)
  claim if (old self).subscription_at(peer)?.session.id == id {
    @subscription_at(peer) is none
  } else {
    identical(self, old self)
  }

  if @session_id(peer) != id { return }
  @seats[peer].expires = now + ticket.lifetime
  @end_session(peer)
}

// Returns a copy of the line for each subscriber to its topic, and the offers that are due.
pub fn Roster.distribute(
  edit self,
  topic: Topic,
  number: Number,
  line: [u8],
  now: MonotonicTime,
) -> List<Outgoing> {
  claim @is_distribution(result, topic, number, line)
  claim @tally() == (old self).tally().plus(cost_of(result, line))
  claim every peer: net.Peer {
    carries_on((old self).subscription_at(peer), @subscription_at(peer))
  }

  var outgoing = List<Outgoing>()
  for to, edit seat in @seats {
    invariant @tally() == (old self).tally().plus(cost_of(outgoing, line))
    invariant every peer: net.Peer {
      copies_to(peer, outgoing)
        == if @is_reader(peer, topic) and not _rest.has(peer) { 1 } else { 0 }
    }

    invariant every each in outgoing {
      not _rest.has(each.to) and is_due(each.notice, @subscription_at(each.to), topic, number, line)
    }

    if edit seat.subscription is some(subscription) and subscription.topics.has(topic) {
      send(edit subscription.session, to, number, line, now, edit outgoing)
    }
  }

  outgoing
}

// Adds one subscriber's datagrams to `outgoing`. Its savings grow by just what those cost.
fn send(
  edit session: Session,
  to: net.Peer,
  number: Number,
  line: [u8],
  now: MonotonicTime,
  edit outgoing: List<Outgoing>,
) {
  proved require session.header_size == headers(to)
  claim session.savings.tally().plus(cost_of(old outgoing, line))
    == (old session).savings.tally().plus(cost_of(outgoing, line))

  outgoing.push(Outgoing { to, notice: session.copy_of(number, line) })
  if session.offer_due(now) is some(notice) { outgoing.push(Outgoing { to, notice }) }
}

// Tells a catching-up session where its topics stand, if its keepalive shows that it has missed a
// copy.
pub fn Roster.check_mark(
  edit self,
  peer: net.Peer,
  mark: Mark,
  archive: Archive,
  tickets: Issuer,
  now: MonotonicTime,
) -> List<Outgoing> {
  claim @differs_only_at(old self, peer)
    and carries_on((old self).subscription_at(peer), @subscription_at(peer))
  claim @tally() == (old self).tally().plus_catch_up(bytes_of(result))
  claim result.size <= 1 and every each in result {
    each.to == peer and @subscription_at(peer) is some(it) and it.is_standing(each.notice, archive)
  }

  edit seat = @seats.get(peer) else return []
  since = now - progress.transit_time(round_trip: tickets.age(seat.stamp, seat.joined))
  edit subscription = seat.subscription else return []
  if not subscription.session.catches_up or archive.had_mark(subscription.topics, mark, since) {
    return []
  }

  notice = subscription.standing(archive)
  subscription.session.count_catch_up(notice.size())
  [Outgoing { to: peer, notice }]
}

// Answers a catching-up session's request for bulletins, or just counts it if it's over the limit.
pub fn Roster.fetch(
  edit self,
  peer: net.Peer,
  id: Id,
  wanted: Wanted,
  archive: Archive,
  now: MonotonicTime,
) -> List<Outgoing> fails Refusal {
  spec was = (old self).subscription_at(peer)
  claim @differs_only_at(old self, peer) and carries_on(was, @subscription_at(peer))
  claim succeeds == (was is some(it) and it.session.id == id and it.session.catches_up)
  claim if fails { identical(self, old self) }
  claim if succeeds {
    @subscription_at(peer) is some(it)
      and (if (old self).is_over_limit(peer, wanted, now) {
        result.is_empty()
      } else {
        it.is_answer(result, wanted, archive)
      })
      and @tally() == (old self).tally().plus_catch_up(headers(peer) + 15 + bytes_of(result))
      and every each in result { each.to == peer }
  }

  edit seat = @seats.get(peer) else fail :no_session
  edit subscription = seat.subscription else fail :no_session
  if subscription.session.id != id or not subscription.session.catches_up { fail :no_session }

  subscription.session.count_catch_up(packet.fetch_size)
  topic = subscription.topics.get(Int(wanted.topic)) else return []
  if not seat.allowance.spend(topic, wanted, archive.count(topic), now) { return [] }
  outgoing = subscription.look_up(peer, topic, wanted, archive)
  count_answer(edit subscription.session, outgoing)
  outgoing
}

fn count_answer(edit session: Session, outgoing: [Outgoing]) {
  proved require every each in outgoing { session.header_size == headers(each.to) }
  claim session.savings.tally() == (old session).savings.tally().plus_catch_up(bytes_of(outgoing))
  claim session.is_as_taught(old session)

  for each in outgoing { session.count_catch_up(each.notice.size()) }
}

pub fn Roster.expire(edit self, tickets: Issuer, now: MonotonicTime) {
  claim every peer: net.Peer {
    @subscription_at(peer) is none
      or identical(@subscription_at(peer), (old self).subscription_at(peer))
  }

  // A ticket is remembered for as long as it could be used.
  claim every peer: net.Peer {
    if (old self).stamp_at(peer) is some(stamp) and tickets.is_current(stamp, now) {
      @stamp_at(peer) == stamp
    }
  }

  for peer in @seats.keys().filter(peer => @seats[peer].has_lapsed(tickets, now)) {
    @end_session(peer)
    _ = @seats.swap_remove(peer)
  }
}

// Ends every session, and returns whose they were.
pub fn Roster.end_all(edit self) -> List<(net.Peer, Id)> {
  ended = @seats.filter_map((peer, seat) => (peer, try seat.subscription?.session.id))
  for (peer, _) in ended { @end_session(peer) }
  ended
}

// The savings of every session since the broker started.
pub fn Roster.total(self) -> Savings {
  claim result.tally() == @tally()

  var total = @past
  for _, seat in @seats {
    if seat.subscription is some(subscription) { total.add(subscription.session.savings) }
  }

  total
}

// Returns a line for each session from the stamp `from` on, oldest first, and then the total. It
// stops early if the datagram is full.
pub fn Roster.report(self, from: u64) -> Page {
  var peers = @seats.keys().filter(peer => @seats[peer].stamp >= from)
  peers.sort_by(peer => @seats[peer].stamp)

  var text = ""
  for peer in peers {
    seat = @seats[peer]
    subscription = seat.subscription else continue
    if text.size > packet.max_page_size - 2 * max_line_size {
      return Page { text: text.bytes, next: seat.stamp }
    }

    text.add("{describe(peer, subscription.session)}\n")
  }

  Page { text: "{text}total {@total().summary()}\n".bytes, next: 0 }
}

fn Seat.has_lapsed(self, tickets: Issuer, now: MonotonicTime) -> Bool {
  now >= @expires and not tickets.is_current(@stamp, now)
}

fn Roster.end_session(edit self, peer: net.Peer) {
  claim @differs_only_at(old self, peer) and @subscription_at(peer) is none

  edit seat = @seats.get(peer) else return
  subscription = seat.subscription.take() else return
  @past.add(subscription.session.savings)
  Console.print("ended {describe(peer, subscription.session)}")
}

fn describe(peer: net.Peer, session: Session) -> Text {
  "{address_of(peer)} phrases={session.confirmed.size()} {session.savings.summary()}"
}

fn Roster.has_room(self, network: addr.Addr) -> Bool {
  @seats.size < @quota.total
    and @seats.count((_, seat) => seat.network == network) < @quota.per_network
}

// What IP and UDP add to each datagram.
fn header_size(address: addr.Addr) -> u8 {
  if address.unmapped() is :v4(_) { 28 } else { 48 }
}

// One IPv4 address or one IPv6 /48, which is what a single customer may have.
fn network_of(address: addr.Addr) -> addr.Addr {
  match address.unmapped() {
    :v4(number) => :v4(number)
    :v6(high, _) => :v6(high & ~0xffff, 0)
  }
}

expect network_of(:v6(0x2001_0db8_0001_0002, 9)) == :v6(0x2001_0db8_0001_0000, 0)
expect network_of(:v6(0, 0xffff_0a00_0001)) == :v4(0x0a00_0001)
expect header_size(:v6(0, 0xffff_0a00_0001)) == 28 and header_size(:v6(1, 1)) == 48
