// Who is subscribed. An address has at most one session at a time.
//
// This file has the seats and their quotas, and its parts have what is sent to them and counted.
part roster_sending, roster_catch_up, roster_report

import addr
import net
import ./allowance { Allowance }
import ./archive { Archive }
import ./bulletin { Number, Topic, Topics }
import ./packet { Notice, Outgoing, Page, Refusal, Wanted }
import ./progress { Mark }
import ./savings { Savings, Tally }
import ./session { Session, numbered_prefix }
import ./subscription { Subscription, carries_on, has_confirmed, is_new }
import ./ticket { Id, Issuer, Ticket, address_of }

// A session ends if its subscriber is silent for this long.
pub const silence_limit = 30m

pub data Quota { total: Size, per_network: Size }

// A seat outlasts its session until the ticket has expired. Otherwise a late copy of the request
// could start the same session again.
type Seat {
  stamp: u64,
  network: addr.Addr,
  joined: MonotonicTime,
  expires: MonotonicTime,
  subscription: Subscription?,
  allowance: Allowance,
}

pub type Roster {
  quota: Quota,
  seats: Map<net.Peer, Seat> = Map(),
  past: Savings = Savings {},  // of the sessions that have ended
}
  claim every peer, seat in @seats {
    if seat.subscription is some(subscription) { subscription.session.header_size == headers(peer) }
  }

  // Only sending and fetching change the totals, however sessions start and end.
  claim every method except [distribute, fetch, check_mark] { @tally() == (old self).tally() }
  claim every method except [join, expire] {
    every peer: net.Peer { @stamp_at(peer) == (old self).stamp_at(peer) }
  }

// UDP's header has 8 bytes, IPv4's has 20 and IPv6's has 40.
pub spec fn headers(peer: net.Peer) -> Int {
  8 + if peer.endpoint() is some(endpoint) and endpoint.address is :v4(_) { 20 } else { 40 }
}

pub spec fn Roster.subscription_at(self, peer: net.Peer) -> Subscription? {
  (try @seats.get(peer)).subscription
}

// The stamp of the latest ticket that an address has subscribed with, if that's still remembered.
pub spec fn Roster.stamp_at(self, peer: net.Peer) -> u64? { @seats.get(peer)?.stamp }

pub spec fn Roster.differs_only_at(self, was: Roster, peer: net.Peer) -> Bool {
  every other: net.Peer {
    other == peer or identical(@seats.get(other), was.seats.get(other))
  }
}

pub fn Roster.new(quota: Quota) -> Roster {
  claim every peer: net.Peer { result.subscription_at(peer) is none }
  claim result.tally() == Savings {}.tally()

  Roster { quota }
}

// Starts a session in place of any older one at this address. Repeating a request changes nothing.
// The caller has checked the ticket.
pub fn Roster.join(
  edit self,
  peer: net.Peer,
  ticket: Ticket,
  topics: Topics,
  now: MonotonicTime,
  catches_up: Bool = false,
) fails Refusal {
  spec is_used = (old self).stamp_at(peer) is some(stamp) and ticket.stamp <= stamp
  claim @differs_only_at(old self, peer)
  claim if is_used or fails {
    identical(self, old self)
  } else {
    @stamp_at(peer) == ticket.stamp
      and is_new(@subscription_at(peer), ticket.id, topics, catches_up)
  }

  claim if not is_used and (old self).stamp_at(peer) is not none { succeeds }

  address = address_of(peer).address
  network = network_of(address)
  if @seats.get(peer) is some(seat) {
    if ticket.stamp == seat.stamp and seat.subscription is not none { return }
    if ticket.stamp <= seat.stamp { fail :bad_ticket }
  } else if not @has_room(network) {
    fail :full
  }

  @end_session(peer)
  subscription = Subscription {
    topics,
    session: Session.new(ticket.id, header_size(address), catches_up),
  }

  @seats[peer] = Seat {
    stamp: ticket.stamp,
    network,
    joined: now,
    expires: now + silence_limit,
    subscription,
    allowance: Allowance.new(now),
  }
}

pub fn Roster.session_id(self, peer: net.Peer) -> Id? { @seats.get(peer)?.subscription?.session.id }

// Takes a confirmation, which also shows that the subscriber is still there.
pub fn Roster.confirm(edit self, peer: net.Peer, id: Id, phrase_count: u16, now: MonotonicTime)
    fails Refusal {
  spec was = (old self).subscription_at(peer)
  claim @differs_only_at(old self, peer)
  claim succeeds == (was?.session.id == id)
  claim if fails { identical(self, old self) }
  claim if was is some(it) and it.session.id == id and it.session.table().size == phrase_count {
    has_confirmed(it, @subscription_at(peer))
  } else {
    carries_on(was, @subscription_at(peer))
  }

  edit seat = @seats.get(peer) else fail :no_session
  edit subscription = seat.subscription else fail :no_session
  if subscription.session.id != id { fail :no_session }
  subscription.session.confirm(phrase_count)
  seat.expires = now + silence_limit
}

pub fn Roster.leave(edit self, peer: net.Peer, id: Id, now: MonotonicTime) {
  claim @differs_only_at(old self, peer)
  claim if (old self).subscription_at(peer)?.session.id == id {
    @subscription_at(peer) is none
  } else {
    identical(self, old self)
  }

  if @session_id(peer) != id { return }
  @seats[peer].expires = now + ticket.lifetime
  @end_session(peer)
}

pub fn Roster.expire(edit self, tickets: Issuer, now: MonotonicTime) {
  claim every peer: net.Peer {
    @subscription_at(peer) is none
      or identical(@subscription_at(peer), (old self).subscription_at(peer))
  }

  // A ticket is remembered for as long as it could be used.
  claim every peer: net.Peer {
    if (old self).stamp_at(peer) is some(stamp) and tickets.is_current(stamp, now) {
      @stamp_at(peer) == stamp
    }
  }

  for peer in @seats.keys().filter(peer => @seats[peer].has_lapsed(tickets, now)) {
    @end_session(peer)
    _ = @seats.swap_remove(peer)
  }
}

// Ends every session, and returns whose they were.
pub fn Roster.end_all(edit self) -> List<(net.Peer, Id)> {
  ended = @seats.filter_map((peer, seat) => (peer, try seat.subscription?.session.id))
  for (peer, _) in ended { @end_session(peer) }
  ended
}

fn Seat.has_lapsed(self, tickets: Issuer, now: MonotonicTime) -> Bool {
  now >= @expires and not tickets.is_current(@stamp, now)
}

fn Roster.end_session(edit self, peer: net.Peer) {
  claim @differs_only_at(old self, peer) and @subscription_at(peer) is none

  edit seat = @seats.get(peer) else return
  subscription = seat.subscription.take() else return
  @past.add(subscription.session.savings)
  Console.print("ended {describe(peer, subscription.session)}")
}

fn Roster.has_room(self, network: addr.Addr) -> Bool {
  @seats.size < @quota.total
    and @seats.count((_, seat) => seat.network == network) < @quota.per_network
}

// What IP and UDP add to each datagram.
fn header_size(address: addr.Addr) -> u8 {
  if address.unmapped() is :v4(_) { 28 } else { 48 }
}

// One IPv4 address or one IPv6 /48, which is what a single customer may have.
fn network_of(address: addr.Addr) -> addr.Addr {
  match address.unmapped() {
    :v4(number) => :v4(number)
    :v6(high, _) => :v6(high & ~0xffff, 0)
  }
}

expect network_of(:v6(0x2001_0db8_0001_0002, 9)) == :v6(0x2001_0db8_0001_0000, 0)
expect network_of(:v6(0, 0xffff_0a00_0001)) == :v4(0x0a00_0001)
expect header_size(:v6(0, 0xffff_0a00_0001)) == 28 and header_size(:v6(1, 1)) == 48
