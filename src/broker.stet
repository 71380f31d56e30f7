// What the broker does about each datagram. Nothing here waits or touches the network.
import net
import ./archive { Archive }
import ./bulletin { Bulletin }
import ./packet { Notice, Outgoing, Refusal, Request }
import ./roster { Roster, bytes_of, cost_of }
import ./signing { SharedKey }
import ./subscription { Subscription, carries_on, has_confirmed, is_new }
import ./ticket { Issuer, Ticket }

pub data Publication { sender: net.Peer, ticket: Ticket, bulletin: Bulletin }

// A receipt is the latest publication from an address. It's kept until its ticket has expired.
pub type Broker {
  key: SharedKey,
  tickets: Issuer,
  pub readonly roster: Roster,
  pub readonly archive: Archive,
  receipts: Map<net.Peer, Publication> = Map(),
  history: ProofOnly<List<Publication>> = proof_only([]),  // all that has gone out
}
  claim every _, receipt in @receipts { @history.has(receipt) }
  claim every pub method except [handle] {
    @history == old @history and identical(@archive, old @archive)
  }
  claim every pub method except [expire] {
    @keeps_spent(old self, from: MonotonicTime.distant_past())
  }

pub type Purpose = publishing | subscribing

// The sender has used a ticket with this stamp for that purpose, or a later one, or it has expired.
pub spec fn Broker.is_spent(
  self,
  purpose: Purpose,
  sender: net.Peer,
  stamp: u64,
  now: MonotonicTime,
) -> Bool {
  latest = if purpose is :publishing {
    @receipts.get(sender)?.ticket.stamp
  } else {
    @roster.stamp_at(sender)
  }

  (latest is some(used) and stamp <= used) or not @tickets.is_current(stamp, now)
}

// Every ticket that was spent still is, at any time after `from`.
pub spec fn Broker.keeps_spent(self, was: Broker, from: MonotonicTime) -> Bool {
  every purpose: Purpose {
    every sender: net.Peer {
      every stamp: u64 {
        every now: MonotonicTime {
          if now >= from and was.is_spent(purpose, sender, stamp, now) {
            @is_spent(purpose, sender, stamp, now)
          }
        }
      }
    }
  }
}

// The request was signed with the key, and has a good ticket that was issued to its sender.
spec fn Broker.is_authorized(
  self,
  sender: net.Peer,
  request: Request?,
  now: MonotonicTime,
) -> Bool {
  request is some(:command(ticket, signature, command))
    and @tickets.is_good(ticket, sender, now)
    and @key.has_signed(ticket, command, signature)
}

// The bulletin in an authorized request whose ticket isn't spent.
pub spec fn Broker.bulletin_in(
  self,
  sender: net.Peer,
  request: Request?,
  now: MonotonicTime,
) -> Bulletin? {
  some(:command(ticket, _, :publish(published))) = request else return none
  if @is_spent(:publishing, sender, ticket.stamp, now) { return none }
  if @is_authorized(sender, request, now) { published } else { none }
}

// What a request may do to the session at its sender's address.
pub spec fn Broker.allows(
  self,
  sender: net.Peer,
  request: Request?,
  now: MonotonicTime,
  next: Subscription?,
) -> Bool {
  current = @roster.subscription_at(sender)
  match request {
    // A newcomer may find no room.
    some(:subscribe(ticket, topics) | :subscribe_to_catch_up(ticket, topics))
      if @can_subscribe(sender, ticket, now) => is_new(
        next,
        ticket.id,
        topics,
        catches_up: request is some(:subscribe_to_catch_up(_, _)),
      ) or (current is none and next is none)
    some(:confirm(id, count) | :keepalive(id, count, _))
      if current is some(it) and it.session.id == id and it.session.table().size == count =>
        has_confirmed(it, next)
    some(:leave(id)) if current?.session.id == id => next is none
    else => carries_on(current, next)
  }
}

spec fn Broker.can_subscribe(self, sender: net.Peer, ticket: Ticket, now: MonotonicTime) -> Bool {
  @tickets.is_good(ticket, sender, now) and not @is_spent(:subscribing, sender, ticket.stamp, now)
}

// The catching-up session at this address, if the request has its id.
spec fn Broker.catching_up_session(self, sender: net.Peer, request: Request?) -> Subscription? {
  it = try @roster.subscription_at(sender)
  if it.session.catches_up and request?.id() == it.session.id { it } else { none }
}

// At most one datagram goes out, to the sender, and it's neither a bulletin nor an offer.
spec fn is_just_an_answer(sent: [Outgoing], sender: net.Peer) -> Bool {
  sent.size <= 1 and every each in sent {
    each.to == sender and each.notice is :ticket(_) | :accepted(_) | :refused(_, _) | :report(_, _)
  }
}

spec fn is_just_a_standing(sent: [Outgoing], to: Subscription, archive: Archive) -> Bool {
  sent.size == 1 and to.is_standing(sent[0].notice, archive)
}

pub fn Broker.new(key: SharedKey, tickets: Issuer, roster: Roster, archive: Archive) -> Broker {
  claim result.history.is_empty()

  Broker { key, tickets, roster, archive }
}

// Returns what to send. A datagram that isn't a request is ignored.
pub fn Broker.handle(
  edit self,
  sender: net.Peer,
  datagram: [u8],
  now: MonotonicTime,
) -> List<Outgoing> {
  spec asked = packet.read_request(datagram)

  // A bulletin goes out just when a key holder sends it with an unspent ticket, which it spends.
  claim match (old self).bulletin_in(sender, asked, now) {
    some(published) => result.size >= 1
      and is_just_an_answer(result[..1], sender)
      and @roster.is_distribution(
        result[1..],
        published.topic,
        (old @archive).history(published.topic).size,
        published.line(),
      )
      and @roster.tally() == (old @roster).tally().plus(cost_of(result[1..], published.line()))
      and asked is some(:command(ticket, _, _))
      and @is_spent(:publishing, sender, ticket.stamp, MonotonicTime.distant_past())
    none => @catching_up_session(sender, asked) is not none
      or (is_just_an_answer(result, sender) and @roster.tally() == (old @roster).tally())
  }

  // A bulletin is numbered and kept just when it goes out.
  claim match (old self).bulletin_in(sender, asked, now) {
    some(published) => @archive.has_added(published, old @archive)
    none => identical(@archive, old @archive)
  }

  // A catching-up session is sent just what it asks for within its limit, or where its topics
  // stand. All of that counts as catching up, apart from its acceptance.
  claim if (old self).bulletin_in(sender, asked, now) is none
      and @catching_up_session(sender, asked) is some(it) {
    before = (old @roster).tally()
    (every each in result { each.to == sender }) and match asked {
      some(:fetch(_, wanted)) => (if (old @roster).is_over_limit(sender, wanted, now) {
        result.is_empty()
      } else {
        it.is_answer(result, wanted, @archive)
      })
        and @roster.tally()
          == before.plus_catch_up(roster.headers(sender) + datagram.size + bytes_of(result))
      some(:keepalive(_, _, _)) => (result.is_empty() or is_just_a_standing(result, it, @archive))
        and @roster.tally() == before.plus_catch_up(bytes_of(result))
      else => (is_just_an_answer(result, sender) or is_just_a_standing(result, it, @archive))
        and @roster.tally() == before
    }
  }

  // The history gains a bulletin just when it goes out, and no other bulletin is ever accepted. One
  // that doesn't go out changes nothing.
  claim if asked is some(:command(ticket, _, :publish(published))) {
    publication = Publication { sender, ticket, bulletin: published }
    (if (old self).bulletin_in(sender, asked, now) is none {
      identical(self, old self)
    } else {
      @history == old @history + [publication]
    })
      and every each in result {
        if each.notice is :accepted(_) { @history.has(publication) }
      }
  } else {
    @history == old @history
  }

  // Only a subscriber's own requests start, confirm or end its session. Starting it spends a
  // ticket.
  claim (old self).allows(sender, asked, now, next: @roster.subscription_at(sender))
  claim every peer: net.Peer {
    peer == sender or carries_on((old @roster).subscription_at(peer), @roster.subscription_at(peer))
  }

  claim if asked is some(:subscribe(ticket, _) | :subscribe_to_catch_up(ticket, _))
      and (old self).can_subscribe(sender, ticket, now) {
    @roster.subscription_at(sender) is none
      or @is_spent(:subscribing, sender, ticket.stamp, MonotonicTime.distant_past())
  }

  // Someone without the key can't make the broker send to anyone else. Nor can they make it send
  // more than they did, unless they have a catching-up session's address and id.
  claim if not (old self).is_authorized(sender, asked, now) {
    (result.sum(each => each.notice.size()) <= datagram.size
        or @catching_up_session(sender, asked) is not none)
      and every each in result { each.to == sender }
  }

  claim every each in result { each.notice is :report(_, _) or each.notice.size() <= 1200 }

  request = packet.read_request(datagram) else return []
  @answer(sender, request, now) catch refusal { reply(sender, :refused(request.id(), refusal)) }
}

// Forgets what has run out of time.
pub fn Broker.expire(edit self, now: MonotonicTime) {
  claim @keeps_spent(old self, from: now)
  claim @roster.tally() == (old @roster).tally()
  claim every peer: net.Peer {
    @roster.subscription_at(peer) is none
      or carries_on((old @roster).subscription_at(peer), @roster.subscription_at(peer))
  }

  @roster.expire(@tickets, now)
  @receipts.retain((_, receipt) => @tickets.is_current(receipt.ticket.stamp, now))
}

// Returns what tells the subscribers that their sessions are over, so that they subscribe again as
// soon as there's a broker.
pub fn Broker.shut_down(edit self) -> List<Outgoing> {
  claim every each in result { each.notice is :refused(_, _) }
  claim @roster.tally() == (old @roster).tally()

  ended = @roster.end_all()
  Console.print("total {@roster.total().summary()}")
  ended.flat_map(((peer, id)) => reply(peer, :refused(id, :no_session)))
}

// It's inline so that the proof of `handle` can see what it does.
inline fn Broker.answer(
  edit self,
  sender: net.Peer,
  request: Request,
  now: MonotonicTime,
) -> List<Outgoing> fails Refusal {
  match request {
    :hello(id) => reply(sender, :ticket(@tickets.issue(id, sender, now)))
    :subscribe(ticket, topics) | :subscribe_to_catch_up(ticket, topics) => {
      @check_ticket(sender, ticket, now)
      @roster.join(sender, ticket, topics, now, catches_up: request is :subscribe_to_catch_up(_, _))
      reply(sender, @roster.acceptance(sender, ticket.id, @archive))
    }
    :confirm(id, phrase_count) => {
      @roster.confirm(sender, id, phrase_count, now)
      []
    }
    :keepalive(id, phrase_count, mark) => {
      @roster.confirm(sender, id, phrase_count, now)
      @roster.check_mark(sender, mark, @archive, @tickets, now)
    }
    :fetch(id, wanted) => @roster.fetch(sender, id, wanted, @archive, now)
    :leave(id) => {
      @roster.leave(sender, id, now)
      []
    }
    :command(ticket, signature, command) => {
      @check_ticket(sender, ticket, now)
      if not @key.has_signed(ticket, command, signature) { fail :wrong_key }
      match command {
        :publish(published) => @publish_once(sender, ticket, published, now)
        :report(from) => reply(sender, :report(ticket.id, @roster.report(from)))
      }
    }
  }
}

fn Broker.check_ticket(self, sender: net.Peer, ticket: Ticket, now: MonotonicTime) fails Refusal {
  if not @tickets.is_good(ticket, sender, now) { fail :bad_ticket }
}

// A publisher repeats its request until it's answered, and only the first copy counts. Any other
// bulletin needs a later ticket.
fn Broker.publish_once(
  edit self,
  sender: net.Peer,
  spent: Ticket,
  published: Bulletin,
  now: MonotonicTime,
) -> List<Outgoing> fails Refusal {
  publication = Publication { sender, ticket: spent, bulletin: published }
  var outgoing = reply(sender, :accepted(spent.id))
  if @receipts.get(sender) is some(receipt) {
    if publication == receipt { return outgoing }
    if spent.stamp <= receipt.ticket.stamp { fail :bad_ticket }
  }

  @history = proof_only(@history + [publication])
  @receipts[sender] = publication
  number = @archive.add(published, now)
  outgoing.append(@roster.distribute(published.topic, number, published.line(), now))
  outgoing
}

fn reply(to: net.Peer, take notice: Notice) -> List<Outgoing> { [Outgoing { to, notice }] }
