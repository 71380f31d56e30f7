// What the broker does about each datagram. Nothing here waits or touches the network.
import net
import ./bulletin { Bulletin }
import ./packet { Notice, Outgoing, Refusal, Request }
import ./roster { Roster }
import ./signing { SharedKey }
import ./ticket { Issuer, Ticket }

// A receipt is the stamp of the latest ticket that an address has published with. It's kept until
// that ticket has expired.
pub type Broker {
  key: SharedKey,
  tickets: Issuer,
  roster: Roster,
  receipts: Map<net.Peer, u64> = Map(),
}

pub fn Broker.new(key: SharedKey, tickets: Issuer, roster: Roster) -> Broker {
  Broker { key, tickets, roster }
}

// Returns what to send. A datagram that isn't a request is ignored.
pub fn Broker.handle(
  edit self,
  sender: net.Peer,
  datagram: [u8],
  now: MonotonicTime,
) -> List<Outgoing> {
  request = packet.read_request(datagram) else return []
  @answer(sender, request, now) catch refusal { reply(sender, :refused(request.id(), refusal)) }
}

// Forgets what has run out of time.
pub fn Broker.expire(edit self, now: MonotonicTime) {
  @roster.expire(@tickets, now)
  @receipts.retain((_, stamp) => @tickets.is_current(stamp, now))
}

// Returns what tells the subscribers that their sessions are over, so that they subscribe again as
// soon as there's a broker.
pub fn Broker.shut_down(edit self) -> List<Outgoing> {
  ended = @roster.end_all()
  Console.print("total {@roster.total().summary()}")
  ended.flat_map(((peer, id)) => reply(peer, :refused(id, :no_session)))
}

fn Broker.answer(
  edit self,
  sender: net.Peer,
  request: Request,
  now: MonotonicTime,
) -> List<Outgoing> fails Refusal {
  match request {
    :hello(id) => reply(sender, :ticket(@tickets.issue(id, sender, now)))
    :subscribe(ticket, topics) => {
      @check_ticket(sender, ticket, now)
      @roster.join(sender, ticket, topics, now)
      reply(sender, :accepted(ticket.id))
    }
    :confirm(id, phrase_count) => {
      @roster.confirm(sender, id, phrase_count, now)
      []
    }
    :leave(id) => {
      @roster.leave(sender, id, now)
      []
    }
    :command(ticket, signature, command) => {
      @check_ticket(sender, ticket, now)
      if not @key.has_signed(ticket, command, signature) { fail :wrong_key }
      match command {
        :publish(published) => @publish_once(sender, ticket, published, now)
        :report(from) => reply(sender, :report(ticket.id, @roster.report(from)))
      }
    }
  }
}

fn Broker.check_ticket(self, sender: net.Peer, ticket: Ticket, now: MonotonicTime) fails Refusal {
  if not @tickets.is_good(ticket, sender, now) { fail :bad_ticket }
}

// A publisher repeats its request until it's answered, and only the first copy counts.
fn Broker.publish_once(
  edit self,
  sender: net.Peer,
  spent: Ticket,
  published: Bulletin,
  now: MonotonicTime,
) -> List<Outgoing> fails Refusal {
  var outgoing = reply(sender, :accepted(spent.id))
  if @receipts.get(sender) is some(receipt) {
    if spent.stamp == receipt { return outgoing }
    if spent.stamp < receipt { fail :bad_ticket }
  }

  @receipts[sender] = spent.stamp
  outgoing.append(@roster.distribute(published.topic, published.line(), now))
  outgoing
}

fn reply(to: net.Peer, take notice: Notice) -> List<Outgoing> { [Outgoing { to, notice }] }
