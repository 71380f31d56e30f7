// What the broker does about each datagram. Nothing here waits or touches the network.
import net
import ./bulletin { Topics }
import ./packet { Notice, Refusal }
import ./roster { Roster, address_of }
import ./ticket { Issuer, Ticket }

pub data Outgoing { to: net.Peer, datagram: List<u8> }

pub type Broker { tickets: Issuer, roster: Roster }

pub fn Broker.new(tickets: Issuer, roster: Roster) -> Broker { Broker { tickets, roster } }

// Returns what to send. A datagram that isn't a request is ignored.
pub fn Broker.handle(
  edit self,
  sender: net.Peer,
  datagram: [u8],
  now: MonotonicTime,
) -> List<Outgoing> {
  match packet.read_request(datagram) else return [] {
    :hello(id) => reply(sender, :ticket(@tickets.issue(id, address_of(sender), now)))
    :subscribe(ticket, topics) => {
      @subscribe(sender, ticket, topics, now) catch refusal {
        return reply(sender, :refused(ticket.id, refusal))
      }

      reply(sender, :accepted(ticket.id))
    }
    :confirm(id, _) => {
      @roster.hear_from(sender, id, now) catch refusal {
        return reply(sender, :refused(id, refusal))
      }

      []
    }
    :leave(id) => {
      @roster.leave(sender, id, now)
      []
    }
  }
}

// Forgets what has run out of time.
pub fn Broker.expire(edit self, now: MonotonicTime) { @roster.expire(now) }

fn Broker.subscribe(
  edit self,
  sender: net.Peer,
  ticket: Ticket,
  topics: Topics,
  now: MonotonicTime,
) {
  if @tickets.valid_until(ticket, address_of(sender), now) is none { fail Refusal.bad_ticket }
  @roster.join(sender, ticket, topics, now)
}

fn reply(to: net.Peer, notice: Notice) -> List<Outgoing> {
  [Outgoing { to, datagram: notice.encode() }]
}
