// A sender's address can be forged, so the broker acts only on a request that carries a ticket,
// which it sent to that address a moment ago. It keeps nothing for a ticket that it has issued.
import addr
import siphash

pub const lifetime = 2m

// A client picks a new random id for each session or command.
pub type Id = u32

pub data Ticket {
  id: Id,
  stamp: u64,  // in microseconds since the broker started. A later ticket has a larger one.
  seal: u64,
}

// The secret is new at each start, so a ticket doesn't outlive the broker that issued it.
pub type Issuer { secret: [u8; 16], started: MonotonicTime, last_stamp: Size = 0 }

pub fn Issuer.new(secret: [u8; 16], now: MonotonicTime) -> Issuer {
  Issuer { secret, started: now }
}

pub fn Issuer.issue(edit self, id: Id, to: addr.Endpoint, now: MonotonicTime) -> Ticket {
  @last_stamp = Size.of(max(@last_stamp + 1, (now - @started).micros()))
    else panic("no broker runs for 2,000 years")
  stamp = u64(@last_stamp)
  Ticket { id, stamp, seal: @seal(id, stamp, to) }
}

// Whether the ticket was issued to this sender, and hasn't expired.
pub fn Issuer.is_good(self, ticket: Ticket, sender: addr.Endpoint, now: MonotonicTime) -> Bool {
  ticket.seal == @seal(ticket.id, ticket.stamp, sender) and @is_current(ticket.stamp, now)
}

// Whether a ticket with this stamp has yet to expire. A stamp may be a little ahead of the clock,
// so that can be more than a lifetime after the ticket was used.
pub fn Issuer.is_current(self, stamp: u64, now: MonotonicTime) -> Bool {
  Int.of(stamp) is some(micros) and now < @started + micros * 1us + lifetime
}

fn Issuer.seal(self, id: Id, stamp: u64, holder: addr.Endpoint) -> u64 {
  var sealed = holder.address.bytes()
  sealed.put_be16(holder.port)
  sealed.put_be32(id)
  sealed.put_be64(stamp)
  siphash.siphash(@secret, sealed)
}
