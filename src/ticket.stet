// A sender's address can be forged, so the broker acts only on a request that carries a ticket,
// which it sent to that address a moment ago. It keeps nothing for a ticket that it has issued.
import addr
import net
import siphash

pub const lifetime = 2m

// A client picks a new random id for each session or command.
pub type Id = u32

pub fn random_id() -> Id { u32(Random.below(1 << 32)) }

pub data Ticket {
  id: Id,
  stamp: u64,  // in microseconds since the broker started. A later ticket has a larger one.
  seal: u64,
}

// The secret is new at each start, so a ticket doesn't outlive the broker that issued it.
pub type Issuer { secret: [u8; 16], started: MonotonicTime, last_stamp: Size = 0 }

pub fn Issuer.new(secret: [u8; 16], now: MonotonicTime) -> Issuer {
  Issuer { secret, started: now }
}

pub fn Issuer.issue(edit self, id: Id, to: net.Peer, now: MonotonicTime) -> Ticket {
  claim result.id == id and @is_good(result, to, now)
  claim old @last_stamp < result.stamp == @last_stamp

  @last_stamp = Size.of(max(@last_stamp + 1, (now - @started).micros()))
    else panic("no broker runs for 2,000 years")
  stamp = u64(@last_stamp)
  Ticket { id, stamp, seal: @seal(id, stamp, to) }
}

// Whether the ticket was issued to this sender, and hasn't expired.
pub fn Issuer.is_good(self, ticket: Ticket, sender: net.Peer, now: MonotonicTime) -> Bool {
  // Anyone can have a ticket checked, from any address.
  claim never panics

  spec seal = siphash.siphash(@secret, sealed_bytes(ticket.id, ticket.stamp, sender))
  claim result == (ticket.seal == seal and (now - @started).micros() - ticket.stamp < 120_000_000)

  ticket.seal == @seal(ticket.id, ticket.stamp, sender) and @is_current(ticket.stamp, now)
}

// Whether a ticket with this stamp has yet to expire. A stamp may be a little ahead of the clock,
// so that can be more than a lifetime after the ticket was used.
pub fn Issuer.is_current(self, stamp: u64, now: MonotonicTime) -> Bool {
  (now - @started).micros() - lifetime.micros() < stamp
}

// How long after its issue a ticket with this stamp was used, if that was at `used`.
pub fn Issuer.age(self, stamp: u64, used: MonotonicTime) -> Duration {
  used - @started - 1us * (Int.of(stamp) else panic("only a good ticket is used"))
}

fn Issuer.seal(self, id: Id, stamp: u64, holder: net.Peer) -> u64 {
  siphash.siphash(@secret, sealed_bytes(id, stamp, holder))
}

// The zone tells apart two senders that have the same link-local address on different links.
fn sealed_bytes(id: Id, stamp: u64, holder: net.Peer) -> List<u8> {
  endpoint = address_of(holder)
  var sealed = List<u8>()
  sealed.put_be32(id)
  sealed.put_be64(stamp)
  sealed.put_be32(holder.zone)
  sealed.put_be16(endpoint.port)
  sealed.append(endpoint.address.bytes())
  sealed
}

// A seal covers its ticket and everything that the broker tells senders apart by.
pub proof fn seal_covers_all(a: Ticket, ann: net.Peer, b: Ticket, bob: net.Peer) {
  claim if sealed_bytes(a.id, a.stamp, ann) == sealed_bytes(b.id, b.stamp, bob) {
    a.id == b.id and a.stamp == b.stamp and ann == bob
  }
}

// The library takes a sender that's all zeros for a Unix socket's, and gives it no endpoint. Over
// UDP, that's a datagram from [::]:0.
pub fn address_of(peer: net.Peer) -> addr.Endpoint {
  peer.endpoint() else addr.Endpoint { address: :v6(0, 0), port: 0 }
}
