// What the broker does about each datagram. Nothing here waits or touches the network.
import net
import ./packet { Notice }
import ./ticket { Issuer }

pub data Outgoing { to: net.Peer, datagram: List<u8> }

pub type Broker { tickets: Issuer }

pub fn Broker.new(tickets: Issuer) -> Broker { Broker { tickets } }

// Returns what to send. A datagram that isn't a request is ignored.
pub fn Broker.handle(
  edit self,
  sender: net.Peer,
  datagram: [u8],
  now: MonotonicTime,
) -> List<Outgoing> {
  address = sender.endpoint() else panic("a UDP sender has an address")
  match packet.read_request(datagram) else return [] {
    :hello(id) => reply(sender, :ticket(@tickets.issue(id, address, now)))
  }
}

fn reply(to: net.Peer, notice: Notice) -> List<Outgoing> {
  [Outgoing { to, datagram: notice.encode() }]
}
