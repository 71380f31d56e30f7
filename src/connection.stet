// A client's socket to the broker.
import error
import net
import settings
import tasks
import ./packet { Notice, Request }

pub type Connection { socket: net.Socket }

pub fn Connection.open(broker: settings.Peer) -> Connection {
  :ok(socket) =
    Udp.connect(broker.host, broker.port) else fail error.other("there's no route to the broker")
  Connection { socket }
}

// A datagram that can't be sent is as good as lost, which the protocol allows for.
pub fn Connection.send(self, request: Request) { _ = Udp.write(@socket, request.encode()) }

// Returns the next notice, or none at the deadline or a cancel.
pub fn Connection.receive(self, deadline: MonotonicTime) -> Notice? {
  while not tasks.is_canceled() {
    wait = deadline - Clock.monotonic()
    if wait <= 0s { break }
    var datagram = List<u8>()
    match tasks.limit_waits(wait, () => Udp.receive(@socket, edit datagram, packet.max_size)) {
      :ok(_, _) => if packet.read_notice(datagram) is some(notice) { return notice }
      :refused | :timed_out | :canceled => {}
      :closed | :malformed => fail error.other("the socket failed")
    }
  }

  none
}
