// Runs the broker on a socket. One task owns all of its state, and takes one datagram at a time.
import arrays
import error
import net
import serving
import tasks
import ./broker { Broker, Outgoing }
import ./packet
import ./ticket { Issuer }

// Returns after SIGTERM or SIGINT.
pub fn run(address: net.Address) {
  _serving = serving.begin()
  socket = net.listen_udp(address.host, address.port)
  secret = arrays.from_list<16, u8>(Random.bytes(16)) else panic("16 bytes were drawn")
  var broker = Broker.new(Issuer.new(secret, Clock.monotonic()))
  Console.line("listening on {address}")
  tasks.cancel_when(() => relay(socket, edit broker), () => { _ = Signal.wait_for_term() })
}

fn relay(socket: net.Socket, edit broker: Broker) {
  while not tasks.is_canceled() {
    var datagram = List<u8>()
    match Udp.receive(socket, edit datagram, packet.max_size) {
      :ok(_, sender) => send_all(socket, broker.handle(sender, datagram, Clock.monotonic()))
      :refused | :timed_out | :canceled => {}
      :closed | :malformed => fail error.other("the socket failed")
    }
  }
}

// A datagram that can't be sent is as good as lost, which the protocol allows for.
fn send_all(socket: net.Socket, outgoing: [Outgoing]) {
  for each in outgoing { _ = Udp.reply(socket, each.to, each.datagram) }
}
