// Runs the broker on a socket. One task owns all of its state, and takes one datagram at a time.
import error
import net
import sockets { SignalQueue }
import tasks
import ./archive { Archive, Depth }
import ./broker { Broker }
import ./packet { Outgoing }
import ./roster { Quota, Roster }
import ./signing
import ./stopping
import ./ticket { Issuer }

const expiry_interval = 10s

// Returns once it has been asked to stop, and has said goodbye.
pub fn run(address: net.Address, quota: Quota, keep: Depth, hangups: SignalQueue) {
  // Nothing is sent but what the broker returns, which is what its claims are about.
  claim never uses Udp except [send_all, net.listen_udp, Udp.receive]
  claim before send_all(_, outgoing) {
    (last Broker.handle returned answer and answer == outgoing)
      or (last Broker.shut_down returned goodbyes and goodbyes == outgoing)
  }

  // No answer is skipped, or sent twice.
  claim after Broker.handle returned answer { send_all(outgoing: answer) called }
  claim before send_all(_, _) {
    send_all.calls.size < Broker.handle.calls.size + Broker.shut_down.calls.size
  }

  key = signing.key_from_env()
  socket = net.listen_udp(address.host, address.port)
  var secret = [u8(0); 16]
  secret[..].copy_from(Random.bytes(16))
  archive = Archive.new(run: Random.bytes(8).be64(0) else panic("it has 8 bytes"), keep: keep)
  var broker = Broker.new(key, Issuer.new(secret, Clock.monotonic()), Roster.new(quota), archive)
  Console.line("listening on {address}")
  tasks.cancel_when(() => relay(socket, edit broker), () => stopping.wait(hangups))
  send_all(socket, broker.shut_down())
}

fn relay(socket: net.Socket, edit broker: Broker) {
  var next_expiry = Clock.monotonic()
  while not tasks.is_canceled() {
    var datagram = List<u8>()
    received =
      tasks.limit_waits(expiry_interval, () => Udp.receive(socket, edit datagram, packet.max_size))
    now = Clock.monotonic()
    if now >= next_expiry {
      broker.expire(now)
      next_expiry = now + expiry_interval
    }

    match received {
      // The broker counts what it returns as sent, so a shutdown waits until it has been.
      :ok(_, sender) =>
        tasks.uncanceled(forever, () => send_all(socket, broker.handle(sender, datagram, now)))
      :refused | :timed_out | :canceled => {}
      :closed | :malformed => fail error.other("the socket failed")
    }
  }
}

// A datagram that can't be sent is as good as lost, which the protocol allows for.
fn send_all(socket: net.Socket, outgoing: [Outgoing]) {
  claim Udp.reply.calls.size == outgoing.size
  claim before Udp.reply(_, to, datagram) {
    outgoing.get(Udp.reply.calls.size) is some(next)
      and to == next.to
      and datagram == next.notice.encode()
  }

  for each in outgoing { _ = Udp.reply(socket, each.to, each.notice.encode()) }
}
