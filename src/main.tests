// These tests run the real main on a simulated network and clock.
import server/scenarios { checkpoint, send_sigterm, udp_connect_to, write_bytes }
import ./packet { Notice, Request }

with scenarios

fn with_broker(scenario: fn()) {
  scenarios.run(main, settings: ["serve", "--listen", "127.0.0.1:8090"], () => {
    for client in ["ann", "bob", "base"] { udp_connect_to(client, 8090) }
    scenario()
  })
}

// Sends a datagram, unless it's empty, and returns the next one that arrives, or else nothing.
fn exchange(client: Str, datagram: [u8]) -> List<u8> {
  write_bytes(client, datagram, 100ms).bytes()
}

fn ask(client: Str, request: Request) -> Notice? {
  packet.read_notice(exchange(client, request.encode()))
}

test "a hello gets a ticket, in no more bytes than it took" {
  with_broker(() => {
    expect ask("ann", :hello(7)) is some(:ticket(ticket)) and ticket.id == 7

    hello = Request.hello(8).encode()
    expect exchange("ann", hello).size == hello.size
    expect exchange("ann", hello[..5]).is_empty()
  })
}

test "a datagram that isn't a request gets no answer" {
  with_broker(() => {
    expect exchange("ann", "GET / HTTP/1.1\r\n\r\n").is_empty()
    expect exchange("ann", exchange("ann", Request.hello(7).encode())).is_empty()
  })
}

test "the broker stops cleanly" {
  with_broker(() => {
    since = checkpoint()
    send_sigterm()
    expect since.exit_codes() == [0]
  })
}
