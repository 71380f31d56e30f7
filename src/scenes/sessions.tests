// Tickets, seats and quotas, and how a session starts, lasts and ends at both ends.
import server/scenarios { checkpoint, kill, send_sigterm, start, wait }
import ../main { with_broker }
import ../packet { Request }
import ../testing/clients {
  ask, exchange, get_ticket, publish, received, received_text, report, start_subscriber, subscribe,
}
import ../testing/fixtures { warning }
import ../testing/stand_in { give_ticket, next_request, start_client }
import ../ticket { Id, Ticket }

with scenarios

fn has_session(client: Str, id: Id) -> Bool {
  answer = ask(client, :confirm(id, 0))
  expect answer is none or answer == :refused(id, :no_session)
  answer is none
}

test "a hello gets a ticket, in no more bytes than it took" {
  with_broker(() => {
    expect ask("ann", :hello(7)) is some(:ticket(ticket)) and ticket.id == 7

    hello = Request.hello(8).encode()
    expect exchange("ann", hello).size == hello.size
    expect exchange("ann", hello[..5]).is_empty()
  })
}

test "a datagram that isn't a request gets no answer" {
  with_broker(() => {
    expect exchange("ann", "GET / HTTP/1.1\r\n\r\n").is_empty()
    expect exchange("ann", exchange("ann", Request.hello(7).encode())).is_empty()
  })
}

test "nobody can subscribe with another's ticket, or an old one" {
  with_broker(() => {
    request = Request.subscribe(get_ticket("ann", 1), ["weather"])
    expect ask("bob", request) == :refused(1, :bad_ticket)
    wait(2m)
    expect ask("ann", request) == :refused(1, :bad_ticket)
  })
}

test "a session lasts until its subscriber leaves, and nobody else can end it" {
  with_broker(() => {
    request = subscribe("ann", 1)
    expect ask("ann", request) == :accepted(1)
    expect ask("bob", :leave(1)) is none and ask("ann", :leave(2)) is none
    expect has_session("ann", 1) and not has_session("bob", 1) and not has_session("ann", 2)

    expect ask("ann", :leave(1)) is none
    expect not has_session("ann", 1)
  })
}

test "a late copy of a request never starts its session again" {
  with_broker(() => {
    first = subscribe("ann", 1)
    second = subscribe("ann", 2)
    expect ask("ann", first) == :refused(1, :bad_ticket)
    expect has_session("ann", 2) and not has_session("ann", 1)

    _ = ask("ann", :leave(2))
    for _ in 0..10 {
      expect ask("ann", second) == :refused(2, :bad_ticket)
      wait(15s)
    }
  })
}

test "a session ends after half an hour of silence" {
  with_broker(() => {
    _ = subscribe("ann", 1)
    _ = subscribe("bob", 2)
    wait(29m)
    expect has_session("ann", 1)
    wait(2m)
    expect has_session("ann", 1) and not has_session("bob", 2)
  })
}

test "nothing but its own confirmations keeps a session alive" {
  with_broker(() => {
    request = subscribe("ann", 1)
    wait(110s)
    expect ask("ann", request) == :accepted(1)
    wait(27m)
    expect not has_session("ann", 2) and not has_session("bob", 1)
    _ = get_ticket("ann", 1)
    publish("weather calm")
    expect received_text("ann") == ["pweather calm"]

    wait(100s)
    publish("weather gale")
    expect received("ann").is_empty()
  })
}

test "a subscriber that has left keeps its seat for two minutes" {
  with_broker(["--max-subscribers", "1"], () => {
    _ = subscribe("ann", 1)
    wait(10m)
    _ = ask("ann", :leave(1))
    wait(115s)
    expect ask("bob", :subscribe(get_ticket("bob", 2), ["weather"])) == :refused(2, :full)
    wait(30s)
    _ = subscribe("bob", 3)
  })
}

test "a full broker refuses newcomers until a seat is free" {
  with_broker([each("--max-subscribers", "--max-per-address"), "1"], () => {
    _ = subscribe("ann", 1)
    expect ask("bob", :subscribe(get_ticket("bob", 2), ["weather"])) == :refused(2, :full)

    _ = subscribe("ann", 3)
    _ = ask("ann", :leave(3))
    wait(3m)
    _ = subscribe("bob", 2)
  })
}

test "one address's quota doesn't shut out another" {
  with_broker(["--max-per-address", "1"], () => {
    _ = subscribe("ann", 1)
    _ = start_subscriber("weather")
  })
}

test "a subscriber keeps its session through a quiet hour" {
  with_broker(() => {
    ann = start_subscriber("weather")
    wait(1h)
    publish("weather calm")
    expect ann.stdout() == "weather calm\n" and not ann.stderr().contains("again")
  })
}

test "a subscriber comes back after the broker restarts, and learns afresh" {
  with_broker(() => {
    ann = start_subscriber("weather")
    for _ in 0..5 { publish("weather {warning}") }
    is_clean = each(true, false)
    if is_clean { send_sigterm() } else { kill() }
    start([])
    wait(if is_clean { 5s } else { 5m })

    other = warning.upper_ascii()
    for _ in 0..5 { publish("weather {other}") }
    expect ann.stdout() == "weather {warning}\n".repeat(5) + "weather {other}\n".repeat(5)
    expect report()[0].starts_with("phrases=1 bulletins=5 ")
  })
}

test "a subscriber uses one ticket for an id, and asks a full broker less and less often" {
  with_broker(() => {
    _ = start_client("subscribe", "wx")
    since = checkpoint()
    var request = next_request()
    for _ in 0..5 {
      ticket = give_ticket(request)
      expect next_request(:ticket(Ticket { ..ticket, stamp: 2 }), within: 1s) is none
      request = next_request(:refused(ticket.id, :full), within: 2m)
    }

    expect checkpoint().at - since.at >= (6 + 24 + 3 * 60) * 1000
  })
}
