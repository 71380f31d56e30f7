// How phrases are offered, confirmed and read, and what the report says that they saved.
import server/scenarios { CommandResult, checkpoint, run_command, udp_connect_to, wait }
import ../main { with_broker }
import ../packet { Notice }
import ../testing/clients {
  ask, broker_option, get_ticket, publish, received, received_text, report, start_subscriber,
  subscribe,
}
import ../testing/fixtures { signed, warning }
import ../testing/stand_in { give_ticket, next_request, start_client }
import ../ticket { Id }

with scenarios

// Publishes the warning until its phrase is on offer to a subscriber with this id.
fn publish_until_offered(client: Str, id: Id) {
  for _ in 0..3 { publish("weather {warning}") }
  plain = Notice.plain("weather {warning}".bytes).encode()
  offer = Notice.offer(id, 0, ["weather {warning}".into_bytes()]).encode()
  expect received(client) == [plain, plain, plain, offer]
}

test "only the subscriber that confirmed a code is sent it" {
  with_broker(() => {
    _ = subscribe("ann", 1)
    _ = subscribe("bob", 2)
    publish_until_offered("ann", 1)
    _ = received("bob")
    expect ask("ann", :confirm(1, 1)) is none
    expect ask("ann", :confirm(2, 1)) == :refused(2, :no_session)

    publish("weather {warning}!")
    expect received("ann") == [['c', 0, 0, 0, 1, 0x0e, '!']]
    expect received_text("bob") == ["pweather {warning}!"]
  })
}

test "a lost offer is repeated with a later bulletin, and not before" {
  with_broker(() => {
    _ = subscribe("ann", 1)
    publish_until_offered("ann", 1)
    wait(5m)
    expect received("ann").is_empty()

    publish("weather calm")
    expect received("ann").map(datagram => datagram[0]) == ['p', 'o']
  })
}

test "a repeated request keeps the table, and a new session starts without one" {
  with_broker(() => {
    request = subscribe("ann", 1)
    publish_until_offered("ann", 1)
    _ = ask("ann", :confirm(1, 1))
    expect ask("ann", request) == :accepted(1)
    publish("weather {warning}")
    expect received("ann") == [['c', 0, 0, 0, 1, 0x0e]]

    _ = subscribe("ann", 2)
    publish_until_offered("ann", 2)
    expect ask("ann", :confirm(1, 1)) == :refused(1, :no_session)
    publish("weather {warning}")
    expect received_text("ann") == ["pweather {warning}"]
  })
}

test "a subscriber reads a late bulletin by the table of its own session" {
  with_broker(() => {
    ann = start_client("subscribe", "wx")
    var ids = List<Id>(), request = next_request()
    for phrase in ["wx calm", "wx gale"] {
      id = give_ticket(request).id

      // The acceptance is lost, and the offer comes twice.
      for _ in 0..2 {
        expect next_request(:offer(id, 0, [copy phrase.bytes])) == :confirm(id, 1)
      }

      expect next_request(:refused(id, :bad_ticket)) is none
      ids.push(id)
      request = next_request(:refused(id, :no_session))
    }

    for id in ids { _ = next_request(:coded(id, [0x0e]), within: 100ms) }
    expect ann.stdout() == "wx calm\nwx gale\n"
  })
}

test "a subscriber takes up the largest offer" {
  with_broker(() => {
    _ = start_client("subscribe", "wx")
    id = give_ticket(next_request()).id

    offer =
      Notice.offer(id, 0, List.filled_by(5, i => List.filled(if i < 4 { 255 } else { 168 }, 'a')))
    expect offer.size() == 1200 and next_request(offer) == :confirm(id, 5)
  })
}

test "crews that hear different topics at the same time each read their own, and save bytes" {
  with_broker(() => {
    ann = start_subscriber("weather")
    bob = start_subscriber("weather route")
    var for_ann = "", for_bob = ""
    for day in 0..10 {
      forecast = "temperature at the depot -{30 + day} degrees, wind from the south at {day} knots"
      publish("weather {forecast}")
      expect run_command("publish {broker_option} route '{day}: {warning}'") == CommandResult {}
      for_ann.add("weather {forecast}\n")
      for_bob.add("weather {forecast}\nroute {day}: {warning}\n")
    }

    expect report()
      .all(line => not line.contains("net_saved=-") and not line.contains("net_saved=0 "))
    expect ann.stdout() == for_ann and bob.stdout() == for_bob

    ann.signal(:term)
    expect ann.wait_for_exit(1s) == 0
    expect report().size == 2
  })
}

test "whatever fails, a crew reads only what was published" {
  with_broker(() => {
    ann = start_subscriber("weather")
    lines = List.filled_by(8, i => "{if i < 4 { warning.upper_ascii() } else { copy warning }} {i}")
    for line in lines[..4] { publish("weather {line}") }
    simulate(() => {
      _ = run_command("publish {broker_option} weather", input: lines[4..].join("\n"))
      wait(1s)
    })

    expect ann.stdout().lines().size >= 4
    expect ann.stdout().lines().all(read => lines.any(line => read == "weather {line}"))
  })
}

test "the report counts teaching, and keeps the total of sessions that have ended" {
  with_broker(() => {
    _ = subscribe("ann", 1)
    publish_until_offered("ann", 1)
    _ = ask("ann", :confirm(1, 1))
    for _ in 0..3 { publish("weather {warning}") }
    _ = received("ann")

    // A plain copy takes 28 + 80 bytes, a coded one 28 + 6, the offer 28 + 87 and its answer
    // 28 + 7.
    summary = "bulletins=6 plain=648 sent=426 teaching=150 net_saved=72 catch_up=0"
    expect report() == ["phrases=1 {summary}", summary]

    since = checkpoint()
    match each(1, 2, 3) {
      1 => _ = ask("ann", :leave(1))
      2 => wait(31m)
      else => _ = subscribe("ann", 2)
    }

    expect since.output().ends_with(" phrases=1 {summary}\n")
    expect report().last() == summary
  })
}

test "a long report comes in pages, and only with the key" {
  with_broker(() => {
    for count in 0..30 {
      udp_connect_to("crew-{count}", 8090)
      _ = subscribe("crew-{count}", 1)
      publish("weather calm")
    }

    counts =
      report().map(line => copy (line.words().first_where(word => word.starts_with("b")) else ""))
    expect counts == List.filled_by(30, i => "bulletins={30 - i}") + ["bulletins=465"]
    expect ask("bob", signed(get_ticket("bob", 9), :report(0), "a guess"))
      == :refused(9, :wrong_key)
  })
}
