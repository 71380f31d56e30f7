// What the broker keeps, and how it answers a session that catches up.
import server/scenarios { kill, run_command, start, wait }
import ../archive { Extent, Standing }
import ../main { with_broker }
import ../packet { Notice, Request, Wanted }
import ../testing/clients {
  ask, broker_option, exchange, publish, received, received_text, report, subscribe,
  subscribe_to_catch_up,
}
import ../testing/fixtures { warning }
import ../testing/relay { start_relay }

with scenarios

// Sends a request, and expects just these notices in answer.
fn expect_answer(client: Str, request: Request, notices: [Notice]) {
  first = exchange(client, request.encode())
  expect (if first.is_empty() { [] } else { [first] + received(client) })
    == notices.map(notice => notice.encode())
}

test "a catching-up session is told where its topics stand, and its copies have numbers" {
  with_broker(["--keep", "2"], () => {
    for text in ["calm", "snow", "gale"] { publish("weather {text}") }
    expect subscribe_to_catch_up("ann", 1, ["route", "weather"]).extents
      == [Extent {}, Extent { count: 3, kept: 2 }]
    _ = subscribe("bob", 2)

    publish("weather hail")
    expect received_text("ann") == ["n\0\0\0\u{1}\0\0\0\u{3}weather hail"]
    expect received_text("bob") == ["pweather hail"]
    expect report()[0] == "phrases=0 bulletins=1 plain=49 sent=49 teaching=0 net_saved=0 catch_up=0"
  })
}

test "a broker keeps 100 bulletins by default, and each start of it has a run of its own" {
  with_broker(() => {
    first = subscribe_to_catch_up("ann", 1)
    expect run_command("publish {broker_option} weather", input: "calm\n".repeat(101)).exit_code
      == 0
    expect subscribe_to_catch_up("bob", 2)
      == Standing { run: first.run, extents: [Extent { count: 101, kept: 100 }] }

    kill()
    start([])
    second = subscribe_to_catch_up("bob", 3)
    expect second.run != first.run and second.extents == [Extent {}]
  })
}

test "a fetch brings what's kept, says what's gone, and counts only as catching up" {
  with_broker(["--keep", "2"], () => {
    for text in ["calm", "snow", "gale"] { publish("weather {text}") }
    standing = Notice.standing(1, subscribe_to_catch_up("ann", 1, ["route", "weather"]))
    snow = Notice.numbered_plain(1, 1, "weather snow".bytes)
    gale = Notice.numbered_plain(1, 2, "weather gale".bytes)
    expect_answer("ann", :fetch(1, Wanted { topic: 1, first: 1, count: 1 }), [snow])
    expect_answer("ann", :fetch(1, Wanted { topic: 1, first: 0, count: 8 }), [standing, snow, gale])
    for (topic, first) in [(u8(1), 3), (1, (1 << 56) - 1), (0, 0), (2, 1)] {
      expect_answer("ann", :fetch(1, Wanted { topic, first, count: 8 }), [])
    }

    // There were six requests of 15 bytes, three copies of 21 and a standing of 33.
    summary = "bulletins=0 plain=0 sent=0 teaching=0 net_saved=0 catch_up={6 * 43 + 3 * 49 + 61}"
    expect report() == ["phrases=0 {summary}", summary]
    _ = ask("ann", :leave(1))
    expect report() == [summary]
  })
}

test "a fetched bulletin is spelled from the codes that are confirmed by then" {
  with_broker(() => {
    _ = subscribe_to_catch_up("ann", 1)
    for _ in 0..3 { publish("weather {warning}") }
    expect received("ann").map(datagram => datagram[0]) == ['n', 'n', 'n', 'o']

    request = Request.fetch(1, Wanted { topic: 0, first: 0, count: 1 })
    expect_answer("ann", request, [:numbered_plain(1, 0, "weather {warning}".bytes)])
    _ = ask("ann", :confirm(1, 1))
    expect_answer("ann", request, [:numbered_coded(1, 0, [0x0e])])
  })
}

test "fetched bulletins teach no phrases" {
  with_broker(() => {
    for _ in 0..5 { publish("wx {warning}") }
    var relay = start_relay("--catch-up 5 wx")
    relay.carry(1s)
    expect relay.told() == List.filled(5, "wx {warning}")

    // There was one request of 43 bytes, and five copies of 111.
    expect report().last() == "bulletins=0 plain=0 sent=0 teaching=0 net_saved=0 catch_up=598"

    for offers in [0, 0, 1] {
      relay.publish(["wx {warning}"])
      relay.carry(1s)
      expect relay.down.count(datagram => datagram[0] == 'o') == offers
    }
  })
}

test "fetching doesn't keep a session alive" {
  with_broker(() => {
    publish("wx calm")
    _ = subscribe_to_catch_up("ann", 1, ["wx"])
    request = Request.fetch(1, Wanted { topic: 0, first: 0, count: 1 })
    wait(29m)
    expect_answer("ann", request, [:numbered_plain(1, 0, "wx calm".bytes)])
    wait(2m)
    expect_answer("ann", request, [:refused(1, :no_session)])
  })
}

test "only a catching-up session can fetch, from its own address, and no more than 8" {
  with_broker(() => {
    publish("weather calm")
    _ = subscribe_to_catch_up("ann", 1)
    _ = subscribe("bob", 2)
    wanted = Wanted { topic: 0, first: 0, count: 8 }
    for (client, id) in [("ann", u32(2)), ("bob", 1), ("bob", 2), ("base", 1)] {
      expect_answer(client, :fetch(id, wanted), [:refused(id, :no_session)])
    }

    expect exchange("ann", Request.fetch(1, wanted).encode()[..14] + [9]).is_empty()
    expect report().all(line => line.ends_with(" catch_up=0"))
  })
}
