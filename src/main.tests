// These tests run the real main on a simulated network and clock.
import random
import server/scenarios {
  host, kill, main_host, run_command, send_sigterm, start, udp_connect_to, wait,
}
import ./archive { Extent, Standing }
import ./packet { Notice, Request, Wanted }
import ./testing/clients {
  ask, broker_option, exchange, publish, received, received_text, report, start_subscriber,
  subscribe, subscribe_numbered, told_by, wx,
}
import ./testing/fixtures { key, random_digits, warning }
import ./testing/pipe { Pipe }
import ./testing/relay { Relay, lose_acceptance, start_relay }
import ./testing/stand_in { give_ticket, next_request, start_client }

with scenarios

// Runs a scene with a broker on port 8090, and a socket to it for each of three clients.
pub fn with_broker(options: [Str] = [], scenario: fn()) {
  setting = "SHORTHAND_KEY={key}"
  scenarios.run(
    main,
    settings: [setting[..], "serve", "--listen", "0.0.0.0:8090"] + options,
    () => {
      for client in ["ann", "bob", "base"] { udp_connect_to(client, 8090) }
      scenario()
    },
  )
}

test "a broker keeps at most 1,000 bulletins of a topic" {
  with_broker(["--keep", each("0", "1000")], () => {
    outcome = run_command("serve --listen 127.0.0.1:9000 --keep={each(-1, 1001)}")
    expect outcome.exit_code == 2 and outcome.stderr.contains("from 0 to 1000")
  })
}

test "a numbered session is told where its topics stand, and its copies have numbers" {
  with_broker(["--keep", "2"], () => {
    for text in ["calm", "snow", "gale"] { publish("weather {text}") }
    expect subscribe_numbered("ann", 1, ["route", "weather"]).extents
      == [Extent {}, Extent { count: 3, kept: 2 }]
    _ = subscribe("bob", 2)

    publish("weather hail")
    expect received_text("ann") == ["n\0\0\0\u{1}\0\0\0\u{3}weather hail"]
    expect received_text("bob") == ["pweather hail"]
    expect report()[0] == "phrases=0 bulletins=1 plain=49 sent=49 teaching=0 net_saved=0 catch_up=0"
  })
}

test "a broker keeps 100 bulletins by default, and each start of it has a run of its own" {
  with_broker(() => {
    first = subscribe_numbered("ann", 1)
    expect run_command("publish {broker_option} weather", input: "calm\n".repeat(101)).exit_code
      == 0
    expect subscribe_numbered("bob", 2)
      == Standing { run: first.run, extents: [Extent { count: 101, kept: 100 }] }

    kill()
    start([])
    second = subscribe_numbered("bob", 3)
    expect second.run != first.run and second.extents == [Extent {}]
  })
}

// Sends a request, and expects just these notices in answer.
fn expect_answer(client: Str, request: Request, notices: [Notice]) {
  first = exchange(client, request.encode())
  expect (if first.is_empty() { [] } else { [first] + received(client) })
    == notices.map(notice => notice.encode())
}

test "a fetch brings what's kept, says what's gone, and counts only as catching up" {
  with_broker(["--keep", "2"], () => {
    for text in ["calm", "snow", "gale"] { publish("weather {text}") }
    standing = Notice.standing(1, subscribe_numbered("ann", 1, ["route", "weather"]))
    snow = Notice.numbered_plain(1, 1, "weather snow".bytes)
    gale = Notice.numbered_plain(1, 2, "weather gale".bytes)
    expect_answer("ann", :fetch(1, Wanted { topic: 1, first: 1, count: 1 }), [snow])
    expect_answer("ann", :fetch(1, Wanted { topic: 1, first: 0, count: 8 }), [standing, snow, gale])
    for (topic, first) in [(u8(1), 3), (1, (1 << 56) - 1), (0, 0), (2, 1)] {
      expect_answer("ann", :fetch(1, Wanted { topic, first, count: 8 }), [])
    }

    // There were six requests of 15 bytes, three copies of 21 and a standing of 33.
    summary = "bulletins=0 plain=0 sent=0 teaching=0 net_saved=0 catch_up={6 * 43 + 3 * 49 + 61}"
    expect report() == ["phrases=0 {summary}", summary]
    _ = ask("ann", :leave(1))
    expect report() == [summary]
  })
}

test "a fetched bulletin is spelled from the codes that are confirmed by then" {
  with_broker(() => {
    _ = subscribe_numbered("ann", 1)
    for _ in 0..3 { publish("weather {warning}") }
    expect received("ann").map(datagram => datagram[0]) == ['n', 'n', 'n', 'o']

    request = Request.fetch(1, Wanted { topic: 0, first: 0, count: 1 })
    expect_answer("ann", request, [:numbered_plain(1, 0, "weather {warning}".bytes)])
    _ = ask("ann", :confirm(1, 1))
    expect_answer("ann", request, [:numbered_coded(1, 0, [0x0e])])
  })
}

test "only a numbered session can fetch, from its own address, and no more than 8" {
  with_broker(() => {
    publish("weather calm")
    _ = subscribe_numbered("ann", 1)
    _ = subscribe("bob", 2)
    wanted = Wanted { topic: 0, first: 0, count: 8 }
    for (client, id) in [("ann", u32(2)), ("bob", 1), ("bob", 2), ("base", 1)] {
      expect_answer(client, :fetch(id, wanted), [:refused(id, :no_session)])
    }

    expect exchange("ann", Request.fetch(1, wanted).encode()[..14] + [9]).is_empty()
    expect report().all(line => line.ends_with(" catch_up=0"))
  })
}

fn bytes_of(datagrams: [List<u8>]) -> Int { datagrams.sum(datagram => 28 + datagram.size) }

test "a crew that catches up prints what was lost, once and in order, and the report counts it" {
  with_broker(() => {
    var relay = start_relay()
    relay.doomed = ["wx 3", "wx 4", "wx 11"]
    relay.publish(wx(1, 20))
    relay.carry(5s)
    expect relay.told() == wx(1, 20)

    copies = relay.down.filter(datagram => datagram[0] == 'n')
    expect copies.size == 23
    first_copies = wx(1, 20).sum(line => 28 + 9 + line.size)
    catch_up = bytes_of(relay.up.filter(datagram => not "HNK".has(datagram[0])))
      + bytes_of(relay.down[2..])
      - first_copies
    expect report()[0]
      == "phrases=0 bulletins=20 plain={first_copies} sent={first_copies} "
        + "teaching=0 net_saved=0 catch_up={catch_up}"
  })
}

test "a crew that doesn't catch up loses what's lost, and pays nothing for catching up" {
  with_broker(() => {
    var relay = start_relay("--keepalive 1s wx route")
    relay.doomed = ["wx 3", "wx 4", "wx 11"]
    relay.publish(wx(1, 20))
    relay.carry(5s)
    expect relay.told() == wx(1, 2) + wx(5, 10) + wx(12, 20)
    expect relay.down[2..] == wx(1, 20).map(line => "p{line}".into_bytes())
    expect relay.up[2..].all(datagram => datagram.size == 7)
      and report()[0].ends_with(" catch_up=0")
  })
}

test "a keepalive finds a lost bulletin that nothing follows, and then the link is quiet" {
  with_broker(() => {
    var relay = start_relay()
    relay.doomed = ["mile 212"]
    relay.publish(["route crevasse at mile 212"])
    relay.carry(1500ms)
    expect relay.told() == ["route crevasse at mile 212"]

    (sent, heard) = (relay.up.size, relay.down.size)
    relay.carry(3s)
    expect relay.up[sent..].map(datagram => (datagram[0], datagram.size))
      == List.filled(3, ('K', 15))
    expect relay.down.size == heard
  })
}

test "a crew begins each topic with its latest kept bulletins, and goes on with the later ones" {
  with_broker(() => {
    for line in wx(1, 5) + ["route clear", "fuel low"] { publish(line) }
    ann = start_subscriber("--catch-up 2 wx route wx")
    bob = start_subscriber("--catch-up 0 wx route")
    wait(1s)
    expect ann.stdout() == "wx 4\nwx 5\nroute clear\n" and bob.stdout() == ""

    publish("wx 6")
    expect ann.stdout() == "wx 4\nwx 5\nroute clear\nwx 6\n" and bob.stdout() == "wx 6\n"
    expect not ann.stderr().contains("missed") and not bob.stderr().contains("missed")
    expect run_command("subscribe {broker_option} --catch-up={each(-1, 1001)} wx").exit_code == 2
  })
}

test "what's no longer kept is counted exactly, at its place" {
  (keep, expected) = each<(Str, List<Text>)>(
    ("3", ["wx 1", "missed 4 on wx", "wx 6", "wx 7", "wx 8", "route clear", "wx 9"]),
    ("0", ["wx 1", "missed 7 on wx", "missed 1 on route", "wx 9"]),
  )

  with_broker(["--keep", keep], () => {
    var relay = start_relay()
    relay.publish(["wx 1"])
    relay.cut(true)
    relay.publish(wx(2, 8) + ["route clear"])
    relay.cut(false)
    relay.carry(2s)
    relay.publish(["wx 9"])
    expect relay.told() == expected
  })
}

test "a crew whose session has ended carries on where it was, and a replay prints nothing" {
  with_broker(() => {
    var relay = start_relay()
    relay.cut(true)
    relay.publish(["wx 1"])
    relay.far.push_back(concat(["L", relay.up[0][1..5]]))
    relay.step()
    relay.publish(["wx 2"])
    relay.cut(false)
    relay.carry(2s)
    expect relay.told() == wx(1, 2) and relay.crew.terminal_output().count("subscribed") == 2

    relay.near = Deque.of(relay.down.reversed())
    relay.carry(2s)
    expect relay.told() == wx(1, 2) and relay.crew.terminal_output().count("subscribed") == 2
  })
}

test "on meeting a restarted broker, a crew is told what was waiting, and then of the restart" {
  with_broker(() => {
    var relay = start_relay()
    relay.is_up_cut = true
    relay.doomed = ["wx 1"]
    relay.publish(wx(1, 2) + ["route clear"])
    expect relay.told() == ["route clear"]

    kill()
    start([])
    relay.publish(["wx 3"])
    relay.cut(false)
    relay.carry(2s)
    restart = "broker restarted: bulletins may have been missed"
    expected: List<Text> = ["route clear", "missed 1 on wx", "wx 2", restart, "wx 3"]
    expect relay.told() == expected

    // The first broker's copies have numbers that are now due, such as that of `route clear`.
    relay.near = Deque.of(relay.down.filter(datagram => datagram[0] == 'n'))
    relay.carry(1s)
    expect relay.told() == expected
  })
}

test "a crew whose acceptance is lost isn't subscribed by an offer, and keeps the copies that came" {
  with_broker(() => {
    ann = start_client("subscribe", "--catch-up 1 wx")
    ticket = give_ticket(next_request(), is_catching_up: true)
    id = ticket.id
    expect next_request(:numbered_plain(id, 0, "wx calm".bytes), within: 100ms) is none
    expect next_request(:offer(id, 0, ["wx calm".bytes])) == :subscribe_numbered(ticket, ["wx"])
    expect ann.stderr() == ""

    // The others are left over from a run of the subscriber that didn't catch up, or are damaged.
    standing = Standing { run: 7, extents: [Extent { count: 1, kept: 1 }] }
    notices: List<Notice> = [
      :accepted(id),
      :standing(id, Standing { ..standing, extents: [] }),
      :standing(id, standing),
      :plain("wx gale".bytes),
    ]

    for notice in notices { expect next_request(notice) is none }
    expect ann.stdout() == "wx calm\n" and ann.stderr().contains("subscribed")
  })
}

test "a crew asks again for a gap as it does when subscribing, between its keepalives" {
  with_broker(() => {
    var relay = start_relay("--catch-up 0 wx route")
    relay.doomed = List.filled(3, "wx 1")
    relay.publish(wx(1, 2))
    for (time, requests) in [(2s, 1), (1s, 2), (5s, 2), (1s, 3)] {
      expect relay.told().is_empty()
      relay.carry(time)
      expect relay.up[2..].size == requests
    }

    expect relay.told() == wx(1, 2)
  })
}

test "while nothing is lost, catching up takes as many datagrams, and at most 8 more bytes each" {
  var sizes = List<List<Int>>()
  for option in ["", "--catch-up 0"] {
    with_broker(() => {
      var relay = start_relay("{option} --keepalive 1s wx route", delay: 200ms)

      // The link is slow, so there's often a copy on its way for a keepalive to cross.
      for number in 0..200 {
        publish("{["wx", "route"][number % 2]} {number} {warning[number / 8..]}")
        for _ in 0..2 { relay.step() }
      }

      relay.carry(3s)
      expect relay.told().size == 200 and report()[0].ends_with(" catch_up=0")
      sizes.push((relay.up[2..] + relay.down[2..]).map(datagram => datagram.size))
    })
  }

  expect sizes[0].size == sizes[1].size
  for index, size in sizes[0] { expect sizes[1][index] <= size + 8 }
}

test "500 bulletins all get through a link that loses a fifth, and some are fetched coded" {
  set_time_limit(120s)
  with_broker(["--keep", "1000"], () => {
    var relay = start_relay()
    relay.noise = random.new(1)
    lines = List.filled_by(500, i => "{if i % 3 == 0 { "route" } else { "wx" }} {i} {warning}")
    for batch in lines.chunks(5) {
      for line in batch { publish(line) }
      relay.carry(100ms)
    }

    relay.noise = none
    relay.carry(70s)
    told = relay.told()
    expect told.size == 500
    for topic in ["wx", "route"] {
      expect told.filter(line => line.starts_with(topic))
        == lines.filter(line => line.starts_with(topic))
    }

    // More coded copies were sent than there were bulletins.
    expect relay.down.count(datagram => datagram[0] == 'd') > 500
  })
}

test "whatever the network does, crews that catch up at the same time each read every bulletin" {
  with_broker(() => {
    for line in wx(1, 9) { publish(line) }
    command = "subscribe --broker {main_host().address()}:8090 --catch-up 100 --keepalive 20s wx"
    crews = simulate(only: [:slow], () => {
      started = ["ann", "bob"].map(name => host(name).start_command(command))
      _ = run_command("publish {broker_option} wx", input: "10\n11\n12")
      started
    })

    wait(3m)
    count = subscribe_numbered("ann", 1, ["wx"]).extents[0].count
    for crew in crews { expect crew.stdout() == "{wx(1, count).join("\n")}\n" }
  })
}

const impatient = "--catch-up 0 --max-wait 2s wx route"

// The uplink goes down, and the first of two bulletins is lost. Returns when they were published.
fn Relay.lose_first(edit self, topic: Str) -> MonotonicTime {
  start = Clock.monotonic()
  @is_up_cut = true
  @doomed = ["{topic} 1"]
  @publish(["{topic} 1", "{topic} 2"])
  expect @told().is_empty()
  start
}

test "when a bulletin's wait is up, the crew gives up on the one before, and asks no more" {
  with_broker(() => {
    var relay = start_relay(impatient)
    start = relay.lose_first("route")
    relay.expect_at(start + 2s, ["missed 1 on route", "route 2"])
    relay.publish(["route 3"])
    expect relay.told() == ["missed 1 on route", "route 2", "route 3"]

    relay.is_up_cut = false
    sent = relay.up.size
    relay.carry(10s)
    expect relay.up.size == sent and relay.told().size == 3
  })
}

test "a gap that's filled in time isn't missed" {
  with_broker(() => {
    var relay = start_relay(impatient)
    start = Clock.monotonic()
    relay.doomed = ["wx 1"]
    relay.publish(wx(1, 2))
    relay.carry_until(start + 1s)
    expect relay.told() == wx(1, 2)
    relay.carry(5s)
    expect relay.told() == wx(1, 2)
  })
}

test "each bulletin has its own wait, and other topics have none" {
  with_broker(() => {
    var relay = start_relay("--catch-up 0 --max-wait 4s wx route")
    start = Clock.monotonic()
    relay.is_up_cut = true
    relay.doomed = ["wx 1", "wx 2", "wx 4"]
    relay.publish(wx(1, 3))
    relay.carry_until(start + 2s)
    relay.publish(wx(4, 5) + ["route clear"])
    expect relay.told() == ["route clear"]
    relay.expect_at(start + 4s, ["missed 2 on wx", "wx 3"])
    relay.expect_at(start + 6s, ["missed 1 on wx", "wx 5"])
  })
}

test "a lost bulletin with nothing behind it is asked for however long that takes" {
  with_broker(() => {
    var relay = start_relay("--keepalive 1s {impatient}")
    start = Clock.monotonic()
    relay.doomed = List.filled(100, "wx 1")
    relay.publish(["wx 1"])
    relay.carry_until(start + 5s)
    expect relay.told().is_empty()

    relay.doomed = []
    relay.carry_until(start + 15s)
    expect relay.told() == ["wx 1"]
  })
}

test "a second copy doesn't prolong a wait" {
  with_broker(() => {
    var relay = start_relay(impatient)
    start = relay.lose_first("wx")
    relay.carry_until(start + 1500ms)
    relay.near = Deque.of(relay.down.filter(datagram => datagram.ends_with("wx 2")))
    expect relay.near.size == 1
    relay.expect_at(start + 2s, ["missed 1 on wx", "wx 2"])
  })
}

test "a wait runs out while the crew has no session" {
  with_broker(() => {
    var relay = start_relay(impatient)
    start = relay.lose_first("wx")
    relay.carry_until(start + 1s)
    send_sigterm()
    relay.carry_until(start + 1500ms)
    expect relay.crew.terminal_output().contains("subscribing again") and relay.told().is_empty()
    relay.expect_at(start + 2s, ["missed 1 on wx", "wx 2"])
  })
}

test "without --max-wait, a bulletin waits until the link is back" {
  with_broker(() => {
    var relay = start_relay("--catch-up 0 wx route")
    start = relay.lose_first("route")
    relay.carry_until(start + 5s)
    expect relay.told().is_empty()

    relay.is_up_cut = false
    relay.carry_until(start + 10s)
    expect relay.told() == ["route 1", "route 2"]
  })
}

test "--max-wait is from 1s to 1h, and needs --catch-up" {
  with_broker(() => {
    for time in ["1s", "1h"] { _ = start_subscriber("--catch-up 0 --max-wait {time} wx") }
    for (options, message) in [
      ("--catch-up 0 --max-wait 999ms", "from 1s to 1h"),
      ("--catch-up 0 --max-wait 61m", "from 1s to 1h"),
      ("--max-wait 2s", "needs --catch-up"),
    ] {
      outcome = run_command("subscribe {broker_option} {options} wx")
      expect outcome.exit_code == 2 and outcome.stderr.contains(message)
    }

    expect run_command("subscribe --help").stdout.contains("--max-wait TIME")
  })
}

test "the crew gives up even on the kept bulletins that it began with" {
  with_broker(() => {
    for line in wx(1, 5) { publish(line) }
    var relay = start_relay("--catch-up 3 --max-wait 2s wx route")
    relay.near.clear()  // The first of them is already on its way.
    relay.cut(true)
    relay.carry(5s)
    relay.is_down_cut = false

    start = Clock.monotonic()
    relay.publish(["wx 6"])
    expect relay.told().is_empty()
    relay.expect_at(start + 2s, ["missed 3 on wx", "wx 6"])
  })
}

test "the room that giving up leaves is used at once, for a gap that was waiting its turn" {
  with_broker(() => {
    var relay = start_relay(impatient)
    relay.is_up_cut = true
    relay.doomed = wx(1, 6) + ["route 1", "wx 8"]
    relay.publish(wx(1, 7))
    start = Clock.monotonic()
    relay.carry_until(start + 700ms)
    relay.publish(["route 1", "route 2"] + wx(8, 9))

    relay.is_up_cut = false
    relay.carry_until(start + 2500ms)
    expect relay.told() == ["missed 6 on wx"] + wx(7, 9)
  })
}

// It can't be printed any sooner. The same copy is told of in two different ways.
test "an overdue copy that came before its session's acceptance is printed when that comes" {
  (run, expected) = each<(u64, List<Text>)>(
    (7, ["missed 1 on wx", "wx gale"]),
    (8, ["broker restarted: bulletins may have been missed", "missed 3 on wx", "wx gale"]),
  )

  with_broker(() => {
    crew = start_client("subscribe", "--catch-up 0 --max-wait 2s wx", has_terminal: true)
    first = give_ticket(next_request(), is_catching_up: true).id
    _ = next_request(:standing(first, Standing { run: 7, extents: [Extent { count: 2, kept: 2 }] }))
    id = give_ticket(next_request(:refused(first, :no_session)), is_catching_up: true).id
    _ = next_request(:numbered_plain(id, 3, "wx gale".bytes), within: 100ms)
    wait(5s)
    _ = received("broker")
    expect told_by(crew).is_empty()

    standing = Standing { run, extents: [Extent { count: 4, kept: 4 }] }
    expect next_request(:standing(id, standing), within: 100ms) is none
    expect told_by(crew) == expected
  })
}

// Publishes this many different bulletins of 1,000 bytes, and returns their lines.
fn publish_large(count: Size) -> List<Text> {
  var rng = random.new(1)
  lines = List.filled_by(count, _ => "wx {random_digits(edit rng, 1000)}")
  for line in lines { publish(line) }
  lines
}

test "at 2,400 bit/s, a backlog costs little more than a copy of each, and other topics go on" {
  set_time_limit(120s)
  (lost, periods) = each<(List<Int>, Int)>(([], 6), ([4, 29], 8))
  with_broker(() => {
    lines = publish_large(30)
    var relay = start_relay("--catch-up 30 wx route", pipe: Pipe.slow(2400))
    start = Clock.monotonic()
    relay.doomed = lost.map(index => lines[index])
    for period in 0..periods {
      relay.publish(["route {period}"])
      relay.carry_until(start + (period + 1) * 30s)
      expect relay.told_of("route").size >= period
    }

    expect relay.told_of("wx") == lines and relay.copies_of("wx") <= 45
  })
}

test "at 9,600 bit/s, --max-wait gives up on nothing that the link can carry in time" {
  set_time_limit(120s)
  with_broker(["--keep", "200"], () => {
    lines = publish_large(100)
    var relay = start_relay("--catch-up 100 --max-wait 2m wx", pipe: Pipe.slow(9600))
    relay.publish(["wx now"])
    relay.carry(125s)
    expect relay.told().size == 101 and relay.copies_of("wx") <= 125
    expect relay.told() == lines + ["wx now"]
  })
}

test "on a fast link, the first repeat comes after 3 seconds, however busy another topic is" {
  with_broker(() => {
    var relay = start_relay("--catch-up 0 wx route")
    start = Clock.monotonic()
    relay.doomed = ["wx 1", "wx 1"]
    relay.publish(wx(1, 2))
    for tenth in 1..=35 {
      relay.publish(["route {tenth}"])
      relay.carry_until(start + tenth * 100ms)
      if tenth < 30 { expect relay.told_of("wx").is_empty() }
    }

    expect relay.told_of("wx") == wx(1, 2)
  })
}

test "on a fast link, a backlog takes one copy of each, and few requests" {
  with_broker(() => {
    lines = List.filled_by(100, i => "fuel {i + 1}")
    for line in lines { publish(line) }
    var relay = start_relay("--catch-up 100 fuel")
    relay.carry(5s)
    expect relay.told() == lines and relay.copies_of("fuel") == 100
    expect relay.up.count(datagram => datagram[0] == 'F') <= 40
  })
}

test "a bulletin that comes before the first acceptance is printed right after it" {
  (keep, options) =
    each(("100", "--catch-up 0"), ("100", "--catch-up 0 --max-wait 2s"), ("0", "--catch-up 5"))

  with_broker(["--keep", keep], () => {
    var relay = lose_acceptance("{options} route")
    relay.is_down_cut = false
    relay.publish(["route crevasse"])
    expect relay.told().is_empty()

    relay.carry_until_said("subscribed")
    for time in [20ms, 5s] {
      relay.carry(time)
      expect relay.told() == ["route crevasse"]
    }
  })
}

test "a topic begins at its earliest copy, and goes on by the usual rules" {
  (keep, second) = each(("100", "route 2"), ("0", "missed 1 on route"))
  with_broker(["--keep", keep], () => {
    publish("route old")
    var relay = lose_acceptance("--catch-up 0 route")
    relay.is_down_cut = false
    relay.doomed = ["route 2"]
    relay.publish(["route 1", "route 2", "route 3"])
    relay.carry_until_said("subscribed")
    relay.carry(1s)
    expect relay.told() == ["route 1", second, "route 3"]
  })
}

test "one topic's lost answer doesn't keep another's gap from being asked for" {
  with_broker(() => {
    var relay = start_relay("--catch-up 0 --max-wait 2s wx fuel route")
    relay.doomed = wx(1, 6) + ["fuel 1", "fuel 2", "fuel 2", "route 1"]
    start = relay.publish_burst(wx(1, 7) + ["fuel 1", "fuel 2", "fuel 3", "route 1", "route 2"])
    relay.carry_until(start + 1500ms)
    expect relay.told() == wx(1, 7) + ["fuel 1", "route 1", "route 2"]
    relay.expect_at(start + 2s, ["missed 1 on fuel", "fuel 3"])
  })
}

test "one lost answer doesn't keep the rest of its topic's gap from being asked for" {
  with_broker(() => {
    var relay = start_relay(impatient)
    relay.doomed = wx(1, 20) + ["wx 6"]
    start = relay.publish_burst(wx(1, 21))
    relay.carry_until(start + 1500ms)
    expect relay.told() == wx(1, 5)
    relay.expect_at(start + 2s, ["missed 1 on wx"] + wx(7, 21))
  })
}
