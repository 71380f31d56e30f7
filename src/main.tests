// These tests run the real main on a simulated network and clock.
import random
import server/scenarios { run_command, send_sigterm, udp_connect_to, wait }
import ./archive { Extent, Standing }
import ./testing/clients { broker_option, publish, received, report, start_subscriber, told_by, wx }
import ./testing/fixtures { key, random_digits, warning }
import ./testing/pipe { Pipe }
import ./testing/relay { Relay, start_relay }
import ./testing/stand_in { give_ticket, next_request, start_client }

with scenarios

// Runs a scene with a broker on port 8090, and a socket to it for each of three clients.
pub fn with_broker(options: [Str] = [], scenario: fn()) {
  setting = "SHORTHAND_KEY={key}"
  scenarios.run(
    main,
    settings: [setting[..], "serve", "--listen", "0.0.0.0:8090"] + options,
    () => {
      for client in ["ann", "bob", "base"] { udp_connect_to(client, 8090) }
      scenario()
    },
  )
}

test "a broker keeps at most 1,000 bulletins of a topic" {
  with_broker(["--keep", each("0", "1000")], () => {
    outcome = run_command("serve --listen 127.0.0.1:9000 --keep={each(-1, 1001)}")
    expect outcome.exit_code == 2 and outcome.stderr.contains("from 0 to 1000")
  })
}

test "a keepalive finds a lost bulletin that nothing follows, and then the link is quiet" {
  with_broker(() => {
    var relay = start_relay()
    relay.doomed = ["mile 212"]
    relay.publish(["route crevasse at mile 212"])
    relay.carry(1500ms)
    expect relay.told() == ["route crevasse at mile 212"]

    (sent, heard) = (relay.up.size, relay.down.size)
    relay.carry(3s)
    expect relay.up[sent..].map(datagram => (datagram[0], datagram.size))
      == List.filled(3, ('K', 15))
    expect relay.down.size == heard
  })
}

test "a crew asks again for a gap as it does when subscribing, between its keepalives" {
  with_broker(() => {
    var relay = start_relay("--catch-up 0 wx route")
    relay.doomed = List.filled(3, "wx 1")
    relay.publish(wx(1, 2))
    for (time, requests) in [(2s, 1), (1s, 2), (5s, 2), (1s, 3)] {
      expect relay.told().is_empty()
      relay.carry(time)
      expect relay.up[2..].size == requests
    }

    expect relay.told() == wx(1, 2)
  })
}

test "while nothing is lost, catching up takes as many datagrams, and at most 8 more bytes each" {
  var sizes = List<List<Int>>()
  for option in ["", "--catch-up 0"] {
    with_broker(() => {
      var relay = start_relay("{option} --keepalive 1s wx route", delay: 200ms)

      // The link is slow, so there's often a copy on its way for a keepalive to cross.
      for number in 0..200 {
        publish("{["wx", "route"][number % 2]} {number} {warning[number / 8..]}")
        for _ in 0..2 { relay.step() }
      }

      relay.carry(3s)
      expect relay.told().size == 200 and report()[0].ends_with(" catch_up=0")
      sizes.push((relay.up[2..] + relay.down[2..]).map(datagram => datagram.size))
    })
  }

  expect sizes[0].size == sizes[1].size
  for index, size in sizes[0] { expect sizes[1][index] <= size + 8 }
}

const impatient = "--catch-up 0 --max-wait 2s wx route"

// The uplink goes down, and the first of two bulletins is lost. Returns when they were published.
fn Relay.lose_first(edit self, topic: Str) -> MonotonicTime {
  start = Clock.monotonic()
  @is_up_cut = true
  @doomed = ["{topic} 1"]
  @publish(["{topic} 1", "{topic} 2"])
  expect @told().is_empty()
  start
}

test "when a bulletin's wait is up, the crew gives up on the one before, and asks no more" {
  with_broker(() => {
    var relay = start_relay(impatient)
    start = relay.lose_first("route")
    relay.expect_at(start + 2s, ["missed 1 on route", "route 2"])
    relay.publish(["route 3"])
    expect relay.told() == ["missed 1 on route", "route 2", "route 3"]

    relay.is_up_cut = false
    sent = relay.up.size
    relay.carry(10s)
    expect relay.up.size == sent and relay.told().size == 3
  })
}

test "a gap that's filled in time isn't missed" {
  with_broker(() => {
    var relay = start_relay(impatient)
    start = Clock.monotonic()
    relay.doomed = ["wx 1"]
    relay.publish(wx(1, 2))
    relay.carry_until(start + 1s)
    expect relay.told() == wx(1, 2)
    relay.carry(5s)
    expect relay.told() == wx(1, 2)
  })
}

test "each bulletin has its own wait, and other topics have none" {
  with_broker(() => {
    var relay = start_relay("--catch-up 0 --max-wait 4s wx route")
    start = Clock.monotonic()
    relay.is_up_cut = true
    relay.doomed = ["wx 1", "wx 2", "wx 4"]
    relay.publish(wx(1, 3))
    relay.carry_until(start + 2s)
    relay.publish(wx(4, 5) + ["route clear"])
    expect relay.told() == ["route clear"]
    relay.expect_at(start + 4s, ["missed 2 on wx", "wx 3"])
    relay.expect_at(start + 6s, ["missed 1 on wx", "wx 5"])
  })
}

test "a lost bulletin with nothing behind it is asked for however long that takes" {
  with_broker(() => {
    var relay = start_relay("--keepalive 1s {impatient}")
    start = Clock.monotonic()
    relay.doomed = List.filled(100, "wx 1")
    relay.publish(["wx 1"])
    relay.carry_until(start + 5s)
    expect relay.told().is_empty()

    relay.doomed = []
    relay.carry_until(start + 15s)
    expect relay.told() == ["wx 1"]
  })
}

test "a second copy doesn't prolong a wait" {
  with_broker(() => {
    var relay = start_relay(impatient)
    start = relay.lose_first("wx")
    relay.carry_until(start + 1500ms)
    relay.near = Deque.of(relay.down.filter(datagram => datagram.ends_with("wx 2")))
    expect relay.near.size == 1
    relay.expect_at(start + 2s, ["missed 1 on wx", "wx 2"])
  })
}

test "a wait runs out while the crew has no session" {
  with_broker(() => {
    var relay = start_relay(impatient)
    start = relay.lose_first("wx")
    relay.carry_until(start + 1s)
    send_sigterm()
    relay.carry_until(start + 1500ms)
    expect relay.crew.terminal_output().contains("subscribing again") and relay.told().is_empty()
    relay.expect_at(start + 2s, ["missed 1 on wx", "wx 2"])
  })
}

test "without --max-wait, a bulletin waits until the link is back" {
  with_broker(() => {
    var relay = start_relay("--catch-up 0 wx route")
    start = relay.lose_first("route")
    relay.carry_until(start + 5s)
    expect relay.told().is_empty()

    relay.is_up_cut = false
    relay.carry_until(start + 10s)
    expect relay.told() == ["route 1", "route 2"]
  })
}

test "--max-wait is from 1s to 1h, and needs --catch-up" {
  with_broker(() => {
    for time in ["1s", "1h"] { _ = start_subscriber("--catch-up 0 --max-wait {time} wx") }
    for (options, message) in [
      ("--catch-up 0 --max-wait 999ms", "from 1s to 1h"),
      ("--catch-up 0 --max-wait 61m", "from 1s to 1h"),
      ("--max-wait 2s", "needs --catch-up"),
    ] {
      outcome = run_command("subscribe {broker_option} {options} wx")
      expect outcome.exit_code == 2 and outcome.stderr.contains(message)
    }

    expect run_command("subscribe --help").stdout.contains("--max-wait TIME")
  })
}

test "the crew gives up even on the kept bulletins that it began with" {
  with_broker(() => {
    for line in wx(1, 5) { publish(line) }
    var relay = start_relay("--catch-up 3 --max-wait 2s wx route")
    relay.near.clear()  // The first of them is already on its way.
    relay.cut(true)
    relay.carry(5s)
    relay.is_down_cut = false

    start = Clock.monotonic()
    relay.publish(["wx 6"])
    expect relay.told().is_empty()
    relay.expect_at(start + 2s, ["missed 3 on wx", "wx 6"])
  })
}

test "the room that giving up leaves is used at once, for a gap that was waiting its turn" {
  with_broker(() => {
    var relay = start_relay(impatient)
    relay.is_up_cut = true
    relay.doomed = wx(1, 6) + ["route 1", "wx 8"]
    relay.publish(wx(1, 7))
    start = Clock.monotonic()
    relay.carry_until(start + 700ms)
    relay.publish(["route 1", "route 2"] + wx(8, 9))

    relay.is_up_cut = false
    relay.carry_until(start + 2500ms)
    expect relay.told() == ["missed 6 on wx"] + wx(7, 9)
  })
}

// It can't be printed any sooner. The same copy is told of in two different ways.
test "an overdue copy that came before its session's acceptance is printed when that comes" {
  (run, expected) = each<(u64, List<Text>)>(
    (7, ["missed 1 on wx", "wx gale"]),
    (8, ["broker restarted: bulletins may have been missed", "missed 3 on wx", "wx gale"]),
  )

  with_broker(() => {
    crew = start_client("subscribe", "--catch-up 0 --max-wait 2s wx", has_terminal: true)
    first = give_ticket(next_request(), is_catching_up: true).id
    _ = next_request(:standing(first, Standing { run: 7, extents: [Extent { count: 2, kept: 2 }] }))
    id = give_ticket(next_request(:refused(first, :no_session)), is_catching_up: true).id
    _ = next_request(:numbered_plain(id, 3, "wx gale".bytes), within: 100ms)
    wait(5s)
    _ = received("broker")
    expect told_by(crew).is_empty()

    standing = Standing { run, extents: [Extent { count: 4, kept: 4 }] }
    expect next_request(:standing(id, standing), within: 100ms) is none
    expect told_by(crew) == expected
  })
}

// Publishes this many different bulletins of 1,000 bytes, and returns their lines.
fn publish_large(count: Size) -> List<Text> {
  var rng = random.new(1)
  lines = List.filled_by(count, _ => "wx {random_digits(edit rng, 1000)}")
  for line in lines { publish(line) }
  lines
}

test "at 2,400 bit/s, a backlog costs little more than a copy of each, and other topics go on" {
  set_time_limit(120s)
  (lost, periods) = each<(List<Int>, Int)>(([], 6), ([4, 29], 8))
  with_broker(() => {
    lines = publish_large(30)
    var relay = start_relay("--catch-up 30 wx route", pipe: Pipe.slow(2400))
    start = Clock.monotonic()
    relay.doomed = lost.map(index => lines[index])
    for period in 0..periods {
      relay.publish(["route {period}"])
      relay.carry_until(start + (period + 1) * 30s)
      expect relay.told_of("route").size >= period
    }

    expect relay.told_of("wx") == lines and relay.copies_of("wx") <= 45
  })
}

test "at 9,600 bit/s, --max-wait gives up on nothing that the link can carry in time" {
  set_time_limit(120s)
  with_broker(["--keep", "200"], () => {
    lines = publish_large(100)
    var relay = start_relay("--catch-up 100 --max-wait 2m wx", pipe: Pipe.slow(9600))
    relay.publish(["wx now"])
    relay.carry(125s)
    expect relay.told().size == 101 and relay.copies_of("wx") <= 125
    expect relay.told() == lines + ["wx now"]
  })
}

test "on a fast link, the first repeat comes after 3 seconds, however busy another topic is" {
  with_broker(() => {
    var relay = start_relay("--catch-up 0 wx route")
    start = Clock.monotonic()
    relay.doomed = ["wx 1", "wx 1"]
    relay.publish(wx(1, 2))
    for tenth in 1..=35 {
      relay.publish(["route {tenth}"])
      relay.carry_until(start + tenth * 100ms)
      if tenth < 30 { expect relay.told_of("wx").is_empty() }
    }

    expect relay.told_of("wx") == wx(1, 2)
  })
}

test "on a fast link, a backlog takes one copy of each, and few requests" {
  with_broker(() => {
    lines = List.filled_by(100, i => "fuel {i + 1}")
    for line in lines { publish(line) }
    var relay = start_relay("--catch-up 100 fuel")
    relay.carry(5s)
    expect relay.told() == lines and relay.copies_of("fuel") == 100
    expect relay.up.count(datagram => datagram[0] == 'F') <= 40
  })
}

test "one topic's lost answer doesn't keep another's gap from being asked for" {
  with_broker(() => {
    var relay = start_relay("--catch-up 0 --max-wait 2s wx fuel route")
    relay.doomed = wx(1, 6) + ["fuel 1", "fuel 2", "fuel 2", "route 1"]
    start = relay.publish_burst(wx(1, 7) + ["fuel 1", "fuel 2", "fuel 3", "route 1", "route 2"])
    relay.carry_until(start + 1500ms)
    expect relay.told() == wx(1, 7) + ["fuel 1", "route 1", "route 2"]
    relay.expect_at(start + 2s, ["missed 1 on fuel", "fuel 3"])
  })
}

test "one lost answer doesn't keep the rest of its topic's gap from being asked for" {
  with_broker(() => {
    var relay = start_relay(impatient)
    relay.doomed = wx(1, 20) + ["wx 6"]
    start = relay.publish_burst(wx(1, 21))
    relay.carry_until(start + 1500ms)
    expect relay.told() == wx(1, 5)
    relay.expect_at(start + 2s, ["missed 1 on wx"] + wx(7, 21))
  })
}
