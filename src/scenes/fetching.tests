// When a crew that catches up finds a gap and asks for it, and what that costs.
import random
import server/scenarios
import ../main { with_broker }
import ../testing/clients { publish, report, wx }
import ../testing/fixtures { random_digits, warning }
import ../testing/pipe { Pipe }
import ../testing/relay { Relay, start_relay }

with scenarios

// Publishes this many different bulletins of 1,000 bytes, and returns their lines.
fn publish_large(count: Size) -> List<Text> {
  var rng = random.new(1)
  lines = List.filled_by(count, _ => "wx {random_digits(edit rng, 1000)}")
  for line in lines { publish(line) }
  lines
}

// The size of each `K` that the crew has sent.
fn Relay.confirmation_sizes(self) -> List<Int> {
  @up.filter(datagram => datagram[0] == 'K').map(datagram => datagram.size)
}

test "a keepalive finds a lost bulletin that nothing follows, and then the link is quiet" {
  with_broker(() => {
    var relay = start_relay()
    relay.doomed = ["mile 212"]
    relay.publish(["route crevasse at mile 212"])
    relay.carry(1500ms)
    expect relay.told() == ["route crevasse at mile 212"]

    (sent, heard) = (relay.up.size, relay.down.size)
    relay.carry(3s)
    expect relay.up[sent..].map(datagram => (datagram[0], datagram.size))
      == List.filled(3, ('K', 15))
    expect relay.down.size == heard
  })
}

test "confirming an offer puts off the keepalive, and takes its place once that's overdue" {
  with_broker(() => {
    var relay = start_relay("--catch-up 0 --keepalive 20s wx route")
    start = Clock.monotonic()
    relay.carry_until(start + 1s)
    relay.doomed = ["route crevasse"]
    relay.publish(["route crevasse"])

    relay.carry_until(start + 15s)
    expect relay.confirmation_sizes().is_empty()
    relay.publish(List.filled(3, "wx {warning}"))
    relay.carry_until(start + 15500ms)
    expect relay.confirmation_sizes() == [7]

    relay.carry_until(start + 30s)
    expect relay.confirmation_sizes() == [7] and relay.told_of("route").is_empty()
    relay.publish(List.filled(3, "wx {warning.upper_ascii()}"))
    for time in [30500ms, 32s] {
      relay.carry_until(start + time)
      expect relay.confirmation_sizes() == [7, 15] and relay.told_of("route") == ["route crevasse"]
    }

    expect relay.down.count(datagram => datagram[0] == 'o') == 2
  })
}

test "while nothing is lost, catching up takes as many datagrams, and at most 8 more bytes each" {
  var sizes = List<List<Int>>()
  for option in ["", "--catch-up 0"] {
    with_broker(() => {
      var relay = start_relay("{option} --keepalive 1s wx route", delay: 200ms)

      // The link is slow, so there's often a copy on its way for a keepalive to cross.
      for number in 0..200 {
        publish("{["wx", "route"][number % 2]} {number} {warning[number / 8..]}")
        for _ in 0..2 { relay.step() }
      }

      relay.carry(3s)
      expect relay.told().size == 200 and report()[0].ends_with(" catch_up=0")
      sizes.push((relay.up[2..] + relay.down[2..]).map(datagram => datagram.size))
    })
  }

  expect sizes[0].size == sizes[1].size
  for index, size in sizes[0] { expect sizes[1][index] <= size + 8 }
}

test "a crew asks again for a gap as it does when subscribing, between its keepalives" {
  with_broker(() => {
    var relay = start_relay("--catch-up 0 wx route")
    relay.doomed = List.filled(3, "wx 1")
    relay.publish(wx(1, 2))
    for (time, requests) in [(2s, 1), (1s, 2), (5s, 2), (1s, 3)] {
      expect relay.told().is_empty()
      relay.carry(time)
      expect relay.up[2..].size == requests
    }

    expect relay.told() == wx(1, 2)
  })
}

test "on a fast link, the first repeat comes after 3 seconds, however busy another topic is" {
  with_broker(() => {
    var relay = start_relay("--catch-up 0 wx route")
    start = Clock.monotonic()
    relay.doomed = ["wx 1", "wx 1"]
    relay.publish(wx(1, 2))
    for tenth in 1..=35 {
      relay.publish(["route {tenth}"])
      relay.carry_until(start + tenth * 100ms)
      if tenth < 30 { expect relay.told_of("wx").is_empty() }
    }

    expect relay.told_of("wx") == wx(1, 2)
  })
}

test "on a fast link, a backlog takes one copy of each, and few requests" {
  with_broker(() => {
    lines = List.filled_by(100, i => "fuel {i + 1}")
    for line in lines { publish(line) }
    var relay = start_relay("--catch-up 100 fuel")
    relay.carry(5s)
    expect relay.told() == lines and relay.copies_of("fuel") == 100
    expect relay.up.count(datagram => datagram[0] == 'F') <= 40
  })
}

test "one topic's lost answer doesn't keep another's gap from being asked for" {
  with_broker(() => {
    var relay = start_relay("--catch-up 0 --max-wait 2s wx fuel route")
    relay.doomed = wx(1, 6) + ["fuel 1", "fuel 2", "fuel 2", "route 1"]
    start = relay.publish_burst(wx(1, 7) + ["fuel 1", "fuel 2", "fuel 3", "route 1", "route 2"])
    relay.carry_until(start + 1500ms)
    expect relay.told() == wx(1, 7) + ["fuel 1", "route 1", "route 2"]
    relay.expect_at(start + 2s, ["missed 1 on fuel", "fuel 3"])
  })
}

test "one lost answer doesn't keep the rest of its topic's gap from being asked for" {
  with_broker(() => {
    var relay = start_relay("--catch-up 0 --max-wait 2s wx route")
    relay.doomed = wx(1, 20) + ["wx 6"]
    start = relay.publish_burst(wx(1, 21))
    relay.carry_until(start + 1500ms)
    expect relay.told() == wx(1, 5)
    relay.expect_at(start + 2s, ["missed 1 on wx"] + wx(7, 21))
  })
}

test "at 2,400 bit/s, a backlog costs little more than a copy of each, and other topics go on" {
  set_time_limit(120s)
  (lost, periods) = each<(List<Int>, Int)>(([], 6), ([4, 29], 8))
  with_broker(() => {
    lines = publish_large(30)
    var relay = start_relay("--catch-up 30 wx route", pipe: Pipe.slow(2400))
    start = Clock.monotonic()
    relay.doomed = lost.map(index => lines[index])
    for period in 0..periods {
      relay.publish(["route {period}"])
      relay.carry_until(start + (period + 1) * 30s)
      expect relay.told_of("route").size >= period
    }

    expect relay.told_of("wx") == lines and relay.copies_of("wx") <= 45
  })
}

test "at 9,600 bit/s, --max-wait gives up on nothing that the link can carry in time" {
  set_time_limit(120s)
  with_broker(["--keep", "200"], () => {
    lines = publish_large(100)
    var relay = start_relay("--catch-up 100 --max-wait 2m wx", pipe: Pipe.slow(9600))
    relay.publish(["wx now"])
    relay.carry(125s)
    expect relay.told().size == 101 and relay.copies_of("wx") <= 125
    expect relay.told() == lines + ["wx now"]
  })
}
