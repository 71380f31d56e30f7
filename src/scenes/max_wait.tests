// When a crew gives up on a lost bulletin.
import server/scenarios { send_sigterm, wait }
import ../archive { Extent, Standing }
import ../main { with_broker }
import ../testing/clients { publish, received, told_by, wx }
import ../testing/relay { Relay, start_relay }
import ../testing/stand_in { give_ticket, next_request, start_client }

with scenarios

const impatient = "--catch-up 0 --max-wait 2s wx route"

// The uplink goes down, and the first of two bulletins is lost. Returns when they were published.
fn Relay.lose_first(edit self, topic: Str) -> MonotonicTime {
  start = Clock.monotonic()
  @is_up_cut = true
  @doomed = ["{topic} 1"]
  @publish(["{topic} 1", "{topic} 2"])
  expect @told().is_empty()
  start
}

test "when a bulletin's wait is up, the crew gives up on the one before, and asks no more" {
  with_broker(() => {
    var relay = start_relay(impatient)
    start = relay.lose_first("route")
    relay.expect_at(start + 2s, ["missed 1 on route", "route 2"])
    relay.publish(["route 3"])
    expect relay.told() == ["missed 1 on route", "route 2", "route 3"]

    relay.is_up_cut = false
    sent = relay.up.size
    relay.carry(10s)
    expect relay.up.size == sent and relay.told().size == 3
  })
}

test "a gap that's filled in time isn't missed" {
  with_broker(() => {
    var relay = start_relay(impatient)
    start = Clock.monotonic()
    relay.doomed = ["wx 1"]
    relay.publish(wx(1, 2))
    relay.carry_until(start + 1s)
    expect relay.told() == wx(1, 2)
    relay.carry(5s)
    expect relay.told() == wx(1, 2)
  })
}

test "each bulletin has its own wait, and other topics have none" {
  with_broker(() => {
    var relay = start_relay("--catch-up 0 --max-wait 4s wx route")
    start = Clock.monotonic()
    relay.is_up_cut = true
    relay.doomed = ["wx 1", "wx 2", "wx 4"]
    relay.publish(wx(1, 3))
    relay.carry_until(start + 2s)
    relay.publish(wx(4, 5) + ["route clear"])
    expect relay.told() == ["route clear"]
    relay.expect_at(start + 4s, ["missed 2 on wx", "wx 3"])
    relay.expect_at(start + 6s, ["missed 1 on wx", "wx 5"])
  })
}

test "a lost bulletin with nothing behind it is asked for however long that takes" {
  with_broker(() => {
    var relay = start_relay("--keepalive 1s {impatient}")
    start = Clock.monotonic()
    relay.doomed = List.filled(100, "wx 1")
    relay.publish(["wx 1"])
    relay.carry_until(start + 5s)
    expect relay.told().is_empty()

    relay.doomed = []
    relay.carry_until(start + 15s)
    expect relay.told() == ["wx 1"]
  })
}

test "a second copy doesn't prolong a wait" {
  with_broker(() => {
    var relay = start_relay(impatient)
    start = relay.lose_first("wx")
    relay.carry_until(start + 1500ms)
    relay.near = Deque.of(relay.down.filter(datagram => datagram.ends_with("wx 2")))
    expect relay.near.size == 1
    relay.expect_at(start + 2s, ["missed 1 on wx", "wx 2"])
  })
}

test "a wait runs out while the crew has no session" {
  with_broker(() => {
    var relay = start_relay(impatient)
    start = relay.lose_first("wx")
    relay.carry_until(start + 1s)
    send_sigterm()
    relay.carry_until(start + 1500ms)
    expect relay.crew.terminal_output().contains("subscribing again") and relay.told().is_empty()
    relay.expect_at(start + 2s, ["missed 1 on wx", "wx 2"])
  })
}

test "without --max-wait, a bulletin waits until the link is back" {
  with_broker(() => {
    var relay = start_relay("--catch-up 0 wx route")
    start = relay.lose_first("route")
    relay.carry_until(start + 5s)
    expect relay.told().is_empty()

    relay.is_up_cut = false
    relay.carry_until(start + 10s)
    expect relay.told() == ["route 1", "route 2"]
  })
}

test "the crew gives up even on the kept bulletins that it began with" {
  with_broker(() => {
    for line in wx(1, 5) { publish(line) }
    var relay = start_relay("--catch-up 3 --max-wait 2s wx route")
    relay.near.clear()  // The first of them is already on its way.
    relay.cut(true)
    relay.carry(5s)
    relay.is_down_cut = false

    start = Clock.monotonic()
    relay.publish(["wx 6"])
    expect relay.told().is_empty()
    relay.expect_at(start + 2s, ["missed 3 on wx", "wx 6"])
  })
}

test "the room that giving up leaves is used at once, for a gap that was waiting its turn" {
  with_broker(() => {
    var relay = start_relay(impatient)
    relay.is_up_cut = true
    relay.doomed = wx(1, 6) + ["route 1", "wx 8"]
    relay.publish(wx(1, 7))
    start = Clock.monotonic()
    relay.carry_until(start + 700ms)
    relay.publish(["route 1", "route 2"] + wx(8, 9))

    relay.is_up_cut = false
    relay.carry_until(start + 2500ms)
    expect relay.told() == ["missed 6 on wx"] + wx(7, 9)
  })
}

// It can't be printed any sooner. The same copy is told of in two different ways.
test "an overdue copy that came before its session's acceptance is printed when that comes" {
  (run, expected) = each<(u64, List<Text>)>(
    (7, ["missed 1 on wx", "wx gale"]),
    (8, ["broker restarted: bulletins may have been missed", "missed 3 on wx", "wx gale"]),
  )

  with_broker(() => {
    crew = start_client("subscribe", "--catch-up 0 --max-wait 2s wx", has_terminal: true)
    first = give_ticket(next_request(), catches_up: true).id
    _ = next_request(:standing(first, Standing { run: 7, extents: [Extent { count: 2, kept: 2 }] }))
    id = give_ticket(next_request(:refused(first, :no_session)), catches_up: true).id
    _ = next_request(:numbered_plain(id, 3, "wx gale".bytes), within: 100ms)
    wait(5s)
    _ = received("broker")
    expect told_by(crew).is_empty()

    standing = Standing { run, extents: [Extent { count: 4, kept: 4 }] }
    expect next_request(:standing(id, standing), within: 100ms) is none
    expect told_by(crew) == expected
  })
}
