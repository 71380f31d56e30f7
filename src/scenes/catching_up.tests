// What a crew that catches up is told: where a topic begins, and after losses and restarts.
import random
import server/scenarios { host, kill, main_host, run_command, start, wait }
import ../archive { Extent, Standing }
import ../main { with_broker }
import ../packet { Notice }
import ../testing/clients {
  broker_option, publish, report, start_subscriber, subscribe_to_catch_up, wx,
}
import ../testing/fixtures { warning }
import ../testing/relay { lose_acceptance, start_relay }
import ../testing/stand_in { give_ticket, next_request, start_client }

with scenarios

fn bytes_of(datagrams: [List<u8>]) -> Int { datagrams.sum(datagram => 28 + datagram.size) }

test "a crew that catches up prints what was lost, once and in order, and the report counts it" {
  with_broker(() => {
    var relay = start_relay()
    relay.doomed = ["wx 3", "wx 4", "wx 11"]
    relay.publish(wx(1, 20))
    relay.carry(5s)
    expect relay.told() == wx(1, 20)

    copies = relay.down.filter(datagram => datagram[0] == 'n')
    expect copies.size == 23
    first_copies = wx(1, 20).sum(line => 28 + 9 + line.size)
    catch_up = bytes_of(relay.up.filter(datagram => not "HNK".has(datagram[0])))
      + bytes_of(relay.down[2..])
      - first_copies
    expect report()[0]
      == "phrases=0 bulletins=20 plain={first_copies} sent={first_copies} "
        + "teaching=0 net_saved=0 catch_up={catch_up}"
  })
}

test "a crew that doesn't catch up loses what's lost, and pays nothing for catching up" {
  with_broker(() => {
    var relay = start_relay("--keepalive 1s wx route")
    relay.doomed = ["wx 3", "wx 4", "wx 11"]
    relay.publish(wx(1, 20))
    relay.carry(5s)
    expect relay.told() == wx(1, 2) + wx(5, 10) + wx(12, 20)
    expect relay.down[2..] == wx(1, 20).map(line => "p{line}".into_bytes())
    expect relay.up[2..].all(datagram => datagram.size == 7)
      and report()[0].ends_with(" catch_up=0")
  })
}

test "what's no longer kept is counted exactly, at its place" {
  (keep, expected) = each<(Str, List<Text>)>(
    ("3", ["wx 1", "missed 4 on wx", "wx 6", "wx 7", "wx 8", "route clear", "wx 9"]),
    ("0", ["wx 1", "missed 7 on wx", "missed 1 on route", "wx 9"]),
  )

  with_broker(["--keep", keep], () => {
    var relay = start_relay()
    relay.publish(["wx 1"])
    relay.cut(true)
    relay.publish(wx(2, 8) + ["route clear"])
    relay.cut(false)
    relay.carry(2s)
    relay.publish(["wx 9"])
    expect relay.told() == expected
  })
}

test "a crew whose session has ended carries on where it was, and a replay prints nothing" {
  with_broker(() => {
    var relay = start_relay()
    relay.cut(true)
    relay.publish(["wx 1"])
    relay.far.push_back(concat(["L", relay.up[0][1..5]]))
    relay.step()
    relay.publish(["wx 2"])
    relay.cut(false)
    relay.carry(2s)
    expect relay.told() == wx(1, 2) and relay.crew.terminal_output().count("subscribed") == 2

    relay.near = Deque.of(relay.down.reversed())
    relay.carry(2s)
    expect relay.told() == wx(1, 2) and relay.crew.terminal_output().count("subscribed") == 2
  })
}

test "on meeting a restarted broker, a crew is told what was waiting, and then of the restart" {
  with_broker(() => {
    var relay = start_relay()
    relay.is_up_cut = true
    relay.doomed = ["wx 1"]
    relay.publish(wx(1, 2) + ["route clear"])
    expect relay.told() == ["route clear"]

    kill()
    start([])
    relay.publish(["wx 3"])
    relay.cut(false)
    relay.carry(2s)
    restart = "broker restarted: bulletins may have been missed"
    expected: List<Text> = ["route clear", "missed 1 on wx", "wx 2", restart, "wx 3"]
    expect relay.told() == expected

    // The first broker's copies have numbers that are now due, such as that of `route clear`.
    relay.near = Deque.of(relay.down.filter(datagram => datagram[0] == 'n'))
    relay.carry(1s)
    expect relay.told() == expected
  })
}

test "500 bulletins all get through a link that loses a fifth, and some are fetched coded" {
  set_time_limit(120s)
  with_broker(["--keep", "1000"], () => {
    var relay = start_relay()
    relay.noise = random.new(1)
    lines = List.filled_by(500, i => "{if i % 3 == 0 { "route" } else { "wx" }} {i} {warning}")
    for batch in lines.chunks(5) {
      for line in batch { publish(line) }
      relay.carry(100ms)
    }

    relay.noise = none
    relay.carry(70s)
    told = relay.told()
    expect told.size == 500
    for topic in ["wx", "route"] {
      expect told.filter(line => line.starts_with(topic))
        == lines.filter(line => line.starts_with(topic))
    }

    // More coded copies were sent than there were bulletins.
    expect relay.down.count(datagram => datagram[0] == 'd') > 500
  })
}

test "whatever the network does, crews that catch up at the same time each read every bulletin" {
  with_broker(() => {
    for line in wx(1, 9) { publish(line) }
    command = "subscribe --broker {main_host().address()}:8090 --catch-up 100 --keepalive 20s wx"
    crews = simulate(only: [:slow], () => {
      started = ["ann", "bob"].map(name => host(name).start_command(command))
      _ = run_command("publish {broker_option} wx", input: "10\n11\n12")
      started
    })

    wait(3m)
    count = subscribe_to_catch_up("ann", 1, ["wx"]).extents[0].count
    for crew in crews { expect crew.stdout() == "{wx(1, count).join("\n")}\n" }
  })
}

test "a crew begins each topic with its latest kept bulletins, and goes on with the later ones" {
  with_broker(() => {
    for line in wx(1, 5) + ["route clear", "fuel low"] { publish(line) }
    ann = start_subscriber("--catch-up 2 wx route wx")
    bob = start_subscriber("--catch-up 0 wx route")
    wait(1s)
    expect ann.stdout() == "wx 4\nwx 5\nroute clear\n" and bob.stdout() == ""

    publish("wx 6")
    expect ann.stdout() == "wx 4\nwx 5\nroute clear\nwx 6\n" and bob.stdout() == "wx 6\n"
    expect not ann.stderr().contains("missed") and not bob.stderr().contains("missed")
    expect run_command("subscribe {broker_option} --catch-up={each(-1, 1001)} wx").exit_code == 2
  })
}

test "a crew whose acceptance is lost isn't subscribed by an offer, and keeps the copies that came" {
  with_broker(() => {
    ann = start_client("subscribe", "--catch-up 1 wx")
    ticket = give_ticket(next_request(), catches_up: true)
    id = ticket.id
    expect next_request(:numbered_plain(id, 0, "wx calm".bytes), within: 100ms) is none
    expect next_request(:offer(id, 0, ["wx calm".bytes])) == :subscribe_to_catch_up(ticket, ["wx"])
    expect ann.stderr() == ""

    // The others are left over from a run of the subscriber that didn't catch up, or are damaged.
    standing = Standing { run: 7, extents: [Extent { count: 1, kept: 1 }] }
    notices: List<Notice> = [
      :accepted(id),
      :standing(id, Standing { ..standing, extents: [] }),
      :standing(id, standing),
      :plain("wx gale".bytes),
    ]

    for notice in notices { expect next_request(notice) is none }
    expect ann.stdout() == "wx calm\n" and ann.stderr().contains("subscribed")
  })
}

test "a bulletin that comes before the first acceptance is printed right after it" {
  (keep, options) =
    each(("100", "--catch-up 0"), ("100", "--catch-up 0 --max-wait 2s"), ("0", "--catch-up 5"))

  with_broker(["--keep", keep], () => {
    var relay = lose_acceptance("{options} route")
    relay.is_down_cut = false
    relay.publish(["route crevasse"])
    expect relay.told().is_empty()

    relay.carry_until_said("subscribed")
    for time in [20ms, 5s] {
      relay.carry(time)
      expect relay.told() == ["route crevasse"]
    }
  })
}

test "a topic begins at its earliest copy, and goes on by the usual rules" {
  (keep, second) = each(("100", "route 2"), ("0", "missed 1 on route"))
  with_broker(["--keep", keep], () => {
    publish("route old")
    var relay = lose_acceptance("--catch-up 0 route")
    relay.is_down_cut = false
    relay.doomed = ["route 2"]
    relay.publish(["route 1", "route 2", "route 3"])
    relay.carry_until_said("subscribed")
    relay.carry(1s)
    expect relay.told() == ["route 1", second, "route 3"]
  })
}
