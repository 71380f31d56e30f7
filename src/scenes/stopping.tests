// How the broker and a subscriber stop, and whom they tell.
import tasks
import unix { SignalKind }
import server/scenarios {
  checkpoint, send_sigterm, start_command, udp_connect_to, wait, write_bytes,
}
import ../main { with_broker }
import ../packet { Notice, Refusal, Request }
import ../testing/clients {
  get_ticket, publish, received, received_text, report, start_subscriber, subscribe,
}
import ../testing/fixtures { signed_bulletin }
import ../testing/relay { lose_acceptance, start_relay }
import ../testing/stand_in { give_ticket, next_request, start_client }
import ../ticket { Id }

with scenarios

// Each signal that asks a program to stop, alone or with another right behind it. A terminal that
// closes may send two hangups.
fn stop_signals() -> List<SignalKind> {
  kinds: List<SignalKind> = [:term, :int, :hup]
  [each(kinds)] + if each(false, true) { [each(kinds)] } else { [] }
}

test "at a shutdown, the broker tells its subscribers and prints the savings" {
  with_broker(() => {
    _ = subscribe("ann", 1)
    publish("weather calm")
    _ = received("ann")
    since = checkpoint()
    send_sigterm()
    expect since.exit_codes() == [0]
    expect received("ann") == [Notice.refused(1, :no_session).encode()]
    expect since.output()
      .ends_with("total bulletins=1 plain=41 sent=41 teaching=0 net_saved=0 catch_up=0\n")
  })
}

test "whenever a shutdown comes, a bulletin goes to every crew or to none, as the totals say" {
  with_broker(() => {
    crews = List.filled_by(3, i => "crew-{i}")
    for crew in crews {
      udp_connect_to(crew, 8090)
      _ = subscribe(crew, 1)
    }

    request = signed_bulletin(get_ticket("base", 9), "weather calm")
    since = checkpoint()
    (answer, _) = simulate(
      only: [:slow],
      () => tasks.all(
        () => packet.read_notice(write_bytes("base", request.encode(), 1m).bytes()),
        () => send_sigterm(),
      ),
    )

    wait(10m)  // A slow network may still hold a copy.
    copies = crews.sum(crew => received_text(crew).count(text => text == "pweather calm"))
    expect copies == if answer == :accepted(9) { 3 } else { 0 }
    expect since.output().contains("total bulletins={copies} ")
  })
}

test "whichever signal stops a broker, it tells its crews and prints the total" {
  with_broker(() => {
    server = start_command("serve --listen 127.0.0.1:9000")
    wait(1s)
    udp_connect_to("crew", 9000)
    _ = subscribe("crew", 1)

    for signal in stop_signals() { server.signal(signal) }
    expect received("crew") == [Notice.refused(1, :no_session).encode()]
    expect server.exit_code() == 0
    expect server.stdout()
      .ends_with("total bulletins=0 plain=0 sent=0 teaching=0 net_saved=0 catch_up=0\n")
  })
}

test "a subscriber says goodbye three times, in case some are lost" {
  with_broker(() => {
    ann = start_client("subscribe", "wx")
    id = give_ticket(next_request()).id
    ann.signal(:term)
    expect received("broker") == List.filled(3, Request.leave(id).encode())
  })
}

test "whichever signal stops a subscriber, at whatever stage, it says goodbye" {
  with_broker(() => {
    ann = start_client("subscribe", "wx")
    id = give_ticket(next_request()).id
    notices: List<Notice> = [:accepted(id), :offer(id, 0, ["wx calm".bytes]), :coded(id, [0x0e])]
    for notice in notices[..each(0..=3)] { _ = next_request(notice, within: 100ms) }

    for signal in stop_signals() { ann.signal(signal) }
    expect received("broker") == List.filled(3, Request.leave(id).encode())
    expect ann.exit_code() == 0
  })
}

test "a subscriber says goodbye for a refused id until its session is replaced or must have ended" {
  with_broker(() => {
    ann = start_client("subscribe", "wx")
    first = give_ticket(next_request()).id
    refusal = Notice.refused(first, each(Refusal.bad_ticket, Refusal.full))
    id = give_ticket(next_request(refusal, within: 10s)).id

    (time, is_accepted, ids) = each<(Duration, Bool, List<Id>)>(
      (32m, false, [first, id]),
      (33m, false, [id]),
      (1s, true, [id]),
    )
    if is_accepted { _ = next_request(:accepted(id)) }
    wait(time)
    _ = received("broker")
    ann.signal(:term)
    expect received("broker") == (ids + ids + ids).map(each => Request.leave(each).encode())
  })
}

test "a crew whose ticket expired before any acceptance came still ends that session" {
  set_time_limit(120s)
  with_broker(() => {
    var relay = lose_acceptance(each("wx", "--catch-up 0 wx"))
    relay.carry(124500ms)
    relay.is_down_cut = false
    relay.carry_until_said("subscribing again")
    relay.carry(5s)
    relay.crew.signal(:term)
    relay.carry(1s)
    expect relay.crew.exit_code() == 0

    heard = relay.down.size
    relay.publish(["wx calm"])
    expect relay.down.size == heard
    expect report() == ["bulletins=0 plain=0 sent=0 teaching=0 net_saved=0 catch_up=0"]
  })
}

test "a bulletin that's waiting when its subscriber is stopped is neither printed nor missed" {
  with_broker(() => {
    var relay = start_relay("--catch-up 0 --max-wait 1m route")
    relay.doomed = List.filled(100, "route 1")
    relay.publish(["route 1", "route 2"])
    relay.carry(1s)
    relay.crew.signal(:term)
    relay.carry(1s)
    expect relay.crew.exit_code() == 0 and relay.told().is_empty() and report().size == 1
  })
}

test "a subscriber whose output is closed leaves" {
  with_broker(() => {
    ann = start_subscriber("weather")
    ann.close_output()
    publish("weather calm")
    expect ann.wait_for_exit(1s) == 1 and report().size == 1
  })
}
