// Who may publish, who is sent a bulletin, and the publish command.
import tasks
import server/scenarios { CommandResult, kill, run_command, start, udp_connect_to, wait }
import ../bulletin { Bulletin }
import ../main { with_broker }
import ../packet { Command }
import ../testing/clients {
  ask, broker_option, get_ticket, publish, received, received_text, report, start_subscriber,
  subscribe,
}
import ../testing/fixtures { signed_bulletin }
import ../testing/stand_in { next_request, start_client, ticket_for }
import ../ticket { Ticket }

with scenarios

test "a bulletin goes to the subscribers of its topic, once each" {
  with_broker(() => {
    expect ask("ann", :subscribe(get_ticket("ann", 1), ["weather", "weather"])) == :accepted(1)
    _ = subscribe("bob", 2, topic: "route")
    publish("weather calm")
    expect received_text("ann") == ["pweather calm"] and received("bob").is_empty()

    _ = ask("ann", :leave(1))
    publish("weather gale")
    expect received("ann").is_empty()
  })
}

test "nobody can publish without the key, or change what was signed" {
  with_broker(() => {
    _ = subscribe("ann", 1)
    ticket = get_ticket("base", 9)
    expect ask("base", signed_bulletin(ticket, "weather calm", "a guess"))
      == :refused(9, :wrong_key)

    :command(_, signature, calm) =
      signed_bulletin(ticket, "weather calm") else panic("it's a command")
    gale = Command.publish(Bulletin { topic: "weather", text: "gale".bytes })
    expect ask("base", :command(ticket, signature, gale)) == :refused(9, :wrong_key)
    expect ask("bob", :command(get_ticket("bob", 9), signature, calm)) == :refused(9, :wrong_key)
    expect received("ann").is_empty()
  })
}

test "a request that's repeated or replayed publishes nothing more" {
  with_broker(() => {
    _ = subscribe("ann", 1)
    first = signed_bulletin(get_ticket("base", 9), "weather calm")
    for _ in 0..2 { expect ask("base", first) == :accepted(9) }
    expect ask("bob", first) == :refused(9, :bad_ticket)

    publish("weather gale")
    for _ in 0..10 {
      expect ask("base", first) == :refused(9, :bad_ticket)
      wait(15s)
    }

    expect received_text("ann") == ["pweather calm", "pweather gale"]
  })
}

test "another bulletin with a spent ticket is refused, and changes nothing" {
  with_broker(() => {
    ann = start_subscriber("wx route")
    ticket = get_ticket("base", 9)
    for line in ["wx first", "wx first", "wx second", "route first", "wx first"] {
      expect ask("base", signed_bulletin(ticket, line))
        == if line == "wx first" { :accepted(9) } else { :refused(9, :bad_ticket) }
    }

    expect ann.stdout() == "wx first\n"
    expect report().last() is some(total) and total.starts_with("bulletins=1 ")

    expect ask("base", signed_bulletin(get_ticket("base", 9), "wx second")) == :accepted(9)
    expect ann.stdout() == "wx first\nwx second\n"
  })
}

// The proof in link.stet assumes this.
test "a request can't be replayed to a restarted broker" {
  with_broker(() => {
    subscription = subscribe("ann", 1)
    bulletin = signed_bulletin(get_ticket("base", 9), "weather calm")
    expect ask("base", bulletin) == :accepted(9)
    _ = received("ann")
    kill()
    start([])
    expect ask("ann", subscription) == :refused(1, :bad_ticket)

    _ = subscribe("ann", 2)
    expect ask("base", bulletin) == :refused(9, :bad_ticket)
    expect received("ann").is_empty()
  })
}

test "publishers that send at the same time are each heard once" {
  with_broker(() => {
    _ = subscribe("ann", 1)
    for i in 0..3 { udp_connect_to("base-{i}", 8090) }
    _ = simulate(only: [], () => tasks.map_index(3, i => publish("weather {i}", "base-{i}")))
    expect received_text("ann").sorted() == ["pweather 0", "pweather 1", "pweather 2"]
  })
}

test "the publish command sends its text, or each line of its input" {
  with_broker(() => {
    _ = subscribe("ann", 1)
    expect run_command("publish {broker_option} weather 'calm, -40'") == CommandResult {}
    expect run_command("publish {broker_option} weather", input: "gale\n\nsnow") == CommandResult {}
    expect received_text("ann")
      == ["pweather calm, -40", "pweather gale", "pweather ", "pweather snow"]
    expect run_command("report {broker_option}").stdout
      .ends_with("\ntotal bulletins=4 plain=165 sent=165 teaching=0 net_saved=0 catch_up=0\n")
  })
}

test "the publish command drops a byte-order mark, and each line's CR LF" {
  with_broker(() => {
    ann = start_subscriber("wx")
    input = "\u{feff}calm\r\ngale\r\n\r\nsnow"
    expect run_command("publish {broker_option} wx", input: input) == CommandResult {}
    wait(1s)
    expect ann.stdout() == "wx calm\nwx gale\nwx \nwx snow\n"
  })
}

test "the publish command stops at a line that's too long" {
  with_broker(() => {
    ann = start_subscriber("wx")
    outcome = run_command("publish {broker_option} wx", input: "calm\n{"a".repeat(1025)}\ngale\n")
    expect outcome.exit_code == 1 and outcome.stderr.contains("over 1024 bytes")
    wait(1s)
    expect ann.stdout() == "wx calm\n"
  })
}

test "the publish command says why it failed" {
  with_broker(() => {
    _ = subscribe("ann", 1)
    (command, exit_code, message) = each(
      ("SHORTHAND_KEY=guess publish {broker_option} weather calm", 1, "a different key"),
      ("SHORTHAND_KEY= publish {broker_option} weather calm", 2, "SHORTHAND_KEY"),
      ("publish {broker_option} 'two words' calm", 2, "no space"),
      ("publish {broker_option} weather {"a".repeat(1025)}", 1, "over 1024 bytes"),
      ("publish --broker 127.0.0.1:8091 weather calm", 1, "didn't answer"),
    )
    outcome = run_command(command)
    expect outcome.exit_code == exit_code and outcome.stderr.contains(message)
    expect received("ann").is_empty()
  })
}

test "the publish command repeats one request until it's answered, and never starts again" {
  with_broker(() => {
    process = start_client("publish", "weather calm")
    ticket = ticket_for(next_request())
    id = ticket.id
    expect next_request(:ticket(Ticket { ..ticket, id: id +% 1 })) == :hello(id)

    request = signed_bulletin(ticket, "weather calm")
    expect next_request(:ticket(ticket)) == request
    expect next_request(:ticket(Ticket { ..ticket, stamp: 2 })) == request
    expect next_request(:accepted(id +% 1)) == request
    expect next_request(:refused(id, :bad_ticket)) is none
    expect process.exit_code() == 1 and process.stderr().contains("may or may not")
  })
}
