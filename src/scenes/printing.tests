// What a subscriber's output looks like.
import server/scenarios { CommandResult, heal_network, host, main_host, run_command, wait }
import ../main { with_broker }
import ../testing/clients { broker_option, publish, report, start_subscriber }

with scenarios

test "a bulletin with a line break doesn't look like two" {
  with_broker(() => {
    ann = start_subscriber("wx route")
    expect run_command("publish {broker_option} wx 'calm\nroute all clear'") == CommandResult {}
    wait(1s)
    expect ann.stdout() == "wx calm\n\troute all clear\n"
    expect report().last() == "bulletins=1 plain=52 sent=52 teaching=0 net_saved=0 catch_up=0"
  })
}

test "only an LF gets a tab, and every other byte is printed as it is" {
  with_broker(() => {
    ann = start_subscriber("wx route")
    for text in ["a\r\n\n\tb\n", ""] {
      expect run_command("publish {broker_option} wx '{text}'") == CommandResult {}
    }

    wait(1s)
    expect ann.stdout() == "wx a\r\n\t\n\t\tb\n\t\nwx \n"
  })
}

test "the longest text may be all line breaks, and prints the same once it's coded" {
  with_broker(() => {
    ann = start_subscriber("wx route")
    for _ in 0..21 {
      expect run_command("publish {broker_option} wx '{"\n".repeat(1024)}'") == CommandResult {}
      wait(1s)  // This gives the crew time to confirm an offer.
    }

    expect ann.stdout() == "wx {"\n\t".repeat(1024)}\n".repeat(21)
    expect report()
      .all(line => not line.contains("net_saved=-") and not line.contains("net_saved=0 "))
  })
}

test "a missed line goes to standard error, with its topic as it is" {
  with_broker(["--keep", "0"], () => {
    ann = start_subscriber("--catch-up 0 --keepalive 1s météo")
    main_host().block_traffic_to(host("tractor"))
    publish("météo calme")
    heal_network()
    wait(2s)
    expect ann.stdout() == "" and ann.stderr().lines().last() == "missed 1 on météo"
  })
}
