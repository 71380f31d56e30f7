// A scene runs the real main on a simulated network and clock. Those here try its options, and the
// rest are in scenes/, by subject.
import server/scenarios { run_command, udp_connect_to }
import ./testing/clients { broker_option, start_subscriber }
import ./testing/fixtures { key }

with scenarios

// Runs a scene with a broker on port 8090, and a socket to it for each of three clients.
pub fn with_broker(options: [Str] = [], scenario: fn()) {
  setting = "SHORTHAND_KEY={key}"
  scenarios.run(
    main,
    settings: [setting[..], "serve", "--listen", "0.0.0.0:8090"] + options,
    () => {
      for client in ["ann", "bob", "base"] { udp_connect_to(client, 8090) }
      scenario()
    },
  )
}

test "a broker keeps at most 1,000 bulletins of a topic" {
  with_broker(["--keep", each("0", "1000")], () => {
    outcome = run_command("serve --listen 127.0.0.1:9000 --keep={each(-1, 1001)}")
    expect outcome.exit_code == 2 and outcome.stderr.contains("from 0 to 1000")
  })
}

test "--keepalive is from 1s to 10m" {
  with_broker(() => {
    for time in ["1s", "10m"] { _ = start_subscriber("--keepalive {time} wx") }
    for time in ["999ms", "601s"] {
      outcome = run_command("subscribe {broker_option} --keepalive {time} wx")
      expect outcome.exit_code == 2 and outcome.stderr.contains("from 1s to 10m")
    }
  })
}

test "--max-wait is from 1s to 1h, and needs --catch-up" {
  with_broker(() => {
    for time in ["1s", "1h"] { _ = start_subscriber("--catch-up 0 --max-wait {time} wx") }
    for (options, message) in [
      ("--catch-up 0 --max-wait 999ms", "from 1s to 1h"),
      ("--catch-up 0 --max-wait 61m", "from 1s to 1h"),
      ("--max-wait 2s", "needs --catch-up"),
    ] {
      outcome = run_command("subscribe {broker_option} {options} wx")
      expect outcome.exit_code == 2 and outcome.stderr.contains(message)
    }

    expect run_command("subscribe --help").stdout.contains("--max-wait TIME")
  })
}
