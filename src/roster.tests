import net { fake_sender }

const warning = "route crevasse field reported east of the flag line, keep to the marked route"

fn sender(address: Str) -> net.Peer {
  fake_sender((addr.parse(address) else panic("it's an address")).bytes(), 4000)
}

test "a subscriber's savings count the headers of its own kind of address" {
  (address, headers) = each(("192.0.2.1", 28), ("::ffff:192.0.2.1", 28), ("2001:db8::1", 48))
  now = Clock.monotonic()
  var roster = Roster.new(Quota { total: 1, per_network: 1 })
  roster.join(sender(address), Ticket { id: 7, stamp: 1, seal: 0 }, ["route"], now)
  for _ in 0..4 { _ = roster.distribute("route", warning, now) }
  roster.confirm(sender(address), 7, 1, now)
  _ = roster.distribute("route", warning, now)

  // A plain copy has 78 bytes, a coded one 6, the offer 85 and its confirmation 7.
  expect roster.total() == Savings {
    bulletins: 5,
    plain: 5 * (headers + 78),
    sent: 4 * (headers + 78) + headers + 6,
    teaching: headers + 85 + headers + 7,
  }
}
