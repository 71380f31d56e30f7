import net { fake_sender }

const warning = "route crevasse field reported east of the flag line, keep to the marked route"

const largest = Savings {
  bulletins: 1 << 56,
  plain: 1 << 55,
  sent: 1 << 56,
  teaching: 1 << 56,
  catch_up: 1 << 56,
}

fn sender(address: Str) -> net.Peer {
  fake_sender((addr.parse(address) else panic("it's an address")).bytes(), 4000)
}

test "a subscriber's savings count the headers of its own kind of address" {
  (address, headers) = each(("192.0.2.1", 28), ("::ffff:192.0.2.1", 28), ("2001:db8::1", 48))
  now = Clock.monotonic()
  var roster = Roster.new(Quota { total: 1, per_network: 1 })
  roster.join(sender(address), Ticket { id: 7, stamp: 1, seal: 0 }, ["route"], now)
  for number in 0..4 { _ = roster.distribute("route", number, warning, now) }
  roster.confirm(sender(address), 7, 1, now)
  _ = roster.distribute("route", 4, warning, now)

  // A plain copy has 78 bytes, a coded one 6, the offer 85 and its confirmation 7.
  expect roster.total() == Savings {
    bulletins: 5,
    plain: 5 * (headers + 78),
    sent: 4 * (headers + 78) + headers + 6,
    teaching: headers + 85 + headers + 7,
  }
}

test "no line of a report is too long, whatever its numbers" {
  line = describe(fake_sender([0xff; 16], 65535), Session.new(7, header_size: 48))
  longest = line.replace("0 {Savings {}.summary()}", "1042 {largest.summary()}\n")
  expect line.size < longest.size <= max_line_size
}

test "a report's pages fit in their datagrams, and list each session once" {
  count = each(0..40)
  var roster = Roster.new(Quota { total: count, per_network: count }), expected = ""
  for index in 0..count {
    peer = fake_sender([0xff; 16], u16(65535 - index))
    roster.join(peer, Ticket { id: 7, stamp: u64(index + 1), seal: 0 }, ["wx"], Clock.monotonic())
    expected.add("[{"ffff:".repeat(7)}ffff]:{65535 - index} phrases=0 {Savings {}.summary()}\n")
  }

  roster.past = largest
  var text = "", from = u64(0)
  loop {
    page = roster.report(from)
    expect Notice.report(7, page).encode().size <= 1200
    text.add(page.text.utf8_lossy())
    from = page.next
    if from == 0 { break }
  }

  expect text == "{expected}total {roster.past.summary()}\n"
}
