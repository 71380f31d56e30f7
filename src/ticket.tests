import net { fake_sender }

fn tractor() -> net.Peer { fake_sender([10, 0, 0, 1], 4000) }

test "an id is drawn from all 32 bits" {
  ids = List.filled_by(64, _ => random_id())
  for bit in 0..32 { expect 0 < ids.count(id => (id >> bit) % 2 == 1) < 64 }
}

test "a ticket is good for two minutes" {
  now = Clock.monotonic()
  var issuer = Issuer.new([1; 16], now - 1h)
  ticket = issuer.issue(7, tractor(), now)
  expect issuer.is_good(ticket, tractor(), now + 119s)
  expect not issuer.is_good(ticket, tractor(), now + 2m)
}

test "a ticket can't be altered, lent or taken to a restarted broker" {
  now = Clock.monotonic()
  var issuer = Issuer.new([1; 16], now)
  ticket = issuer.issue(7, tractor(), now)
  expect not issuer.is_good(Ticket { ..ticket, id: 8 }, tractor(), now)
  expect not issuer.is_good(Ticket { ..ticket, stamp: ticket.stamp + 1 }, tractor(), now)
  expect not issuer.is_good(ticket, fake_sender([10, 0, 0, 1], 4001), now)
  expect not issuer.is_good(ticket, fake_sender([10, 0, 0, 2], 4000), now)
  expect not Issuer.new([2; 16], now).is_good(ticket, tractor(), now)
}

test "tickets issued at the same moment are still in order" {
  now = Clock.monotonic()
  var issuer = Issuer.new([1; 16], now)
  first = issuer.issue(7, tractor(), now)
  expect issuer.issue(7, tractor(), now).stamp > first.stamp
}
