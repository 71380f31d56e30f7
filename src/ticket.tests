const tractor = addr.Endpoint { address: :v4(0x0a000001), port: 4000 }

test "a ticket is good for two minutes" {
  now = Clock.monotonic()
  var issuer = Issuer.new([1; 16], now - 1h)
  ticket = issuer.issue(7, tractor, now)
  expect issuer.valid_until(ticket, tractor, now + 119s) == now + 2m
  expect issuer.valid_until(ticket, tractor, now + 2m) is none
}

test "a ticket can't be altered, lent or taken to a restarted broker" {
  now = Clock.monotonic()
  var issuer = Issuer.new([1; 16], now)
  ticket = issuer.issue(7, tractor, now)
  expect issuer.valid_until(Ticket { ..ticket, id: 8 }, tractor, now) is none
  expect issuer.valid_until(Ticket { ..ticket, stamp: ticket.stamp + 1 }, tractor, now) is none
  expect issuer.valid_until(ticket, addr.Endpoint { ..tractor, port: 4001 }, now) is none
  expect issuer.valid_until(ticket, addr.Endpoint { ..tractor, address: :v4(2) }, now) is none
  expect Issuer.new([2; 16], now).valid_until(ticket, tractor, now) is none
}

test "tickets issued at the same moment are still in order" {
  now = Clock.monotonic()
  var issuer = Issuer.new([1; 16], now)
  first = issuer.issue(7, tractor, now)
  expect issuer.issue(7, tractor, now).stamp > first.stamp
}
