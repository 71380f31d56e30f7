import ./reader { Reader }

const warning = "route crevasse field reported east of the flag line, keep to the marked route"
const offer = Notice.offer(7, 0, [copy warning.bytes])

// Returns a session that has just made its first offer. Two repeats waste 152 bytes, and the offer
// costs 148.
fn offering(now: MonotonicTime) -> Session {
  var session = Session.new(7, header_size: 28)
  for count in 1..=3 {
    expect session.copy_of(0, warning) == :plain(warning.bytes)
    expect session.offer_due(now) == if count == 3 { some(offer) } else { none }
  }

  session
}

test "a code is used only once it's confirmed" {
  var session = offering(Clock.monotonic())
  session.confirm(each(u16(0), 2))
  expect session.copy_of(0, warning) == :plain(warning.bytes)

  session.confirm(1)
  session.confirm(0)
  expect session.copy_of(0, warning) == :coded(7, [0x0e])
}

test "a copy is plain unless coding makes it shorter" {
  var session = offering(Clock.monotonic())
  session.confirm(1)
  expect session.copy_of(0, "route clear") == :plain("route clear".bytes)
  expect session.copy_of(0, concat([warning, "\u{e}".repeat(71)])) is :coded(_, _)
  expect session.copy_of(0, concat([warning, "\u{e}".repeat(72)])) is :plain(_)
}

test "a catching-up session's copies go by its own forms, which both have its id" {
  var session = Session.new(7, header_size: 28, catches_up: true)
  for number in 0..3 {
    expect session.copy_of(number, warning) == :numbered_plain(7, number, warning.bytes)
  }

  expect session.offer_due(Clock.monotonic()) == offer
  session.confirm(1)
  expect session.copy_of(3, concat([warning, "\u{e}".repeat(75)])) is :numbered_coded(7, 3, _)
  expect session.copy_of(4, concat([warning, "\u{e}".repeat(76)])) is :numbered_plain(7, 4, _)
  expect session.savings.plain == 5 * (28 + 9 + 77) + 75 + 76
}

test "an unconfirmed offer is repeated, less and less often" {
  start = Clock.monotonic()
  var session = offering(start), repeated_at = List<Int>()
  for second in 0..2000 {
    if session.offer_due(start + second * 1s) is some(again) {
      expect again == offer
      repeated_at.push(second)
    }
  }

  expect repeated_at == [10, 30, 70, 150, 310, 630, 1230, 1830]
}

test "an offer may fill its datagram, and a phrase that doesn't fit waits for the next" {
  (last_size, offer_size) = each((168, 1200), (169, 1031))
  var session = Session.new(7, header_size: 28)
  for at, size in [255, 255, 255, 255, last_size] {
    for _ in 0..3 { _ = session.copy_of(0, List.filled(size, 'a' + u8(at))) }
  }

  expect session.offer_due(Clock.monotonic())?.encode().size == offer_size
}

test "the savings, worked by hand" {
  now = Clock.monotonic()
  var session = offering(now)
  _ = session.offer_due(now + 10s)
  session.confirm(1)
  _ = session.copy_of(0, warning)

  // The warning has 77 bytes. It was offered twice, in 85, and a confirmation takes 7.
  expect session.savings
    == Savings { bulletins: 4, plain: 4 * 106, sent: 3 * 106 + 34, teaching: 2 * (113 + 35) }
  expect session.savings.net() == -224
}

test "a reader ignores a repeated offer, and keeps its sessions apart" {
  var reader = Reader.new()
  expect reader.begin(1) and reader.begin(2) and not reader.begin(1)
  reader.learn(1, 0, ["calm".bytes])
  reader.learn(1, each(u16(0), 2), ["gale".bytes])
  reader.learn(2, 0, ["snow".bytes])
  reader.learn(3, 0, ["hail".bytes])
  expect reader.phrase_count(1) == 1 and reader.phrase_count(3) is none
  expect reader.line_in(:coded(1, [0x0e])) == "calm".bytes
  expect reader.line_in(:coded(2, [0x0e])) == "snow".bytes
  expect reader.line_in(:coded(3, [0x0e])) is none
}
