import net { fake_sender }
import random
import ./archive { Archive }
import ./bulletin { Bulletin }
import ./packet { Command }
import ./roster { Quota, Roster }
import ./signing { SharedKey }
import ./ticket { Issuer }

const phrases: List<Text> = [
  "crevasse field reported east of the flag line, keep to the marked route",
  "whiteout expected before midnight, all tractors are to stop and stake down",
  "fuel cache dug out and flagged, ",
  "Восток: ветер южный, ",
  "\u{e}\u{1f}\0",
]

fn base() -> net.Peer { fake_sender([10, 0, 0, 2], 4000) }

// Each run of the broker has a secret of its own.
fn new_broker(run: u8, now: MonotonicTime) -> Broker {
  Broker.new(
    SharedKey.new([1; 32]),
    Issuer.new([run; 16], now),
    Roster.new(Quota { total: 9, per_network: 9 }),
    Archive.new(run, 3),
  )
}

fn new_link() -> Link {
  now = Clock.monotonic()
  open(
    new_broker(0, now),
    fake_sender([10, 0, 0, 1], 4000),
    ["wx"],
    5m,
    foreign: Set.of([7]),
    now: now,
  )
}

fn Link.publish(edit self, text: Str) {
  [answer] = @broker.handle(base(), Request.hello(9).encode(), @now) else panic("no answer")
  :ticket(ticket) = answer.notice else panic("no ticket")
  command = Command.publish(Bulletin { topic: "wx", text: text.bytes })
  signature = SharedKey.new([1; 32]).sign(ticket, command)
  @deliver_stray_request(base(), Request.command(ticket, signature, command).encode())
}

// The crew's next request arrives, and so does any answer.
fn Link.exchange(edit self) {
  first_answer = @downlink.size
  @send_request()
  @deliver_request(@uplink.size - 1)
  for index in first_answer..@downlink.size { _ = @deliver(index) }
}

// Gets the crew a session, if it has none, and teaches it a phrase.
fn Link.teach(edit self, phrase: Str) {
  for _ in 0..3 { @exchange() }
  for _ in 0..4 { @publish(phrase) }
  for index in 0..@downlink.size { _ = @deliver(index) }
}

test "every bulletin reads as it was published, on a link that loses, repeats and reorders" (
  seed: u64,
) {
  var rng = random.new(seed), coded = 0, link = new_link()
  for _ in 0..2 { link.exchange() }
  for round in 0..150 {
    known = phrases.first_items(1 + round / 30)
    link.publish("{known[rng.below(known.size)]}{rng.below(99)}{known[rng.below(known.size)]}")
    link.wait(link.now + rng.below(20) * 1s)
    link.expire()

    // One of the latest datagrams arrives, and then one from any time at all.
    for reach in [3, link.downlink.size] {
      index = link.downlink.size - 1 - rng.below(min(reach, link.downlink.size))
      expect link.deliver(index) == link.downlink[index].published
      if link.downlink[index].notice is :coded(_, _) { coded += 1 }
    }

    link.send_request()
    for reach in [3, link.uplink.size] {
      link.deliver_request(link.uplink.size - 1 - rng.below(min(reach, link.uplink.size)))
    }

    // Now and then the session ends.
    if round >= 50 and rng.below(15) == 0 {
      match rng.below(3) {
        0 => link.send_goodbye()
        1 => link.restart(new_broker(u8(round), link.now))
        else => link.wait(link.now + 30m)
      }
    }
  }

  expect coded > 0
}

test "an earlier session's confirmation does nothing, and its bulletins still read" {
  var link = new_link()
  link.teach(phrases[0])
  link.exchange()
  link.publish(phrases[0])
  (old_id, old_requests, old_copy) = (link.crew.id, link.uplink.size, link.downlink.size - 1)
  expect link.uplink.last() == :confirm(old_id, 1)
  expect link.downlink[old_copy].notice == :coded(old_id, [0x0e])

  // The next session offers the same code for another phrase, and the crew hasn't confirmed it.
  if each(true, false) {
    link.restart(new_broker(1, link.now))
  } else {
    link.wait(link.now + 30m)
    link.expire()
  }

  link.teach(phrases[1])
  for index in 0..old_requests { link.deliver_request(index) }
  link.deliver_stray_request(link.address, Request.confirm(7, 1).encode())
  link.publish(phrases[1])
  expect link.downlink.last()?.notice is some(:plain(_))

  link.exchange()
  link.publish(phrases[1])
  expect link.downlink.last()?.notice == :coded(link.crew.id, [0x0e])
  expect link.deliver(link.downlink.size - 1) == "wx {phrases[1]}".bytes
  expect link.deliver(old_copy) == "wx {phrases[0]}".bytes
  expect link.deliver_stray(:coded(7, [0x0e])) is none
}
