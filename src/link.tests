import random

const phrases: List<Text> = [
  "crevasse field reported east of the flag line, keep to the marked route",
  "whiteout expected before midnight, all tractors are to stop and stake down",
  "fuel cache dug out and flagged, ",
  "Восток: ветер южный, ",
  "\u{e}\u{1f}\0",
]

test "every bulletin reads as it was published, on a link that loses, repeats and reorders" (
  seed: u64,
) {
  var rng = random.new(seed), coded = 0, now = Clock.monotonic()
  var link = open(Reader.new(), 7) else panic("the id is new")
  for round in 0..150 {
    known = phrases.first_items(1 + round / 30)
    link.publish("wx {known[rng.below(known.size)]}{rng.below(99)}{known[rng.below(known.size)]}")
    link.offer(now)
    now += 1m

    // One of the latest datagrams arrives, and then one from any time at all.
    for reach in [3, link.downlink.size] {
      index = link.downlink.size - 1 - rng.below(min(reach, link.downlink.size))
      expect link.deliver(index) == link.downlink[index].published
      if link.downlink[index].notice is :coded(_, _) { coded += 1 }
    }

    link.send_confirmation()
    link.deliver_confirmation(link.uplink.size - 1 - rng.below(min(9, link.uplink.size)))
  }

  expect coded > 0
}
