import random
import ./testing/fixtures { base_address, crew_address, new_broker, signed_bulletin, ticket_from }

const phrases: List<Text> = [
  "crevasse field reported east of the flag line, keep to the marked route",
  "whiteout expected before midnight, all tractors are to stop and stake down",
  "fuel cache dug out and flagged, ",
  "Восток: ветер южный, ",
  "\u{e}\u{1f}\0",
]

fn new_link() -> Link {
  now = Clock.monotonic()
  open(new_broker(now, run: 0), crew_address(), ["wx"], 5m, foreign: Set.of([7]), now: now)
}

fn Link.publish(edit self, text: Str, topic: Topic = "wx") {
  ticket = ticket_from(edit @broker, base_address(), 9, @now)
  @deliver_stray_request(base_address(), signed_bulletin(ticket, "{topic} {text}").encode())
}

// Delivers a datagram to a crew that doesn't catch up, and returns the bulletin that it's then
// told.
fn Link.read(edit self, index: Size) -> List<u8>? {
  @deliver(index)
  :bulletin(line) = try @next_event() else panic("it doesn't catch up")
  line
}

// The crew's next request arrives, and so does any answer.
fn Link.exchange(edit self) {
  first_answer = @downlink.size
  @send_request()
  @deliver_request(@uplink.size - 1)
  for index in first_answer..@downlink.size { @deliver(index) }
}

// Gets the crew a session, if it has none, and teaches it a phrase.
fn Link.teach(edit self, phrase: Str) {
  for _ in 0..3 { @exchange() }
  for _ in 0..4 { @publish(phrase) }
  for index in 0..@downlink.size { _ = @read(index) }
}

test "every bulletin reads as it was published, on a link that loses, repeats and reorders" (
  seed: u64,
) {
  var rng = random.new(seed), coded = 0, link = new_link()
  for _ in 0..2 { link.exchange() }
  for round in 0..150 {
    known = phrases.first_items(1 + round / 30)
    link.publish("{known[rng.below(known.size)]}{rng.below(99)}{known[rng.below(known.size)]}")
    link.wait(link.now + rng.below(20) * 1s)
    link.expire()

    // One of the latest datagrams arrives, and then one from any time at all.
    for reach in [3, link.downlink.size] {
      index = link.downlink.size - 1 - rng.below(min(reach, link.downlink.size))
      expect link.read(index) == link.downlink[index].published
      if link.downlink[index].notice is :coded(_, _) { coded += 1 }
    }

    link.send_request()
    for reach in [3, link.uplink.size] {
      link.deliver_request(link.uplink.size - 1 - rng.below(min(reach, link.uplink.size)))
    }

    // Now and then the session ends.
    if round >= 50 and rng.below(15) == 0 {
      match rng.below(3) {
        0 => link.send_goodbye()
        1 => link.restart(new_broker(link.now, run: u8(round)))
        else => link.wait(link.now + 30m)
      }
    }
  }

  expect coded > 0
}

test "an earlier session's confirmation does nothing, and its bulletins still read" {
  var link = new_link()
  link.teach(phrases[0])
  link.exchange()
  link.publish(phrases[0])
  (old_id, old_requests, old_copy) = (link.crew.id, link.uplink.size, link.downlink.size - 1)
  expect link.uplink.last() == :confirm(old_id, 1)
  expect link.downlink[old_copy].notice == :coded(old_id, [0x0e])

  // The next session offers the same code for another phrase, and the crew hasn't confirmed it.
  if each(true, false) {
    link.restart(new_broker(link.now, run: 1))
  } else {
    link.wait(link.now + 30m)
    link.expire()
  }

  link.teach(phrases[1])
  for index in 0..old_requests { link.deliver_request(index) }
  link.deliver_stray_request(link.address, Request.confirm(7, 1).encode())
  link.publish(phrases[1])
  expect link.downlink.last()?.notice is some(:plain(_))

  link.exchange()
  link.publish(phrases[1])
  expect link.downlink.last()?.notice == :coded(link.crew.id, [0x0e])
  expect link.read(link.downlink.size - 1) == "wx {phrases[1]}".bytes
  expect link.read(old_copy) == "wx {phrases[0]}".bytes
  link.deliver_stray(:coded(7, [0x0e]))
  expect link.next_event() is none
}

const both: Topics = ["wx", "route"]

// A plain model of what a crew is due. Each bulletin's text begins with its broker's run and its
// own number, so the model can tell what it's shown.
type Ledger {
  keep: Depth,
  counts: List<Map<Topic, Int>> = [Map()],  // what each run of the broker has published
  run: Int = 0,                             // the one that the crew is being told of
  told: Map<Topic, Int> = Map(),
  max_wait: MaxWait? = none,
  copies: Map<(Id, Topic, Int), MonotonicTime> = Map(),    // when each session's first came
  arrived: Map<(Int, Topic, Int), MonotonicTime> = Map(),  // those that count, by run
}

fn text_of(run: Int, number: Int) -> Text { "{run} {number} {phrases[number % phrases.size]}" }

fn Ledger.publish(edit self, edit link: Link, topic: Topic) {
  run = @counts.size - 1
  link.publish(text_of(run, @counts[run].get(topic) else 0), topic)
  @counts[run].increment(topic)
}

// A copy counts once its session is accepted, unless a later one already has been.
fn Ledger.deliver(edit self, edit link: Link, index: Size) {
  link.deliver(index)
  if link.crew.reader.arrival_in(link.downlink[index].notice, link.now) is some(it) {
    topic = bulletin.read(it.line)?.topic else panic("it's a bulletin")
    _ = @copies.get_or_insert((it.session, topic, it.number), link.now)
  }

  accepted = link.crew.inbox()?.session else panic("it has subscribed")
  for (id, topic, number), at in @copies {
    if id != accepted { continue }
    edit first = @arrived.get_or_insert((Int(link.runs[id]), topic, number), at)
    first = min(first, at)
  }

  @copies.retain((key, _) => key.0 != accepted)
  @listen(edit link)
}

// Whether a bulletin that the crew hasn't been told of has waited its whole time.
fn Ledger.is_overdue(self, topic: Topic, now: MonotonicTime) -> Bool {
  limit = @max_wait else return false
  (first, end) = (@told.get(topic) else 0, @counts[@run].get(topic) else 0)
  for number in first..end {
    if @arrived.get((@run, topic, number)) is some(at) and now - at >= limit { return true }
  }

  false
}

// Checks all that the crew has to tell.
fn Ledger.listen(edit self, edit link: Link) {
  latest = Int(link.crew.inbox()?.series.last()?.run else panic("it has subscribed"))
  while link.next_event() is some(event) {
    match event {
      :bulletin(line) => {
        topic = bulletin.read(line)?.topic else panic("it's a bulletin")
        expect line == "{topic} {text_of(@run, @told.get(topic) else 0)}".bytes
        @told.increment(topic)
      }
      :missed(topic, count) => {
        @told.get_or_insert(topic, 0) += count
        kept = if latest == @run { Int(@keep) } else { 0 }
        expect count > 0
        expect @told[topic] <= @counts[@run][topic] - kept or @is_overdue(topic, link.now)
        for number in @told[topic] - count..@told[topic] {
          expect not @arrived.has((@run, topic, number))
        }
      }
      :restarted => {
        expect latest > @run
        @run = latest
        @told.clear()
      }
    }
  }

  expect @run == latest and not both.any(topic => @is_overdue(topic, link.now))
}

fn catching_up(keep: Depth, max_wait: MaxWait? = none) -> Link {
  now = Clock.monotonic()
  var link = open(
    new_broker(now, keep, run: 0),
    crew_address(),
    both,
    1s,
    Set(),
    now,
    catch_up: 0,
    max_wait: max_wait,
  )
  for _ in 0..2 { link.exchange() }
  link
}

// The link works for long enough to outlast any wait of the crew's. That's three times the 450
// seconds for which the bad link can have held back an answer in one session.
fn Ledger.heal(edit self, edit link: Link) {
  var up = link.uplink.size, down = link.downlink.size
  for _ in 0..136 {
    link.wait(link.now + 10s)
    link.send_request()
    link.send_fetches()
    while up < link.uplink.size {
      link.deliver_request(up)
      up += 1
      while down < link.downlink.size {
        @deliver(edit link, down)
        down += 1
        link.send_fetches()
      }
    }
  }
}

fn catch_up_on_a_bad_link(seed: u64, max_wait: MaxWait?) {
  var rng = random.new(seed)
  keep = Depth([0, 1, 3, 1000][rng.below(4)])
  var link = catching_up(keep, max_wait), ledger = Ledger { keep, max_wait }
  for _ in 0..150 {
    for _ in 0..rng.below(3) { ledger.publish(edit link, both[rng.below(2)]) }
    link.wait(link.now + rng.below(4) * 1s)
    link.expire()
    ledger.listen(edit link)

    // Some of the latest datagrams arrive, and then one from any time at all.
    for reach in [2, 6, link.downlink.size] {
      index = link.downlink.size - 1 - rng.below(min(reach, link.downlink.size))
      ledger.deliver(edit link, index)
      link.send_fetches()
    }

    if rng.below(2) == 0 { link.send_request() }
    for reach in [1, 4, link.uplink.size] {
      link.deliver_request(link.uplink.size - 1 - rng.below(min(reach, link.uplink.size)))
    }

    match rng.below(60) {
      0 => link.send_goodbye()
      1 => link.wait(link.now + 30m)
      2 => {
        link.restart(new_broker(link.now, keep, run: u8(ledger.counts.size)))
        ledger.counts.push(Map())
      }
      else => {}
    }
  }

  ledger.heal(edit link)
  expect ledger.run == ledger.counts.size - 1 and ledger.told == ledger.counts[ledger.run]
}

test "a crew that catches up is told of each bulletin once and in order, whatever happens" (
  seed: u64,
) {
  catch_up_on_a_bad_link(seed, max_wait: none)
}

test "with a limit too, and it gives up on a kept one just when a later one is overdue" (
  seed: u64,
  seconds: u8,
) {
  catch_up_on_a_bad_link(seed, max_wait: Int(1 + seconds % 12) * 1s)
}

test "a crew whose acceptance is lost with its broker catches up with the next" {
  var link = catching_up(keep: 3), ledger = Ledger { keep: 3 }
  link.send_goodbye()
  link.deliver_request(link.uplink.size - 1)
  for _ in 0..2 { link.exchange() }
  link.send_request()
  link.deliver_request(link.uplink.size - 1)
  expect link.crew.phase is :joining(_) and link.downlink.last()?.notice is some(:standing(_, _))

  link.restart(new_broker(link.now, run: 1))
  ledger.counts.push(Map())
  ledger.publish(edit link, "wx")
  ledger.heal(edit link)
  expect ledger.run == 1 and ledger.told == ledger.counts[1]
}
