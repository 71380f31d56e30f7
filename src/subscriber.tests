// These tests join the real subscriber to the real broker, on links of many speeds.
import net { fake_sender }
import random
import ./broker { Broker }
import ./bulletin { Topic }
import ./testing/fixtures {
  base_address, crew_address, new_broker, random_digits, signed_bulletin, ticket_from,
}
import ./testing/pipe { Pipe }

const all_topics: Topics = ["wx", "fuel", "route"]

type Trek {
  now: MonotonicTime,
  rng: random.Rng,
  broker: Broker,
  crew: Subscriber,
  uplink: Pipe,
  downlink: Pipe,
  percent_lost: Int = 0,
  published: Map<Topic, List<List<u8>>> = Map(),
  told: Map<Topic, List<List<u8>>> = Map(),
  asked: Map<(u8, Int), List<MonotonicTime>> = Map(),  // when, by topic's position and number
}

fn new_trek(seed: u64, pipe: Pipe) -> Trek {
  now = Clock.monotonic()
  broker = new_broker(now, keep: 1000, seats: 1)
  crew = Subscriber.new(all_topics, 5m, catch_up: 1000)
  Trek { now, rng: random.new(seed), broker, crew, uplink: pipe, downlink: pipe }
}

fn Trek.is_lost(edit self) -> Bool { @rng.below(100) < @percent_lost }

// Hands a request to the broker, and returns whatever it sends to anyone but the crew.
fn Trek.hand_to_broker(edit self, sender: net.Peer, datagram: [u8]) -> List<Notice> {
  var others = List<Notice>()
  for each in @broker.handle(sender, datagram, @now) {
    if each.to != crew_address() {
      others.push(each.notice)
    } else if not @is_lost() {
      @downlink.send(each.notice.encode(), @now)
    }
  }

  others
}

fn Trek.publish(edit self, topic: Topic, size: Size) {
  line = "{topic} {random_digits(edit @rng, size)}"
  request = signed_bulletin(ticket_from(edit @broker, base_address(), 9, @now), line)
  expect @hand_to_broker(base_address(), request.encode()) == [:accepted(9)]
  @published.get_or_insert(topic, []).push(line.into_bytes())
}

// The crew does what `subscribe.listen` does when it wakes, and it wakes no more often.
fn Trek.wake_crew(edit self) {
  if @downlink.receive(@now) is some(datagram) {
    @crew.receive(packet.read_notice(datagram) else panic("it's a notice"), @now)
  }

  while @crew.next_event(@now) is some(event) {
    :bulletin(line) = event else panic("every bulletin is kept")
    @told.get_or_insert(bulletin.read(line)?.topic else panic("it's a bulletin"), []).push(line)
  }

  for request in @crew.requests(@now) {
    if request is :fetch(_, wanted) {
      for i in 0..wanted.count {
        @asked.get_or_insert((wanted.topic, wanted.first + i), []).push(@now)
      }
    }

    if not @is_lost() { @uplink.send(request.encode(), @now) }
  }
}

// Goes on to the next thing that happens, or returns false at `end`.
fn Trek.step(edit self, end: MonotonicTime) -> Bool {
  next = min(@crew.deadline(), min(@uplink.next_arrival(), @downlink.next_arrival()))
  @now = max(@now, min(next, end))
  if next > end { return false }
  match @uplink.receive(@now) {
    some(datagram) => _ = @hand_to_broker(crew_address(), datagram)
    none => @wake_crew()
  }

  true
}

fn Trek.carry(edit self, time: Duration) {
  end = @now + time
  while @step(end) {}
}

// The crew catches up on a backlog of bulletins of this size, on one topic or two. Meanwhile others
// of that size take this share of the link. It may take three times what the link needs.
fn Trek.catch_up_on(edit self, count: Size, size: Size, percent_busy: Int) {
  topics = 1 + @rng.below(2)
  for i in 0..count { @publish(all_topics[i % topics], size) }
  backlog = copy @published
  copy_time = @downlink.delay + 8s * (size + 43) / (@downlink.bit_rate else panic("it has one"))
  var busy = 0
  for _ in 0..3 * (count + 10) * 100 / (100 - percent_busy) {
    busy += percent_busy
    if busy >= 100 {
      @publish("route", size)
      busy -= 100
    }

    @carry(copy_time)
    if backlog.all((topic, lines) => @told.get(topic) == lines) { return }
  }

  panic("the backlog didn't come in time")
}

test "on a slow link that loses nothing, only a backlog's first bulletins are fetched again" (
  seed: u64,
) {
  var rng = random.new(seed)
  bit_rate = 300 << rng.below(8)
  var trek = new_trek(seed, Pipe { bit_rate, delay: rng.below(800) * 1ms })
  trek.catch_up_on(count: 100, size: 8 + rng.below(1017), percent_busy: rng.below(30))
  expect trek.asked.values().sum(times => times.size - 1) <= if bit_rate >= 2400 { 16 } else { 48 }
}

test "once a link stops losing, the crew gets all that it's due, however slow or busy it is" (
  seed: u64,
) {
  var rng = random.new(seed)
  bit_rate = 300 << rng.below(12)
  var trek = new_trek(seed, Pipe { bit_rate, delay: rng.below(800) * 1ms })
  for _ in 0..30 { trek.publish("wx", 1000) }
  trek.percent_lost = rng.below(101)
  trek.carry(rng.below(600) * 1s)
  trek.percent_lost = 0
  for _ in 0..400 {
    trek.publish("route", 257)  // This takes half of the link, or of one that's slower.
    trek.carry(max(8s * 600 / bit_rate, 2s))
  }

  expect trek.told.get("wx") == trek.published["wx"]
}

test "on a link that answers within a second, each first repeat comes after 3 seconds" (seed: u64) {
  var rng = random.new(seed), trek = new_trek(seed, Pipe { delay: rng.below(501) * 1ms })
  trek.carry(5s)
  for _ in 0..20 {
    trek.percent_lost = [10, 30, 100][rng.below(3)]
    for _ in 0..10 { trek.publish(all_topics[rng.below(3)], 8) }
    trek.carry(rng.below(10_000) * 1ms)
  }

  for _, times in trek.asked {
    if times.size > 1 { expect times[1] - times[0] == 3s }
  }
}

// The topics that lack a bulletin which the crew has room to ask for, and hasn't.
fn Trek.unasked_topics(self) -> List<Int> {
  tracks = (@crew.inbox() else panic("it catches up")).tracks()
  unanswered = @asked.keys().filter(((place, number)) => tracks[Int(place)].lacks(number))
  var places = List<Int>()
  for place, track in tracks {
    has_room = unanswered.size < 8 and unanswered.count(each => Int(each.0) == place) < 6
    for number in track.next..track.count {
      if has_room and track.lacks(number) and not @asked.has((u8(place), number)) {
        _ = places.push_unique(place)
      }
    }
  }

  places
}

test "on a link that answers within a second, a gap that there's room for is asked for in one" (
  seed: u64,
) {
  var rng = random.new(seed), trek = new_trek(seed, Pipe { delay: rng.below(501) * 1ms })
  trek.carry(5s)
  var waiting_since = Map<Int, MonotonicTime>()
  for _ in 0..10 {
    trek.percent_lost = 80
    for _ in 0..rng.below(20) { trek.publish(all_topics[rng.below(3)], 8) }
    trek.percent_lost = rng.below(40)
    end = trek.now + rng.below(10_000) * 1ms
    while trek.step(end) {
      expect waiting_since.all((_, since) => trek.now - since <= 1s)
      unasked = trek.unasked_topics()
      waiting_since.retain((place, _) => unasked.has(place))
      for place in unasked { _ = waiting_since.get_or_insert(place, trek.now) }
    }
  }
}

test "whenever the crew is stopped, it says goodbye for the session that the broker has" (
  seed: u64,
  catches_up: Bool,
) {
  var rng = random.new(seed), trek = new_trek(seed, Pipe { delay: rng.below(5000) * 1ms })
  if not catches_up { trek.crew = Subscriber.new(all_topics, 5m) }
  for _ in 0..30 {
    trek.percent_lost = [0, 50, 80, 100][rng.below(4)]
    end = trek.now + [5s, 2m, 15m, 35m][rng.below(4)]
    while trek.now < end {
      _ = trek.step(min(end, trek.now + 20s))
      trek.broker.expire(trek.now)
      if trek.broker.roster.session_id(crew_address()) is some(id) {
        expect trek.crew.open_sessions(trek.now).has(id)
      }
    }

    // Now and then the session ends, or a stranger takes the only seat if it's free.
    match rng.below(3) {
      0 => _ = trek.hand_to_broker(crew_address(), Request.leave(trek.crew.id).encode())
      1 => {
        stranger = fake_sender([10, 0, 0, 3], 4000)
        ticket = ticket_from(edit trek.broker, stranger, 1, trek.now)
        _ = trek.hand_to_broker(stranger, Request.subscribe(ticket, ["wx"]).encode())
      }
      else => {}
    }
  }
}
