// Stands between a real subscriber and the broker, and plays a link that a scene controls.
import random
import server/scenarios {
  HostProcess, host, main_host, udp_connect_to, udp_listen_at, wait, write_bytes_until,
}
import ./clients { publish, told_by }
import ./pipe { Pipe }

// `up` and `down` record what the crew and the broker send, even if it's dropped.
pub data Relay {
  crew: HostProcess,
  delay: Duration,  // how long each step takes, at least
  uplink: Pipe,
  downlink: Pipe,
  up: List<List<u8>> = [],
  down: List<List<u8>> = [],
  noise: random.Rng? = none,  // With this, it loses, repeats and reorders datagrams.
  is_up_cut: Bool = false,
  is_down_cut: Bool = false,
  doomed: List<Text> = [],          // The next datagram that ends with each of these is dropped.
  near: Deque<List<u8>> = Deque(),  // what's on its way to the crew
  far: Deque<List<u8>> = Deque(),   // and to the broker
}

const catching_up = "--catch-up 0 --keepalive 1s wx route"

// Starts a subscriber behind a relay. Its output and its errors go to one terminal, in their order.
pub fn open_relay(arguments: Str, delay: Duration = 0s, pipe: Pipe = Pipe {}) -> Relay {
  udp_listen_at("near", 9000)
  udp_connect_to("far", 8090)
  command = "subscribe --broker {main_host().address()}:9000 {arguments}"
  crew = host("tractor").start_command(command, has_terminal: true)
  Relay { crew, delay, uplink: pipe, downlink: pipe }
}

// The same, and waits until it has subscribed.
pub fn start_relay(
  arguments: Str = catching_up,
  delay: Duration = 0s,
  pipe: Pipe = Pipe {},
) -> Relay {
  var relay = open_relay(arguments, delay, pipe)
  relay.carry_until_said("subscribed")
  relay
}

// Starts a subscriber, and cuts its downlink as soon as it has its ticket.
pub fn lose_acceptance(arguments: Str) -> Relay {
  var relay = open_relay(arguments)
  while relay.down.is_empty() { relay.step() }
  relay.is_down_cut = true
  relay.carry(500ms)
  expect relay.down.size == 2
  relay
}

// Passes on at most one datagram each way.
pub fn Relay.step(edit self) {
  if @delay > 0s { wait(@delay) }
  request = write_bytes_until("near", @near.pop_front() else [], 5ms, _ => true).bytes()
  if not request.is_empty() {
    @up.push(request)
    if not @is_up_cut { @uplink.send(request, Clock.monotonic()) }
  }

  while @uplink.receive(Clock.monotonic()) is some(due) { enqueue(edit @far, due, edit @noise) }
  notice = write_bytes_until("far", @far.pop_front() else [], 5ms, _ => true).bytes()
  if not notice.is_empty() {
    @down.push(notice)
    if @doomed.find_where(ending => notice.ends_with(ending)) is some(index) {
      _ = @doomed.remove(index)
    } else if not @is_down_cut {
      @downlink.send(notice, Clock.monotonic())
    }
  }

  while @downlink.receive(Clock.monotonic()) is some(due) { enqueue(edit @near, due, edit @noise) }
}

fn enqueue(edit queue: Deque<List<u8>>, datagram: [u8], edit noise: random.Rng?) {
  edit rng = noise else return queue.push_back(datagram)
  for _ in 0..[0, 1, 1, 1, 2][rng.below(5)] { queue.insert(rng.below(queue.size + 1), datagram) }
}

pub fn Relay.carry(edit self, time: Duration) {
  end = Clock.monotonic() + time
  while Clock.monotonic() < end { @step() }
}

pub fn Relay.carry_until(edit self, end: MonotonicTime) { @carry(end - Clock.monotonic()) }

pub fn Relay.carry_until_said(edit self, words: Str) {
  while not @crew.terminal_output().contains(words) { @step() }
}

pub fn Relay.cut(edit self, is_cut: Bool) {
  @is_up_cut = is_cut
  @is_down_cut = is_cut
}

// Publishes each line, and takes the two steps that bring its copy to the crew.
pub fn Relay.publish(edit self, lines: [Text]) {
  for line in lines {
    publish(line)
    for _ in 0..2 { @step() }
  }
}

// From now on each copy takes 50 ms. Those of these lines set out together, at the time returned.
pub fn Relay.publish_burst(edit self, lines: [Text]) -> MonotonicTime {
  start = Clock.monotonic() + 5s
  @downlink = Pipe { delay: 50ms, busy_until: start }
  @publish(lines)
  start
}

pub fn Relay.told(self) -> List<Text> { told_by(@crew) }

pub fn Relay.told_of(self, topic: Str) -> List<Text> {
  @told().filter(line => line.starts_with("{topic} "))
}

// How many copies of a topic's bulletins the broker has sent without codes.
pub fn Relay.copies_of(self, topic: Str) -> Size {
  @down.count(datagram => datagram[0] == 'n' and datagram[9..].starts_with("{topic} "))
}

// The crew is told nothing more before this time, and just these lines in the half second after.
pub fn Relay.expect_at(edit self, time: MonotonicTime, lines: List<Text>) {
  before = @told()
  @carry_until(time - 20ms)
  expect @told() == before
  @carry_until(time + 500ms)
  expect @told() == before + lines
}
