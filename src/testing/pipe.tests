// One direction of a link that keeps the order and drops nothing, for other tests to use.

pub data Pipe {
  bit_rate: Int? = none,  // This counts 28 bytes of headers for each datagram.
  delay: Duration = 0s,
  busy_until: MonotonicTime = MonotonicTime.distant_past(),
  queue: Deque<(MonotonicTime, List<u8>)> = Deque(),
}

pub fn Pipe.slow(bit_rate: Int) -> Pipe { Pipe { bit_rate, delay: 400ms } }

pub fn Pipe.send(edit self, datagram: [u8], now: MonotonicTime) {
  @busy_until = max(@busy_until, now)
  if @bit_rate is some(rate) { @busy_until += 8s * (28 + datagram.size) / rate }
  @queue.push_back((@busy_until + @delay, copy datagram))
}

pub fn Pipe.next_arrival(self) -> MonotonicTime {
  @queue.first()?.0 else MonotonicTime.distant_future()
}

pub fn Pipe.receive(edit self, now: MonotonicTime) -> List<u8>? {
  if now < @next_arrival() { return none }
  @queue.pop_front()?.1
}

test "a datagram queues behind the earlier ones, and then takes the delay" {
  start = Clock.monotonic()
  var pipe = Pipe.slow(2400)

  // With its headers, each takes a second to send.
  for byte in [1, 2] { pipe.send(List.filled(272, u8(byte)), start) }
  for (byte, time) in [(1, 1400ms), (2, 2400ms)] {
    expect pipe.next_arrival() == start + time and pipe.receive(start + time - 1us) is none
    expect pipe.receive(start + time) == List.filled(272, u8(byte))
  }

  expect pipe.receive(start + 1h) is none
}
