// One direction of a link that keeps the order and drops nothing, for other tests to use.
import codec
import random

pub data Pipe {
  bit_rate: Int? = none,  // This counts 28 bytes of headers for each datagram.
  delay: Duration = 0s,
  busy_until: MonotonicTime = MonotonicTime.distant_past(),
  queue: Deque<(MonotonicTime, List<u8>)> = Deque(),
}

pub fn slow(bit_rate: Int) -> Pipe { Pipe { bit_rate, delay: 400ms } }

pub fn Pipe.send(edit self, datagram: [u8], now: MonotonicTime) {
  @busy_until = max(@busy_until, now)
  if @bit_rate is some(rate) { @busy_until += 8s * (28 + datagram.size) / rate }
  @queue.push_back((@busy_until + @delay, copy datagram))
}

pub fn Pipe.next_arrival(self) -> MonotonicTime {
  @queue.first()?.0 else MonotonicTime.distant_future()
}

pub fn Pipe.receive(edit self, now: MonotonicTime) -> List<u8>? {
  if now < @next_arrival() { return none }
  @queue.pop_front()?.1
}

// A text that no codes can shorten.
pub fn random_digits(edit rng: random.Rng, size: Size) -> Text {
  copy codec.hex(List.filled_by(size, _ => u8(rng.below(256))))[..size]
}
