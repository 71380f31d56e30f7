// One topic's bulletins from one run of the broker, as a subscriber puts them back in order.
import ./archive { Extent }
import ./bulletin { Number, Topic }

// What a crew that catches up is told.
pub type Event = bulletin(line: List<u8>) | missed(Topic, count: Size) | restarted

// How long a bulletin that has come may wait for earlier ones.
pub type MaxWait = Duration where 1s <= it <= 1h, "must be from 1s to 1h"

// A bulletin's first copy came at `since`.
pub data Wait { number: Number, since: MonotonicTime }

pub type Track {
  pub readonly topic: Topic,
  pub readonly max_wait: MaxWait?,
  pub readonly next: Size,        // Every earlier bulletin has been told of, or wasn't due.
  pub readonly count: Size,       // how many the topic is known to have had
  pub readonly oldest: Size = 0,  // The broker is known to keep no earlier one.
  pub readonly waiting: Map<Number, List<u8>> = Map(),

  // With a limit, each waiting bulletin's wait, longest first. Those of bulletins that have been
  // told of are dropped as they reach the front.
  pub readonly waits: Deque<Wait> = Deque(),
}
  claim @next <= @count and @oldest <= @count
  claim every number, _ in @waiting { @next <= number < @count }

  // With a limit, every waiting bulletin is timed, and the first wait is the longest still running.
  claim if @max_wait is none {
    @waits.is_empty()
  } else {
    every number, _ in @waiting {
      any wait in @waits { wait.number == number }
    }
  }
  claim every wait in @waits { wait.number < @next or @waiting.has(wait.number) }
  claim if @waits.first() is some(first) { @waiting.has(first.number) }
  claim is_longest_first(@waits)

  // Only the broker's word makes it take a bulletin to be gone.
  claim every method except [update] { @oldest == old @oldest }

spec fn is_longest_first(waits: Deque<Wait>) -> Bool {
  every i in 0..waits.size {
    every j in i..waits.size { waits[i].since <= waits[j].since }
  }
}

// A bulletin from the number `first` on is waiting, and has done so for the whole of the limit.
pub spec fn Track.has_overdue(self, first: Int, now: MonotonicTime) -> Bool {
  @max_wait is some(limit) and any wait in @waits {
    wait.number >= first and @waiting.has(wait.number) and wait.since + limit <= now
  }
}

// The event moves the track on by just the bulletins that it stands for, from where it was. None
// that has come is counted as missed, and nor is one that could still be fetched, unless a later
// one is overdue.
pub spec fn Track.has_told(
  self,
  event: Event,
  was: Track,
  is_over: Bool,
  now: MonotonicTime,
) -> Bool {
  @topic == was.topic
    and @max_wait == was.max_wait
    and @count == was.count
    and @oldest == was.oldest
    and (every number: Number {
      @waiting.get(number) == if number == was.next { none } else { was.waiting.get(number) }
    })
    and (every wait in @waits { was.waits.has(wait) })
    and (every wait in was.waits { wait.number < @next or @waits.has(wait) })
    and match event {
      :bulletin(line) => @next == was.next + 1 and was.waiting.get(was.next) == line
      :missed(topic, count) => topic == @topic
        and count > 0
        and @next == was.next + count
        and (every number, _ in was.waiting { number >= @next })
        and if is_over {
          @waiting.has(@next)
        } else {
          @next <= @oldest or was.has_overdue(@next, now)
        }
      :restarted => false
    }
}

// Its next bulletin has yet to come and may still do so, and none is overdue. Or else its run is
// over and nothing is waiting.
pub spec fn Track.has_nothing_to_tell(self, is_over: Bool, now: MonotonicTime) -> Bool {
  if is_over { return @waiting.is_empty() }
  @oldest <= @next and not @waiting.has(@next) and not @has_overdue(0, now)
}

pub fn Track.new(topic: Topic, first: Size, max_wait: MaxWait? = none) -> Track {
  Track { topic, max_wait, next: first, count: first }
}

// Takes a copy, unless it has had this one before or has gone past it.
pub fn Track.hold(edit self, number: Number, line: [u8], at: MonotonicTime) {
  // Only a bulletin's first copy starts a wait, and no copy changes one.
  claim every wait in old @waits { @waits.has(wait) }
  claim every wait in @waits {
    (old @waits).has(wait)
      or (wait == Wait { number, since: at } and not (old @waiting).has(number))
  }

  if number < @next or @waiting.has(number) { return }
  @waiting[number] = line
  @count = max(@count, number + 1)
  if @max_wait is none { return }

  // A copy that had to wait for its session's acceptance may have come before others.
  var index = @waits.size
  while index > 0 and @waits[index - 1].since > at { index -= 1 }
  @waits.insert(index, Wait { number, since: at })
}

// When the longest wait is up, if there's a limit and anything is waiting.
pub fn Track.deadline(self) -> MonotonicTime? {
  claim every now: MonotonicTime { @has_overdue(0, now) == (result is some(due) and due <= now) }

  (try @waits.first()).since + try @max_wait
}

// Whether a bulletin's wait is up while there's still a gap before it.
pub fn Track.must_give_up(self, now: MonotonicTime) -> Bool {
  limit = @max_wait else return false
  if not @is_wait_up(now) { return false }
  var gap = @next
  while gap < @count and @waiting.has(gap) { gap += 1 }
  @waits.any(wait => wait.number > gap and wait.since + limit <= now)
}

fn Track.is_wait_up(self, now: MonotonicTime) -> Bool { @deadline() is some(due) and due <= now }

// Takes the broker's word on the topic, which may be out of date by now.
pub fn Track.update(edit self, extent: Extent) {
  claim @oldest == max(old @oldest, extent.count - extent.kept)

  @count = max(@count, extent.count)
  @oldest = max(@oldest, extent.oldest())
}

// Whether a bulletin is due, hasn't come, and may still be kept.
pub fn Track.lacks(self, number: Int) -> Bool {
  max(@next, @oldest) <= number < @count and not @waiting.has(number)
}

// Returns what to tell the crew next, if that needn't wait. Once the run is over, nothing more can
// be fetched, so no bulletin waits. Nor does any up to one that's overdue.
pub fn Track.pop(edit self, is_over: Bool, now: MonotonicTime) -> Event? {
  claim match result {
    some(event) => @has_told(event, old self, is_over, now)
    none => identical(self, old self) and @has_nothing_to_tell(is_over, now)
  }

  if @waiting.swap_remove(@next) is some(line) {
    @next += 1
    drop_told(edit @waits, @next)
    return :bulletin(line)
  }

  is_giving_up = is_over or @is_wait_up(now)
  if @oldest <= @next and not is_giving_up { return none }
  first_waiting = @first_waiting()
  end = if is_giving_up { try first_waiting } else { min(@oldest, first_waiting else @oldest) }
  missed = end - @next
  @next = end
  :missed(@topic, missed)
}

// It steps over a short gap, since to search a long backlog for each would make its bulletins late.
fn Track.first_waiting(self) -> Number? {
  claim match result {
    some(first) => @waiting.has(first) and every number, _ in @waiting { first <= number }
    none => @waiting.is_empty()
  }

  for number in @next..min(@count, @next + @waiting.size) {
    if @waiting.has(number) { return number }
  }

  @waiting.keys().min()
}

fn drop_told(edit waits: Deque<Wait>, next: Size) {
  claim if is_longest_first(old waits) { is_longest_first(waits) }
  claim every each in waits { (old waits).has(each) }
  claim every each in old waits { each.number < next or waits.has(each) }
  claim if waits.first() is some(first) { first.number >= next }

  while waits.first() is some(wait) and wait.number < next {
    spec before = waits
    waits.pop_front()
    prove every i in 0..waits.size { waits[i] == before[i + 1] }
  }
}
