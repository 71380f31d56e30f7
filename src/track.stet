// One topic's bulletins from one run of the broker, as a subscriber puts them back in order.
import ./archive { Extent }
import ./bulletin { Number, Topic }

// What a crew that catches up is told.
pub type Event = bulletin(line: List<u8>) | missed(Topic, count: Size) | restarted

pub type Track {
  pub readonly topic: Topic,
  pub readonly next: Size,        // Every earlier bulletin has been told of, or wasn't due.
  pub readonly count: Size,       // how many the topic is known to have had
  pub readonly oldest: Size = 0,  // The broker is known to keep no earlier one.
  pub readonly waiting: Map<Number, List<u8>> = Map(),
}
  claim @next <= @count and @oldest <= @count
  claim every number, _ in @waiting { @next <= number < @count }

  // Only the broker's word makes it give up on a bulletin.
  claim every method except [update] { @oldest == old @oldest }

// The event moves the track on by just the bulletins that it stands for, from where it was. None
// that has come is counted as missed, and nor is one that could still be fetched.
pub spec fn Track.has_told(self, event: Event, was: Track, is_over: Bool) -> Bool {
  @topic == was.topic
    and @count == was.count
    and @oldest == was.oldest
    and (every number: Number {
      @waiting.get(number) == if number == was.next { none } else { was.waiting.get(number) }
    })
    and match event {
      :bulletin(line) => @next == was.next + 1 and was.waiting.get(was.next) == line
      :missed(topic, count) => topic == @topic
        and count > 0
        and @next == was.next + count
        and (every number, _ in was.waiting { number >= @next })
        and if is_over { @waiting.has(@next) } else { @next <= @oldest }
      :restarted => false
    }
}

// Its next bulletin has yet to come and may still do so, or its run is over and nothing is waiting.
pub spec fn Track.has_nothing_to_tell(self, is_over: Bool) -> Bool {
  if is_over { @waiting.is_empty() } else { @oldest <= @next and not @waiting.has(@next) }
}

pub fn Track.new(topic: Topic, first: Size) -> Track { Track { topic, next: first, count: first } }

// Takes a copy, unless it has had this one before or has gone past it.
pub fn Track.hold(edit self, number: Number, line: [u8]) {
  if number < @next or @waiting.has(number) { return }
  @waiting[number] = line
  @count = max(@count, number + 1)
}

// Takes the broker's word on the topic, which may be out of date by now.
pub fn Track.update(edit self, extent: Extent) {
  claim @oldest == max(old @oldest, extent.count - extent.kept)

  @count = max(@count, extent.count)
  @oldest = max(@oldest, extent.oldest())
}

// Whether a bulletin is due, hasn't come, and may still be kept.
pub fn Track.lacks(self, number: Int) -> Bool {
  max(@next, @oldest) <= number < @count and not @waiting.has(number)
}

// Returns what to tell the crew next, if that needn't wait. Once the run is over, nothing more can
// be fetched, so no bulletin waits.
pub fn Track.pop(edit self, is_over: Bool) -> Event? {
  claim match result {
    some(event) => @has_told(event, old self, is_over)
    none => identical(self, old self) and @has_nothing_to_tell(is_over)
  }

  if @waiting.swap_remove(@next) is some(line) {
    @next += 1
    return :bulletin(line)
  }

  if @oldest <= @next and not is_over { return none }
  first_waiting = @waiting.keys().min()
  end = if is_over { try first_waiting } else { min(@oldest, first_waiting else @oldest) }
  missed = end - @next
  @next = end
  :missed(@topic, missed)
}
