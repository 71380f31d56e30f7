// One topic's bulletins from one run of the broker, as a subscriber puts them back in order.
import ./archive { Extent }
import ./bulletin { Number, Topic }

// What a crew that catches up is told.
pub type Event = bulletin(line: List<u8>) | missed(Topic, count: Size) | restarted

pub type Track {
  pub readonly topic: Topic,
  pub readonly next: Size,        // Every earlier bulletin has been told of, or wasn't due.
  pub readonly count: Size,       // how many the topic is known to have had
  pub readonly oldest: Size = 0,  // The broker is known to keep no earlier one.
  pub readonly waiting: Map<Number, List<u8>> = Map(),
}
  claim @next <= @count and @oldest <= @count
  claim every number, _ in @waiting { @next <= number < @count }

pub fn Track.new(topic: Topic, first: Size) -> Track { Track { topic, next: first, count: first } }

// Takes a copy, unless it has had this one before or has gone past it.
pub fn Track.hold(edit self, number: Number, line: [u8]) {
  if number < @next or @waiting.has(number) { return }
  @waiting[number] = line
  @count = max(@count, number + 1)
}

// Takes the broker's word on the topic, which may be out of date by now.
pub fn Track.update(edit self, extent: Extent) {
  @count = max(@count, extent.count)
  @oldest = max(@oldest, extent.oldest())
}

// Whether a bulletin is due, hasn't come, and may still be kept.
pub fn Track.lacks(self, number: Int) -> Bool {
  max(@next, @oldest) <= number < @count and not @waiting.has(number)
}

// Returns what to tell the crew next, if that needn't wait. Once the run is over, nothing more can
// be fetched, so no bulletin waits.
pub fn Track.pop(edit self, is_over: Bool) -> Event? {
  if @waiting.swap_remove(@next) is some(line) {
    @next += 1
    return :bulletin(line)
  }

  if @oldest <= @next and not is_over { return none }
  first_waiting = @waiting.keys().min()
  end = if is_over { try first_waiting } else { min(@oldest, first_waiting else @oldest) }
  missed = end - @next
  @next = end
  :missed(@topic, missed)
}
