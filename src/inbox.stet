// All that a subscriber which catches up has heard of, across its sessions and the broker's
// restarts.
import ./archive { Depth, Extent, Run, Standing }
import ./bulletin { Number, Topic, Topics, topic_of }
import ./progress { Mark }
import ./ticket { Id }
import ./track { Event, MaxWait, Track }

// The tracks of one run of the broker, in the order of the topics.
pub data Series { run: Run, tracks: List<Track> }

pub data Arrival { session: Id, number: Number, line: List<u8>, at: MonotonicTime }

fn Arrival.topic(self) -> [u8] { @line.cut(' ').0 }

pub type Inbox {
  pub readonly topics: Topics,
  pub readonly depth: Depth,  // how many kept bulletins to begin each topic with
  pub readonly max_wait: MaxWait?,
  pub readonly session: Id? = none,  // the latest that was accepted

  // The last is that session's. Any others have yet to be told to their end.
  pub readonly series: List<Series> = [],

  // Copies that came before their session's acceptance, which says what run they're from. Until
  // then their numbers can't be placed, so even `max_wait` doesn't bring them out.
  pub readonly early: List<Arrival> = [],
}
  claim every each in @series { each.tracks.size == @topics.size }
  claim every each in @series {
    every place, track in each.tracks {
      track.topic == @topics[place] and track.max_wait == @max_wait
    }
  }
  claim (@session is none) == @series.is_empty()

  claim every method { @max_wait == old @max_wait }

  // Only telling the crew moves a topic on, or ends a wait.
  claim every method except [pop] { @keeps_places(old self) }

// Every track is still there, at the same bulletin, and has all that it had.
pub spec fn Inbox.keeps_places(self, was: Inbox) -> Bool {
  @topics == was.topics and was.series.size <= @series.size and every index, before in was.series {
    @series[index].run == before.run and every place, track in before.tracks {
      after = @series[index].tracks[place]
      after.next == track.next
        and (every number, line in track.waiting { after.waiting.get(number) == line })
        and every wait in track.waits { after.waits.has(wait) }
    }
  }
}

// All that's waiting was there before, or is one of these copies, from the accepted session.
pub spec fn Inbox.has_only_added(self, arrivals: [Arrival], was: Inbox) -> Bool {
  every index, series in @series {
    every place, track in series.tracks {
      every number, line in track.waiting {
        (index < was.series.size
            and was.series[index].tracks.get(place)?.waiting.get(number) == line)
          or (index == @series.size - 1
            and topic_of(line) == track.topic.bytes
            and @session is some(session)
            and any it in arrivals {
              it.session == session and it.number == number and it.line == line
            })
      }
    }
  }
}

// Each wait was there before, or began when one of these copies of its bulletin came.
pub spec fn Inbox.has_only_timed(self, arrivals: [Arrival], was: Inbox) -> Bool {
  every index, series in @series {
    every place, track in series.tracks {
      every wait in track.waits {
        (index < was.series.size
            and was.series[index].tracks.get(place) is some(before)
            and before.waits.has(wait))
          or any it in arrivals {
            topic_of(it.line) == track.topic.bytes
              and it.number == wait.number
              and it.at == wait.since
          }
      }
    }
  }
}

// The copy is waiting in its topic's track, if there is one, unless the topic had already gone past
// it in this run of the broker.
pub spec fn Inbox.has_placed(self, arrival: Arrival, was: Inbox) -> Bool {
  latest = @series.last() else return false
  topic = topic_of(arrival.line)
  place = @topics.find_where(each => each.bytes == topic) else return true
  latest.tracks.get(place) is some(track)
    and (track.waiting.has(arrival.number)
      or (@series.size == was.series.size and arrival.number < track.next))
}

// It's the first of the topic's latest kept bulletins, or of its copies that have come in this
// session if that's earlier.
pub spec fn Inbox.is_start(self, first: Int, topic: Topic, session: Id, extent: Extent) -> Bool {
  latest = max(extent.count - @depth, extent.count - extent.kept)
  first <= latest
    and (every it in @early {
      if it.is_of(session, topic) { first <= it.number }
    })
    and (first == latest or any it in @early { it.is_of(session, topic) and it.number == first })
}

spec fn Arrival.is_of(self, session: Id, topic: Topic) -> Bool {
  @session == session and topic_of(@line) == topic.bytes
}

// The event is the next of one track in the earliest run, or that run has been told to its end.
pub spec fn Inbox.has_told(self, event: Event, was: Inbox, now: MonotonicTime) -> Bool {
  before = was.series.first() else return false
  is_over = was.series.size > 1
  if event is :restarted {
    return is_over
      and identical(@series, was.series[1..])
      and every track in before.tracks { track.waiting.is_empty() }
  }

  @series.size == was.series.size
    and identical(@series[1..], was.series[1..])
    and @series[0].run == before.run
    and any place in 0..before.tracks.size {
      @series[0].tracks.size == before.tracks.size
        and @series[0].tracks[place].has_told(event, before.tracks[place], is_over, now)
        and every other, track in before.tracks {
          other == place or identical(@series[0].tracks[other], track)
        }
    }
}

pub fn Inbox.new(topics: Topics, depth: Depth, max_wait: MaxWait? = none) -> Inbox {
  Inbox { topics, depth, max_wait }
}

// The tracks of the broker's latest run.
pub fn Inbox.tracks(self) -> [Track] {
  latest = @series.last() else return []
  latest.tracks
}

pub fn Inbox.mark(self) -> Mark { progress.mark_of(@tracks().map(track => track.count)) }

// When a bulletin will next have waited as long as it may.
pub fn Inbox.deadline(self) -> MonotonicTime? {
  claim every now: MonotonicTime {
    every track in @tracks() {
      if track.has_overdue(0, now) { result is some(due) and due <= now }
    }
  }

  @tracks().filter_map(track => track.deadline()).min()
}

// Takes up a new session. With the same run of the broker, it carries on where it was.
pub fn Inbox.accept(edit self, session: Id, standing: Standing) {
  require standing.extents.size == @topics.size
  claim @session == session and @series.last()?.run == standing.run and @early.is_empty()
  claim @has_only_added(old @early, old self)
  claim @has_only_timed(old @early, old self)

  // No copy that has come in this session is dropped.
  claim every arrival in old @early {
    if arrival.session == session { @has_placed(arrival, old self) }
  }

  // The first session begins with the latest kept bulletins, or with an earlier one that has come.
  // A later run begins with its very first.
  claim if (old @series).last()?.run == standing.run {
    @series.size == (old @series).size
  } else {
    @series.size == (old @series).size + 1 and every place, track in @tracks() {
      if (old @series).is_empty() {
        (old self).is_start(track.next, track.topic, session, standing.extents[place])
      } else {
        track.next == 0
      }
    }
  }

  if @series.last()?.run != standing.run {
    tracks = List.filled_by(@topics.size, place => {
      first = if @series.is_empty() {
        @start_of(@topics[place], session, standing.extents[place])
      } else {
        0
      }

      Track.new(@topics[place], first, @max_wait)
    })

    @series.push(Series { run: standing.run, tracks })
  }

  @session = session
  @update(standing)
  early = replace(edit @early, [])
  spec begun = self
  for index, arrival in early {
    invariant @keeps_places(begun)
    invariant every it in early[..index] {
      if it.session == session { @has_placed(it, begun) }
    }

    _ = @hold(arrival)
  }
}

// Where the first session begins a topic. If an acceptance was lost, the next one already counts
// bulletins that were sent in this session.
fn Inbox.start_of(self, topic: Topic, session: Id, extent: Extent) -> Size {
  claim @is_start(result, topic, session, extent)

  var first = extent.count - min(extent.kept, @depth)
  for arrival in @early {
    if arrival.session == session and arrival.topic() == topic.bytes {
      first = min(first, arrival.number)
    }
  }

  first
}

pub fn Inbox.update(edit self, standing: Standing) {
  require standing.extents.size == @topics.size
  claim @has_only_added([], old self) and @series.size == (old @series).size
  claim @has_only_timed([], old self)
  claim @session == old @session and @early == old @early

  edit latest = @series.last() else return
  if latest.run != standing.run { return }
  for place, edit track in latest.tracks { track.update(standing.extents[place]) }
}

// Takes a copy, if it's from the accepted session, and returns its topic's position.
pub fn Inbox.hold(edit self, arrival: Arrival) -> Size? {
  claim @has_only_added([arrival], old self) and @series.size == (old @series).size
  claim @has_only_timed([arrival], old self)
  claim if arrival.session == @session { @has_placed(arrival, old self) }
  claim @session == old @session and @early == old @early

  if arrival.session != @session { return none }
  edit latest = @series.last() else return none
  topic = arrival.topic()
  place = try @topics.find_where(each => each.bytes == topic)
  latest.tracks[place].hold(arrival.number, arrival.line, arrival.at)
  place
}

pub fn Inbox.hold_early(edit self, take arrival: Arrival) { @early.push(arrival) }

// Returns what to tell the crew next, if anything needn't wait.
pub fn Inbox.pop(edit self, now: MonotonicTime) -> Event? {
  claim @topics == old @topics and @session == old @session and @early == old @early
  claim match result {
    some(event) => @has_told(event, old self, now)
    none => identical(self, old self)
      and @series.size <= 1
      and every track in @tracks() { track.has_nothing_to_tell(is_over: false, now: now) }
  }

  is_over = @series.size > 1
  edit earliest = @series.first() else return none
  for edit track in earliest.tracks {
    if track.pop(is_over, now) is some(event) { return event }
  }

  if not is_over { return none }
  _ = @series.remove(0)
  :restarted
}
