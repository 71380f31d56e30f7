// All that a subscriber which catches up has heard of, across its sessions and the broker's
// restarts.
import ./archive { Depth, Run, Standing }
import ./bulletin { Number, Topics }
import ./progress { Mark }
import ./ticket { Id }
import ./track { Event, Track }

// The tracks of one run of the broker, in the order of the topics.
pub data Series { run: Run, tracks: List<Track> }

pub data Arrival { session: Id, number: Number, line: List<u8> }

pub type Inbox {
  pub readonly topics: Topics,
  pub readonly depth: Depth,         // how many kept bulletins to begin each topic with
  pub readonly session: Id? = none,  // the latest that was accepted

  // The last is that session's. Any others have yet to be told to their end.
  pub readonly series: List<Series> = [],

  // Copies that came before their session's acceptance, which says what run they're from.
  pub readonly early: List<Arrival> = [],
}
  claim every each in @series { each.tracks.size == @topics.size }

pub fn Inbox.new(topics: Topics, depth: Depth) -> Inbox { Inbox { topics, depth } }

// The tracks of the broker's latest run.
pub fn Inbox.tracks(self) -> [Track] {
  latest = @series.last() else return []
  latest.tracks
}

pub fn Inbox.mark(self) -> Mark { progress.mark_of(@tracks().map(track => track.count)) }

// Takes up a new session. With the same run of the broker, it carries on where it was.
pub fn Inbox.accept(edit self, session: Id, standing: Standing) {
  require standing.extents.size == @topics.size

  if @series.last()?.run != standing.run {
    tracks = List.filled_by(@topics.size, place => {
      extent = standing.extents[place]
      first = if @series.is_empty() { extent.count - min(extent.kept, @depth) } else { 0 }
      Track.new(@topics[place], first)
    })

    @series.push(Series { run: standing.run, tracks })
  }

  @session = session
  @update(standing)
  for arrival in replace(edit @early, []) { @hold(arrival) }
}

pub fn Inbox.update(edit self, standing: Standing) {
  require standing.extents.size == @topics.size

  edit latest = @series.last() else return
  if latest.run != standing.run { return }
  for place, edit track in latest.tracks { track.update(standing.extents[place]) }
}

// Takes a copy, if it's from the accepted session.
pub fn Inbox.hold(edit self, arrival: Arrival) {
  if arrival.session != @session { return }
  edit latest = @series.last() else return
  topic = arrival.line.cut(' ').0
  edit track = latest.tracks.first_where(each => each.topic.bytes == topic) else return
  track.hold(arrival.number, arrival.line)
}

pub fn Inbox.hold_early(edit self, take arrival: Arrival) { @early.push(arrival) }

// Returns what to tell the crew next, if anything needn't wait.
pub fn Inbox.pop(edit self) -> Event? {
  is_over = @series.size > 1
  edit earliest = @series.first() else return none
  for edit track in earliest.tracks {
    if track.pop(is_over) is some(event) { return event }
  }

  if not is_over { return none }
  _ = @series.remove(0)
  :restarted
}
