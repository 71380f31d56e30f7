// A real Broker and one crew's real Subscriber, joined by the worst network that doesn't damage
// packets. It keeps everything that either has sent, in all of the crew's sessions, and may deliver
// any of it at any time, however often. Meanwhile other addresses send the broker what they like.
//
// The program doesn't use this. Its claims are the proof that the two ends work together.
part link_catch_up

import net
import ./archive { Archive, Depth, Run }
import ./broker { Broker }
import ./bulletin { Topic, Topics, topic_of }
import ./inbox { Arrival, Inbox }
import ./packet { Notice, Request }
import ./phrasebook { Phrase }
import ./spelling { meaning }
import ./subscriber { Keepalive, Subscriber }
import ./subscription { Subscription }
import ./ticket { Id, Ticket }
import ./track { Event, MaxWait }

// For a bulletin, `published` is the line that its publisher sent.
pub data Sent { notice: Notice, published: List<u8>? }

type Tables = Map<Id, List<Phrase>>

pub type Link {
  pub readonly broker: Broker,
  pub readonly crew: Subscriber,
  pub readonly address: net.Peer,  // the crew's
  pub readonly now: MonotonicTime,
  pub readonly downlink: List<Sent> = [],
  pub readonly uplink: List<Request> = [],

  // The ids of earlier runs of the subscriber at this address. Any packet may arrive for those.
  pub readonly foreign: Set<Id>,
  tickets: Map<Id, Ticket> = Map(),  // what the crew has asked to subscribe with
  started: Set<Id> = Set(),          // the sessions that it has been given
  orphaned: Set<Id> = Set(),         // those of them that an earlier run of the broker gave it

  pub readonly archives: Map<Run, Archive>,  // every run's, as it is now or was at its end
  runs: Map<Id, Run> = Map(),                // the run that gave the crew each of its sessions
  pub readonly met: Set<Run> = Set(),        // the runs that it has begun to catch up with
}
  // The crew has every phrase that the broker may use, and only those that it offered.
  claim if @broker.roster.subscription_at(@address) is some(it)
      and not @foreign.has(it.session.id) {
        @started.has(it.session.id)
          and @crew.reader.tables.get(it.session.id) is some(held)
          and it.session.confirmed.phrases.is_prefix_of(held)
          and held.is_prefix_of(it.session.table())
      }

  // An id has one ticket, which its session spends. So it never stands for a second table.
  claim every id, _ in @tickets { @crew.reader.tables.has(id) }
  claim if @tickets.get(@crew.id) is some(ticket) {
    @crew.phase is :joined or @crew.phase == :joining(ticket)
  }
  claim every id in @started {
    @tickets.get(id) is some(ticket)
      and (@orphaned.has(id) or @broker.is_spent(:subscribing, @address, ticket.stamp, @now))
  }
  claim every id, held in @crew.reader.tables {
    held.is_empty() or @started.has(id) or @foreign.has(id)
  }

  claim every request in @uplink { is_honest(request, @crew.reader.tables, @tickets) }
  claim every sent in @downlink { is_readable(sent, @crew.reader.tables, @foreign) }
  claim every sent in @downlink {
    is_consistent(sent.notice, @broker.roster.subscription_at(@address), @started, @foreign)
  }

  // A session belongs to one run of the broker, and so do the numbers in its copies.
  claim @archives.get(@broker.archive.run) is some(it) and identical(it, @broker.archive)
  claim every id, run in @runs { @started.has(id) and @archives.has(run) }
  claim if @broker.roster.subscription_at(@address) is some(it)
      and not @foreign.has(it.session.id) {
        @runs.get(it.session.id) == @broker.archive.run
      }
  claim every sent in @downlink {
    is_true(sent.notice, @crew.reader.tables, @runs, @archives, @foreign)
  }
  claim if @crew.inbox() is some(inbox) and has_own_ids(@crew.reader.tables, @foreign) {
    is_faithful(inbox, @runs, @archives)
  }

  // The crew never hears from a run that it has left behind.
  claim if @crew.inbox() is some(inbox) and has_own_ids(@crew.reader.tables, @foreign) {
    moves_forward(inbox, @met, heard: @runs.get(@crew.id), current: @broker.archive.run)
      and every run in @met { @archives.has(run) }
  }

  // Nothing that arrives, and no new session, moves a topic's place.
  claim every pub method except [next_event] {
    if (old @crew).inbox() is some(before) {
      @crew.inbox() is some(after) and after.keeps_places(before)
    }
  }

  // For a crew that doesn't catch up, only a delivery adds a bulletin, and only telling removes
  // one.
  claim every pub method except [deliver, deliver_stray, next_event] {
    has_read(old @crew, @crew, line: none)
  }

// The crew is still to be told all that it was, and then this line if there is one.
spec fn has_read(was: Subscriber, now: Subscriber, line: [u8]?) -> Bool {
  now.delivery.untold() == was.delivery.untold() + if line is some(it) { [it] } else { [] }
}

// The crew subscribes with its id's one ticket, and confirms only what it has.
spec fn is_honest(request: Request, tables: Tables, tickets: Map<Id, Ticket>) -> Bool {
  match request {
    :subscribe(ticket, _) | :subscribe_to_catch_up(ticket, _) => tickets.get(ticket.id) == ticket
    :confirm(id, count) | :keepalive(id, count, _) =>
      tables.get(id) is some(held) and count <= held.size
    :hello(_) | :fetch(_, _) | :leave(_) => true
    :command(_, _, _) => false
  }
}

// The crew already has all that it needs to read a bulletin.
spec fn is_readable(sent: Sent, tables: Tables, foreign: Set<Id>) -> Bool {
  match sent.notice {
    :plain(line) => sent.published == line
    :coded(id, spelled) => foreign.has(id)
      or (sent.published is some(line)
        and tables.get(id) is some(held)
        and meaning(held, spelled) == line)
    else => sent.published is none
  }
}

// An offer is a part of its session's table, if that session is still going.
spec fn is_consistent(
  notice: Notice,
  current: Subscription?,
  started: Set<Id>,
  foreign: Set<Id>,
) -> Bool {
  :offer(id, first, phrases) = notice else return true
  if foreign.has(id) { return true }
  if current is some(it) and it.session.id == id {
    table = it.session.table()
    return first + phrases.size <= table.size and table[first..first + phrases.size] == phrases
  }

  started.has(id)
}

// Starts the subscriber. The broker may still have a session for an earlier run of it.
pub fn open(
  take broker: Broker,
  address: net.Peer,
  topics: Topics,
  keepalive: Keepalive,
  take foreign: Set<Id>,
  now: MonotonicTime,
  catch_up: Depth? = none,
  max_wait: MaxWait? = none,
) -> Link {
  proved require if broker.roster.subscription_at(address) is some(it) {
    foreign.has(it.session.id)
  }

  archives = Map.of_pairs([(broker.archive.run, broker.archive)])
  Link {
    archives,
    broker,
    crew: Subscriber.new(topics, keepalive, catch_up, max_wait),
    address,
    now,
    foreign,
  }
}

pub fn Link.wait(edit self, until: MonotonicTime) {
  require until >= @now

  @now = until
}

pub fn Link.expire(edit self) { @broker.expire(@now) }

// The broker stops or crashes, and another takes its place.
pub fn Link.restart(edit self, take broker: Broker) {
  proved require broker.roster.subscription_at(@address) is none
  proved require not @archives.has(broker.archive.run)

  @archives[broker.archive.run] = broker.archive
  @broker = broker
  @orphaned = @started
}

pub fn Link.send_request(edit self) {
  request = @crew.request(@now)
  if request is :subscribe(ticket, _) | :subscribe_to_catch_up(ticket, _) {
    @tickets[ticket.id] = ticket
  }

  @uplink.push(request)
}

pub fn Link.send_fetches(edit self) { @uplink.append(@crew.fetches(@now)) }

pub fn Link.send_goodbye(edit self) { @uplink.push(:leave(@crew.id)) }

// Delivers one of the crew's requests to the broker.
pub fn Link.deliver_request(edit self, index: Size) {
  require index < @uplink.size

  // This is assumed: a new broker has a new secret, so it refuses the tickets of the last one.
  if @uplink[index] is :subscribe(ticket, _) | :subscribe_to_catch_up(ticket, _)
      and @orphaned.has(ticket.id) {
    return @downlink.push(Sent { notice: :refused(ticket.id, :bad_ticket), published: none })
  }

  proof packet.request_reads_back(@uplink[index])
  @hand_to_broker(@address, @uplink[index].encode())
}

// Delivers any datagram from another address, such as a publisher's, or a request that's left over
// from an earlier run of the subscriber.
pub fn Link.deliver_stray_request(edit self, sender: net.Peer, datagram: [u8]) {
  require sender != @address
    or (packet.read_request(datagram) is some(request) and @foreign.has(request.id()))

  @hand_to_broker(sender, datagram)
}

fn Link.hand_to_broker(edit self, sender: net.Peer, datagram: [u8]) {
  proved require if sender == @address
      and packet.read_request(datagram) is some(request)
      and not @foreign.has(request.id()) {
    is_honest(request, @crew.reader.tables, @tickets)
      and not (request is :subscribe(_, _) | :subscribe_to_catch_up(_, _)
        and @orphaned.has(request.id()))
  }

  line = published_line(datagram)
  outgoing = @broker.handle(sender, datagram, @now)
  if @broker.roster.session_id(@address) is some(id) and not @foreign.has(id) {
    _ = @started.add(id)
    @runs[id] = @broker.archive.run
  }

  @archives[@broker.archive.run] = @broker.archive

  spec current = @broker.roster.subscription_at(@address)
  spec tables = @crew.reader.tables
  prove if current is some(it) and not @foreign.has(it.session.id) {
    tables.get(it.session.id) is some(held)
      and it.session.confirmed.phrases.is_prefix_of(held)
      and held.is_prefix_of(it.session.table())
  }

  prove every each in outgoing {
    if each.to == @address { is_due(each.notice, current, line) }
  }

  arrivals = outgoing.filter(each => each.to == @address).map(each => as_sent(each.notice, line))
  prove every sent in arrivals {
    is_due(sent.notice, current, line) and sent == as_sent(sent.notice, line)
  }

  prove every sent in arrivals { is_readable(sent, tables, @foreign) } by {
    if current is some(it) and sent.notice is :coded(id, spelled) and not @foreign.has(id) {
      spelling.meaning_is_kept(it.session.confirmed.phrases, tables[id], spelled)
    }
  }

  prove every sent in arrivals { is_consistent(sent.notice, current, @started, @foreign) }
  prove every sent in @downlink { is_consistent(sent.notice, current, @started, @foreign) }

  prove every sent in @downlink { is_true(sent.notice, tables, @runs, @archives, @foreign) }
  prove every each in outgoing {
    if each.to == @address { is_from(each.notice, current, @broker.archive) }
  }

  prove every sent in arrivals { is_from(sent.notice, current, @broker.archive) }
  prove every sent in arrivals { is_true(sent.notice, tables, @runs, @archives, @foreign) } by {
    if current is some(it)
        and sent.notice is :numbered_coded(id, _, spelled)
        and not @foreign.has(id) {
      spelling.meaning_is_kept(it.session.confirmed.phrases, tables[id], spelled)
    }
  }

  @downlink.append(arrivals)
}

// A copy or an offer belongs to the session that the crew's address has now.
spec fn is_due(notice: Notice, current: Subscription?, line: List<u8>?) -> Bool {
  match notice {
    :plain(_) | :coded(_, _) =>
      current is some(it) and line is some(text) and it.session.means(notice, 0, text)
    :offer(_, _, _) => current is some(it) and it.session.is_offering(notice)
    else => true
  }
}

fn as_sent(notice: Notice, line: List<u8>?) -> Sent {
  Sent { notice, published: if notice is :plain(_) | :coded(_, _) { line } else { none } }
}

fn published_line(datagram: [u8]) -> List<u8>? {
  some(:command(_, _, :publish(published))) = packet.read_request(datagram) else return none
  published.line()
}

// Delivers one of the broker's datagrams to the crew.
pub fn Link.deliver(edit self, index: Size) {
  require index < @downlink.size

  // Whatever has happened so far, a bulletin reads exactly as it was published.
  claim if (old @crew).inbox() is none
      and not (old @downlink[index].notice is :coded(id, _) and @foreign.has(id)) {
    has_read(old @crew, @crew, old @downlink[index].published)
  }

  // A crew that catches up never begins a run of the broker twice.
  claim if has_own_ids(@crew.reader.tables, @foreign) {
    begins_no_run_again((old @crew).inbox(), @crew.inbox(), old @met)
  }

  notice = packet.read_notice(@downlink[index].notice.encode()) else return

  // Encoding and reading it have changed nothing.
  proof packet.notice_reads_back(@downlink[index].notice)
  @hand_to_crew(notice)
}

// Returns the next thing that the crew is told.
pub fn Link.next_event(edit self) -> Event? {
  // A crew that doesn't catch up is told just what it has read, once each and in order.
  claim if (old @crew).inbox() is none {
    untold = (old @crew).delivery.untold()
    match untold.first() {
      some(line) => result == :bulletin(line) and @crew.delivery.untold() == untold[1..]
      none => result is none and @crew.delivery.untold().is_empty()
    }
  }

  // For one that does, it's the next of one topic, or the end of a run.
  claim if result is some(event) and (old @crew).inbox() is some(before) {
    @crew.inbox() is some(after) and after.has_told(event, before, @now)
  }

  // Once there's nothing more to tell, no bulletin in a track has waited its whole time.
  claim if result is none and @crew.inbox() is some(inbox) {
    every series in inbox.series {
      every track in series.tracks { not track.has_overdue(0, @now) }
    }
  }

  // A bulletin is exactly the one that the broker accepted at that place in its topic.
  claim if result is some(:bulletin(line))
      and (old @crew).inbox() is some(before)
      and @crew.inbox() is some(after)
      and has_own_ids(@crew.reader.tables, @foreign) {
    every place, track in before.series[0].tracks {
      if after.series[0].tracks[place].next != track.next {
        @archives.get(before.series[0].run)?.history(track.topic).get(track.next) == line
      }
    }
  }

  @crew.next_event(@now)
}

// Delivers any notice at all, other than an offer for the crew's present session. A numbered copy
// or a standing has to be left over from an earlier run of the subscriber.
pub fn Link.deliver_stray(edit self, notice: Notice) {
  require not (notice is :offer(id, _, _) and id == @crew.id and not @foreign.has(id))
  require if notice is :numbered_plain(id, _, _) | :numbered_coded(id, _, _) | :standing(id, _) {
    @foreign.has(id)
  }

  // A bulletin that was coded for someone else isn't read by one of the crew's own tables.
  claim if notice is :coded(id, _) and not (old @crew.reader.tables).has(id) {
    has_read(old @crew, @crew, line: none)
  }

  @hand_to_crew(notice)
}

// What a copy that has no number means, by these tables.
spec fn line_by(tables: Tables, notice: Notice) -> [u8]? {
  match notice {
    :plain(line) => line
    :coded(id, spelled) => meaning(try tables.get(id), spelled)
    else => none
  }
}

fn Link.hand_to_crew(edit self, notice: Notice) {
  proved require notice is not :offer(_, _, _)
    or (notice is :offer(id, _, _) and id != @crew.id)
    or is_consistent(notice, @broker.roster.subscription_at(@address), @started, @foreign)
  proved require is_true(notice, @crew.reader.tables, @runs, @archives, @foreign)
  spec line = line_by(old @crew.reader.tables, notice)
  claim has_read(old @crew, @crew, if (old @crew).inbox() is none { line } else { none })
  claim if (old @crew).inbox() is some(was) {
    @crew.inbox() is some(inbox) and inbox.keeps_places(was)
  }

  claim if has_own_ids(@crew.reader.tables, @foreign) {
    begins_no_run_again((old @crew).inbox(), @crew.inbox(), old @met)
  }

  spec before = @crew.reader.tables
  spec earlier = @crew.inbox()
  spec arrival = @crew.reader.arrival_in(notice, @now)
  @crew.receive(notice, @now)
  if @crew.inbox()?.series.last() is some(latest) { _ = @met.add(latest.run) }

  prove every sent in @downlink {
    is_true(sent.notice, @crew.reader.tables, @runs, @archives, @foreign)
  } by {
    if sent.notice is :numbered_coded(id, _, spelled) and not @foreign.has(id) {
      spelling.meaning_is_kept(before[id], @crew.reader.tables[id], spelled)
    }
  }

  prove every sent in @downlink { is_readable(sent, @crew.reader.tables, @foreign) } by {
    if sent.notice is :coded(id, spelled) and not @foreign.has(id) {
      spelling.meaning_is_kept(before[id], @crew.reader.tables[id], spelled)
    }
  }

  prove if earlier is not none
      and @crew.inbox() is some(inbox)
      and has_own_ids(@crew.reader.tables, @foreign) {
    is_faithful(inbox, @runs, @archives)
  } by {
    if earlier is some(was)
        and @crew.inbox() is some(inbox)
        and has_own_ids(@crew.reader.tables, @foreign) {
      prove has_own_ids(before, @foreign)
      prove is_faithful(was, @runs, @archives)
      arrivals = if arrival is some(it) and before.has(it.session) { [it] } else { was.early }
      prove every it in arrivals {
        was_published(it.session, it.number, it.line, @runs, @archives)
      }

      prove if inbox.session is some(id) {
        inbox.series.last() is some(latest) and @runs.get(id) == latest.run
      }

      prove every it in inbox.early { was.early.has(it) or arrivals.has(it) }
      prove inbox.keeps_places(was)
      prove inbox.has_only_added(arrivals, was)
      stays_faithful(was, inbox, arrivals, @runs, @archives)
    }
  }
}
