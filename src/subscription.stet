// What the broker holds for one subscriber, and how it answers that subscriber's fetches.
import net
import ./archive { Archive }
import ./bulletin { Topic, Topics }
import ./packet { Notice, Outgoing, Wanted }
import ./session { Session }
import ./ticket { Id }

pub data Subscription { topics: Topics, session: Session }

// The session has just started.
pub spec fn is_new(subscription: Subscription?, id: Id, topics: Topics, catches_up: Bool) -> Bool {
  subscription is some(it)
    and it.topics == topics
    and it.session.id == id
    and it.session.catches_up == catches_up
    and it.session.table().is_empty()
}

// It's the same session, or none both times. No more of it is confirmed, but more may be on offer.
pub spec fn carries_on(was: Subscription?, now: Subscription?) -> Bool {
  before = was else return now is none
  now is some(after)
    and after.topics == before.topics
    and after.session.id == before.session.id
    and after.session.catches_up == before.session.catches_up
    and after.session.confirmed.phrases == before.session.confirmed.phrases
    and before.session.table().is_prefix_of(after.session.table())
}

// It's the same session, whose whole table is now confirmed.
pub spec fn has_confirmed(was: Subscription, now: Subscription?) -> Bool {
  now is some(after)
    and after.topics == was.topics
    and after.session.id == was.session.id
    and after.session.catches_up == was.session.catches_up
    and after.session.confirmed.phrases == was.session.table()
    and after.session.offered.is_empty()
}

// The notice tells a catching-up session where its own topics stand.
pub spec fn Subscription.is_standing(self, notice: Notice, archive: Archive) -> Bool {
  @session.catches_up
    and notice is :standing(id, standing)
    and id == @session.id
    and archive.is_standing(standing, @topics)
}

// There's a copy of each wanted bulletin that's still kept, in order, after a standing if any are
// gone.
pub spec fn Subscription.is_answer(
  self,
  sent: [Outgoing],
  wanted: Wanted,
  archive: Archive,
) -> Bool {
  topic = @topics.get(Int(wanted.topic)) else return sent.is_empty()
  history = archive.history(topic)
  first = max(wanted.first, archive.oldest(topic))
  end = min(wanted.first + wanted.count, history.size)
  standings = if wanted.first < first { 1 } else { 0 }
  sent.size == standings + max(end - first, 0) and every index, each in sent {
    number = first + index - standings
    if index < standings {
      @is_standing(each.notice, archive)
    } else {
      @session.means(each.notice, number, history[number])
        and @session.is_shortest(each.notice, number, history[number])
    }
  }
}

pub fn Subscription.standing(self, archive: Archive) -> Notice {
  :standing(@session.id, archive.standing(@topics))
}

// Returns a copy of each wanted bulletin that's kept. If any are gone, a standing first says so.
pub fn Subscription.look_up(
  self,
  to: net.Peer,
  topic: Topic,
  wanted: Wanted,
  archive: Archive,
) -> List<Outgoing> {
  proved require @session.catches_up and @topics.get(Int(wanted.topic)) == topic
  claim @is_answer(result, wanted, archive) and every each in result { each.to == to }

  extent = archive.extent(topic)
  first = max(wanted.first, extent.oldest())
  var outgoing = List<Outgoing>()
  if wanted.first < first { outgoing.push(Outgoing { to, notice: @standing(archive) }) }

  for number in first..min(wanted.first + wanted.count, extent.count) {
    line = archive.line(topic, number) else panic("it's kept")
    outgoing.push(Outgoing { to, notice: @session.fetched_copy_of(number, line) })
  }

  outgoing
}
