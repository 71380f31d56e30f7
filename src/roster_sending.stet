// Sends each new bulletin to the subscribers of its topic.
part of roster

pub spec fn Roster.is_reader(self, peer: net.Peer, topic: Topic) -> Bool {
  @subscription_at(peer) is some(subscription) and subscription.topics.has(topic)
}

// Each subscriber to the topic is sent one copy of the line, and perhaps its session's offer.
// Nobody else is sent anything.
pub spec fn Roster.is_distribution(
  self,
  sent: [Outgoing],
  topic: Topic,
  number: Int,
  line: [u8],
) -> Bool {
  (every peer: net.Peer {
    copies_to(peer, sent) == if @is_reader(peer, topic) { 1 } else { 0 }
  })
    and every each in sent {
      is_due(each.notice, @subscription_at(each.to), topic, number, line)
    }
}

spec fn copies_to(peer: net.Peer, sent: [Outgoing]) -> Int {
  sent.count(each => each.to == peer and is_copy(each.notice))
}

spec fn is_due(notice: Notice, to: Subscription?, topic: Topic, number: Int, line: [u8]) -> Bool {
  some(Subscription { topics, session }) = to else return false
  is_right = session.means(notice, number, line) and session.is_shortest(notice, number, line)
  topics.has(topic) and (is_right or session.is_offering(notice))
}

pub spec fn is_copy(notice: Notice) -> Bool {
  notice is :plain(_) | :coded(_, _) | :numbered_plain(_, _, _) | :numbered_coded(_, _, _)
}

// What these datagrams put on the wire, and what their copies of the line would have without codes.
// An offer is answered with seven bytes.
pub spec fn cost_of(sent: [Outgoing], line: [u8]) -> Tally {
  Tally {
    bulletins: sent.count(each => is_copy(each.notice)),
    plain: sent.sum(each => match each.notice {
      :plain(_) | :coded(_, _) => headers(each.to) + 1 + line.size
      :numbered_plain(_, number, _) | :numbered_coded(_, number, _) =>
        headers(each.to) + numbered_prefix(number) + line.size
      else => 0
    }),
    sent: sent.sum(each => if is_copy(each.notice) {
      headers(each.to) + each.notice.size()
    } else {
      0
    }),
    teaching: sent.sum(each => if each.notice is :offer(_, _, _) {
      2 * headers(each.to) + each.notice.size() + 7
    } else {
      0
    }),
    catch_up: 0,
  }
}

// Returns a copy of the line for each subscriber to its topic, and the offers that are due.
pub fn Roster.distribute(
  edit self,
  topic: Topic,
  number: Number,
  line: [u8],
  now: MonotonicTime,
) -> List<Outgoing> {
  claim @is_distribution(result, topic, number, line)
  claim @tally() == (old self).tally().plus(cost_of(result, line))
  claim every peer: net.Peer {
    carries_on((old self).subscription_at(peer), @subscription_at(peer))
  }

  var outgoing = List<Outgoing>()
  for to, edit seat in @seats {
    invariant @tally() == (old self).tally().plus(cost_of(outgoing, line))
    invariant every peer: net.Peer {
      copies_to(peer, outgoing)
        == if @is_reader(peer, topic) and not _rest.has(peer) { 1 } else { 0 }
    }

    invariant every each in outgoing {
      not _rest.has(each.to) and is_due(each.notice, @subscription_at(each.to), topic, number, line)
    }

    if edit seat.subscription is some(subscription) and subscription.topics.has(topic) {
      send(edit subscription.session, to, number, line, now, edit outgoing)
    }
  }

  outgoing
}

// Adds one subscriber's datagrams to `outgoing`. Its savings grow by just what those cost.
fn send(
  edit session: Session,
  to: net.Peer,
  number: Number,
  line: [u8],
  now: MonotonicTime,
  edit outgoing: List<Outgoing>,
) {
  proved require session.header_size == headers(to)
  claim session.savings.tally().plus(cost_of(old outgoing, line))
    == (old session).savings.tally().plus(cost_of(outgoing, line))

  outgoing.push(Outgoing { to, notice: session.copy_of(number, line) })
  if session.offer_due(now) is some(notice) { outgoing.push(Outgoing { to, notice }) }
}
