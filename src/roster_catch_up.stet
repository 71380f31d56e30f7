// Answers a session that catches up: when it starts, and at its keepalives and fetches.
part of roster

// The session at this address has fetched too much for this request to be answered.
pub spec fn Roster.is_over_limit(self, peer: net.Peer, wanted: Wanted, now: MonotonicTime) -> Bool {
  @seats.get(peer) is some(seat)
    and seat.subscription?.topics.get(Int(wanted.topic)) is some(topic)
    and seat.allowance.is_exceeded(topic, wanted, now)
}

// What these datagrams put on the wire.
pub spec fn bytes_of(sent: [Outgoing]) -> Int {
  sent.sum(each => headers(each.to) + each.notice.size())
}

// What tells a subscriber that it has its session. One that catches up has to know where its
// topics stand.
pub fn Roster.acceptance(self, peer: net.Peer, id: Id, archive: Archive) -> Notice {
  claim if @subscription_at(peer) is some(it) and it.session.id == id and it.session.catches_up {
    it.is_standing(result, archive)
  } else {
    result == :accepted(id)
  }

  if @seats.get(peer)?.subscription is some(it) and it.session.id == id and it.session.catches_up {
    return it.standing(archive)
  }

  :accepted(id)
}

// Tells a catching-up session where its topics stand, if its keepalive shows that it has missed a
// copy.
pub fn Roster.check_mark(
  edit self,
  peer: net.Peer,
  mark: Mark,
  archive: Archive,
  tickets: Issuer,
  now: MonotonicTime,
) -> List<Outgoing> {
  claim @differs_only_at(old self, peer)
    and carries_on((old self).subscription_at(peer), @subscription_at(peer))
  claim @tally() == (old self).tally().plus_catch_up(bytes_of(result))
  claim result.size <= 1 and every each in result {
    each.to == peer and @subscription_at(peer) is some(it) and it.is_standing(each.notice, archive)
  }

  edit seat = @seats.get(peer) else return []
  since = now - progress.transit_time(round_trip: tickets.age(seat.stamp, seat.joined))
  edit subscription = seat.subscription else return []
  if not subscription.session.catches_up or archive.had_mark(subscription.topics, mark, since) {
    return []
  }

  notice = subscription.standing(archive)
  subscription.session.count_catch_up(notice.size())
  [Outgoing { to: peer, notice }]
}

// Answers a catching-up session's request for bulletins, or just counts it if it's over the limit.
pub fn Roster.fetch(
  edit self,
  peer: net.Peer,
  id: Id,
  wanted: Wanted,
  archive: Archive,
  now: MonotonicTime,
) -> List<Outgoing> fails Refusal {
  spec was = (old self).subscription_at(peer)
  claim @differs_only_at(old self, peer) and carries_on(was, @subscription_at(peer))
  claim succeeds == (was is some(it) and it.session.id == id and it.session.catches_up)
  claim if fails { identical(self, old self) }
  claim if succeeds {
    @subscription_at(peer) is some(it)
      and (if (old self).is_over_limit(peer, wanted, now) {
        result.is_empty()
      } else {
        it.is_answer(result, wanted, archive)
      })
      and @tally() == (old self).tally().plus_catch_up(headers(peer) + 15 + bytes_of(result))
      and every each in result { each.to == peer }
  }

  edit seat = @seats.get(peer) else fail :no_session
  edit subscription = seat.subscription else fail :no_session
  if subscription.session.id != id or not subscription.session.catches_up { fail :no_session }

  subscription.session.count_catch_up(packet.fetch_size)
  topic = subscription.topics.get(Int(wanted.topic)) else return []
  if not seat.allowance.spend(topic, wanted, archive.count(topic), now) { return [] }
  outgoing = subscription.look_up(peer, topic, wanted, archive)
  count_answer(edit subscription.session, outgoing)
  outgoing
}

fn count_answer(edit session: Session, outgoing: [Outgoing]) {
  proved require every each in outgoing { session.header_size == headers(each.to) }
  claim session.savings.tally() == (old session).savings.tally().plus_catch_up(bytes_of(outgoing))
  claim session.is_as_taught(old session)

  for each in outgoing { session.count_catch_up(each.notice.size()) }
}
