// Adds up the sessions' savings, and writes the report's pages.
part of roster

// No line of a report is longer, even with an IPv6 address and the largest numbers.
const max_line_size = 247

// The savings of every session, past or present.
pub spec fn Roster.tally(self) -> Tally { @past.tally().plus(tally_of(@seats.values())) }

spec fn tally_of(seats: [Seat]) -> Tally {
  Tally {
    bulletins: seats.sum(seat => seat.subscription?.session.savings.bulletins else 0),
    plain: seats.sum(seat => seat.subscription?.session.savings.plain else 0),
    sent: seats.sum(seat => seat.subscription?.session.savings.sent else 0),
    teaching: seats.sum(seat => seat.subscription?.session.savings.teaching else 0),
    catch_up: seats.sum(seat => seat.subscription?.session.savings.catch_up else 0),
  }
}

// The savings of every session since the broker started.
pub fn Roster.total(self) -> Savings {
  claim result.tally() == @tally()

  var total = @past
  for _, seat in @seats {
    if seat.subscription is some(subscription) { total.add(subscription.session.savings) }
  }

  total
}

// Returns a line for each session from the stamp `from` on, oldest first, and then the total. It
// stops early if the datagram is full.
pub fn Roster.report(self, from: u64) -> Page {
  var peers = @seats.keys().filter(peer => @seats[peer].stamp >= from)
  peers.sort_by(peer => @seats[peer].stamp)

  var text = ""
  for peer in peers {
    seat = @seats[peer]
    subscription = seat.subscription else continue
    if text.size > packet.max_page_size - 2 * max_line_size {
      return Page { text: text.bytes, next: seat.stamp }
    }

    text.add("{describe(peer, subscription.session)}\n")
  }

  Page { text: "{text}total {@total().summary()}\n".bytes, next: 0 }
}

fn describe(peer: net.Peer, session: Session) -> Text {
  "{address_of(peer)} phrases={session.confirmed.size()} {session.savings.summary()}"
}
