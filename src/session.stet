// The broker's half of one subscriber's phrase table.
//
// The table is the confirmed phrases followed by those on offer. There's one offer at a time, and
// it's repeated unchanged until it's confirmed. So the subscriber's table never has a gap, and a
// count is enough to confirm it.
import ./learner { Learner, Terms }
import ./packet { Notice }
import ./phrasebook { Phrase, Phrasebook, capacity }
import ./savings { Savings }
import ./spelling
import ./ticket { Id }

// How long to wait for a confirmation. It doubles each time that an offer is repeated.
const first_patience = 10s
const max_patience = 10m

pub type Session {
  pub readonly id: Id,
  pub readonly confirmed: Phrasebook,
  pub readonly offered: List<Phrase> = [],
  pub readonly savings: Savings = Savings {},
  header_size: u8,
  learner: Learner,
  patience: Duration = first_patience,
  next_offer: MonotonicTime = MonotonicTime.distant_past(),
}
  claim @confirmed.phrases.size + @offered.size <= capacity

  // A code is never given a new meaning, even if it was only offered.
  claim every method { @id == old @id and (old self).table().is_prefix_of(@table()) }

pub spec fn Session.table(self) -> [Phrase] { @confirmed.phrases + @offered }

// `header_size` is what IP and UDP add to each datagram.
pub fn Session.new(id: Id, header_size: u8) -> Session {
  claim result.id == id and result.table().is_empty() and result.savings == Savings {}

  Session { id, confirmed: Phrasebook.new(), header_size, learner: Learner.new() }
}

// Returns this subscriber's copy of a bulletin.
pub fn Session.copy_of(edit self, line: [u8]) -> Notice {
  spelled = spelling.spell(@confirmed, line)
  if @offered.is_empty() {
    for run in spelling.literal_runs(spelled) { @learner.note(run) }
  }

  plain = Notice.plain(line)
  coded = Notice.coded(@id, spelled)
  plain_size = plain.encode().size
  coded_size = coded.encode().size
  @savings.bulletins += 1
  @savings.plain += @header_size + plain_size
  @savings.sent += @header_size + min(plain_size, coded_size)
  if coded_size < plain_size { coded } else { plain }
}

// Returns an offer to send after a bulletin, if one is due. So a quiet topic costs nothing.
pub fn Session.offer_due(edit self, now: MonotonicTime) -> Notice? {
  first_code = @confirmed.size()
  round_trip = 2 * Int(@header_size) + packet.confirm_size
  if @offered.is_empty() {
    @offered = @learner.propose(Terms {
      next_code: first_code,
      overhead: round_trip + packet.offer_header_size,
      max_phrase_bytes: packet.max_size - packet.offer_header_size,
    })

    if @offered.is_empty() { return none }
    @patience = first_patience
  } else {
    if now < @next_offer { return none }
    @patience = min(@patience * 2, max_patience)
  }

  @next_offer = now + @patience
  offer = Notice.offer(@id, u16(first_code), @offered)
  @savings.teaching += round_trip + offer.encode().size
  offer
}

// The subscriber says that it has this many phrases. A late copy of an earlier count does nothing.
pub fn Session.confirm(edit self, phrase_count: u16) {
  if Int(phrase_count) == @confirmed.size() + @offered.size {
    @confirmed.extend(@offered)
    @offered.clear()
  }
}
