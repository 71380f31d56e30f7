// The broker's half of one subscriber's phrase table.
//
// The table is the confirmed phrases followed by those on offer. There's one offer at a time, and
// it's repeated unchanged until it's confirmed. So the subscriber's table never has a gap, and a
// count is enough to confirm it.
import ./bulletin { Number }
import ./learner { Learner, Terms }
import ./packet { Notice }
import ./phrasebook { Phrase, Phrasebook, capacity }
import ./savings { Savings, count }
import ./spelling { meaning }
import ./ticket { Id }

// How long to wait for a confirmation. It doubles each time that an offer is repeated.
const first_patience = 10s
const max_patience = 10m

pub type Session {
  pub readonly id: Id,
  pub readonly confirmed: Phrasebook,
  pub readonly offered: List<Phrase> = [],
  pub readonly savings: Savings = Savings {},
  pub readonly header_size: u8,
  pub readonly catches_up: Bool,  // Its copies have numbers, and it may fetch.
  learner: Learner,
  patience: Duration = first_patience,
  next_offer: MonotonicTime = MonotonicTime.distant_past(),
}
  claim @confirmed.phrases.size + @offered.size <= capacity
  claim packet.offer_prefix_size + @offered.sum(phrase => 1 + phrase.size) <= packet.max_size

  // A code is never given a new meaning, even if it was only offered.
  claim every method { @id == old @id and (old self).table().is_prefix_of(@table()) }
  claim every method {
    @header_size == old @header_size and @catches_up == old @catches_up
  }

pub spec fn Session.table(self) -> [Phrase] { @confirmed.phrases + @offered }

// The copy means exactly the line, to the reader of this session, by the confirmed phrases alone.
// It has the bulletin's number just if the session catches up.
pub spec fn Session.means(self, notice: Notice, number: Int, line: [u8]) -> Bool {
  phrases = @confirmed.phrases
  match notice {
    :plain(sent) => not @catches_up and sent == line
    :coded(to, spelled) => not @catches_up and to == @id and meaning(phrases, spelled) == line
    :numbered_plain(to, label, sent) =>
      @catches_up and to == @id and label == number and sent == line
    :numbered_coded(to, label, spelled) =>
      @catches_up and to == @id and label == number and meaning(phrases, spelled) == line
    else => false
  }
}

// The copy is no longer than the plain form, or than any other that the subscriber could read.
pub spec fn Session.is_shortest(self, notice: Notice, number: Int, line: [u8]) -> Bool {
  coded_prefix = if @catches_up { numbered_prefix(number) } else { 5 }
  notice.size() <= @plain_size(number, line) and every other: List<u8> {
    if meaning(@confirmed.phrases, other) == line { notice.size() <= coded_prefix + other.size }
  }
}

pub spec fn Session.plain_size(self, number: Int, line: [u8]) -> Int {
  line.size + if @catches_up { numbered_prefix(number) } else { 1 }
}

pub spec fn numbered_prefix(number: Int) -> Int {
  if number < 0xffff_ffff { 9 } else { 17 }
}

// It's the same session, with the same phrases confirmed and on offer.
pub spec fn Session.is_as_taught(self, was: Session) -> Bool {
  @id == was.id
    and @header_size == was.header_size
    and @catches_up == was.catches_up
    and @confirmed.phrases == was.confirmed.phrases
    and @offered == was.offered
}

pub spec fn Session.is_offering(self, notice: Notice) -> Bool {
  notice is :offer(id, first, phrases)
    and id == @id
    and first == @confirmed.phrases.size
    and phrases == @offered
}

// `header_size` is what IP and UDP add to each datagram.
pub fn Session.new(id: Id, header_size: u8, catches_up: Bool = false) -> Session {
  claim result.id == id and result.header_size == header_size and result.catches_up == catches_up
  claim result.table().is_empty() and result.savings == Savings {}

  Session { id, confirmed: Phrasebook.new(), header_size, catches_up, learner: Learner.new() }
}

// Returns this subscriber's copy of a bulletin.
pub fn Session.copy_of(edit self, number: Number, line: [u8]) -> Notice {
  claim @means(result, number, line) and @is_shortest(result, number, line)
  claim @confirmed == old @confirmed and @offered == old @offered
  claim @savings.bulletins == old @savings.bulletins + 1
  claim @savings.plain == old @savings.plain + @header_size + @plain_size(number, line)
  claim @savings.sent == old @savings.sent + @header_size + result.size()
  claim @savings.teaching == old @savings.teaching and @savings.catch_up == old @savings.catch_up

  spelled = spelling.spell(@confirmed, line)
  if @offered.is_empty() {
    for run in spelling.literal_runs(spelled) { @learner.note(run) }
  }

  (plain, coded) = @forms(number, line, spelled)
  chosen = shorter(plain, coded)
  count(edit @savings.bulletins, 1)
  count(edit @savings.plain, @header_size + plain.size())
  count(edit @savings.sent, @header_size + chosen.size())
  chosen
}

// Returns a copy of a bulletin that's been asked for. The learner doesn't see it, since a bulletin
// that's sent again isn't a sign that its phrases recur.
pub fn Session.fetched_copy_of(self, number: Number, line: [u8]) -> Notice {
  claim @means(result, number, line) and @is_shortest(result, number, line)

  (plain, coded) = @forms(number, line, spelling.spell(@confirmed, line))
  shorter(plain, coded)
}

// Counts a datagram of this size as spent on catching up.
pub fn Session.count_catch_up(edit self, size: Int) {
  claim @is_as_taught(old self)
  claim @savings.tally() == (old @savings).tally().plus_catch_up(@header_size + size)

  count(edit @savings.catch_up, Int(@header_size))
  count(edit @savings.catch_up, size)
}

fn shorter(take plain: Notice, take coded: Notice) -> Notice {
  if coded.size() < plain.size() { coded } else { plain }
}

// Returns a copy's plain form and its coded one.
fn Session.forms(self, number: Number, line: [u8], spelled: [u8]) -> (Notice, Notice) {
  if not @catches_up { return (:plain(line), :coded(@id, spelled)) }
  (:numbered_plain(@id, number, line), :numbered_coded(@id, number, spelled))
}

// Returns an offer to send after a bulletin, if one is due. So a quiet topic costs nothing.
pub fn Session.offer_due(edit self, now: MonotonicTime) -> Notice? {
  claim @confirmed == old @confirmed
  claim if result is some(notice) { @is_offering(notice) }

  // A subscriber reads no more of a datagram, so it could never confirm a longer offer.
  claim if result is some(notice) { notice.size() <= 1200 }

  // Each offer is charged for, along with the seven bytes that confirm it.
  claim @savings.teaching
    == old @savings.teaching + match result {
      some(notice) => @header_size + notice.size() + @header_size + 7
      none => 0
    }

  claim @savings == Savings { ..old @savings, teaching: @savings.teaching }

  first_code = @confirmed.size()
  round_trip = 2 * Int(@header_size) + packet.confirm_size
  if @offered.is_empty() {
    @offered = @learner.propose(Terms {
      next_code: first_code,
      overhead: round_trip + packet.offer_prefix_size,
      max_phrase_bytes: packet.max_size - packet.offer_prefix_size,
    })

    if @offered.is_empty() { return none }
    @patience = first_patience
  } else {
    if now < @next_offer { return none }
    @patience = min(@patience * 2, max_patience)
  }

  @next_offer = now + @patience
  offer = Notice.offer(@id, u16(first_code), @offered)
  count(edit @savings.teaching, offer.size())
  count(edit @savings.teaching, round_trip)
  offer
}

// The subscriber says that it has this many phrases. A late copy of an earlier count does nothing.
pub fn Session.confirm(edit self, phrase_count: u16) {
  claim @table() == (old self).table() and @savings == old @savings
  claim @confirmed.phrases
    == if phrase_count == @table().size { @table() } else { old @confirmed.phrases }

  if Int(phrase_count) == @confirmed.size() + @offered.size {
    @confirmed.extend(@offered)
    @offered.clear()
  }
}
