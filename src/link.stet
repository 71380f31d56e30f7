// A real Session and a real Reader, joined by the worst network that doesn't damage packets. It
// keeps everything that either has sent, and may deliver any of it at any time, however often.
//
// The program doesn't use this. Its claims are the proof that the two halves work together.
import ./packet { Notice }
import ./phrasebook { Phrase }
import ./reader { Reader }
import ./session { Session }
import ./spelling { meaning }
import ./ticket { Id }

// `published` is the line that the broker was given, or none for an offer.
pub data Sent { notice: Notice, published: List<u8>? }

pub type Link {
  pub readonly session: Session,
  pub readonly reader: Reader,
  pub readonly downlink: List<Sent> = [],
  pub readonly uplink: List<u16> = [],
}
  // The subscriber has every phrase that the broker may use, and only those that it offered.
  claim @reader.tables.get(@session.id) is some(held)
    and @session.confirmed.phrases.is_prefix_of(held)
    and held.is_prefix_of(@session.table())
  claim every count in @uplink { count <= @reader.tables[@session.id].size }
  claim every sent in @downlink {
    is_sound(sent, @session.id, @session.confirmed.phrases, @session.table())
  }

spec fn is_sound(sent: Sent, id: Id, confirmed: [Phrase], table: [Phrase]) -> Bool {
  match sent.notice {
    :plain(line) => sent.published == line
    :coded(to, spelled) =>
      to == id and sent.published is some(line) and meaning(confirmed, spelled) == line
    :offer(to, first, phrases) => to == id
      and sent.published is none
      and first + phrases.size <= table.size
      and table[first..first + phrases.size] == phrases
    else => false
  }
}

// Starts a session for a reader that may have had others.
pub fn open(take reader: Reader, id: Id) -> Link? {
  claim (result is none) == (old reader.tables).has(id)

  if not reader.begin(id) { return none }
  Link { session: Session.new(id, header_size: 28), reader }
}

pub fn Link.publish(edit self, line: [u8]) {
  @downlink.push(Sent { notice: @session.copy_of(line), published: line })
}

pub fn Link.offer(edit self, now: MonotonicTime) {
  if @session.offer_due(now) is some(notice) { @downlink.push(Sent { notice, published: none }) }
}

// Delivers a datagram to the subscriber, and returns the bulletin that it reads there.
pub fn Link.deliver(edit self, index: Size) -> List<u8>? {
  require index < @downlink.size

  // Whatever has happened so far, a bulletin reads exactly as it was published.
  claim result == old @downlink[index].published

  notice = try packet.read_notice(@downlink[index].notice.encode())

  // The datagram is what was sent, and the reader has all the phrases that it was spelled with.
  proof packet.notice_reads_back(@downlink[index].notice)
  prove notice == @downlink[index].notice
  prove is_sound(@downlink[index], @session.id, @session.confirmed.phrases, @session.table())
  if notice is :coded(_, spelled) {
    proof spelling.meaning_is_kept(@session.confirmed.phrases, @reader.tables[@session.id], spelled)
  }

  if notice is :offer(id, first_code, phrases) { @reader.learn(id, first_code, phrases) }
  @reader.line_in(notice)
}

// Delivers an offer that's left over from another session.
pub fn Link.deliver_stray(edit self, id: Id, first_code: u16, phrases: [Phrase]) {
  require id != @session.id

  @reader.learn(id, first_code, phrases)
}

pub fn Link.send_confirmation(edit self) {
  if @reader.phrase_count(@session.id) is some(count) { @uplink.push(count) }
}

pub fn Link.deliver_confirmation(edit self, index: Size) {
  require index < @uplink.size

  spec before = @session.confirmed.phrases
  @session.confirm(@uplink[index])
  prove every sent in @downlink {
    is_sound(sent, @session.id, @session.confirmed.phrases, @session.table())
  } by {
    if sent.notice is :coded(_, spelled) {
      spelling.meaning_is_kept(before, @session.confirmed.phrases, spelled)
    }
  }
}
