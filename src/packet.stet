// The datagrams of the protocol. Each begins with a letter, which is a capital in a request to the
// broker and a small one in a notice from it. So two brokers never answer each other.
import net
import ./archive { Depth, Extent, Standing }
import ./bulletin { Bulletin, Number, Topics }
import ./phrasebook { Phrase }
import ./progress { Mark }
import ./ticket { Id, Ticket }

pub const max_size = 1200  // This crosses almost any link without being fragmented.

// A prefix is the protocol's own bytes at the front of a datagram. Headers are IP's and UDP's.
const prefix_size = 5  // a letter and an id
pub const confirm_size = prefix_size + 2
const keepalive_size = confirm_size + 8
pub const offer_prefix_size = prefix_size + 2
const page_prefix_size = prefix_size + 8
pub const max_page_size = max_size - page_prefix_size
pub const fetch_size = prefix_size + 10
const standing_prefix_size = prefix_size + 8
const extent_size = 10
const ticket_end = prefix_size + 16
const signature_end = ticket_end + 32

// A hello is as large as its answer, so forging one gains nothing in a flood.
const hello_size = ticket_end

// A copy's number takes four bytes. From this one on, those hold this, and eight more follow.
const first_long_number = 0xffff_ffff

pub type Request =
  | hello(Id)
  | subscribe(Ticket, Topics)
  | subscribe_to_catch_up(Ticket, Topics)
  | confirm(Id, phrase_count: u16)          // This also keeps a session alive.
  | keepalive(Id, phrase_count: u16, Mark)  // A confirmation that also asks if anything was lost.
  | fetch(Id, Wanted)
  | leave(Id)
  | command(Ticket, Signature, Command)

pub const max_wanted = 8  // in one request
pub type WantedCount = Int where 1 <= it <= max_wanted

// Consecutive bulletins. `topic` is a position among the session's topics.
pub data Wanted { topic: u8, first: Number, count: WantedCount }

pub type Command = publish(Bulletin) | report(from: u64)
pub type Signature = List<u8> where it.size == 32

pub type Notice =
  | ticket(Ticket)
  | accepted(Id)
  | refused(Id, Refusal)
  | plain(line: List<u8>)
  | coded(Id, spelling: List<u8>)
  | numbered_plain(Id, Number, line: List<u8>)
  | numbered_coded(Id, Number, spelling: List<u8>)
  | standing(Id, Standing)
  | offer(Id, first_code: u16, List<Phrase>)
  | report(Id, Page)

pub data Outgoing { to: net.Peer, notice: Notice }

// Part of a report. `next` is what to ask for next, or 0 at the end.
pub data Page { text: List<u8>, next: u64 }

pub table Refusal | code: u8 | message: Literal {
  no_session      | 1        | "the session has ended"
  bad_ticket      | 2        | "the ticket is no longer good"
  full            | 3        | "the broker has no room"
  wrong_key       | 4        | "the broker has a different key"
}

pub fn Request.id(self) -> Id {
  match self {
    :hello(id) | :confirm(id, _) | :keepalive(id, _, _) | :fetch(id, _) | :leave(id) => id
    :subscribe(ticket, _) | :subscribe_to_catch_up(ticket, _) | :command(ticket, _, _) => ticket.id
  }
}

pub fn Request.encode(self) -> List<u8> {
  var out = List<u8>()
  match self {
    :hello(id) => {
      put_prefix(edit out, 'H', id)
      out.grow_to(hello_size, 0)
    }
    :subscribe(ticket, topics) | :subscribe_to_catch_up(ticket, topics) => {
      put_ticket(edit out, if self is :subscribe(_, _) { 'S' } else { 'N' }, ticket)
      out.extend(topics.join(" "))
    }
    :confirm(id, phrase_count) | :keepalive(id, phrase_count, _) => {
      put_prefix(edit out, 'K', id)
      out.put_be16(phrase_count)
      if self is :keepalive(_, _, mark) { out.put_be64(mark) }
    }
    :fetch(id, wanted) => {
      put_prefix(edit out, 'F', id)
      out.push(wanted.topic)
      out.put_be64(u64(wanted.first))
      out.push(u8(wanted.count))
    }
    :leave(id) => put_prefix(edit out, 'L', id)
    :command(ticket, signature, command) => {
      put_ticket(edit out, 'C', ticket)
      out.extend(signature)
      put_command(edit out, command)
    }
  }

  out
}

pub fn read_request(datagram: [u8]) -> Request? {
  match try datagram.first() {
    'H' if datagram.size == hello_size => :hello(try read_id(datagram))
    'S' => :subscribe(try read_ticket(datagram), try bulletin.read_topics(datagram[ticket_end..]))
    'N' => {
      ticket = try read_ticket(datagram)
      :subscribe_to_catch_up(ticket, try bulletin.read_topics(datagram[ticket_end..]))
    }
    'K' if datagram.size == confirm_size => {
      :confirm(try read_id(datagram), try datagram.be16(prefix_size))
    }
    'K' if datagram.size == keepalive_size => {
      mark = try datagram.be64(confirm_size)
      :keepalive(try read_id(datagram), try datagram.be16(prefix_size), mark)
    }
    'F' if datagram.size == fetch_size => {
      first = try Number.of(try datagram.be64(prefix_size + 1))
      count = try WantedCount.of(datagram[prefix_size + 9])
      :fetch(try read_id(datagram), Wanted { topic: datagram[prefix_size], first, count })
    }
    'L' if datagram.size == prefix_size => :leave(try read_id(datagram))
    'C' if datagram.size > signature_end => {
      signature = copy datagram[ticket_end..signature_end]
      :command(try read_ticket(datagram), signature, try read_command(datagram[signature_end..]))
    }
    else => none
  }
}

pub fn Notice.size(self) -> Int {
  match self {
    :ticket(_) => ticket_end
    :accepted(_) => prefix_size
    :refused(_, _) => prefix_size + 1
    :plain(line) => 1 + line.size
    :coded(_, spelling) => prefix_size + spelling.size
    :numbered_plain(_, number, rest) | :numbered_coded(_, number, rest) =>
      prefix_size + number_size(number) + rest.size
    :standing(_, standing) => standing_prefix_size + extent_size * standing.extents.size
    :offer(_, _, phrases) => offer_prefix_size + phrases.sum(phrase => 1 + phrase.size)
    :report(_, page) => page_prefix_size + page.text.size
  }
}

pub fn Notice.encode(self) -> List<u8> {
  claim result.size == @size()

  var out = List<u8>()
  match self {
    :ticket(ticket) => put_ticket(edit out, 't', ticket)
    :accepted(id) => put_prefix(edit out, 'a', id)
    :refused(id, refusal) => {
      put_prefix(edit out, 'x', id)
      out.push(refusal.code)
    }
    :plain(line) => {
      out.push('p')
      out.extend(line)
    }
    :coded(id, spelling) => {
      put_prefix(edit out, 'c', id)
      out.extend(spelling)
    }
    :numbered_plain(id, number, rest) | :numbered_coded(id, number, rest) => {
      put_prefix(edit out, if self is :numbered_plain(_, _, _) { 'n' } else { 'd' }, id)
      put_number(edit out, number)
      out.extend(rest)
    }
    :standing(id, standing) => {
      put_prefix(edit out, 's', id)
      out.put_be64(standing.run)
      out.append(extent_bytes(standing.extents))
    }
    :offer(id, first_code, phrases) => {
      put_prefix(edit out, 'o', id)
      out.put_be16(first_code)
      put_phrases(edit out, phrases)
    }
    :report(id, page) => {
      put_prefix(edit out, 'r', id)
      out.put_be64(page.next)
      out.extend(page.text)
    }
  }

  out
}

pub fn read_notice(datagram: [u8]) -> Notice? {
  match try datagram.first() {
    't' if datagram.size == ticket_end => :ticket(try read_ticket(datagram))
    'a' if datagram.size == prefix_size => :accepted(try read_id(datagram))
    'x' if datagram.size == prefix_size + 1 => {
      refusal = try Refusal.all.first_where(each => each.code == datagram[prefix_size])
      :refused(try read_id(datagram), refusal)
    }
    'p' => :plain(datagram[1..])
    'c' => :coded(try read_id(datagram), datagram[prefix_size..])
    'n' => {
      (number, line) = try read_numbered(datagram)
      :numbered_plain(try read_id(datagram), number, line)
    }
    'd' => {
      (number, spelling) = try read_numbered(datagram)
      :numbered_coded(try read_id(datagram), number, spelling)
    }
    's' => {
      run = try datagram.be64(prefix_size)
      extents = try read_extents(datagram[standing_prefix_size..])
      :standing(try read_id(datagram), Standing { run, extents })
    }
    'o' => {
      first_code = try datagram.be16(prefix_size)
      :offer(try read_id(datagram), first_code, try read_phrases(datagram[offer_prefix_size..]))
    }
    'r' => {
      next = try datagram.be64(prefix_size)
      :report(try read_id(datagram), Page { text: datagram[page_prefix_size..], next })
    }
    else => none
  }
}

pub proof fn notice_reads_back(notice: Notice) { claim read_notice(notice.encode()) == notice }

// This covers a subscriber's requests, apart from their topics.
pub proof fn request_reads_back(request: Request) {
  claim if request is :hello(_) | :confirm(_, _) | :keepalive(_, _, _) | :fetch(_, _) | :leave(_) {
    read_request(request.encode()) == request
  }

  claim if request is :subscribe(ticket, _) and read_request(request.encode()) is some(read) {
    read is :subscribe(same, _) and same == ticket
  }

  claim if request is :subscribe_to_catch_up(ticket, _)
      and read_request(request.encode()) is some(read) {
    read is :subscribe_to_catch_up(same, _) and same == ticket
  }
}

// What a signature covers, which is the whole request apart from the signature.
pub fn signed_bytes(ticket: Ticket, command: Command) -> List<u8> {
  var out = List<u8>()
  put_ticket(edit out, 'C', ticket)
  put_command(edit out, command)
  out
}

// So no byte of a signed request can be changed, and its bulletin is just the bytes that it holds.
pub proof fn signature_covers_all(datagram: [u8]) {
  claim if read_request(datagram) returns some(:command(ticket, _, command)) {
    signed_bytes(ticket, command) == datagram[..21] + datagram[53..]
  }

  claim if read_request(datagram) returns some(:command(_, _, :publish(published))) {
    published.line() == datagram[54..]
  }
}

fn put_command(edit out: List<u8>, command: Command) {
  match command {
    :publish(published) => {
      out.push('P')
      out.extend(published.line())
    }
    :report(from) => {
      out.push('R')
      out.put_be64(from)
    }
  }
}

fn read_command(bytes: [u8]) -> Command? {
  match try bytes.first() {
    'P' => :publish(try bulletin.read(bytes[1..]))
    'R' if bytes.size == 9 => :report(try bytes.be64(1))
    else => none
  }
}

spec fn phrase_bytes(phrase: Phrase) -> [u8] { [u8(phrase.size)] + phrase }

fn put_phrases(edit out: List<u8>, phrases: [Phrase]) {
  claim out == old out + phrases.flat_map(phrase_bytes)
  claim out.size == old out.size + phrases.sum(phrase => 1 + phrase.size)

  for phrase in phrases {
    out.push(u8(phrase.size))
    out.extend(phrase)
  }
}

fn read_phrases(bytes: [u8]) -> List<Phrase>? {
  claim every written: List<Phrase> {
    if bytes == written.flat_map(phrase_bytes) { result == written }
  }

  var phrases = List<Phrase>(), at = 0
  while at < bytes.size {
    invariant every written: List<Phrase> {
      if bytes == written.flat_map(phrase_bytes) {
        phrases.is_prefix_of(written)
          and bytes[at..] == written[phrases.size..].flat_map(phrase_bytes)
      }
    }

    size = Int(bytes[at])
    if size == 0 or size >= bytes.size - at { return none }
    phrases.push(copy bytes[at + 1..at + 1 + size])
    at += 1 + size
  }

  phrases
}

fn number_size(number: Number) -> Int {
  if number < first_long_number { 4 } else { 12 }
}

fn put_number(edit out: List<u8>, number: Number) {
  if number < first_long_number { return out.put_be32(u32(number)) }
  out.put_be32(first_long_number)
  out.put_be64(u64(number))
}

// Returns a copy's number, and what follows it.
fn read_numbered(datagram: [u8]) -> (Number, [u8])? {
  short = try datagram.be32(prefix_size)
  if short < first_long_number { return (Int(short), datagram[prefix_size + 4..]) }
  (try Number.of(try datagram.be64(prefix_size + 4)), datagram[prefix_size + 12..])
}

spec fn holds_extents(bytes: [u8], extents: [Extent]) -> Bool {
  bytes.size == 10 * extents.size and every place, extent in extents {
    bytes.be64(10 * place) == u64(extent.count) and bytes.be16(10 * place + 8) == u16(extent.kept)
  }
}

fn extent_bytes(extents: [Extent]) -> List<u8> {
  claim holds_extents(result, extents)

  var bytes = List<u8>()
  for extent in extents {
    bytes.put_be64(u64(extent.count))
    bytes.put_be16(u16(extent.kept))
  }

  bytes
}

fn read_extents(bytes: [u8]) -> List<Extent>? {
  claim every written: List<Extent> {
    if holds_extents(bytes, written) { result == written }
  }

  if bytes.size % extent_size != 0 { return none }
  var extents = List<Extent>()
  for place in 0..bytes.size / extent_size {
    count = try Size.of(try bytes.be64(extent_size * place))
    kept = try Depth.of(try bytes.be16(extent_size * place + 8))
    if kept > count { return none }
    extents.push(Extent { count, kept })
  }

  extents
}

fn put_prefix(edit out: List<u8>, letter: u8, id: Id) {
  out.push(letter)
  out.put_be32(id)
}

fn read_id(datagram: [u8]) -> Id? { datagram.be32(1) }

fn put_ticket(edit out: List<u8>, letter: u8, ticket: Ticket) {
  put_prefix(edit out, letter, ticket.id)
  out.put_be64(ticket.stamp)
  out.put_be64(ticket.seal)
}

fn read_ticket(datagram: [u8]) -> Ticket? {
  Ticket { id: try read_id(datagram), stamp: try datagram.be64(5), seal: try datagram.be64(13) }
}
