// The subscriber's half of the phrase table. It keeps the tables of its earlier sessions too, since
// one of their bulletins may still be on its way.
import ./inbox { Arrival }
import ./packet { Notice }
import ./phrasebook { Phrase, capacity }
import ./spelling
import ./ticket { Id }

pub type Reader { pub readonly tables: Map<Id, List<Phrase>> = Map() }
  claim every _, phrases in @tables { phrases.size <= capacity }

  // A code is never given a new meaning, whatever arrives.
  claim every method {
    every id, phrases in old @tables { @tables.get(id) is some(now) and phrases.is_prefix_of(now) }
  }

pub fn Reader.new() -> Reader { Reader {} }

// Starts an empty table, or returns false if the id has been used before.
pub fn Reader.begin(edit self, id: Id) -> Bool {
  if @tables.has(id) { return false }
  @tables[id] = []
  true
}

// What to confirm for a session, or none if it isn't one of this reader's.
pub fn Reader.phrase_count(self, id: Id) -> u16? { u16((try @tables.get(id)).size) }

// Takes up an offer, unless it's a repeat or doesn't follow on from the table.
pub fn Reader.learn(edit self, id: Id, first_code: u16, offered: [Phrase]) {
  edit phrases = @tables.get(id) else return
  if Int(first_code) == phrases.size and phrases.size + offered.size <= capacity {
    phrases.extend(offered)
  }
}

// Returns the topic and text of a copy that has no number. Any other notice, or another's bulletin,
// gives none.
pub fn Reader.line_in(self, notice: Notice) -> List<u8>? {
  match notice {
    :plain(line) => line
    :coded(id, spelled) => spelling.expand(try @tables.get(id), spelled)
    else => none
  }
}

// The same for a numbered copy, which arrived at this time.
pub fn Reader.arrival_in(self, notice: Notice, at: MonotonicTime) -> Arrival? {
  match notice {
    :numbered_plain(session, number, line) => Arrival { session, number, line, at }
    :numbered_coded(session, number, spelled) => Arrival {
      session,
      number,
      line: try spelling.expand(try @tables.get(session), spelled),
      at,
    }
    else => none
  }
}
