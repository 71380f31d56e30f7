// Finds the phrases that recur in a text, by sorting its words by what follows them.
import ./phrasebook { max_phrase_size }

// A shorter phrase saves too little to be worth a code.
pub const min_phrase_size = 4

pub data Span { start: Size, end: Size } where start <= end

pub type PhraseSize = Int where 1 <= it <= max_phrase_size

// The same `size` bytes are at each of `starts`, which are in no particular order and may overlap.
pub data Repeat { size: PhraseSize, starts: List<Size> }

pub spec fn is_within(repeat: Repeat, text: [u8]) -> Bool {
  every start in repeat.starts { start + repeat.size <= text.size }
}

// Returns each phrase that's in the text more than once, and can't be made longer without losing
// one of its places. A phrase lies within one of `runs`, and doesn't begin in the middle of a word.
pub fn find(text: [u8], runs: [Span]) -> List<Repeat> {
  require every run in runs { run.end <= text.size }
  claim every repeat in result { is_within(repeat, text) }

  tails = sorted_tails(text, runs)
  var repeats = List<Repeat>()

  // Tails that begin alike are neighbors. These are the groups that the latest tail belongs to.
  var open = List<Group>()
  for at in 1..=tails.size {
    shared = if at < tails.size { shared_size(text, tails[at - 1], tails[at]) } else { 0 }
    var first = at - 1
    while open.last() is some(group) and group.shared > shared {
      first = group.first
      if repeat_in(text, tails[first..at], group.shared) is some(repeat) { repeats.push(repeat) }
      _ = open.pop()
    }

    if shared > (open.last()?.shared else 0) { open.push(Group { first, shared }) }
  }

  repeats
}

// The tails from `first` on begin with the same `shared` bytes.
data Group { first: Size, shared: Size }

// A tail is the longest phrase that could begin at a word.
fn sorted_tails(text: [u8], runs: [Span]) -> List<Span> {
  require every run in runs { run.end <= text.size }
  claim every tail in result { tail.end <= text.size }

  var tails = List<Span>()
  for run in runs {
    for start in run.start..=run.end - min_phrase_size {
      if start == run.start or not splits_word(text[start - 1], text[start]) {
        tails.push(Span { start, end: min(run.end, start + max_phrase_size) })
      }
    }
  }

  tails.sort_with((a, b) => text[a.start..a.end] < text[b.start..b.end])
  tails
}

fn shared_size(text: [u8], a: Span, b: Span) -> Size {
  require a.end <= text.size and b.end <= text.size

  limit = min(a.end - a.start, b.end - b.start)
  var size = 0
  while size < limit and text[a.start + size] == text[b.start + size] { size += 1 }
  size
}

// Leaves off half a word or number, as the 3 of -34 and -38, which is likely to be a coincidence.
fn repeat_in(text: [u8], tails: [Span], shared: Size) -> Repeat? {
  require every tail in tails { tail.end <= text.size }
  claim if result is some(repeat) { is_within(repeat, text) }

  if shared > max_phrase_size { panic("no tail is longer than a phrase") }
  for size in reverse min_phrase_size..shared + 1 {
    if tails.all(tail => can_end_at(text[tail.start..tail.end], size)) {
      return Repeat { size, starts: tails.map(tail => tail.start) }
    }
  }

  none
}

fn can_end_at(tail: [u8], size: PhraseSize) -> Bool {
  size == tail.size or (size < tail.size and not splits_word(tail[size - 1], tail[size]))
}

// Outside ASCII, each character counts as a word, since some languages have no spaces.
fn splits_word(before: u8, after: u8) -> Bool {
  (before.is_letter() and after.is_letter())
    or (before.is_digit() and after.is_digit())
    or after is 0x80..=0xbf
}
