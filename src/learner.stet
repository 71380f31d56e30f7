// Chooses the phrases to offer a subscriber, from the text that lately had to be spelled out to it.
//
// Nobody knows whether a phrase will come again. So it's offered only once repeating it has already
// cost more than teaching it would, and text that doesn't repeat never costs anything extra.
import ./phrasebook { Phrase, capacity, code_size }
import ./repeats { PhraseSize, Repeat, Span, min_phrase_size }

const max_sample_size = 8192

// Waiting until an eighth of the sample is new keeps the work for each byte constant.
const study_share = 8

// An offer costs `overhead` bytes, and for each phrase its size and one more.
pub data Terms { next_code: Size, overhead: Size, max_phrase_bytes: Size }

pub type Learner { runs: Deque<List<u8>> = Deque(), sample_size: Int = 0, new_size: Size = 0 }
  claim @sample_size == @runs.items().sum(run => run.size) and @sample_size <= max_sample_size

pub fn Learner.new() -> Learner { Learner {} }

// Remembers a run of text that no code covered, and forgets the oldest.
pub fn Learner.note(edit self, run: [u8]) {
  if run.size < min_phrase_size { return }
  @runs.push_back(run)
  @sample_size += run.size
  @new_size = min(@new_size + run.size, max_sample_size)
  while @sample_size > max_sample_size and @runs.pop_front() is some(oldest) {
    @sample_size -= oldest.size
  }
}

// Returns the phrases that are worth an offer now, if any, with the most useful first.
pub fn Learner.propose(edit self, terms: Terms) -> List<Phrase> {
  require terms.next_code <= capacity
  claim terms.next_code + result.size <= capacity
  claim result.sum(phrase => 1 + phrase.size) <= terms.max_phrase_bytes

  if @new_size == 0 or @new_size < @sample_size / study_share { return [] }
  @new_size = 0

  var sample = Sample.of(@runs)
  phrases = sample.choose(terms)
  if phrases.is_empty() { return [] }

  // What these phrases cover mustn't count toward another offer.
  self = Learner {}
  for run in sample.uncovered_runs() { @note(run) }
  @new_size = 0
  phrases
}

// The runs end to end, and which of their bytes the phrases that have been chosen would cover.
type Sample { text: List<u8>, runs: List<Span>, is_covered: List<Bool> }
  claim @is_covered.size == @text.size and every run in @runs { run.end <= @text.size }

fn Sample.of(runs: Deque<List<u8>>) -> Sample {
  var text = List<u8>(), spans = List<Span>()
  for run in runs {
    spans.push(Span { start: text.size, end: text.size + run.size })
    text.extend(run)
  }

  Sample { is_covered: List.filled(text.size, false), text, runs: spans }
}

// Takes the most promising repeats first. Each is judged by the places that earlier ones left it.
// Returns nothing unless together they pay for the offer's overhead.
fn Sample.choose(edit self, terms: Terms) -> List<Phrase> {
  require terms.next_code <= capacity
  claim terms.next_code + result.size <= capacity
  claim result.sum(phrase => 1 + phrase.size) <= terms.max_phrase_bytes

  var found = repeats.find(@text, @runs)
  found.retain(repeat => gain(repeat.size, repeat.starts, 1) > 0)
  found.sort_by_int(repeat => -gain(repeat.size, repeat.starts, 1))

  var phrases = List<Phrase>(), balance = -terms.overhead, room = Int(terms.max_phrase_bytes)
  for repeat in found {
    invariant room >= 0 and room + phrases.sum(phrase => 1 + phrase.size) == terms.max_phrase_bytes

    code = terms.next_code + phrases.size
    if code == capacity { break }
    starts = @free_starts(repeat)
    phrase_gain = gain(repeat.size, starts, code_size(code))
    if phrase_gain <= 0 { continue }

    // It waits for the next offer, since a part of it that did fit would spoil the whole.
    if repeat.size + 1 > room { break }
    for start in starts { @is_covered[start..start + repeat.size].fill(true) }
    phrases.push(copy @text[starts[0]..starts[0] + repeat.size])
    if balance <= 0 { balance += phrase_gain }
    room -= repeat.size + 1
  }

  if balance > 0 { phrases } else { [] }
}

// What a code would have saved on each use after the first, less the phrase's part of an offer.
fn gain(size: PhraseSize, starts: [Size], code_bytes: Int) -> Int {
  require 1 <= code_bytes <= 2

  max(starts.size - 1, 0) * (size - code_bytes) - (size + 1)
}

// The places of a repeat that overlap neither a chosen phrase nor each other.
fn Sample.free_starts(self, repeat: Repeat) -> List<Size> {
  require every start in repeat.starts { start + repeat.size <= @text.size }
  claim every start in result { start + repeat.size <= @text.size }

  var free = repeat.starts.filter(start => not @is_covered[start..start + repeat.size].has(true))
  free.sort()

  var starts = List<Size>(), end = 0
  for start in free {
    if start >= end {
      starts.push(start)
      end = start + repeat.size
    }
  }

  starts
}

fn Sample.uncovered_runs(self) -> List<List<u8>> {
  var runs = List<List<u8>>()
  for run in @runs {
    var start = run.start
    for at in run.start..=run.end {
      if at < run.end and not @is_covered[at] { continue }
      if start < at { runs.push(copy @text[start..at]) }
      start = at + 1
    }
  }

  runs
}
