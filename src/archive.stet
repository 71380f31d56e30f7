// The bulletins that the broker keeps. Each topic's are numbered from 0, in the order that they
// were accepted.
import ./bulletin { Bulletin, Line, Number, Topic, Topics }
import ./progress { Mark, Recent }

// How many of a topic's latest bulletins to keep, or to begin with.
pub type Depth = Int where 0 <= it <= 1000, "must be from 0 to 1000"

// A topic has had `count` bulletins, and the latest `kept` of them can still be fetched.
pub data Extent { count: Size = 0, kept: Depth = 0 } where kept <= count

pub fn Extent.oldest(self) -> Size { @count - @kept }

// A random number that tells one start of the broker from another. Each numbers its bulletins anew.
pub type Run = u64

// How far a broker has come with each of a session's topics.
pub data Standing { run: Run, extents: List<Extent> }

pub type Archive {
  pub readonly run: Run,
  pub readonly keep: Depth,
  shelves: Map<Topic, Shelf> = Map(),
  recent: Recent = Recent.new(),
}
  claim every _, shelf in @shelves { shelf.lines.size == min(shelf.count, @keep) }

type Shelf { count: Size = 0, lines: Deque<Line> = Deque() }

pub fn Archive.new(run: Run, keep: Depth) -> Archive {
  claim result.run == run and result.keep == keep
  claim every topic: Topic { result.count(topic) == 0 }

  Archive { run, keep }
}

// How many bulletins a topic has had, which is the number of its next.
pub fn Archive.count(self, topic: Topic) -> Size { @shelves.get(topic)?.count else 0 }

pub fn Archive.extent(self, topic: Topic) -> Extent {
  Extent { count: @count(topic), kept: min(@count(topic), @keep) }
}

pub fn Archive.standing(self, topics: Topics) -> Standing {
  Standing { run: @run, extents: topics.map(topic => @extent(topic)) }
}

// Whether these topics have had this mark at any time from `since` on.
pub fn Archive.had_mark(self, topics: Topics, mark: Mark, since: MonotonicTime) -> Bool {
  @recent.had_mark(topics, topics.map(topic => @count(topic)), mark, since)
}

pub fn Archive.line(self, topic: Topic, number: Int) -> read Line? {
  claim (result is not none) == (@extent(topic).oldest() <= number < @count(topic))

  shelf = try @shelves.get(topic)
  if not (0 <= number < shelf.count) { return none }
  shelf.lines.get(number - shelf.count + shelf.lines.size)
}

// Keeps a bulletin, in place of its topic's oldest if need be, and returns its number.
pub fn Archive.add(edit self, published: Bulletin, now: MonotonicTime) -> Number {
  @recent.note(published.topic, now)
  edit shelf = @shelves.get_or_insert(published.topic, Shelf {})
  number = Number.of(shelf.count) else panic("no topic has 72 quadrillion bulletins")
  shelf.count = number + 1
  shelf.lines.push_back(published.line())
  if shelf.lines.size > @keep { shelf.lines.pop_front() }
  number
}
