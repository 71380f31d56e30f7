// The bulletins that the broker keeps. Each topic's are numbered from 0, in the order that they
// were accepted.
import ./bulletin { Bulletin, Line, Number, Topic, Topics, topic_of }
import ./progress { Mark, Recent }

// How many of a topic's latest bulletins to keep, or to begin with.
pub type Depth = Int where 0 <= it <= 1000, "must be from 0 to 1000"

// A topic has had `count` bulletins, and the latest `kept` of them can still be fetched.
pub data Extent { count: Size = 0, kept: Depth = 0 } where kept <= count

pub fn Extent.oldest(self) -> Size { @count - @kept }

// A random number that tells one start of the broker from another. Each numbers its bulletins anew.
pub type Run = u64

// How far a broker has come with each of a session's topics.
pub data Standing { run: Run, extents: List<Extent> }

pub type Archive {
  pub readonly run: Run,
  pub readonly keep: Depth,
  shelves: Map<Topic, Shelf> = Map(),
  recent: Recent = Recent.new(),
}
  claim every _, shelf in @shelves {
    shelf.count == shelf.history.size and shelf.lines.size == min(shelf.count, @keep)
  }
  claim every _, shelf in @shelves {
    shelf.lines.items() == shelf.history[shelf.count - shelf.lines.size..]
  }
  claim every topic, shelf in @shelves {
    every line in shelf.history { topic_of(line) == topic.bytes }
  }

type Shelf {
  count: Size = 0,
  lines: Deque<Line> = Deque(),
  history: ProofOnly<List<Line>> = proof_only([]),
}

// Every line that a topic has had in this run, kept or not. A bulletin's number is its position
// here.
pub spec fn Archive.history(self, topic: Topic) -> [Line] {
  shelf = @shelves.get(topic) else return []
  shelf.history
}

// The number of a topic's oldest kept bulletin.
pub spec fn Archive.oldest(self, topic: Topic) -> Int { max(@history(topic).size - @keep, 0) }

pub spec fn Archive.is_standing(self, standing: Standing, topics: [Topic]) -> Bool {
  standing.run == @run
    and standing.extents.size == topics.size
    and every place, extent in standing.extents {
      extent.count == @history(topics[place]).size
        and extent.count - extent.kept == @oldest(topics[place])
    }
}

// The bulletin has taken its topic's next number, and nothing else has changed.
pub spec fn Archive.has_added(self, published: Bulletin, was: Archive) -> Bool {
  @run == was.run and @keep == was.keep and every topic: Topic {
    @history(topic)
      == was.history(topic) + if topic == published.topic { [published.line()] } else { [] }
  }
}

pub fn Archive.new(run: Run, keep: Depth) -> Archive {
  claim result.run == run and result.keep == keep
  claim every topic: Topic { result.history(topic).is_empty() }

  Archive { run, keep }
}

// How many bulletins a topic has had, which is the number of its next.
pub fn Archive.count(self, topic: Topic) -> Size {
  claim result == @history(topic).size

  @shelves.get(topic)?.count else 0
}

pub fn Archive.extent(self, topic: Topic) -> Extent {
  Extent { count: @count(topic), kept: min(@count(topic), @keep) }
}

pub fn Archive.standing(self, topics: Topics) -> Standing {
  claim @is_standing(result, topics)

  Standing { run: @run, extents: topics.map(topic => @extent(topic)) }
}

// Whether these topics have had this mark at any time from `since` on.
pub fn Archive.had_mark(self, topics: Topics, mark: Mark, since: MonotonicTime) -> Bool {
  @recent.had_mark(topics, topics.map(topic => @count(topic)), mark, since)
}

pub fn Archive.line(self, topic: Topic, number: Int) -> read Line? {
  claim result == if number >= @oldest(topic) { @history(topic).get(number) } else { none }

  shelf = try @shelves.get(topic)
  if not (0 <= number < shelf.count) { return none }
  shelf.lines.get(number - shelf.count + shelf.lines.size)
}

// Keeps a bulletin, in place of its topic's oldest if need be, and returns its number.
pub fn Archive.add(edit self, published: Bulletin, now: MonotonicTime) -> Number {
  claim result == (old self).history(published.topic).size and @has_added(published, old self)

  @recent.note(published.topic, now)
  edit shelf = @shelves.get_or_insert(published.topic, Shelf {})
  number = Number.of(shelf.count) else panic("no topic has 72 quadrillion bulletins")
  shelf.count = number + 1
  shelf.history = proof_only(shelf.history + [published.line()])
  shelf.lines.push_back(published.line())
  if shelf.lines.size > @keep { shelf.lines.pop_front() }
  number
}
