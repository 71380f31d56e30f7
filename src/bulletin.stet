// Bulletins and their topics. These limits keep every request within one datagram.
const max_topic_size = 64
const max_topics = 16
pub const max_text_size = 1024

pub type Topic = Text
  where is_topic(it), "must be 1 to 64 bytes, with no space or control character"

pub type Topics = List<Topic> where 1 <= it.size <= max_topics, "must be 1 to 16 topics"

pub type Body = List<u8> where it.size <= max_text_size

pub data Bulletin { topic: Topic, text: Body }

// How many bulletins the broker had accepted on the same topic before this one.
pub type Number = Int where 0 <= it < 1 << 56

// A bulletin travels as its topic, a space and its text.
pub type Line = List<u8> where it.size <= max_topic_size + 1 + max_text_size

pub fn Bulletin.line(self) -> Line { concat([@topic, " ", @text]) }

// For claims, the topic that a line begins with.
pub spec fn topic_of(line: [u8]) -> [u8] { line.cut(' ').0 }

pub fn read(line: [u8]) -> Bulletin? {
  (topic, text) = line.cut(' ')
  Bulletin { topic: try read_topic(topic), text: try Body.of(try text) }
}

fn is_topic(name: Str) -> Bool {
  1 <= name.size <= max_topic_size and name.bytes.all(byte => byte > ' ' and byte != 0x7f)
}

pub fn read_topic(bytes: [u8]) -> Topic? { Topic.of(try bytes.utf8()) }

// Reads topics that have one space between each and the next.
pub fn read_topics(bytes: [u8]) -> Topics? {
  var topics = List<Topic>()
  for name in bytes.split(' ') { topics.push(try read_topic(name)) }
  Topics.of(topics)
}

pub fn distinct(topics: Topics) -> Topics {
  var kept = List<Topic>()
  for topic in topics { _ = kept.push_unique(topic) }
  kept
}

expect distinct(["wx", "route", "wx"]) == ["wx", "route"]

expect read_topics("weather route/dome-c") == ["weather", "route/dome-c"]
expect read_topics(each("", "a ", "a  b", "a\tb")) is none
expect read_topics("a".repeat(64)) is not none and read_topics("a".repeat(65)) is none
expect read_topics("a{" a".repeat(15)}") is not none and read_topics("a{" a".repeat(16)}") is none

expect read("wx calm, -40") == Bulletin { topic: "wx", text: "calm, -40".bytes }
expect read("wx") is none
expect read("wx {"a".repeat(1024)}") is not none and read("wx {"a".repeat(1025)}") is none
