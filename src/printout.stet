// How a subscriber's output is divided into bulletins.
import ./bulletin { Bulletin }

// What to print for a bulletin's line.
pub fn frame(line: [u8]) -> List<u8> { concat([line, "\n"]) }

// How a crew reads its output, as README.md tells it to. Returns the first bulletin's line, and the
// output that follows it.
spec fn read_first(output: [u8]) -> ([u8], [u8])? {
  byte = try output.first()
  if byte == '\n' and output.get(1) != '\t' { return ([], output[1..]) }
  (line, rest) = try read_first(output[if byte == '\n' { 2 } else { 1 }..])
  ([byte] + line, rest)
}

// A crew gets back exactly the topic and text, and is then at the start of the next bulletin.
pub proof fn reads_back(published: Bulletin, later: [u8]) {
  require later.first() != '\t'

  claim frame(published.line()).first() != '\t'
  claim read_first(frame(published.line()) + later) is some((line, rest))
    and line == published.line()
    and rest == later
  claim bulletin.read(published.line()) == published
}
