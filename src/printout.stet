// How a subscriber's output is divided into bulletins.
import ./bulletin { Bulletin }

// What to print for a bulletin's line. No topic begins with a tab, so a tab after each LF keeps the
// rest of a text from looking like another bulletin.
pub fn frame(line: [u8]) -> List<u8> { concat([line.replace("\n", "\n\t"), "\n"]) }

// How a crew reads its output, as README.md tells it to. Returns the first bulletin's line, and the
// output that follows it.
spec fn read_first(output: [u8]) -> ([u8], [u8])? {
  byte = try output.first()
  if byte == '\n' and output.get(1) != '\t' { return ([], output[1..]) }
  (line, rest) = try read_first(output[if byte == '\n' { 2 } else { 1 }..])
  ([byte] + line, rest)
}

// A crew gets back exactly the topic and text, and is then at the start of the next bulletin.
pub proof fn reads_back(published: Bulletin, later: [u8]) {
  require later.first() != '\t'

  claim frame(published.line()).first() != '\t'
  claim read_first(frame(published.line()) + later) is some((line, rest))
    and line == published.line()
    and rest == later
  claim bulletin.read(published.line()) == published

  tabs_come_out(published.line(), later)
}

proof fn tabs_come_out(line: [u8], later: [u8]) {
  require later.first() != '\t'
  claim read_first(line.replace("\n", "\n\t") + ['\n'] + later) is some((read, rest))
    and read == line
    and rest == later

  if line.size == 0 { return }
  tabs_come_out(line[1..], later)
  prove line.replace("\n", "\n\t")
    == (if line[0] == '\n' { ['\n', '\t'] } else { [line[0]] }) + line[1..].replace("\n", "\n\t")
}
