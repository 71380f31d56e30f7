// The commands that need the broker's key: publish and report.
import error
import io
import settings
import ./bulletin { Body, Bulletin, Topic, max_text_size }
import ./connection { Connection }
import ./packet { Command, Notice, Refusal, Request }
import ./signing { SharedKey }
import ./ticket { Ticket, random_id }

// Both of a command's requests can use all their attempts within the life of one ticket.
const attempts = 15
const retry_interval = 2s

type Publisher { connection: Connection, key: SharedKey }

fn open(broker: settings.Peer) -> Publisher {
  key = signing.key_from_env()
  Publisher { connection: Connection.open(broker), key }
}

// Publishes the text, or else each line of standard input.
pub fn publish(broker: settings.Peer, topic: Topic, text: List<u8>?) {
  publisher = open(broker)
  if text is some(given) { return publisher.publish(topic, given) }
  io.each_stdin_line(line => publisher.publish(topic, line))
}

pub fn report(broker: settings.Peer) {
  publisher = open(broker)
  var from = u64(0)
  loop {
    some(:report(_, page)) =
      publisher.run(:report(from)) else fail error.other("the broker didn't send its report")
    io.write_stdout(page.text)
    if page.next == 0 { return }
    from = page.next
  }
}

fn Publisher.publish(self, topic: Topic, text: [u8]) {
  body = Body.of(text) else fail error.other("a bulletin can't be over {max_text_size} bytes")

  // Starting again with a new ticket might publish it twice.
  if @run(:publish(Bulletin { topic, text: body })) is not some(:accepted(_)) {
    fail error.other("the broker didn't confirm a bulletin, which may or may not have gone out")
  }
}

// Returns the broker's answer, or none if it's unknown whether the command was carried out.
fn Publisher.run(self, command: Command) -> Notice? {
  ticket = @get_ticket()
  answer = @ask(:command(ticket, @key.sign(ticket, command), command))
  if answer is some(:refused(_, :wrong_key)) { fail error.other("{Refusal.wrong_key.message}") }
  answer
}

fn Publisher.get_ticket(self) -> Ticket {
  some(:ticket(ticket)) =
    @ask(:hello(random_id())) else fail error.other("the broker didn't answer")
  ticket
}

fn Publisher.ask(self, request: Request) -> Notice? {
  for _ in 0..attempts {
    @connection.send(request)
    deadline = Clock.monotonic() + retry_interval
    while @connection.receive(deadline) is some(notice) {
      if is_answer(notice, request) { return notice }
    }
  }

  none
}

// Late copies of the answers to earlier requests may arrive first.
fn is_answer(notice: Notice, request: Request) -> Bool {
  match notice {
    :ticket(ticket) => request == :hello(ticket.id)
    :accepted(id) | :refused(id, _) | :report(id, _) =>
      request is :command(ticket, _, _) and ticket.id == id
    :plain(_) | :coded(_, _) | :offer(_, _, _) => false
    :numbered_plain(_, _, _) | :numbered_coded(_, _, _) | :standing(_, _) => false
  }
}
