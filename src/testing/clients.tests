// How a scene talks to the broker: by datagrams from a client with a name, or by a real command.
import server/scenarios { HostProcess, becomes_true, host, main_host, write_bytes }
import ../archive { Standing }
import ../bulletin { Topic, Topics }
import ../packet { Notice, Request }
import ../ticket { Id, Ticket }
import ./fixtures { signed, signed_bulletin }

pub const broker_option = "--broker 127.0.0.1:8090"

// Sends a datagram, unless it's empty, and returns the next one that arrives, or else nothing.
pub fn exchange(client: Str, datagram: [u8]) -> List<u8> {
  write_bytes(client, datagram, 100ms).bytes()
}

pub fn ask(client: Str, request: Request) -> Notice? {
  packet.read_notice(exchange(client, request.encode()))
}

// Returns every datagram that's waiting for a client.
pub fn received(client: Str) -> List<List<u8>> {
  var datagrams = List<List<u8>>()
  loop {
    datagram = exchange(client, [])
    if datagram.is_empty() { return datagrams }
    datagrams.push(datagram)
  }
}

pub fn received_text(client: Str) -> List<Text> { received(client).map(each => each.utf8_lossy()) }

pub fn get_ticket(client: Str, id: Id) -> Ticket {
  some(:ticket(ticket)) = ask(client, :hello(id)) else panic("no ticket")
  ticket
}

// Returns the request, so that a test can send it again.
pub fn subscribe(client: Str, id: Id, topic: Topic = "weather") -> Request {
  request = Request.subscribe(get_ticket(client, id), [topic])
  expect ask(client, request) == :accepted(id)
  request
}

// Starts a session that can catch up, and returns where its topics stand.
pub fn subscribe_to_catch_up(client: Str, id: Id, topics: Topics = ["weather"]) -> Standing {
  some(:standing(to, standing)) =
    ask(client, :subscribe_to_catch_up(get_ticket(client, id), topics)) else panic("not accepted")
  expect to == id
  standing
}

// Publishes a line, which is a topic, a space and a text. This takes a few milliseconds.
pub fn publish(line: Str, client: Str = "base") {
  expect ask(client, signed_bulletin(get_ticket(client, 9), line)) == :accepted(9)
}

// Returns the lines of a whole report, without their addresses.
pub fn report() -> List<Text> {
  var text = "", from = u64(0)
  loop {
    datagram = exchange("base", signed(get_ticket("base", 9), :report(from)).encode())
    expect datagram.size <= packet.max_size
    some(:report(9, page)) = packet.read_notice(datagram) else panic("no report")
    text.add(page.text.utf8_lossy())
    from = page.next
    if from == 0 {
      return text.lines().map(line => copy (line.cut(' ').1 else ""))
    }
  }
}

// Returns once it has subscribed. It has a machine of its own, which the broker's restarts leave
// alone.
pub fn start_subscriber(arguments: Str) -> HostProcess {
  process =
    host("tractor").start_command("subscribe --broker {main_host().address()}:8090 {arguments}")
  expect becomes_true(5s, () => process.stderr().contains("subscribed"))
  process
}

// All that the crew has been told, apart from news of its sessions.
pub fn told_by(crew: HostProcess) -> List<Text> {
  crew.terminal_output()
    .lines()
    .filter(line => not line.contains("subscrib"))
    .map(line => copy line)
}

// The lines `wx first` to `wx last`.
pub fn wx(first: Int, last: Int) -> List<Text> {
  List.filled_by(last + 1 - first, i => "wx {first + i}")
}
