// Lets a scene play the broker to a real client, one datagram at a time.
import server/scenarios { HostProcess, start_command, udp_listen_at, write_bytes }
import ../packet { Notice, Request }
import ../ticket { Ticket }

// Sends a notice, if there is one, and returns the client's next request.
pub fn next_request(notice: Notice? = none, within: Duration = 3s) -> Request? {
  datagram = notice.map(each => each.encode()) else []
  packet.read_request(write_bytes("broker", datagram, within).bytes())
}

// Starts a command that takes the stand-in for its broker.
pub fn start_client(command: Str, arguments: Str, has_terminal: Bool = false) -> HostProcess {
  udp_listen_at("broker", 9000)
  start_command("{command} --broker 127.0.0.1:9000 {arguments}", has_terminal: has_terminal)
}

pub fn ticket_for(hello: Request?) -> Ticket {
  some(:hello(id)) = hello else panic("no hello")
  Ticket { id, stamp: 1, seal: 2 }
}

// Answers the hello of a subscriber to `wx`, which has to ask for its session with that ticket.
pub fn give_ticket(hello: Request?, catches_up: Bool = false) -> Ticket {
  ticket = ticket_for(hello)
  expect next_request(:ticket(ticket))
    == if catches_up { :subscribe_to_catch_up(ticket, ["wx"]) } else { :subscribe(ticket, ["wx"]) }
  ticket
}
