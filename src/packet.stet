// The datagrams of the protocol. Each begins with a letter, which is a capital in a request to the
// broker and a small one in a notice from it. So two brokers never answer each other.
import ./ticket { Id, Ticket }

pub const max_size = 1200  // This crosses almost any link without being fragmented.

// A hello is as large as its answer, so forging one gains nothing in a flood.
const hello_size = 21

pub type Request = hello(Id)

pub type Notice = ticket(Ticket)

pub fn Request.encode(self) -> List<u8> {
  var out = List<u8>()
  match self {
    :hello(id) => {
      out.push('H')
      out.put_be32(id)
      out.grow_to(hello_size, 0)
    }
  }

  out
}

pub fn read_request(datagram: [u8]) -> Request? {
  match try datagram.first() {
    'H' if datagram.size == hello_size => :hello(try datagram.be32(1))
    else => none
  }
}

pub fn Notice.encode(self) -> List<u8> {
  var out = List<u8>()
  match self {
    :ticket(ticket) => {
      out.push('t')
      put_ticket(edit out, ticket)
    }
  }

  out
}

pub fn read_notice(datagram: [u8]) -> Notice? {
  match try datagram.first() {
    't' if datagram.size == 21 => :ticket(try read_ticket(datagram))
    else => none
  }
}

fn put_ticket(edit out: List<u8>, ticket: Ticket) {
  out.put_be32(ticket.id)
  out.put_be64(ticket.stamp)
  out.put_be64(ticket.seal)
}

// A ticket always comes straight after the letter.
fn read_ticket(datagram: [u8]) -> Ticket? {
  Ticket { id: try datagram.be32(1), stamp: try datagram.be64(5), seal: try datagram.be64(13) }
}
