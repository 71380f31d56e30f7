// The addresses, key, brokers and bulletins that tests share.
import codec
import net { fake_sender }
import random
import sha256
import ../archive { Archive, Depth }
import ../broker { Broker }
import ../bulletin
import ../packet { Command, Request }
import ../roster { Quota, Roster }
import ../signing { SharedKey }
import ../ticket { Id, Issuer, Ticket }

pub const key = "a key for the tests"

pub const warning = "crevasse field reported east of the flag line, keep to the marked route"

pub fn crew_address() -> net.Peer { fake_sender([10, 0, 0, 1], 4000) }

// The base is where bulletins are published from.
pub fn base_address() -> net.Peer { fake_sender([10, 0, 0, 2], 4000) }

// Each run of the broker has a secret of its own.
pub fn new_broker(now: MonotonicTime, keep: Depth = 3, seats: Size = 9, run: u8 = 7) -> Broker {
  Broker.new(
    SharedKey.new(sha256.sha256(key)),
    Issuer.new([run; 16], now),
    Roster.new(Quota { total: seats, per_network: seats }),
    Archive.new(run, keep),
  )
}

pub fn ticket_from(edit broker: Broker, sender: net.Peer, id: Id, now: MonotonicTime) -> Ticket {
  [answer] = broker.handle(sender, Request.hello(id).encode(), now) else panic("no answer")
  :ticket(ticket) = answer.notice else panic("no ticket")
  expect answer.to == sender
  ticket
}

// This signs as README.md says to, and not with the program's own code.
pub fn signed(ticket: Ticket, command: Command, secret: Str = key) -> Request {
  mac = sha256.hmac(sha256.sha256(secret), packet.signed_bytes(ticket, command))
  :command(ticket, copy mac.to_send()[..], command)
}

// The request that publishes a line, which is a topic, a space and a text.
pub fn signed_bulletin(ticket: Ticket, line: Str, secret: Str = key) -> Request {
  signed(ticket, :publish(bulletin.read(line) else panic("it's a bulletin")), secret)
}

// A text that no codes can shorten.
pub fn random_digits(edit rng: random.Rng, size: Size) -> Text {
  copy codec.hex(List.filled_by(size, _ => u8(rng.below(256))))[..size]
}
