// Publishers share a key with the broker, and sign each command with it. A signature covers the
// ticket too, so it's of no use from another address or at a later time.
import sha256
import server/config
import ./packet { Command, Signature }
import ./ticket { Ticket }

pub type SharedKey { bytes: [u8; 32] }

pub fn SharedKey.new(bytes: [u8; 32]) -> SharedKey { SharedKey { bytes } }

pub fn key_from_env() -> SharedKey { SharedKey.new(config.secret_hash("SHORTHAND_KEY")) }

pub fn SharedKey.sign(self, ticket: Ticket, command: Command) -> Signature {
  claim @has_signed(ticket, command, result)

  copy sha256.hmac(@bytes, packet.signed_bytes(ticket, command)).to_send()[..]
}

pub fn SharedKey.has_signed(self, ticket: Ticket, command: Command, signature: Signature) -> Bool {
  claim result == (signature == sha256.hmac_of(@bytes, packet.signed_bytes(ticket, command)))

  sha256.hmac(@bytes, packet.signed_bytes(ticket, command)).matches(signature)
}
