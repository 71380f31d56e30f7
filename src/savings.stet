// What the codes have saved. Every size includes the IP and UDP headers, which crews pay for too.

pub data Savings {
  bulletins: Int = 0,
  plain: Int = 0,     // what those bulletins would have taken without codes
  sent: Int = 0,      // what they did take
  teaching: Int = 0,  // every offer, with the confirmation that it asks for
}

// This is negative until the codes have paid for themselves.
pub fn Savings.net(self) -> Int { @plain - @sent - @teaching }

pub fn Savings.add(edit self, other: Savings) {
  @bulletins += other.bulletins
  @plain += other.plain
  @sent += other.sent
  @teaching += other.teaching
}

pub fn Savings.summary(self) -> Text {
  "bulletins={@bulletins} plain={@plain} sent={@sent} teaching={@teaching} net_saved={@net()}"
}
