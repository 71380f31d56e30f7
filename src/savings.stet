// What the codes have saved. Every size includes the IP and UDP headers, which crews pay for too.

const max_count = 1 << 56

pub data Savings {
  bulletins: Size = 0,
  plain: Size = 0,     // what those bulletins would have taken without codes
  sent: Size = 0,      // what they did take
  teaching: Size = 0,  // every offer, with the confirmation that it asks for
  catch_up: Size = 0,  // requests for bulletins, and whatever answers those or a keepalive
}

// The same counts with no limit, for claims to add up.
pub spec data Tally { bulletins: Int, plain: Int, sent: Int, teaching: Int, catch_up: Int }

pub spec fn Savings.tally(self) -> Tally {
  Tally {
    bulletins: @bulletins,
    plain: @plain,
    sent: @sent,
    teaching: @teaching,
    catch_up: @catch_up,
  }
}

pub spec fn Tally.plus(self, other: Tally) -> Tally {
  Tally {
    bulletins: @bulletins + other.bulletins,
    plain: @plain + other.plain,
    sent: @sent + other.sent,
    teaching: @teaching + other.teaching,
    catch_up: @catch_up + other.catch_up,
  }
}

pub spec fn Tally.plus_catch_up(self, bytes: Int) -> Tally {
  Tally { ..self, catch_up: @catch_up + bytes }
}

// This is negative until the codes have paid for themselves.
pub fn Savings.net(self) -> Int {
  claim result + @sent + @teaching == @plain

  @plain - @sent - @teaching
}

pub fn Savings.add(edit self, other: Savings) {
  claim @tally() == (old self).tally().plus(other.tally())

  count(edit @bulletins, other.bulletins)
  count(edit @plain, other.plain)
  count(edit @sent, other.sent)
  count(edit @teaching, other.teaching)
  count(edit @catch_up, other.catch_up)
}

pub fn Savings.summary(self) -> Text {
  "bulletins={@bulletins} plain={@plain} sent={@sent} teaching={@teaching} net_saved={@net()}"
    + " catch_up={@catch_up}"
}

pub fn count(edit total: Size, more: Int) {
  claim total == old total + more

  if more < 0 or more > max_count - total { panic("no link carries 72 petabytes") }
  total += more
}
