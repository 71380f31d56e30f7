// The subscribe command. It keeps a session with the broker, and prints each bulletin.
import io
import settings
import sockets { SignalQueue }
import tasks
import ./bulletin { Topics }
import ./connection { Connection }
import ./packet { Notice, Request }
import ./patience
import ./printout
import ./reader { Reader }
import ./stopping
import ./ticket { Id, Ticket }

// Nothing answers a goodbye, and if it's lost the crew pays for half an hour more of bulletins.
const goodbye_copies = 3

// Several of these fit in the time that the broker lets a subscriber be silent.
pub type Keepalive = Duration where 1s <= it <= 10m, "must be from 1s to 10m"

pub type Phase = greeting | joining(Ticket) | joined

pub type Subscriber {
  topics: Topics,
  keepalive: Keepalive,
  pub readonly reader: Reader,
  pub readonly id: Id,
  pub readonly phase: Phase = :greeting,
  patience: Duration = patience.first,
  next_request: MonotonicTime = MonotonicTime.distant_past(),
}
  claim @reader.tables.has(@id)
  claim if @phase is :joining(ticket) { ticket.id == @id }

pub fn Subscriber.new(topics: Topics, keepalive: Keepalive) -> Subscriber {
  claim result.phase is :greeting
  claim every _, phrases in result.reader.tables { phrases.is_empty() }

  var reader = Reader.new()
  id = new_session(edit reader)
  Subscriber { topics, keepalive, reader, id }
}

// Returns once it has been asked to stop, and has said goodbye.
pub fn run(broker: settings.Peer, topics: Topics, keepalive: Keepalive, hangups: SignalQueue) {
  // Nothing is printed but the frame of the line that has just been read.
  claim never uses Stdout except [io.write_stdout]
  claim before io.write_stdout(bytes) {
    last Subscriber.receive returned some(line) and bytes == printout.frame(line)
  }

  link = connection.open(broker)
  var subscriber = Subscriber.new(topics, keepalive)
  tasks.cancel_when(() => subscriber.listen(link), () => stopping.wait(hangups)) catch e {
    subscriber.leave(link)
    fail e
  }

  subscriber.leave(link)
}

fn new_session(edit reader: Reader) -> Id {
  claim not (old reader.tables).has(result)
  claim every id: Id {
    reader.tables.get(id) == if id == result { some([]) } else { (old reader.tables).get(id) }
  }

  loop {
    id = connection.random_id()
    if reader.begin(id) { return id }
  }
}

fn Subscriber.listen(edit self, link: Connection) {
  while not tasks.is_canceled() {
    now = Clock.monotonic()
    if now >= @next_request { link.send(@request(now)) }
    notice = link.receive(@next_request) else continue
    line = @receive(notice, Clock.monotonic()) else continue
    io.write_stdout(printout.frame(line)) catch io.Error { reason: :canceled, .. } { return }
  }
}

// Returns the request that's due, and sets the time for the next.
pub fn Subscriber.request(edit self, now: MonotonicTime) -> Request {
  @next_request = now + if @phase is :joined { @keepalive } else { @patience }
  @patience = if @phase is :joined { patience.first } else { patience.next(@patience) }
  match @phase {
    :greeting => :hello(@id)
    :joining(ticket) => :subscribe(ticket, @topics)
    :joined => :confirm(@id, @reader.phrase_count(@id) else panic("a session has a table"))
  }
}

// Acts on a notice, and returns the bulletin in it, if there is one.
pub fn Subscriber.receive(edit self, notice: Notice, now: MonotonicTime) -> List<u8>? {
  // An id is never taken up twice, and keeps its first ticket.
  claim if @id != old @id {
    not (old @reader.tables).has(@id) and @phase is :greeting
  } else {
    @phase == old @phase or @phase is :joined or old @phase is :greeting
  }

  match notice {
    // Only the first ticket for an id is used. The broker starts one session at most for a ticket,
    // so an id never stands for two tables.
    :ticket(ticket) if ticket.id == @id and @phase is :greeting => {
      @phase = :joining(ticket)
      @next_request = now
    }
    :accepted(id) if id == @id => @note_joined(now)
    :offer(id, first_code, phrases) if id == @id => {
      @reader.learn(id, first_code, phrases)
      @note_joined(now)
      @next_request = now
    }
    // Once there's a session, any other refusal is of a late copy of the request for it.
    :refused(id, refusal) if id == @id and (refusal is :no_session or @phase is not :joined) => {
      Log.line("subscribing again: {refusal.message}")
      if @phase is :joined { @next_request = now }
      @id = new_session(edit @reader)
      @phase = :greeting
    }
    else => {}
  }

  @reader.line_in(notice)
}

fn Subscriber.note_joined(edit self, now: MonotonicTime) {
  if @phase is not :joining(_) { return }
  Log.line("subscribed")
  @phase = :joined
  @patience = patience.first
  @next_request = now + @keepalive
}

fn Subscriber.leave(self, link: Connection) {
  if @phase is :greeting { return }
  for _ in 0..goodbye_copies { link.send(:leave(@id)) }
}
