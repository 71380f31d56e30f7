// The subscribe command. It runs a subscriber on a socket, and prints each bulletin.
import io
import settings
import sockets { SignalQueue }
import tasks
import ./connection { Connection }
import ./error_stream { ErrorStream }
import ./printout
import ./stopping
import ./subscriber { Subscriber }
import ./track { Event }

// Nothing answers a goodbye, and if it's lost the crew pays for half an hour more of bulletins.
const goodbye_copies = 3

// Returns once it has been asked to stop, and has said goodbye.
pub fn run(broker: settings.Peer, take subscriber: Subscriber, hangups: SignalQueue) {
  // Nothing is printed but the frame of the line whose turn has come.
  claim never uses Stdout except [io.write_stdout]
  claim before io.write_stdout(bytes) {
    last Subscriber.next_event returned some(:bulletin(line)) and bytes == printout.frame(line)
  }

  connection = Connection.open(broker)
  tasks.cancel_when(
    () => listen(connection, edit subscriber),
    () => stopping.wait(hangups),
  ) catch e {
    say_goodbye(connection, subscriber)
    fail e
  }

  say_goodbye(connection, subscriber)
}

fn listen(connection: Connection, edit subscriber: Subscriber) {
  var errors = ErrorStream.new()
  while not tasks.is_canceled() {
    for request in subscriber.requests(Clock.monotonic()) { connection.send(request) }
    notice = connection.receive(subscriber.deadline())
    woke = Clock.monotonic()
    if notice is some(it) { subscriber.receive(it, woke) }
    while subscriber.next_event(woke) is some(event) {
      tell(event, edit errors) catch io.Error { reason: :canceled, .. } { return }
    }
  }
}

fn tell(event: Event, edit errors: ErrorStream) {
  match event {
    :bulletin(line) => io.write_stdout(printout.frame(line))
    :missed(topic, count) => errors.write("missed {count} on {topic}\n")
    :restarted => errors.write("broker restarted: bulletins may have been missed\n")
  }
}

fn say_goodbye(connection: Connection, subscriber: Subscriber) {
  ids = subscriber.open_sessions(Clock.monotonic())
  for _ in 0..goodbye_copies {
    for id in ids { connection.send(:leave(id)) }
  }
}
