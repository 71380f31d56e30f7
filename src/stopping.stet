// How the broker and the subscriber are asked to stop: by SIGTERM, SIGINT or a hangup.
import serving
import sockets { SignalQueue }
import tasks

// Runs a command that has goodbyes to send when it's stopped, and then ends the program. No hangup
// kills it meanwhile, and under nohup none reaches it.
pub fn run<E>(command: fn(SignalQueue) fails E) fails E {
  sockets.receive_signals([:hup], hangups => {
    _serving = serving.begin()
    command(hangups)

    // Returning would drop `_serving`. After a hangup, the exit would then wait forever for output
    // that nobody reads.
    tasks.quit(0)
  })
}

// Waits until the program is asked to stop.
pub fn wait(hangups: SignalQueue) {
  _ = tasks.race(() => Signal.wait_for_term(), () => hangups.next())
}
