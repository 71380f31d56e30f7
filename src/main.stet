import cli
import net
import ./serve

// Sends bulletins over UDP, in a shorthand that it agrees with each subscriber.
type Command is cli.Cli =
  | serve(Serve)  // run the broker

data Serve {
  listen: net.Address,  // where subscribers and publishers send
}

// The exit code is 2 for a bad option, and 1 for any other failure.
fn main() {
  match cli.read<Command>("shorthand") {
    :serve(options) => serve.run(options.listen)
  }
}
