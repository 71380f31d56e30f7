// One task holds every session, so a panic would end them all.
must only panic explicitly

import cli
import net
import settings
import system
import ./archive { Depth }
import ./bulletin { Topic, Topics }
import ./publisher
import ./roster { Quota }
import ./serve
import ./stopping
import ./subscribe
import ./subscriber { Keepalive, Subscriber }
import ./track { MaxWait }

// Sends bulletins over UDP, in a shorthand that it agrees with each subscriber.
type Command is cli.Cli =
  | serve(Serve)                                // run the broker
  | subscribe(topics: Topics, Subscribe)        // print the bulletins on these topics
  | publish(topic: Topic, text: Text?, Remote)  // publish the text, or each line of standard input
  | report(Remote)                              // print the bytes saved

data Serve {
  listen: net.Address,           // where subscribers and publishers send
  max_subscribers: Size = 1000,  // how many sessions there may be
  max_per_address: Size = 100,   // how many of them one IP address may have
  keep: Depth = 100,             // how many of each topic's latest bulletins to keep
}

data Subscribe {
  broker: settings.Peer,  // where the broker listens
  keepalive: Keepalive = 5m,  // how often to tell it that we're still here
  catch_up: Depth?,  // fetch what's lost, and begin each topic with this many kept bulletins

  // with --catch-up, give up on lost bulletins once a later one has waited this long (1s to 1h)
  max_wait: MaxWait?,
} where max_wait is none or catch_up is not none, "--max-wait needs --catch-up"

data Remote {
  broker: settings.Peer,  // where the broker listens
}

// The exit code is 2 for a bad option, and 1 for any other failure.
fn main() {
  match cli.read<Command>("shorthand") {
    :serve(options) => {
      quota = Quota { total: options.max_subscribers, per_network: options.max_per_address }
      stopping.run(hangups => serve.run(options.listen, quota, options.keep, hangups))
    }
    :subscribe(topics, options) => {
      typed = topics.map(topic => as_typed(topic))
      crew = Subscriber.new(typed, options.keepalive, options.catch_up, options.max_wait)
      stopping.run(hangups => subscribe.run(options.broker, crew, hangups))
    }
    :publish(topic, text, remote) =>
      publisher.publish(remote.broker, as_typed(topic), text.map(it => system.raw_name_bytes(it)))
    :report(remote) => publisher.report(remote.broker)
  }
}

// An argument comes with escapes in place of any bytes that aren't UTF-8.
fn as_typed(topic: Topic) -> Topic {
  bulletin.read_topic(system.raw_name_bytes(topic))
    else fail cli.invalid("shorthand", "a topic must be UTF-8")
}
