# Reviews

## 2027-01-09, at ba51595
Two bugs were found. Both were seen with the built program, behind a relay on the loopback address.

### 1. One topic's lost answer keeps another topic's gap from being asked for
**Input.** Run `subscribe --catch-up 0 --max-wait 2s wx fuel route`. The relay passes the uplink, and delays
copies by 50 ms. Publish, all at once and in this order, `wx 1` to `wx 7`, `fuel 1` to `fuel 3`, `route 1`
and `route 2`. The relay drops the first copy of all but each topic's last, and also the second copy of
`fuel 2`. It drops nothing else.

**Right answer.** At 0.1 s, 7 of the 8 bulletins that were asked for have come, so there's room to ask for
`route 1`. It and `route 2` should be printed a round trip later, and only `fuel` should wait. README.md
says of a gap that "only that topic waits", and that a short limit "leaves time for one try". NOTES.md lets
a gap wait its turn only for "all 8" being unanswered, and the ticket says "Other topics aren't affected".

**What happened.** `route 1` was never asked for, though the link worked and the broker kept it. At 2 s
came `missed 1 on route` and `route 2`. Without `--max-wait`, both were held until `fuel 2` was asked for
again, at 3 s.

It's longer after an outage. With the uplink also down for the first 25 s, the 7 answers came at 45 s, and
`route 1` wasn't asked for until 93 s. With `--max-wait 1m`, it was given up on at 60 s, never asked for.

One topic alone shows it too. With `--max-wait 2s`, publish `wx 1` to `wx 21`, and drop the first copies of
1 to 20 and the second of 6. The output was 1 to 5, `missed 15 on wx` and 21. None of 7 to 20 was asked for.

### 2. A bulletin that arrives before the first acceptance can be dropped without a word
**Input.** Start `subscribe --catch-up 0 --max-wait 2s route`. The relay drops the broker's first `s`, and
nothing else. Half a second later, publish `route crevasse`, whose copy reaches the subscriber.

**Right answer.** `route crevasse` is printed when the next acceptance comes. README.md's Limits says of a
lost acceptance that "an overdue copy is printed as soon as the acceptance comes", and so does NOTES.md's
open question. The ticket says that a bulletin which has reached the subscriber is printed within its time.
NOTES.md promises only what's published after the first `subscribed`, but this one was sent, paid for and
received. With the same loss and no `--catch-up`, it's printed at once.

**What happened.** `subscribed` came 5.5 s later. The bulletin was never printed, and there was no `missed`
line. A later one was printed as usual. The same happened without `--max-wait`, and with `--catch-up 5`
against `serve --keep 0`. With `--catch-up 5` and the default `--keep`, it was printed.

### Known gaps, for the owner to decide
README.md or NOTES.md names each of these. Each was tried, and could hurt a crew.
- **A warning can still wait as long as the uplink is down.** After a restart, the acceptance was lost and
  the uplink then failed for about 30 s. With `--max-wait 2s`, a bulletin that had arrived waited 35 s. With
  an outage of over two minutes and `--keep 0`, it was never printed: `missed 1 on route` came 197 s after it
  arrived, which was 72 s after the link was back.
- **A stalled reader can cost a bulletin that came in time.** With `--max-wait 2s` and the output stalled for
  4 s, a fetched copy that came after 0.5 s was reported as missed.
- **One forged copy silences a topic.** With `--max-wait`, a copy numbered 1,000,000 brought
  `missed 1000000 on wx`. The next real bulletin was then dropped without a word.
- **A replayed `F` runs up a crew's bill.** 100 of them, of 15 bytes each, cost it 855 KB.
- **Strangers can take every seat.** Ten addresses took all 1,000, and the next crew was refused.
- **Strangers can read what's kept,** with no key, from before they came.
- **A copy that's lost just before a keepalive waits for the next,** which is 5 minutes by default. It was
  5 s with `--keepalive 5s`.
- **Tiny bulletins can lose bytes.** 5,000 like `wx -47 18` ended at `net_saved=-2413`.

### Tried, with nothing wrong
- 40 runs of 400 bulletins, with up to 35% loss, repeats, reordering, uplink outages, ended sessions and a
  mix of `--keep` and `--max-wait`. Every bulletin was printed exactly, once and in order, or counted as
  missed. None that came in an accepted session overran its wait.
- 6,000 of the largest bulletins, with arbitrary bytes, until the tables were full. Catching up on 1,000 of
  them, with the topic named twice. A report of 1,000 sessions.
- Four publishers and several subscribers at once, a subscriber piped into `publish`, and a broker killed
  and restarted while a bulletin was waiting.
- Odd texts, topics and line endings, by argument and on standard input. The edges of `--max-wait`. A wrong
  key, and empty, oversized and random datagrams.
- The subscriber's two streams on one file, pipe or socket, and its standard error closed or full. A broker
  whose output nobody reads, through 100,000 sessions.
