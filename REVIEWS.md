# Reviews

## 2027-01-09, at ba51595
Two bugs were found. Both were seen with the built program, behind a relay on the loopback address.

### 1. One topic's lost answer keeps another topic's gap from being asked for
**Input.** Run `subscribe --catch-up 0 --max-wait 2s wx fuel route`. The relay passes the uplink, and delays
copies by 50 ms. Publish, all at once and in this order, `wx 1` to `wx 7`, `fuel 1` to `fuel 3`, `route 1`
and `route 2`. The relay drops the first copy of all but each topic's last, and also the second copy of
`fuel 2`. It drops nothing else.

**Right answer.** At 0.1 s, 7 of the 8 bulletins that were asked for have come, so there's room to ask for
`route 1`. It and `route 2` should be printed a round trip later, and only `fuel` should wait. README.md
says of a gap that "only that topic waits", and that a short limit "leaves time for one try". NOTES.md lets
a gap wait its turn only for "all 8" being unanswered, and the ticket says "Other topics aren't affected".

**What happened.** `route 1` was never asked for, though the link worked and the broker kept it. At 2 s
came `missed 1 on route` and `route 2`. Without `--max-wait`, both were held until `fuel 2` was asked for
again, at 3 s.

It's longer after an outage. With the uplink also down for the first 25 s, the 7 answers came at 45 s, and
`route 1` wasn't asked for until 93 s. With `--max-wait 1m`, it was given up on at 60 s, never asked for.

One topic alone shows it too. With `--max-wait 2s`, publish `wx 1` to `wx 21`, and drop the first copies of
1 to 20 and the second of 6. The output was 1 to 5, `missed 15 on wx` and 21. None of 7 to 20 was asked for.

### 2. A bulletin that arrives before the first acceptance can be dropped without a word
**Input.** Start `subscribe --catch-up 0 --max-wait 2s route`. The relay drops the broker's first `s`, and
nothing else. Half a second later, publish `route crevasse`, whose copy reaches the subscriber.

**Right answer.** `route crevasse` is printed when the next acceptance comes. README.md's Limits says of a
lost acceptance that "an overdue copy is printed as soon as the acceptance comes", and so does NOTES.md's
open question. The ticket says that a bulletin which has reached the subscriber is printed within its time.
NOTES.md promises only what's published after the first `subscribed`, but this one was sent, paid for and
received. With the same loss and no `--catch-up`, it's printed at once.

**What happened.** `subscribed` came 5.5 s later. The bulletin was never printed, and there was no `missed`
line. A later one was printed as usual. The same happened without `--max-wait`, and with `--catch-up 5`
against `serve --keep 0`. With `--catch-up 5` and the default `--keep`, it was printed.

### Known gaps, for the owner to decide
README.md or NOTES.md names each of these. Each was tried, and could hurt a crew.
- **A warning can still wait as long as the uplink is down.** After a restart, the acceptance was lost and
  the uplink then failed for about 30 s. With `--max-wait 2s`, a bulletin that had arrived waited 35 s. With
  an outage of over two minutes and `--keep 0`, it was never printed: `missed 1 on route` came 197 s after it
  arrived, which was 72 s after the link was back.
- **A stalled reader can cost a bulletin that came in time.** With `--max-wait 2s` and the output stalled for
  4 s, a fetched copy that came after 0.5 s was reported as missed.
- **One forged copy silences a topic.** With `--max-wait`, a copy numbered 1,000,000 brought
  `missed 1000000 on wx`. The next real bulletin was then dropped without a word.
- **A replayed `F` runs up a crew's bill.** 100 of them, of 15 bytes each, cost it 855 KB.
- **Strangers can take every seat.** Ten addresses took all 1,000, and the next crew was refused.
- **Strangers can read what's kept,** with no key, from before they came.
- **A copy that's lost just before a keepalive waits for the next,** which is 5 minutes by default. It was
  5 s with `--keepalive 5s`.
- **Tiny bulletins can lose bytes.** 5,000 like `wx -47 18` ended at `net_saved=-2413`.

### Tried, with nothing wrong
- 40 runs of 400 bulletins, with up to 35% loss, repeats, reordering, uplink outages, ended sessions and a
  mix of `--keep` and `--max-wait`. Every bulletin was printed exactly, once and in order, or counted as
  missed. None that came in an accepted session overran its wait.
- 6,000 of the largest bulletins, with arbitrary bytes, until the tables were full. Catching up on 1,000 of
  them, with the topic named twice. A report of 1,000 sessions.
- Four publishers and several subscribers at once, a subscriber piped into `publish`, and a broker killed
  and restarted while a bulletin was waiting.
- Odd texts, topics and line endings, by argument and on standard input. The edges of `--max-wait`. A wrong
  key, and empty, oversized and random datagrams.
- The subscriber's two streams on one file, pipe or socket, and its standard error closed or full. A broker
  whose output nobody reads, through 100,000 sessions.

## 2027-01-09, at e2e5329
The code is as it was for the review above, so its two bugs are still open. This one looked elsewhere: at
slow links, long outages, the publisher's link and other kinds of traffic. It found two more bugs, both seen
with the built program, behind a relay on the loopback address.

### 1. On a slow link that loses nothing, catching up fetches each bulletin three to five times
**Input.** Publish 30 different bulletins of 1,000 bytes on `wx`, and then run
`subscribe --catch-up 30 wx route`. The relay carries 2,400 bit/s each way, counting IP and UDP headers, and
adds 0.4 s. It keeps the order, and queues without limit, so it drops nothing. Publish a short `route`
bulletin every 30 s.

**Right answer.** About 30 copies, which are 31 KB and take this link 104 s. Nothing is lost, and SPEC.md's
crews are on a thin link and "pay for every byte". README.md says that while a gap is fetched "only that
topic waits".

**What happened.** The broker was asked for 171 copies, and sent them, for `catch_up=166722`. The last `wx`
bulletin was printed after 499 s. The `route` bulletins queued behind the repeats, and came 61 to 128 s late.
Smaller bulletins and a faster link show it too:

| Link, bit/s | Bulletins | Copies sent | The link needs | It took | `route` was late by up to |
|-|-|-|-|-|-|
| 2,400 | 30 of 1,000 bytes | 171 | 104 s | 499 s | 128 s |
| 2,400 | 50 of 500 bytes | 232 | 90 s | 377 s | 54 s |
| 2,400 | 100 of 200 bytes | 288 | 80 s | 221 s | 13 s |
| 9,600 | 100 of 1,000 bytes | 294 | 87 s | 244 s | 15 s |
| 64,000 | 100 of 1,000 bytes | 100 | 13 s | 27 s | not tried |

With `--max-wait`, it loses bulletins. Take the 9,600 bit/s row, with `serve --keep 200` and
`--max-wait 2m`, and publish just `wx now`, right after `subscribed`. At 120 s came `missed 48 on wx`, though
the crew had paid for 155 copies of the 100. When the relay dropped each `F` that asked for nothing new, all
100 were printed in 93 s.

The subscriber does keep NOTES.md's rule that a request is repeated after 3 seconds, so that rule is part of
the bug. Neither NOTES.md nor README.md warns of this cost.

### 2. A subscriber that's stopped after a lost acceptance can leave without a goodbye
**Input.** Start `subscribe wx`. From its first `S`, the relay drops all that the broker sends for 125 s, and
then passes everything. At 150 s the subscriber says `subscribing again: the ticket is no longer good`. Send
it SIGTERM 50 s later. After another 150 s, publish on `wx`.

**Right answer.** The session that the first `S` started is ended, and the crew is sent nothing more. The link
works by then. README.md says that a stopped subscriber "first tells the other end".

**What happened.** It exited with 0, and sent no `L`. The bulletin was sent to the crew's address, and counted
in the report. By NOTES.md, the crew goes on paying until 30 minutes after that `S`. The same happened with
`--catch-up 0`, stopped 5 s after the message.

### More known gaps, for the owner to decide
README.md or NOTES.md names each of these, or gives the rule that leads to it. Each was tried.
- **One stranger can stop all publishing.** One catching-up session, with no key, sent `F` as fast as a Python
  loop could, for 45 s. In four tries, a warning's `publish` failed twice with exit code 1, and took 26 s and
  44 s in the others.
- **One stranger can cut crews off from a broker on `0.0.0.0`.** A crew sent to the machine's second address.
  After hellos from 35,000 ports of one address, which took a second, it got no more bulletins until its next
  keepalive. The report counted them as sent.
- **After a crash, a crew hears nothing for up to 5 minutes,** even if the broker is back at once. Without
  `--catch-up` it lost 30 bulletins. With `--catch-up 0 --max-wait 2s`, the first came 300 s late.
- **A loss can go unnoticed for nearly twice `--keepalive`,** since confirming an offer puts off the keepalive.
  With `--keepalive 20s`, a warning that was lost at 1 s, with an offer at 19 s, was printed at 39 s. README.md
  says that `--keepalive` "sets how long" this takes.
- **Sending each bulletin three times costs 39% more than having no codes.** Each is taught after its third
  copy, and never used. 300 different ones of 200 bytes ended at `plain=208800` and `net_saved=-82200`. README.md
  warns only of a small loss, on tiny bulletins.
- **A round of bulletins that's too long for the 8 KB sample may never be learned.** Ten of 600 bytes, in groups
  of five digits, were published in turn 50 times, and saved nothing. Four of them saved 86%.
- **Stopping a subscriber drops a warning that's waiting,** with no `missed` line and exit code 0.
- **One forged offer changes what later bulletins say.** A crossing that was `closed` was printed as `opened`.

### Tried, with nothing wrong
- A 32-minute outage by the real clock. The sessions expired and came back, and the crew that catches up was
  told `missed 28` and given the other 100. A session with `--keepalive 10m` lasted throughout.
- 12 runs of `publish`, of 60 lines each, through loss, repeats and delays of up to 9 s. Each line went out
  once, in order, even where two were the same.
- Every Unicode character but NUL and LF as an argument, texts that look like options, and topics with `,`,
  `@` and `=`.
- Prose, digit groups and Chinese, in rounds of several lengths. All were printed exactly.
- IPv4 and IPv6 crews on one `[::]` broker, with the right header sizes. A second broker on the same port.
- 1,000 sessions, with bulletins of one repeated character, and with a shutdown whose output is read slowly.
- The subscriber's standard error on a terminal, on /dev/null and appended to a file, through a gap and a restart.
