# Notes

## Open questions
None.

## Rules that must always hold
1. Every bulletin that reaches me reads exactly as it was published, whatever was lost, repeated or
   reordered before it. Forged and damaged packets are outside this rule.
2. The broker never uses a code that I haven't confirmed.
3. A code never changes its meaning during my session.
4. My copy of a bulletin is never longer than the plain one.
5. No shorter spelling could have been made from the codes that I've confirmed. Rules 4 and 5 go by my
   own session's forms, and hold for a bulletin that I fetch, by the codes confirmed by then.
6. The savings that are reported count what it cost to teach me the codes.
7. Nobody without the key can publish, no replay publishes a bulletin twice, and nobody who can't forge
   my address or the broker's can start, end or prolong my session. README.md says what a forger can do.
8. From what my subscriber prints, I can tell where each bulletin begins, and get back exactly its
   topic and text.
9. If the broker answers `a` to a bulletin, then that very bulletin has gone out, once, for that ticket.
   Fetching isn't publishing, here or in rule 7.
10. With `--catch-up`, no bulletin is printed twice or out of its topic's order, and none is passed over
    unless a `missed` line counts it or I'm told of a restart. This holds whatever is lost, repeated or
    reordered, across all my sessions.
11. With `--catch-up`, once the link works again, however slow or busy it is, I get every bulletin that
    I'm due and the broker still keeps, exactly as it was published. One that `--max-wait` has given up on
    is no longer due.
12. Without the key, only a request from a catching-up session's own address, with its id, brings more
    than one datagram, or more bytes than it had. It brings only that session's topics, to that address.
13. My subscriber gives up on a bulletin that the broker still keeps only when I've set `--max-wait`,
    and a later one of the same topic has waited that whole time.
14. With `--catch-up`, a bulletin that reaches me in my current session, before or after its acceptance, is
    printed in its turn, unless its topic has already gone past it.
15. When my subscriber stops, it says goodbye for any of its sessions that the broker may still have.

## Other rules
- Publishing needs the key. Subscribing is open to anyone who can receive at their own address.
- Crews have no keys, and what's sent to them isn't signed. That would cost bytes, and a forger could
  still send straight to a crew.
- "Net" is the bytes that coded copies saved, less every offer and the confirmation that it asks for,
  with their IP and UDP headers. Subscribing and keeping a session alive aren't counted, since a broker
  without codes needs those too.
- `catch_up` is the bytes, with headers, of a session's requests for bulletins that reach the broker,
  and of all that it sends in answer to those or to a keepalive. It's no part of the net. An
  acceptance is part of subscribing, and a request for a session that has ended is counted nowhere.
- The broker keeps each topic's latest 100 bulletins, or `--keep`, whether or not anyone subscribes.
- With `--catch-up N`, each topic begins with its latest N kept bulletins, and has every one that's
  published after the first `subscribed`. It begins earlier if an earlier copy came in that session
  before its acceptance. After a restart it begins with the new broker's first.
- A gap is asked for as soon as a later copy or a keepalive shows it, and only its own topic waits. A
  bulletin that the subscriber has is never asked for. An unanswered request is repeated after 3
  seconds, and that wait doubles up to a minute, as it does when subscribing. But it's at least three times
  what the slowest of the last 8 answers took, each counted from when it was last asked for. Those times
  are forgotten when nothing is lacking, and with the session.
- At most 8 bulletins are asked for at a time, for all topics together. One topic has at most 6 of the 8.
  A gap that's found while all 8 are unanswered waits its turn. Once part of an answer has come, the room
  that it leaves is used when the rest has, so that one request asks for several. That pause is at most
  0.2 s, or what the slowest of the last 8 answers took. So on a link that answers within a second, a gap
  that there's room for is asked for within a second, whatever other answers are lost.
- A session's requests that go back in a topic, to before the end of one that was answered, are limited to 10
  a second after a burst of 100. The rest are ignored, and still count in `catch_up`. Going forward is free.
- The broker doesn't answer a keepalive about the copies of the last moment, which it may have crossed.
- `--max-wait` is from 1s to 1h, and needs `--catch-up`. A bulletin then waits no longer than that from
  its first copy, whatever state the link is in, apart from the next rule. When that's up, the
  topic's earlier ones that are still lacking get a `missed` line, and aren't asked for again or printed
  if they come. A lost bulletin with nothing waiting behind it is still asked for.
- A copy that comes before its session's acceptance may wait past `--max-wait`, since only the acceptance
  says what its number means. Its wait counts from its arrival, and if that's up, it's printed as soon as
  the acceptance comes.
- A copy whose session is never accepted counts as lost. So does one that comes from an earlier session
  once a later one has been accepted. Neither starts a wait.
- A subscriber whose output is stalled reads no datagrams, and a copy arrives only when it's read.
- While nothing is lost, catching up takes no more datagrams. A copy or a keepalive is up to 8 bytes
  longer. After a topic's first 4,294,967,295 bulletins, its copies take 8 more, to keep rule 10.
- Confirming an offer puts off the next keepalive. With `--catch-up`, a confirmation takes its place if
  there's been none for a whole interval, and its 8 more bytes aren't counted as teaching.
- Fetched bulletins teach no phrases and bring no offers, and fetching doesn't keep a session alive.
- Bulletins that are still waiting when a subscriber is stopped aren't printed. One that can't write a
  `missed` line, or word of a restart, says goodbye and exits with 1, as when it can't print.
- A topic is 1 to 64 bytes of UTF-8 with no space or ASCII control character, and is matched exactly.
  A subscriber has 1 to 16 topics. A bulletin's text is any 0 to 1,024 bytes, line breaks included.
  `publish` drops each line's LF or CR LF from its standard input, and a byte-order mark at the start.
- A phrase has 4 to 255 bytes. It's offered once repeating it has cost more than teaching it would,
  judged by the last 8 KB that had no codes. So net savings dip below zero after the first offer.
- There's one offer at a time. An unconfirmed one is repeated only along with a later bulletin, after
  at least 10 seconds, and that wait doubles up to 10 minutes.
- A table holds 1,042 phrases. A full one stays in use and learns no more, until the subscriber is
  restarted.
- A subscriber tells the broker that it's there every 5 minutes. After 30 minutes of silence its
  session ends, and until then it's still sent bulletins.
- SIGTERM, Ctrl-C and a hangup (SIGHUP, or a closed terminal) all stop `subscribe` and `serve` alike.
  The goodbyes go out even if nothing can be printed. The exit code is 0, unless output was lost, as a
  broker's totals are when its terminal is gone. Under `nohup`, both ignore a hangup.
- A subscriber says goodbye three times for each id. That includes any that was refused for its ticket or for
  lack of room in the last 33 minutes, unless a later session has been accepted.
- Nothing is saved. A subscriber whose session has ended subscribes again by itself, with an empty
  table. With `--catch-up` it carries on where it was, and otherwise it misses what's published
  meanwhile. It's told of a clean shutdown at once, and finds out about a crash at its next request. It
  has to be restarted if its own machine's address changes.
- The broker takes 1,000 sessions, and 100 from one IPv4 address or IPv6 /48, unless its options say
  otherwise. A subscriber that has left still counts for two minutes.
- At a shutdown, the broker first finishes sending any bulletin that it has accepted.
- The broker prints a session's savings when it ends, and the total at a shutdown. They count what was
  sent, whether or not it arrived.
- `publish` stops with exit code 1 at the first bulletin that's too long, refused or unconfirmed after
  30 seconds. An unconfirmed one may have gone out, and isn't sent again.
