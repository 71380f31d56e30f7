# Notes

## Rules that must always hold
1. Every bulletin that reaches me reads exactly as it was published, whatever was lost, repeated or
   reordered before it. Forged and damaged packets are outside this rule.
2. The broker never uses a code that I haven't confirmed.
3. A code never changes its meaning during my session.
4. My copy of a bulletin is never longer than the plain one.
5. No shorter spelling could have been made from the codes that I've confirmed.
6. The savings that are reported count what it cost to teach me the codes.
7. Nobody without the key can publish, no replay publishes a bulletin twice, and nobody who can't forge
   my address can start, end or prolong my session. README.md says what a forger can do, of my address
   or of the broker's.
8. From what my subscriber prints, I can tell where each bulletin begins, and get back exactly its
   topic and text.
9. If the broker answers `a` to a bulletin, then that very bulletin has gone out, once, for that ticket.

## Other rules
- Publishing needs the key. Subscribing is open to anyone who can receive at their own address.
- Crews have no keys, and what's sent to them isn't signed. That would cost bytes, and a forger could
  still send straight to a crew.
- "Net" is the bytes that coded copies saved, less every offer and the confirmation that it asks for,
  with their IP and UDP headers. Subscribing and keeping a session alive aren't counted, since a broker
  without codes needs those too.
- A topic is 1 to 64 bytes of UTF-8 with no space or ASCII control character, and is matched exactly.
  A subscriber has 1 to 16 topics. A bulletin's text is any 0 to 1,024 bytes, line breaks included.
  `publish` drops each line's LF or CR LF from its standard input, and a byte-order mark at the start.
- A phrase has 4 to 255 bytes. It's offered once repeating it has cost more than teaching it would,
  judged by the last 8 KB that had no codes. So net savings dip below zero after the first offer.
- There's one offer at a time. An unconfirmed one is repeated only along with a later bulletin, after
  at least 10 seconds, and that wait doubles up to 10 minutes.
- A table holds 1,042 phrases. A full one stays in use and learns no more, until the subscriber is
  restarted.
- A subscriber tells the broker that it's there every 5 minutes. After 30 minutes of silence its
  session ends, and until then it's still sent bulletins.
- SIGTERM, Ctrl-C and a hangup (SIGHUP, or a closed terminal) all stop `subscribe` and `serve` alike.
  The goodbyes go out even if nothing can be printed. The exit code is 0, unless output was lost, as a
  broker's totals are when its terminal is gone. Under `nohup`, both ignore a hangup.
- Nothing is saved. A subscriber whose session has ended subscribes again by itself, with an empty
  table, and misses what's published meanwhile. It's told of a clean shutdown at once, and finds out
  about a crash at its next keepalive. It has to be restarted if its own machine's address changes.
- The broker takes 1,000 sessions, and 100 from one IPv4 address or IPv6 /48, unless its options say
  otherwise. A subscriber that has left still counts for two minutes.
- At a shutdown, the broker first finishes sending any bulletin that it has accepted.
- The broker prints a session's savings when it ends, and the total at a shutdown. They count what was
  sent, whether or not it arrived.
- `publish` stops with exit code 1 at the first bulletin that's too long, refused or unconfirmed after
  30 seconds. An unconfirmed one may have gone out, and isn't sent again.
