# Notes

## Open questions
SPEC.md is silent on these. Each says what the program does until the owner decides.

- **Should each crew have a key?** None has, and that's a hole in rule 7. A crew is known only by its
  address, so someone who can forge that can:
  - replay a captured `K` after the crew has gone without its goodbye arriving, which keeps its
    bulletins coming;
  - subscribe it to any topics, if they can also see a ticket on its way there;
  - have the broker send it a small answer for each `H` or `K`, which no report counts.

  Signing each `S` and `K` would stop the first two, but changes the protocol and costs bytes. A
  forger could still send packets straight to the crew. Also, a captured request for a report is
  answered again, at its sender's address, for the two minutes of its ticket.
- **Should a lost bulletin be sent again?** It isn't. Bulletins have no numbers, since those would
  cost bytes in every packet, so a crew can't tell that one was lost, repeated or overtaken. Put the
  time in the text.
- **Who may publish?** Only those who hold the broker's key, since crews pay for what's published.
- **Who may subscribe?** Anyone who can receive at their own address. So a stranger with ten addresses
  can take every free seat, and shut out the crews that come later.
- **Should what's sent to a crew be signed?** Nothing is, or encrypted. So someone who can forge the
  broker's address can forge a bulletin. An offer that's forged, or damaged in a way that UDP's
  checksum misses, garbles its phrases for the rest of the session.
- **Should tiny bulletins be taught?** They are. A coded copy carries a 4-byte id, which the choice of
  phrases leaves out, so some codes never pay. 5,000 bulletins like `wx -47 18` lost about 1 KB net.
- **What is "net"?** The bytes that coded copies saved, less every offer and the confirmation that it
  asks for, with their IP and UDP headers. Subscribing and keeping a session alive aren't counted,
  since a broker without codes needs those too.

## Rules that must always hold
1. Every bulletin that reaches me reads exactly as it was published, whatever was lost, repeated or
   reordered before it.
2. The broker never uses a code that I haven't confirmed.
3. A code never changes its meaning during my session.
4. My copy of a bulletin is never longer than the plain one.
5. No shorter spelling could have been made from the codes that I've confirmed.
6. The savings that are reported count what it cost to teach me the codes.
7. A stranger can't run up my bill, by publishing, by replaying a packet or by subscribing in my name.
8. From what my subscriber prints, I can tell where each bulletin begins, and get back exactly its
   topic and text.
9. If the broker answers `a` to a bulletin, then that very bulletin has gone out, once, for that ticket.

## Other rules
- A topic is 1 to 64 bytes of UTF-8 with no space or ASCII control character, and is matched exactly.
  A subscriber has 1 to 16 topics. A bulletin's text is any 0 to 1,024 bytes, line breaks included.
  `publish` drops each line's LF or CR LF from its standard input, and a byte-order mark at the start.
- A phrase has 4 to 255 bytes. It's offered once repeating it has cost more than teaching it would,
  judged by the last 8 KB that had no codes. So net savings dip below zero after the first offer.
- There's one offer at a time. An unconfirmed one is repeated only along with a later bulletin, after
  at least 10 seconds, and that wait doubles up to 10 minutes.
- A table holds 1,042 phrases. A full one stays in use and learns no more, until the subscriber is
  restarted.
- A subscriber tells the broker that it's there every 5 minutes. After 30 minutes of silence its
  session ends, and until then it's still sent bulletins.
- SIGTERM, Ctrl-C and a hangup (SIGHUP, or a closed terminal) all stop `subscribe` and `serve` alike.
  The goodbyes go out even if nothing can be printed. The exit code is 0, unless output was lost, as a
  broker's totals are when its terminal is gone. Under `nohup`, both ignore a hangup.
- Nothing is saved. A subscriber whose session has ended subscribes again by itself, with an empty
  table, and misses what's published meanwhile. It's told of a clean shutdown at once, and finds out
  about a crash at its next keepalive. It has to be restarted if its own machine's address changes.
- The broker takes 1,000 sessions, and 100 from one IPv4 address or IPv6 /48, unless its options say
  otherwise. A subscriber that has left still counts for two minutes.
- At a shutdown, the broker first finishes sending any bulletin that it has accepted.
- The broker prints a session's savings when it ends, and the total at a shutdown. They count what was
  sent, whether or not it arrived.
- `publish` stops with exit code 1 at the first bulletin that's too long, refused or unconfirmed after
  30 seconds. An unconfirmed one may have gone out, and isn't sent again.
