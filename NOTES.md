# Notes

## Rules that must always hold
These are in a crew's words.

1. Every bulletin that reaches me reads exactly as it was published, whatever was lost, repeated or
   reordered before it. Forged and damaged packets are outside this rule.
2. The broker never uses a code that I haven't confirmed.
3. A code never changes its meaning during my session.
4. My copy of a bulletin is never longer than the plain one, or than any other spelling from the codes that
   I've confirmed by then. That goes by my own session's forms, and holds for a bulletin that I fetch.
5. The savings that are reported count what it cost to teach me the codes.
6. Nobody without the key can publish, and no replay publishes a bulletin twice. If the broker tells a
   publisher that it has accepted a bulletin, then that very bulletin has gone out, once, for that ticket.
7. Nobody who can't forge my address or the broker's can start, end or prolong my session.
8. Without the key, only a request from a catching-up session's own address, with its id, brings more
   than one datagram, or more bytes than it had. It brings only that session's topics, to that address.
9. From what my subscriber prints, I can tell where each bulletin begins, and get back exactly its
   topic and text.
10. With `--catch-up`, no bulletin is printed twice or out of its topic's order, and none is passed over
    unless a `missed` line counts it or I'm told of a restart. This holds whatever is lost, repeated or
    reordered, across all my sessions.
11. With `--catch-up`, once the link works again, however slow or busy it is, I get every bulletin that
    I'm due and the broker still keeps. I'm due all of a topic's from where it begins, which takes in every
    one that's published after the first `subscribed`. My subscriber gives up on a kept one only when I've
    set `--max-wait`, and a later one of the same topic has waited that whole time.
12. With `--catch-up`, a bulletin that reaches me in my current session, before or after its acceptance, is
    printed in its turn, unless its topic has already gone past it. If that session is never accepted, its
    copies count as lost.
13. When my subscriber stops, it says goodbye for any of its sessions that the broker may still have.

## Other rules
SPEC.md and README.md give the rest.

### Teaching
- A phrase has 4 to 255 bytes. It's offered once repeating it has cost more than teaching it would,
  judged by the last 8 KB that had no codes. So net savings dip below zero after the first offer.
- There's one offer at a time. An unconfirmed one is repeated only along with a later bulletin, after
  at least 10 seconds, and that wait doubles up to 10 minutes.
- A table holds 1,042 phrases. A full one stays in use and learns no more, until the subscriber is
  restarted.

### Catching up
- Once part of a fetch's answer has come, the room that it leaves is used when the rest has, so that one
  request asks for several. That pause is at most 0.2 s, or what the slowest of the last 8 answers took.
- An answer's time counts from when its bulletin was last asked for. A new session forgets those times.
- Fetched bulletins teach no phrases and bring no offers, and fetching doesn't keep a session alive.
- A confirmation takes a keepalive's place if there's been none for a whole interval. Its 8 more bytes
  aren't counted as teaching.
- An acceptance is part of subscribing, so `catch_up` leaves it out. A fetch for a session that has ended is
  counted nowhere.

### Starting and stopping
- An unanswered request to subscribe is repeated after 3 seconds, and that wait doubles up to a minute.
- A subscriber that has left keeps its seat for two minutes.
- A subscriber says goodbye three times for each id. That includes any that was refused for its ticket or for
  lack of room in the last 33 minutes, unless a later session has been accepted.
- SIGHUP stops `subscribe` and `serve` as a closed terminal does, and the goodbyes go out even if nothing can
  be printed. The exit code is 0, unless output was lost, as a broker's totals are when its terminal is gone.
- A subscriber that can't write a bulletin, a `missed` line or word of a restart says goodbye and exits with 1.
