# Shorthand over a thin link

Shorthand sends weather and route bulletins over UDP to tractor crews in Antarctica, who pay for every
byte. Its *broker* learns which phrases recur in each crew's bulletins, and offers that crew short codes
for them. Once a code is confirmed, the broker uses it wherever that's cheapest. No bulletin depends on
an earlier one, so losing one never garbles the next.

On the 600 made-up bulletins in test/lossy_link.py, it saves over half of the bytes, after paying for
the offers and counting IP and UDP headers.

It's proved that a bulletin reads exactly as it was published, unless packets are damaged or forged. It's
also proved that a code never changes its meaning, and that codes never make a bulletin longer. Which
phrases get codes, and that a crew can get its lost bulletins back in the end, are only tested.
[What's proved](#whats-proved) and [What's only tested](#whats-only-tested) have the full lists.

## Try it
Run this in a shell at the top of the project. It builds the program, starts a broker and a subscriber,
publishes 21 bulletins, prints what was saved, and stops both.

    stet build
    export SHORTHAND_KEY=$(head -c 24 /dev/urandom | base64)
    tmp/main serve --listen 127.0.0.1:7000 &
    broker=$!
    sleep 1
    tmp/main subscribe --broker 127.0.0.1:7000 weather route &
    subscriber=$!
    sleep 1

    tmp/main publish --broker 127.0.0.1:7000 route "clear as far as the depot"
    for knots in $(seq 10 29); do
      echo "Dome C: blowing snow, visibility poor, wind from the south-east at $knots knots"
      sleep 0.1
    done | tmp/main publish --broker 127.0.0.1:7000 weather
    tmp/main report --broker 127.0.0.1:7000

    kill $subscriber; wait $subscriber
    kill $broker; wait $broker

The subscriber prints each bulletin's topic and text, and the report ends with this line, which says that
the codes saved 1,122 of 2,300 bytes:

    total bulletins=21 plain=2300 sent=1025 teaching=153 net_saved=1122 catch_up=0

Each command lists its options when it's given `--help`.

## How it works
A *bulletin* is a text on a *topic*, such as `weather`. A crew runs a *subscriber* for its topics, and the
broker sends it a *copy* of each bulletin that's published on them.

- A **ticket** shows that a client can receive at its own address. Each client asks the broker for one
  before it subscribes or publishes, and it's good for two minutes.
- A **session** is one subscriber's stay with the broker. It has a random id, and a table of phrases that
  starts empty.
- An **acceptance** is the broker's answer that a session has begun. The subscriber then says `subscribed`
  on standard error.
- An **offer** proposes codes for some phrases. The subscriber adds them to its table and sends back a
  *confirmation*, and only then does the broker use them.
- A **keepalive** tells the broker that the subscriber is still there. One is sent every 5 minutes, or
  every `--keepalive`, from `1s` to `10m`. After 30 minutes of silence the session ends, and until then
  it's still sent bulletins.

## For a crew
A subscriber needs only the broker's address and 1 to 16 topics. This one runs until it's stopped:

    tmp/main subscribe --broker 127.0.0.1:7000 weather route

SIGTERM, Ctrl-C or closing the terminal stops it. It first says goodbye to the broker, so that the crew
stops paying. To keep it running when its terminal closes, start it under `nohup`.

If its session ends, it subscribes again by itself, with an empty table. It has to be restarted if its own
machine's address changes. A crew should know these things before it relies on a subscriber:

- **Without `--catch-up`, a lost bulletin isn't sent again,** and nor is one that's published between
  sessions. The copies have no numbers, so a crew can't tell that one was lost, repeated or overtaken.
- **After a broker crashes, a crew may hear nothing until its next keepalive,** which is 5 minutes by
  default. A broker that's stopped cleanly tells its crews at once.
- **With `--catch-up`, a loss that nothing follows can go unnoticed for nearly twice `--keepalive`.** It's
  the next keepalive that finds it, and confirming an offer puts off the keepalive.
- **Bulletins that are waiting behind a lost one when the subscriber is stopped are neither printed nor
  counted as missed.**
- **What's sent to a crew isn't signed or encrypted.** [Limits](#limits) says what a forger can do.

### Catching up
With `--catch-up N`, from 0 to 1,000, a subscriber *fetches* what it lacks from the bulletins that the
broker keeps:

    tmp/main subscribe --broker 127.0.0.1:7000 --catch-up 5 weather route

It begins each topic with its latest N kept bulletins, or with an earlier one if that reaches it before it
has said `subscribed`. From there it prints each of the topic's bulletins once, in the order that the
broker accepted them. It asks for a lost one as soon as a later copy or a keepalive shows the gap, and
meanwhile only that topic waits. If its session ends, it carries on where it was. What it can't get, it
reports on standard error, at its place in the order:

    missed 4 on weather
    broker restarted: bulletins may have been missed

A restarted broker has kept nothing, so the subscriber prints what was waiting, and goes on from the new
broker's first bulletin.

While nothing is lost, catching up takes no more datagrams. It costs 8 bytes for each plain copy and
keepalive, and 4 for each coded copy.

At most 8 bulletins are asked for at a time, of which one topic has at most 6, and any other gap waits its turn.
An unanswered request is repeated after 3 seconds, and that wait doubles up to a minute. But it's never
repeated sooner than three times what the slowest of the last 8 answers took, so that a long backlog costs
about one copy of each bulletin. Those times are forgotten when nothing is lacking. **So on a slow link, a
lost answer is asked for again later:** at 2,400 bit/s, that's after about a minute during a backlog.

### Limiting the wait
A bulletin waits behind a lost one for as long as the link is down. If you'd rather lose the old one,
add `--max-wait TIME`, from `1s` to `1h`. It needs `--catch-up`.

    tmp/main subscribe --broker 127.0.0.1:7000 --catch-up 5 --max-wait 10s weather route

Each bulletin then waits at most that long from when its first copy arrived, even if the link or the
session is gone. [Limits](#limits) has the exceptions. When its time is up, the subscriber gives up on the
earlier ones of that topic that it still lacks, even those that `--catch-up N` began with. It reports them
with a `missed` line, goes on, and neither asks for them again nor prints them if they come.

Until then it asks as usual, and other topics aren't affected. A lost bulletin with nothing waiting behind
it is asked for however long that takes. A request is first repeated after 3 seconds, or later on a slow
link, so a shorter limit leaves time for one try.

### Reading the output
A bulletin is printed as its topic, a space, its text and an LF, with one tab added after each LF in
the text. Every other byte, CR included, is printed as it is. No topic begins with a tab, so a line
starts a bulletin just when it doesn't begin with one. The tabs aren't sent, and count toward no limit
or total.

To get the exact text back, split the output at each LF that no tab follows. In each part, drop the one
tab after each LF. The topic is then what comes before the first space, and the text is all that comes
after it. In Python, with the output as bytes:

    for part in re.split(rb"\n(?!\t)", output)[:-1]:
        topic, text = part.replace(b"\n\t", b"\n").split(b" ", 1)

## For the base
The base runs the broker and publishes the bulletins. The commands `serve`, `publish` and `report` read a
shared key from `SHORTHAND_KEY`, which should be long and random. Subscribers don't need it.

### Running the broker
The broker saves nothing to disk. It keeps each topic's latest 100 bulletins in memory, whether or not anyone
subscribes, and `--keep N` changes that, from 0 to 1,000. It has seats for 1,000 sessions, of which one
IPv4 address or IPv6 /48 may take 100. The options `--max-subscribers` and `--max-per-address` change those.

The broker is stopped in the same ways as a subscriber. It finishes sending any bulletin that it has
accepted, tells its crews, and prints its total. It also prints each session's savings when that ends.

On a machine with several addresses, give `--listen` the one that crews send to. A broker on `0.0.0.0`
or `[::]` remembers which one was used only for its latest 16,384 senders or so. After more than
that, a crew may miss its bulletins until its next keepalive.

### Publishing
A topic is 1 to 64 bytes of UTF-8 with no space or ASCII control character, and is matched exactly. A text
is any 0 to 1,024 bytes, line breaks included.

If `publish` is given no text, it publishes each line of its standard input. It drops each line's LF or
CR LF, and a byte-order mark at the start. It stops with exit code 1 at the first bulletin that's too long,
refused or unconfirmed after 30 seconds. An unconfirmed one may have gone out, and isn't sent again.

### Reading the report
The report has a line for each session, and ends with the total since the broker started. It counts what
was sent, whether or not that arrived, and every size includes the IP and UDP headers.

| Count | Meaning |
|-|-|
| `phrases` | This many codes have been confirmed in the session. |
| `bulletins` | This many copies were sent, leaving out fetched ones. |
| `plain` | Those copies would have taken this many bytes without codes, in the session's own plain form. |
| `sent` | They did take this many. |
| `teaching` | The offers took this many, with the confirmation that each asks for. |
| `net_saved` | This is `plain`, less `sent` and `teaching`. |
| `catch_up` | Fetching took this many: the requests that reached the broker, and its answers to those and to keepalives. |

Subscribing and keeping a session alive aren't counted, since a broker without codes needs those too.

## What's proved
The first two rules are proved in src/link.stet, which joins the real broker to the real subscriber. The
rules about the broker hold for any datagram from any sender. The server is proved to hand its socket just
what the broker returns, once, each datagram for its own address.

With `--catch-up`, the subscriber *holds* a bulletin from when it puts a copy in its place in the topic's
order, until it hands it on for printing.

- **A bulletin reads exactly as it was published.** This holds across all the sessions of one run of
  the subscriber, whichever of their packets are lost, repeated or reordered, and whatever other
  addresses send. Sessions may expire, the broker may restart, and packets may be left over from
  earlier runs of the subscriber. A bulletin that was coded for one of those runs is dropped.
- **With `--catch-up`, no bulletin is handed on for printing twice, or out of its topic's order,** under
  the same conditions. Each is exactly the one that the broker accepted at that place. Once a topic has
  begun, it skips a bulletin only with an exact `missed` count, or with word of a restart.
- **A topic begins with its latest N kept bulletins,** as of the first acceptance that reaches the
  subscriber, or with its earliest copy that has come in that session, if that's earlier. After a restart,
  it begins with the new broker's first.
- **A copy that comes in the subscriber's present session is held,** at once or when the session's acceptance
  comes, unless its topic has already gone past it.
- **The subscriber gives up on a bulletin for just three reasons:** the broker has said that it's no longer
  kept, the broker has restarted, or a later one of its topic has waited the whole of `--max-wait`. It never
  gives up on one that it's holding.
- **A bulletin that it's holding waits only for an earlier one of its own topic,** which may still be kept.
- **With `--max-wait`, a bulletin that it's holding is handed on once its time is up.** The time runs from
  the arrival of the copy that it holds, and no later copy or session changes that. The subscriber never
  sets itself to wake any later.
- **The broker keeps just each topic's latest bulletins, and a fetch brings each wanted one that's kept,**
  in order, and word of any that are gone. It brings only that session's topics, to its own address. A fetch
  that's over the session's limit brings nothing.
- **A subscriber never asks for a bulletin that it's holding or has gone past,** or for more than 8 at once.
- **What's printed for a bulletin gives back exactly its topic and text,** and shows where the next one
  begins. The subscriber prints nothing else to its standard output.
- **A copy uses only codes that the subscriber has confirmed,** from its own address, with its
  session's id and the size of the whole table.
- **A code never changes its meaning** within a session, at either end.
- **A copy is never longer than the plain one,** or than any other spelling from the confirmed codes.
  That goes by the session's own forms, and holds for a fetched copy too.
- **A bulletin goes out just when it's signed with the key, and has an unspent ticket that was sealed
  for its sender.** Then each subscriber to its topic is sent one copy, and nobody else is sent any.
  The signature covers every other byte of the request.
- **A ticket publishes at most one bulletin, and starts at most one session,** however it's replayed.
- **If the broker tells a publisher that it has accepted a bulletin, that very bulletin has gone out** for
  that ticket. A bulletin that doesn't go out changes nothing.
- **No request starts, confirms or ends the session of another address.** Starting one takes a ticket
  that was sealed for that address.
- **A request without the key gets at most one datagram back,** which is no larger than it was, unless
  it has the address and id of a session that catches up, or starts one. Only a fetch brings several.
- **The totals add up what was sent,** however sessions start and end. They count the true size of each
  copy and each offer, a confirmation for each offer, and the headers of IPv4 or IPv6. `catch_up` counts
  just a session's own fetches, and the answers to those and to its keepalives.
- **No bulletin or offer is over 1,200 bytes.**
- **No index or sum in the program's own code can go out of range,** short of a 64-bit counter running out.
  It has ten deliberate panics for what shouldn't be possible, such as a count of over 72 petabytes. Those
  are checked at run time.

## Where the proofs stop
- A copy isn't held until its session is accepted, as [Limits](#limits) says. So the rules on waiting say
  nothing of it until then, or at all if that session is never accepted.
- **That a lost bulletin is asked for is only tested.** It waits for room while 8 are unanswered, or 6 of its
  topic, so `--max-wait` may still give up on it unasked.
- The proofs don't show that a signature or a ticket's seal is hard to forge. They assume that the clock
  never goes back, that a restarted broker refuses the last one's tickets, and that it draws another
  random number to be known by. The last two are tested.
- The subscriber believes what reaches it. So the rules on what it reads and what it gives up on assume
  that packets aren't damaged or forged.
- The first two rules leave out a session whose id an earlier run of the subscriber on the same port also
  drew, with a chance of one in four billion for each pair. For catching up, they leave out all that
  follows such a session too.
- A sender is whoever a datagram says that it is. Someone who can forge a crew's address and see its
  packets can start, end or keep alive a session in its name, as [Limits](#limits) says.
- "Sent" means handed to the socket. A datagram that the system refuses is counted, like a lost one.

## What's only tested
Tests check the following, and no proof does.

- Which phrases are offered, and when. The proofs would hold if none ever were.
- That a crew which catches up gets all that it's due in the end. That takes in finding gaps, which
  keepalives are answered, and when it asks and asks again. On a link that answers within a second, it asks
  within a second of there being room, whatever other answers are lost.
- What a backlog costs on a slow link, from 300 bit/s up.
- Which fetches are over the limit, and that publishing goes on in a flood of them.
- That the subscriber applies the broker's word on what's kept to the right topic. The word itself is
  proved true.
- That the numbers in these rules are the ones that `--keep`, `--catch-up` and `--max-wait` gave.
- That a wait is timed from when the bulletin's first copy was read, and that the subscriber does wake and
  print at the time that it set.
- That catching up takes no more datagrams while nothing is lost.
- That a new subscriber gets a ticket and is let in, the quotas, what prolongs a session, and when a
  silent one ends.
- That a signal or a closed terminal brings the goodbyes, that they cover any session that the broker may
  still have, and that a shutdown doesn't cut off a bulletin that's being sent.
- That a publisher is answered, and which reason a refusal gives.
- Reading datagrams from the sockets, reading a request's topics, and that each bulletin that's read
  is printed, once. The same goes for writing the `missed` and restart lines, and their wording.
- The publish and report commands, up to the datagram that the broker receives.
- The report's text, and that each of its pages fits in a datagram.

The command `stet prove` checks the proofs, and `stet test --scripts` runs the tests. Among those, the scripts
in test/ run the built program with Python 3, over a lossy link, over IPv6, on terminals that close, in a flood
and at its limits.

## Limits
### When codes don't pay
- **Text that's sent just three times is taught and never used.** 300 texts of 200 bytes then cost 39% more
  than with no codes.
- **A round of bulletins that's too long for the 8 KB sample may save nothing,** as with ten of 600 bytes. The
  sample is the latest text that had no codes, and the broker looks for recurring phrases only there.
- **Tiny bulletins can end in a small net loss.** They're taught like any others, but a coded copy
  carries a 4-byte id, so some codes never pay. 5,000 bulletins like `wx -47 18` lost about 1 KB.

### When catching up costs more, or comes late
- **Some bulletins are fetched twice if the first answer takes over 3 seconds,** as the largest bulletin does
  below about 4,000 bit/s. The first 6 to 8 of each backlog, or each separate gap, are then fetched again, even
  on a link that loses nothing. At 2,400 bit/s, 30 large bulletins take 36 copies. On slower links that
  happens several times, and at 300 bit/s 100 take about 140.
- **The same happens if answers suddenly take over three times as long,** as when large bulletins follow tiny
  ones, or a burst of new ones gets in front. Then up to 8 are fetched again, until the slower answers have
  been timed.
- **A keepalive can't find a copy that was lost just before it,** since that might still be on its way.
  The next one does. "Just before" is twice the round trip that subscribing took, and 0.1 s, up to 3 s
  in all. If the link has become slower than that, a keepalive may get an answer that it didn't need.
- **`--max-wait` can't bring out a copy whose session has yet to be accepted.** If the acceptance is lost,
  the subscriber can't tell whether the broker has restarted, or so where the copy belongs. The wait still
  counts from its arrival, and an overdue copy is printed as soon as the acceptance comes. Once a later
  session is accepted, an earlier one's copy that comes late, or was never placed, counts as lost and starts
  no wait.
- **A stalled reader of the output holds up everything,** with `--max-wait` too. The subscriber reads no
  datagrams meanwhile, and a copy arrives only when it's read. So it may then give up on a bulletin whose
  copy it has yet to read.

### The broker's time and memory
- **A session may go back in a topic 10 times a second, after a burst of 100.** A fetch goes back if it begins
  before the end of one that the session has had answered. Beyond that limit it's ignored, but still counts in
  `catch_up`. Going forward isn't limited, so a backlog comes at full speed, and a real subscriber goes back at
  most 8 times in 3 seconds. Publishing goes on through 30,000 requests a second from one session. **Larger
  floods, or floods from many sessions, need a firewall.** That includes sessions that follow one another.
- **The broker does nothing else while it answers a fetch,** and each session may have all that's kept once.
  16,000 of the largest bulletins take about 0.3 s. If all were the slowest that we could devise, with a full
  table, they'd take about a minute.
- **It does nothing else while it sends a bulletin, either.** With 1,000 subscribers whose tables were full,
  the slowest bulletin that we could devise took about 3.5 s to reach them all.
- **The broker never forgets a topic** until it restarts, and has no limit on how many there are. Only
  key holders can add one.

These sizes were measured by hand:
- 16 topics with 1,000 of the largest bulletins each took 25 MB.
- 1,000 subscribers with nearly full tables took 210 MB.
- The broker keeps each publishing address's latest bulletin for two minutes, and 30,000 of the largest took
  35 MB.
- A subscriber with 100,000 of the largest waiting, each behind its own gap, took 140 MB. It printed the last
  within 0.1 s of the end of its `--max-wait`.

### What strangers and forgers can do
- **Any subscriber can read what's kept,** on any topic that it can name, including what was published
  before it came.
- **Strangers can take the free seats, unless a firewall keeps them out.** Subscribing is open to anyone who
  can receive at their own address, and by default ten addresses are enough to shut out the crews that come
  later.
- **A crew has no key, and is known only by its address.** Someone who can forge that address can:
  - subscribe the crew to any topics, or end its session, if they can also see its packets;
  - replay a captured keepalive or confirmation after the crew has gone without its goodbye arriving, which
    keeps its bulletins coming;
  - have the broker send it a small answer for each request for a ticket, keepalive, confirmation or fetch,
    which no report counts;
  - run up its bill, if it catches up and they've seen its id. Each fetch of 15 bytes, forged or replayed,
    brings the crew up to 8 bulletins, or about 9 KB, and each keepalive can bring word of what's kept. Those
    count in `catch_up`, and the crew prints none of them twice. They also use up its limit on going back, so
    its own requests may be ignored while that lasts.
- **What's sent to a crew isn't signed or encrypted.** That would cost bytes, and a forger could still send
  straight to a crew. Someone who can forge the broker's address can forge a bulletin. If they can also see
  the crew's packets, they can forge an offer, or a refusal that makes the subscriber give up its session and
  start another. An offer that's forged, or damaged in a way that UDP's checksum misses, garbles its phrases
  for the rest of the session.
- **Such a forger can hide bulletins from a crew that catches up,** if they can see its packets. A forged
  copy takes the place of the real one with its number. Forged word of what's kept brings a false `missed`
  line, and the crew then ignores every number that it counted, even those still to be published, until it
  or the broker is restarted. With `--max-wait`, a forged copy with a high number does the same.
  They can also stage a restart, after which the crew prints kept bulletins again.
- **A captured request for a report is answered again,** at its sender's address, for the two minutes
  of its ticket.

## The protocol
A datagram has at most 1,200 bytes, and begins with a letter. Numbers are big-endian, and their sizes
in bytes are in brackets. An `id` [4] is a new random number that the client picks for each session or
command. A `ticket` [20] is that id and 16 bytes that tie it to the client's address for two minutes.
A `line` is a topic, a space and the text.

| To the broker | Meaning | Answer |
|-|-|-|
| `H` id, 16 zeros | Hello | `t` |
| `S` ticket, topics with spaces between | Subscribe, in place of any session at this address | `a` or `x` |
| `N` ticket, topics with spaces between | The same, for a session that catches up | `s` or `x` |
| `K` id, count [2] | I'm here, and have this many phrases | none, or `x` |
| `K` id, count [2], mark [8] | The same, and this is how far I've heard | none, `s` or `x` |
| `F` id, topic [1], first [8], count [1] | Fetch 1 to 8 bulletins, from the number `first` on | `s` if any are gone, and `n` or `d` for each that's kept; or `x`; or none, if it's over the limit |
| `L` id | Leave | none |
| `C` ticket, signature [32], `P` line | Publish | `a` or `x` |
| `C` ticket, signature [32], `R` from [8] | Report, from 0 at first | `r` or `x` |

| From the broker | Meaning |
|-|-|
| `t` ticket | Use just the first ticket for an id. Repeat a request with it until it's answered |
| `a` id | Accepted |
| `x` id, reason [1] | Refused: 1 no such session, 2 bad ticket, 3 full, 4 wrong key |
| `p` line | A plain bulletin |
| `c` id, the line's spelling | A coded bulletin |
| `n` id, number [4], line | A plain bulletin, in a session that catches up |
| `d` id, number [4], the line's spelling | A coded one |
| `s` id, run [8], and for each topic its count [8] and kept [2] | The topic has had `count` bulletins, and the latest `kept` can be fetched. The first `s` for an id accepts its session |
| `o` id, first code [2], and for each phrase its size [1] and bytes | An offer. If your table has exactly `first code` phrases, append these. Either way, send `K` |
| `r` id, next [8], text | Part of a report. Ask again from `next`, unless that's 0 |

Each bulletin needs a new ticket. A repeat, with the same ticket, topic and text, isn't published again.
It's answered with `a`, until the ticket expires or its address publishes with a later one, and then
with `x`, reason 2. Any other bulletin with a spent ticket gets `x`, reason 2, and changes nothing.

Each topic's bulletins are numbered from 0. A number of `0xffffffff` or more is written as `0xffffffff`
and then 8 bytes. `run` is a random number that the broker draws when it starts, so another one means a
restart, and a copy's number belongs to the run of the session with its id. `F` names a topic by its
position in the `N` request, from 0, and `s` lists them in that order.

A mark covers how many bulletins the subscriber knows each topic to have had, from copies and from `s`.
Start with 0, and for each topic in order, multiply by `0x9e3779b97f4a7c15` and add its count, modulo
2^64. The broker answers with `s` unless that's the mark now, or was just before, as [Limits](#limits) says.

The signature is the HMAC-SHA-256 of the rest of the datagram, keyed by the SHA-256 of the key.

A phrase's code is its position in the session's table. In a spelling:

| Bytes | Stand for |
|-|-|
| `0x0e` to `0x1f` | The phrases 0 to 17 |
| `0xfb` to `0xfe`, and then `n` | The phrase 18 + 256 × (first byte − `0xfb`) + `n` |
| `0xff`, and then any byte | That byte |
| Any other byte | Itself |
