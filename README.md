# Shorthand over a thin link

A UDP broker for people who pay for every byte. It learns which phrases recur in each subscriber's
topics, and offers that subscriber short codes for them. Once a code is confirmed, the broker uses it
wherever that's cheapest. No bulletin depends on an earlier one, so losing one never garbles the next.

On the 600 made-up weather and route bulletins in test/lossy_link.py, it saves over half of the
bytes, after paying for the offers and counting IP and UDP headers.

## Running it
`stet build` writes the program to tmp/main. The broker and its publishers share a key, which should
be long and random. Subscribers don't need it.

    export SHORTHAND_KEY=$(head -c 24 /dev/urandom | base64)
    tmp/main serve --listen 127.0.0.1:7000 &
    sleep 1
    tmp/main subscribe --broker 127.0.0.1:7000 weather route &
    sleep 1
    tmp/main publish --broker 127.0.0.1:7000 route "clear as far as the depot"
    for knots in $(seq 10 29); do
      echo "Dome C: blowing snow, visibility poor, wind from the south-east at $knots knots"
      sleep 0.1
    done | tmp/main publish --broker 127.0.0.1:7000 weather
    tmp/main report --broker 127.0.0.1:7000

The subscriber prints each bulletin's topic and text. The report has a line for each subscriber, and
ends with the total since the broker started:

    total bulletins=21 plain=2300 sent=1025 teaching=153 net_saved=1122

`plain` is what the bulletins would have taken without codes, `sent` is what they took, and
`teaching` is what the offers and their confirmations cost. `--help` lists each command's options.

## What's proved
- **A bulletin reads exactly as it was published.** This holds for a session and its reader, whichever
  of their packets are lost, repeated or reordered, and whatever is left over from sessions with other
  ids. The claims are in src/link.stet.
- **A copy uses only codes that the subscriber has confirmed.**
- **A code never changes its meaning** within a session, at either end.
- **A copy is never longer than the plain one,** or than any other spelling from the confirmed codes.
- **A session counts the true size of each copy and each offer,** and a confirmation for each offer.
- **No index or sum in this code can go out of range.** It has six deliberate panics for what
  shouldn't be possible, such as a count of over 72 petabytes. Those are checked at run time.

## What's only tested
- Which phrases are offered, and when. The proofs would hold if none ever were.
- Taking each packet to the right session, and the subscribe command's use of its reader.
- That an id never stands for two sessions, despite replayed requests and restarts. Two runs of the
  subscriber on one port could draw the same id, with a chance of one in four billion.
- Publishing: carrying the text to the broker, checking the key, and sending each bulletin once.
- Tickets, quotas, timeouts, and adding up and printing the report.

The scripts in test/ run the built program with Python 3, over a lossy link and at its limits. By
hand, 1,000 subscribers with nearly full tables took 210 MB, and the slowest bulletin that we could
devise took 1.6 s to reach them all. The broker does nothing else meanwhile.

## The protocol
A datagram has at most 1,200 bytes, and begins with a letter. Numbers are big-endian, and their sizes
in bytes are in brackets. An `id` [4] is a new random number that the client picks for each session or
command. A `ticket` [20] is that id and 16 bytes that tie it to the client's address for two minutes.
A `line` is a topic, a space and the text.

| To the broker | Meaning | Answer |
|-|-|-|
| `H` id, 16 zeros | Hello | `t` |
| `S` ticket, topics with spaces between | Subscribe, in place of any session at this address | `a` or `x` |
| `K` id, count [2] | I'm here, and have this many phrases | none, or `x` |
| `L` id | Leave | none |
| `C` ticket, signature [32], `P` line | Publish | `a` or `x` |
| `C` ticket, signature [32], `R` from [8] | Report, from 0 at first | `r` or `x` |

| From the broker | Meaning |
|-|-|
| `t` ticket | Use just the first ticket for an id. Repeat a request with it until it's answered |
| `a` id | Accepted |
| `x` id, reason [1] | Refused: 1 no such session, 2 bad ticket, 3 full, 4 wrong key |
| `p` line | A plain bulletin |
| `c` id, the line's spelling | A coded bulletin |
| `o` id, first code [2], and for each phrase its size [1] and bytes | An offer. If your table has exactly `first code` phrases, append these. Either way, send `K` |
| `r` id, next [8], text | Part of a report. Ask again from `next`, unless that's 0 |

The signature is the HMAC-SHA-256 of the rest of the datagram, keyed by the SHA-256 of the key.

A phrase's code is its position in the session's table. In a spelling:

| Bytes | Stand for |
|-|-|
| `0x0e` to `0x1f` | The phrases 0 to 17 |
| `0xfb` to `0xfe`, and then `n` | The phrase 18 + 256 × (first byte − `0xfb`) + `n` |
| `0xff`, and then any byte | That byte |
| Any other byte | Itself |
