#!/usr/bin/env python3
# Runs the real broker at its limits: a thousand subscribers, the largest packets, a full phrase
# table and damaged requests.
import os, random, resource, sys, time

sys.dont_write_bytecode = True
from protocol import broker, connect, get_ticket, learn, publish, read, report

rng = random.Random(1)
TOPICS = [b"%064d" % number for number in range(16)]


class Crew:
    def __init__(self):
        self.link, self.id, self.table = connect(), os.urandom(4), []
        self.request = b"S" + get_ticket(self.link, self.id) + b" ".join(TOPICS)
        self.link.send(self.request)
        self.answer = self.link.recv(2000)

    # Returns the size of this crew's copy.
    def expect(self, line):
        while (datagram := self.link.recv(2000))[:1] == b"o":
            assert len(datagram) <= 1200
            learn(self.table, datagram)
            self.link.send(b"K" + self.id + len(self.table).to_bytes(2, "big"))
        assert read(self.table, datagram) == line and len(datagram) <= 1 + len(line)
        return len(datagram)


def send_to_all(crews, text):
    line = TOPICS[-1] + b" " + text
    publish(base, line)
    return [crew.expect(line) for crew in crews]


def words(size):
    return bytes(rng.choice(b"abcdefghijklmnop   ") for _ in range(size))


def timed(name, started):
    print(f"{name}: {time.monotonic() - started:.1f} s")


hard_limit = resource.getrlimit(resource.RLIMIT_NOFILE)[1]
resource.setrlimit(resource.RLIMIT_NOFILE, (min(4096, hard_limit), hard_limit))

with broker("--max-per-address", "1000"):
    base, first = connect(), Crew()

    # Every phrase begins alike, which is the slowest case for the speller.
    started = time.monotonic()
    for _ in range(2000):
        text = b"---- " + words(195)
        send_to_all([first], (text * 6)[:1024])
        if len(first.table) == 1042:
            break
    for text in [b"-" * 1024, b"a " * 512, rng.randbytes(1024), b""] * 4:
        send_to_all([first], text)
    assert len(first.table) == 1042 == report()[0]["phrases"]
    timed("filling a table", started)

    # Nobody who lacks a ticket is sent more than they sent.
    stranger = connect()
    for _ in range(3000):
        request = bytes([rng.choice(b"HSKLC")]) + rng.choice([first.request[1:], rng.randbytes(1300)])
        request = request[:rng.choice([1, 5, 7, 21, 22, 53, 54, rng.randrange(1, 1300)])]
        stranger.send(request)
        stranger.send(b"Hsync" + bytes(16))
        while (answer := stranger.recv(2000))[:5] != b"tsync":
            assert len(answer) <= len(request) and answer[:1] in b"tx"

    crews = [first] + [Crew() for _ in range(999)]
    assert all(crew.answer == b"a" + crew.id for crew in crews)
    late = Crew()
    assert late.answer == b"x" + late.id + b"\3"

    started = time.monotonic()
    for _ in range(10):
        send_to_all(crews, words(1024))
    timed("10 of the largest bulletins, never repeated, to 1,000 subscribers", started)

    started = time.monotonic()
    for _ in range(10):
        send_to_all(crews, b"a " * 512)
    timed("10 of the most repetitive", started)
    assert len(report()) == 1001
