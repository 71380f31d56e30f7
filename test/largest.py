#!/usr/bin/env python3
# Runs the real broker at its limits: a thousand subscribers, the largest packets, a full phrase
# table and damaged requests.
import random, sys, time

sys.dont_write_bytecode = True
from protocol import Crew, broker, connect, publish, raise_file_limit, read, report, subscribe

rng = random.Random(1)
TOPICS = [b"%064d" % number for number in range(16)]


def expect_copy(crew, line):
    while (datagram := crew.receive())[:1] == b"o":
        assert len(datagram) <= 1200
        crew.confirm(datagram)
    assert read(crew.table, datagram) == line and len(datagram) <= 1 + len(line)


def send_to_all(crews, text):
    line = TOPICS[-1] + b" " + text
    publish(base, line)
    for crew in crews:
        expect_copy(crew, line)


def words(size):
    return bytes(rng.choice(b"abcdefghijklmnop   ") for _ in range(size))


def timed(name, started):
    print(f"{name}: {time.monotonic() - started:.1f} s")


raise_file_limit()
with broker("--max-per-address", "1000"):
    base, first = connect(), subscribe(b" ".join(TOPICS))

    # Every phrase begins alike, which is the slowest case for the speller.
    started = time.monotonic()
    for _ in range(2000):
        text = b"---- " + words(195)
        send_to_all([first], (text * 6)[:1024])
        if len(first.table) == 1042:
            break
    for text in [b"-" * 1024, b"a " * 512, rng.randbytes(1024), b""] * 4:
        send_to_all([first], text)
    assert len(first.table) == 1042 == report()[0]["phrases"]
    timed("filling a table", started)

    # Nobody who lacks a ticket is sent more than they sent.
    stranger = connect()
    for _ in range(3000):
        request = bytes([rng.choice(b"HSKLC")]) + rng.choice([first.request[1:], rng.randbytes(1300)])
        request = request[:rng.choice([1, 5, 7, 21, 22, 53, 54, rng.randrange(1, 1300)])]
        stranger.send(request)
        stranger.send(b"Hsync" + bytes(16))
        while (answer := stranger.recv(2000))[:5] != b"tsync":
            assert len(answer) <= len(request) and answer[:1] in b"tx"

    crews = [first] + [subscribe(b" ".join(TOPICS)) for _ in range(999)]
    late = Crew(b" ".join(TOPICS))
    assert late.answer == b"x" + late.id + b"\3"

    started = time.monotonic()
    for _ in range(10):
        send_to_all(crews, words(1024))
    timed("10 of the largest bulletins, never repeated, to 1,000 subscribers", started)

    started = time.monotonic()
    for _ in range(10):
        send_to_all(crews, b"a " * 512)
    timed("10 of the most repetitive", started)
    assert len(report()) == 1001
