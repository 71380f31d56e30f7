#!/usr/bin/env python3
# Has the real subscriber catch up on the largest bulletins.
import contextlib, os, random, select, sys, time

sys.dont_write_bytecode = True
from protocol import LOOPBACK, address, broker, connect, listen, publish, report, running

rng = random.Random(1)
TOPICS = [b"%064d" % number for number in range(16)]


def fill(base, count):
    lines = [topic + b" " + rng.randbytes(512).hex().encode() for _ in range(count) for topic in TOPICS]
    for line in lines:
        publish(base, line)
    return lines


def expect_printed(lines):
    with open("crew.txt", "rb") as output:
        printed = output.read().splitlines()
    assert sorted(printed, key=lambda line: line[:64]) == sorted(lines, key=lambda line: line[:64])
    with open("errors.txt", "rb") as errors:
        assert b"missed" not in errors.read()


# Runs a subscriber to every topic, and calls `step` until it has printed as much as these lines.
@contextlib.contextmanager
def catching_up(at, lines, step):
    with open("crew.txt", "wb") as output, open("errors.txt", "wb") as errors:
        with running("subscribe", "--broker", at, "--catch-up", "1000", *TOPICS, stdout=output, stderr=errors):
            deadline, size = time.monotonic() + 60, sum(len(line) + 1 for line in lines)
            while os.path.getsize("crew.txt") < size:
                assert time.monotonic() < deadline, "timed out"
                step()
            yield
    expect_printed(lines)


# Returns all that a request brings. The broker answers in order, so a hello marks the end.
def answers(client, request):
    client.send(request)
    client.send(b"Hsync" + bytes(16))
    return list(iter(lambda: (datagram := client.recv(2000))[:5] != b"tsync" and datagram, False))


def a_backlog_is_billed_as_carried_and_no_stranger_can_replay_it():
    with broker():
        lines = fill(connect(), 100)
        (near, near_address), far, requests, billed = listen(), connect(), [], 0

        def relay():
            nonlocal billed
            if select.select([near], [], [], 0.01)[0]:
                request, crew = near.recvfrom(2000)
                brought = answers(far, request)
                assert len(brought) <= 8 and all(len(datagram) <= 1200 for datagram in [request, *brought])
                requests.append(request)
                if request[:1] == b"F":
                    billed += sum(28 + len(datagram) for datagram in [request, *brought])
                for datagram in brought:
                    near.sendto(datagram, crew)

        with catching_up(near_address, lines, relay):
            stranger = connect()
            for request in requests:
                brought = answers(stranger, request)
                assert len(brought) <= 1 and all(len(datagram) <= len(request) for datagram in brought)
            assert answers(far, b"") == []
            assert report()[0] == dict(phrases=0, bulletins=0, plain=0, sent=0, teaching=0, net_saved=0,
                                       catch_up=billed)


def the_largest_backlog_comes_quickly():
    with broker("--keep", "1000"):
        lines = fill(connect(), 1001)[16:]
        started = time.monotonic()
        with catching_up(address(LOOPBACK), lines, lambda: time.sleep(0.01)):
            print(f"catching up on 16,000 of the largest bulletins: {time.monotonic() - started:.1f} s")
            assert time.monotonic() - started < 10


a_backlog_is_billed_as_carried_and_no_stranger_can_replay_it()
the_largest_backlog_comes_quickly()
