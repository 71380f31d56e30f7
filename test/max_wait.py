#!/usr/bin/env python3
# Plays a broker that answers no fetch and loses every other copy, so that the real subscriber has to
# give up on a long backlog of the largest bulletins, by the real clock.
import os, subprocess, sys, time

sys.dont_write_bytecode = True
from protocol import StandIn, running

TOPIC, COUNT, MAX_WAIT = b"t" * 64, 100_000, 5
stand_in = StandIn()


def line(number):
    return TOPIC + b" %01024d" % number


# An empty offer is answered once all that came before it has been read.
def wait_until_read():
    stand_in.send(b"o", bytes(2))
    while stand_in.receive()[:1] != b"K":
        pass


with open("crew.txt", "wb") as output, running(
        "subscribe", "--broker", stand_in.address, "--catch-up", "0",
        "--max-wait", f"{MAX_WAIT}s", TOPIC, stdout=output, stderr=subprocess.PIPE) as subscriber:
    stand_in.accept()
    assert b"subscribed" in subscriber.stderr.readline()

    with open("errors.txt", "wb") as errors:
        collector = subprocess.Popen(["cat"], stdin=subscriber.stderr, stdout=errors)

    numbers, started = range(1, 2 * COUNT, 2), time.monotonic()
    for index, number in enumerate(numbers):
        stand_in.send_copy(number, line(number))
        if index % 25 == 24:
            wait_until_read()
        assert os.path.getsize("crew.txt") == 0 or time.monotonic() - started >= MAX_WAIT

    sent = time.monotonic()
    while os.path.getsize("crew.txt") < COUNT * (len(line(0)) + 1):
        assert time.monotonic() < sent + MAX_WAIT + 3, "late"
        time.sleep(0.01)
    print(f"sent in {sent - started:.1f} s, and the last was printed {time.monotonic() - sent:.2f} s after")

assert collector.wait(20) == 0
with open("crew.txt", "rb") as output, open("errors.txt", "rb") as errors:
    assert output.read().splitlines() == [line(number) for number in numbers]
    assert errors.read() == (b"missed 1 on %s\n" % TOPIC) * COUNT
