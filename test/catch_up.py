#!/usr/bin/env python3
# Has the real subscriber catch up on the largest bulletins, and tries what only real streams show.
import contextlib, os, random, select, socket, subprocess, sys, time

sys.dont_write_bytecode = True
from protocol import LOOPBACK, PROGRAM, address, broker, connect, publish, report, running

rng = random.Random(1)
TOPICS = [b"%064d" % number for number in range(16)]


def fill(base, count):
    lines = [topic + b" " + rng.randbytes(512).hex().encode() for _ in range(count) for topic in TOPICS]
    for line in lines:
        publish(base, line)
    return lines


def expect_printed(lines):
    with open("crew.txt", "rb") as output:
        printed = output.read().splitlines()
    assert sorted(printed, key=lambda line: line[:64]) == sorted(lines, key=lambda line: line[:64])
    with open("errors.txt", "rb") as errors:
        assert b"missed" not in errors.read()


# Runs a subscriber to every topic, and calls `step` until it has printed as much as these lines.
@contextlib.contextmanager
def catching_up(at, lines, step):
    with open("crew.txt", "wb") as output, open("errors.txt", "wb") as errors:
        with running("subscribe", "--broker", at, "--catch-up", "1000", *TOPICS, stdout=output, stderr=errors):
            deadline, size = time.monotonic() + 60, sum(len(line) + 1 for line in lines)
            while os.path.getsize("crew.txt") < size:
                assert time.monotonic() < deadline, "timed out"
                step()
            yield
    expect_printed(lines)


# Returns all that a request brings. The broker answers in order, so a hello marks the end.
def answers(client, request):
    client.send(request)
    client.send(b"Hsync" + bytes(16))
    return list(iter(lambda: (datagram := client.recv(2000))[:5] != b"tsync" and datagram, False))


with broker():
    lines = fill(connect(), 100)
    near, far, requests, billed = socket.socket(socket.AF_INET, socket.SOCK_DGRAM), connect(), [], 0
    near.bind((LOOPBACK, 0))

    def relay():
        global billed
        if select.select([near], [], [], 0.01)[0]:
            request, crew = near.recvfrom(2000)
            brought = answers(far, request)
            assert len(brought) <= 8 and all(len(datagram) <= 1200 for datagram in [request, *brought])
            requests.append(request)
            if request[:1] == b"F":
                billed += sum(28 + len(datagram) for datagram in [request, *brought])
            for datagram in brought:
                near.sendto(datagram, crew)

    with catching_up(f"{LOOPBACK}:{near.getsockname()[1]}", lines, relay):
        stranger = connect()
        for request in requests:
            brought = answers(stranger, request)
            assert len(brought) <= 1 and all(len(datagram) <= len(request) for datagram in brought)
        assert answers(far, b"") == []
        assert report()[0] == dict(phrases=0, bulletins=0, plain=0, sent=0, teaching=0, net_saved=0, catch_up=billed)

with broker("--keep", "1000"):
    lines = fill(connect(), 1001)[16:]
    started = time.monotonic()
    with catching_up(address(LOOPBACK), lines, lambda: time.sleep(0.01)):
        print(f"catching up on 16,000 of the largest bulletins: {time.monotonic() - started:.1f} s")
        assert time.monotonic() - started < 10

# Here the script plays a broker that keeps nothing, so the subscriber has to write a missed line.
for reader_is in ["reading", "stalled", "gone"]:
    fake = socket.socket(socket.AF_INET, socket.SOCK_DGRAM)
    fake.bind((LOOPBACK, 0))
    fake.settimeout(30)
    reader, writer = os.pipe()
    with subprocess.Popen([PROGRAM, "subscribe", "--broker", f"{LOOPBACK}:{fake.getsockname()[1]}", "--catch-up", "0",
                           "météo"], stdout=writer, stderr=writer) as subscriber, open(reader, "rb") as output:
        try:
            hello, crew = fake.recvfrom(2000)
            id = hello[1:5]
            fake.sendto(b"t" + hello[1:], crew)
            assert fake.recv(2000)[:1] == b"N"
            fake.sendto(b"s" + id + bytes(18), crew)
            assert b"subscribed" in output.readline()

            if reader_is == "gone":
                output.close()
            while reader_is == "stalled" and select.select([], [writer], [], 0)[1]:
                os.write(writer, bytes(select.PIPE_BUF))
            fake.sendto(b"n" + id + (2).to_bytes(4, "big") + "météo calme".encode(), crew)
            fake.sendto(b"s" + id + bytes(8) + (3).to_bytes(8, "big") + bytes(2), crew)
            assert fake.recv(2000) == b"F" + id + bytes(9) + b"\2"

            if reader_is == "reading":
                assert output.readline() + output.readline() == "missed 2 on météo\nmétéo calme\n".encode()
            if reader_is != "gone":
                time.sleep(0.2)
                subscriber.terminate()
            assert fake.recv(2000) == b"L" + id
            assert subscriber.wait(20) == (1 if reader_is == "gone" else 0)
        finally:
            subscriber.kill()
