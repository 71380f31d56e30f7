#!/usr/bin/env python3
# Runs the real broker and subscriber with a relay between them that loses, repeats and reorders
# datagrams. The relay also counts the bytes, to check the broker's report.
import collections, datetime, random, select, sys, time

sys.dont_write_bytecode = True
from protocol import broker, connect, listen, publish, report, running

rng = random.Random(1)
PLACES = ["Dome C", "Vostok", "South Pole", "Leverett Glacier", "Kohnen"]


def bulletin(number):
    sent = datetime.datetime(2027, 1, 9) + datetime.timedelta(minutes=20 * number)
    if number % 3:
        return (f"weather {sent:%Y-%m-%d %H:%M} {rng.choice(PLACES)}: temperature -{rng.randint(25, 60)} C,"
                f" wind from the {rng.choice(['south', 'south-east', 'west'])} at {rng.randint(2, 45)} knots,"
                f" visibility {rng.choice(['good', 'poor in blowing snow', 'nil, whiteout'])},"
                f" pressure {rng.randint(620, 690)} hPa and {rng.choice(['rising', 'falling'])}").encode()
    hazard = rng.choice(["crevasse field east of the flag line, keep to the marked route",
                         "soft snow and heavy sastrugi, expect to winch the fuel sledges",
                         "трасса свободна, следуйте по вехам"])
    return f"route {sent:%Y-%m-%d %H:%M} between waypoints {number % 90} and {number % 90 + 1}: {hazard}".encode()


class Relay:
    def __init__(self):
        self.far = connect()
        self.near, self.address = listen()
        self.held = []  # (deliver, datagram, the line that it stands for)
        self.delivered, self.billed, self.count = [], collections.Counter(), collections.Counter()

    def carry(self, line, wait):
        for ready in select.select([self.far, self.near], [], [], wait)[0]:
            datagram, sender = ready.recvfrom(2000)
            if ready is self.near:
                self.crew = sender
            deliver = self.down if ready is self.far else self.up
            letter = chr(datagram[0])
            self.billed[letter] += 28 + len(datagram)
            self.count[letter] += 1
            if letter in "pc":
                assert len(datagram) <= 1 + len(line)

            # Time is short here, so a repeated offer is rare. Each arrives in the end.
            if letter in "pcoK":
                copies = rng.choice([0, 1, 1, 2] if letter in "pc" else [1, 2])
                self.held += [(deliver, datagram, line)] * copies
            else:
                deliver(datagram, line)

    def release(self, keep):
        while len(self.held) > keep:
            deliver, datagram, line = self.held.pop(rng.randrange(len(self.held)))
            deliver(datagram, line)

    def up(self, datagram, _):
        self.far.send(datagram)

    def down(self, datagram, line):
        self.near.sendto(datagram, self.crew)
        if datagram[:1] in b"pc":
            self.delivered.append(line)


def wait_until(condition, line=None):
    deadline = time.monotonic() + 30
    while not condition():
        assert time.monotonic() < deadline, "timed out"
        relay.carry(line, 0.01)


def printed():
    with open("crew.txt", "rb") as output:
        return output.read().splitlines()


with broker(), open("crew.txt", "wb") as output:
    relay, base = Relay(), connect()
    with running("subscribe", "--broker", relay.address, "weather", "route", stdout=output):
        wait_until(lambda: relay.count["a"])
        lines = [bulletin(number) for number in range(600)]
        for number, line in enumerate(lines, 1):
            publish(base, line)
            wait_until(lambda: relay.count["p"] + relay.count["c"] == number, line)
            relay.release(keep=8)
            wait_until(lambda: len(printed()) == len(relay.delivered))

        crew, total = report()
        while select.select([relay.far], [], [], 0)[0]:
            relay.carry(None, 0)
        relay.release(keep=0)
        wait_until(lambda: len(printed()) == len(relay.delivered))
        assert printed() == relay.delivered

plain = sum(28 + 1 + len(line) for line in lines)
sent = relay.billed["p"] + relay.billed["c"]
teaching = relay.billed["o"] + 35 * relay.count["o"]
print(crew)
assert total == dict(bulletins=600, plain=plain, sent=sent, teaching=teaching, net_saved=plain - sent - teaching,
                     catch_up=0)
assert total["net_saved"] > plain / 2
