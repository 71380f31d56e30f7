#!/usr/bin/env python3
# A session with no key asks for bulletins 30,000 times a second, and publishing has to go on.
import contextlib, itertools, random, subprocess, sys, threading, time

sys.dont_write_bytecode = True
from protocol import LOOPBACK, PROGRAM, Crew, address, broker, connect, publish, running

rng = random.Random(1)
PLACES = ["Dome C", "Vostok", "the depot", "mile 212", "the ridge", "Concordia", "the flag line"]
SKIES = ["blowing snow", "visibility poor", "whiteout before midnight", "clear and calm", "ice fog"]


def forecast():
    return "".join(f"{rng.choice(PLACES)}: {rng.choice(SKIES)}, wind at {rng.randrange(60)} knots, "
                   f"{rng.randrange(-70, -20)} degrees. " for _ in range(30))[:1024].encode()


class Stranger(Crew):
    # It confirms every offer that 300 forecasts bring.
    def __init__(self):
        super().__init__(b"wx", catches_up=True)
        base = connect()
        for _ in range(300):
            publish(base, b"wx " + forecast())
            while (datagram := self.receive())[:1] not in b"nd":
                if datagram[:1] == b"o":
                    self.confirm(datagram)

    @contextlib.contextmanager
    def flooding(self, firsts):
        requests = itertools.cycle(b"F" + self.id + b"\0" + first.to_bytes(8, "big") + b"\10" for first in firsts)
        done = threading.Event()

        def flood():
            started = time.monotonic()
            for batch in range(60 * 1000):
                for _ in range(30):
                    self.client.send(next(requests))
                if done.wait(max(started + batch / 1000 - time.monotonic(), 0)):
                    return

        thread = threading.Thread(target=flood)
        thread.start()
        try:
            yield
        finally:
            done.set()
            thread.join()


for reach in [8, 100]:
    with broker(), running("subscribe", "--broker", address(LOOPBACK), "route", stdout=subprocess.PIPE,
                           stderr=subprocess.PIPE) as crew:
        assert b"subscribed" in crew.stderr.readline()
        stranger = Stranger()
        with stranger.flooding(range(300 - reach, 293, 4)):
            time.sleep(1)
            for number in range(5):
                started = time.monotonic()
                subprocess.run([PROGRAM, "publish", "--broker", address(LOOPBACK), "route", str(number)],
                               check=True, timeout=10)
                assert crew.stdout.readline() == b"route %d\n" % number
                print(f"publishing in a flood for the latest {reach}: {time.monotonic() - started:.1f} s")
