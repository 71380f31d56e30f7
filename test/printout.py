#!/usr/bin/env python3
# Reads the real subscriber's output back as README.md says to, for the largest and oddest bulletins.
import random, re, subprocess, sys

sys.dont_write_bytecode = True
from protocol import LOOPBACK, address, broker, connect, publish, report, running

rng = random.Random(1)
TOPIC = b"t" * 64
texts = [b"\n" * 1024] * 21 + [b"\n\t" * 512, bytes(range(256)) * 4, b""]
texts += [bytes(rng.choices(b"\n\n\t\r a\xff", k=rng.choice([1, 2, 5, 1024]))) for _ in range(200)]

with broker(), running("subscribe", "--broker", address(LOOPBACK), TOPIC,
                       stdout=subprocess.PIPE, stderr=subprocess.PIPE) as subscriber:
    assert b"subscribed" in subscriber.stderr.readline()
    base, output = connect(), b""
    for text in texts:
        publish(base, TOPIC + b" " + text)
        output += subscriber.stdout.read1()
    assert report()[-1]["sent"] < report()[-1]["plain"]

output += subscriber.stdout.read()
parts = re.split(rb"\n(?!\t)", output)[:-1]
assert [part.replace(b"\n\t", b"\n").split(b" ", 1) for part in parts] == [[TOPIC, text] for text in texts]
