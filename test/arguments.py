#!/usr/bin/env python3
# Gives the real commands arguments that aren't UTF-8, as a terminal in Latin-1 would.
import subprocess, sys

sys.dont_write_bytecode = True
from protocol import LOOPBACK, PROGRAM, address, broker, subscribe

# The program is handed U+10FEB0 for a stray byte 0xb0, so that character is a hard case too.
ESCAPE = "\U0010feb0".encode()


def run(command, *arguments):
    return subprocess.run([PROGRAM, command, "--broker", address(LOOPBACK), "--", *arguments],
                          capture_output=True, timeout=30)


with broker():
    crew = subscribe("météo ".encode() + ESCAPE)

    for topic, text in [("météo".encode(), b"-40\xb0C"), (ESCAPE, ESCAPE), (ESCAPE, bytes(range(1, 256))),
                        (ESCAPE, b"\xb0" * 1024)]:
        assert run("publish", topic, text).returncode == 0
        while (datagram := crew.receive())[:1] == b"o":
            pass
        assert datagram == b"p" + topic + b" " + text, datagram

    for refused in [run("publish", b"m\xe9t\xe9o", b"calm"), run("subscribe", b"route", b"m\xe9t\xe9o")]:
        assert refused.returncode == 2 and b"UTF-8" in refused.stderr
