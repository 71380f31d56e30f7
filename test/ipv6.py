#!/usr/bin/env python3
# Subscribes to the real broker over IPv6, and checks its report against the bytes that were carried.
import os, socket, sys

sys.dont_write_bytecode = True
from protocol import broker, connect, publish, read, report, subscribe

HOST, HEADERS = "::1", 40 + 8
LINE = b"route crevasse field reported east of the flag line, keep to the marked route"

try:
    socket.socket(socket.AF_INET6, socket.SOCK_DGRAM).bind((HOST, 0))
except OSError:
    with open(os.environ["SKIP_FILE"], "w") as reason:
        reason.write("this machine has no IPv6 loopback address")
    sys.exit(0)

with broker(host=HOST):
    base, crew = connect(HOST), subscribe(b"route", HOST)
    sent, teaching = 0, 0
    for _ in range(10):
        publish(base, LINE)
        while (datagram := crew.receive())[:1] == b"o":
            teaching += HEADERS + len(datagram)
            teaching += HEADERS + crew.confirm(datagram)
        assert read(crew.table, datagram) == LINE
        sent += HEADERS + len(datagram)

    plain = 10 * (HEADERS + 1 + len(LINE))
    total = dict(bulletins=10, plain=plain, sent=sent, teaching=teaching, net_saved=plain - sent - teaching,
                 catch_up=0)
    assert report(HOST) == [dict(phrases=1, **total), total]
