#!/usr/bin/env python3
# Stops the real broker while it's sending a bulletin to a thousand subscribers.
import sys

sys.dont_write_bytecode = True
from protocol import broker, connect, publish, raise_file_limit, subscribe

LINE = b"route crevasse field reported east of the flag line, keep to the marked route"

raise_file_limit()
with broker("--max-per-address", "1000"):
    crews = [subscribe(b"route") for _ in range(1000)]

    # The publisher is answered first, so SIGTERM comes while the copies are going out.
    publish(connect(), LINE)

missed = sum(crew.receive() != b"p" + LINE for crew in crews)
assert missed == 0, f"{missed} crews weren't sent the bulletin"
assert all(crew.is_told_goodbye() for crew in crews)
with open("broker.log") as log:
    assert log.read().splitlines()[-1].startswith("total bulletins=1000 ")
