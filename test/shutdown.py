#!/usr/bin/env python3
# Stops the real broker while it's sending a bulletin to a thousand subscribers.
import resource, sys

sys.dont_write_bytecode = True
from protocol import broker, connect, get_ticket, publish

LINE = b"route crevasse field reported east of the flag line, keep to the marked route"

hard_limit = resource.getrlimit(resource.RLIMIT_NOFILE)[1]
resource.setrlimit(resource.RLIMIT_NOFILE, (min(4096, hard_limit), hard_limit))

with broker("--max-per-address", "1000"):
    crews = [connect() for _ in range(1000)]
    for crew in crews:
        crew.send(b"S" + get_ticket(crew, b"crew") + b"route")
        assert crew.recv(2000) == b"acrew"

    # The publisher is answered first, so SIGTERM comes while the copies are going out.
    publish(connect(), LINE)

missed = sum(crew.recv(2000) != b"p" + LINE for crew in crews)
assert missed == 0, f"{missed} crews weren't sent the bulletin"
assert all(crew.recv(2000) == b"xcrew\1" for crew in crews)
with open("broker.log") as log:
    assert log.read().splitlines()[-1].startswith("total bulletins=1000 ")
