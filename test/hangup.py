#!/usr/bin/env python3
# Hangs up on the real subscriber and broker, by a signal and by closing their terminals.
import contextlib, fcntl, os, pty, signal, subprocess, sys, termios, time

sys.dont_write_bytecode = True
from protocol import LOOPBACK, PROGRAM, address, broker, connect, publish, report, subscribe

SERVE = [PROGRAM, "serve", "--listen", address(LOOPBACK)]
SUBSCRIBE = [PROGRAM, "subscribe", "--broker", address(LOOPBACK), "wx", "route"]
NOTHING_SENT = dict(bulletins=0, plain=0, sent=0, teaching=0, net_saved=0, catch_up=0)

# This script may itself be run under nohup.
signal.signal(signal.SIGHUP, signal.SIG_DFL)


@contextlib.contextmanager
def started(command, stdout=subprocess.PIPE, stderr=subprocess.PIPE, **options):
    process = subprocess.Popen(command, stdin=subprocess.DEVNULL, stdout=stdout, stderr=stderr, **options)
    try:
        yield process
    finally:
        process.kill()
        process.wait()


# Yields the process, and the terminal that controls it and has its output and errors.
@contextlib.contextmanager
def on_a_terminal(command):
    near, far = pty.openpty()
    with open(near, "rb") as terminal, started(command, far, far, start_new_session=True,
                                               preexec_fn=lambda: fcntl.ioctl(1, termios.TIOCSCTTY, 0)) as process:
        os.close(far)
        yield process, terminal


def a_subscriber_whose_terminal_closes_stops_paying():
    with broker(), on_a_terminal(SUBSCRIBE) as (subscriber, terminal):
        assert b"subscribed" in terminal.readline()
        terminal.close()
        exit_code = subscriber.wait(20)
        publish(connect(), b"wx calm")
        assert report() == [NOTHING_SENT]
        assert exit_code == 0


def both_say_goodbye_at_sighup():
    with started(SERVE) as server:
        assert b"listening" in server.stdout.readline()
        with started(SUBSCRIBE) as subscriber:
            assert b"subscribed" in subscriber.stderr.readline()
            subscriber.send_signal(signal.SIGHUP)
            assert subscriber.wait(20) == 0 and report() == [NOTHING_SENT]

        crew = subscribe(b"wx route")
        server.send_signal(signal.SIGHUP)
        assert server.wait(20) == 0 and crew.is_told_goodbye()
        assert server.stdout.read().splitlines()[-1].startswith(b"total bulletins=0 ")


def a_broker_whose_terminal_closes_tells_its_crews():
    with on_a_terminal(SERVE) as (server, terminal):
        assert b"listening" in terminal.readline()
        crews = [subscribe(b"wx route") for _ in range(100)]
        terminal.close()
        assert server.wait(20) == 101  # Its totals were lost.
        assert all(crew.is_told_goodbye() for crew in crews)


# Output that can't be written holds up neither the goodbyes nor the exit for long.
def a_broker_stops_alike_when_it_cannot_print(stop, is_stalled):
    near, far = pty.openpty() if is_stalled else os.pipe()
    with open(near, "rb") as output, started(SERVE, far, far) as server:
        assert b"listening" in output.readline()
        crew = subscribe(b"wx route")
        if is_stalled:
            termios.tcflow(far, termios.TCOOFF)
        else:
            output.close()
        os.close(far)
        server.send_signal(stop)
        assert server.wait(30) == 101 and crew.is_told_goodbye()


def both_carry_on_under_nohup():
    with started(["nohup", *SERVE]) as server:
        assert b"listening" in server.stdout.readline()
        with started(["nohup", *SUBSCRIBE]) as subscriber:
            assert b"subscribed" in subscriber.stderr.readline()
            for process in [server, subscriber]:
                process.send_signal(signal.SIGHUP)
            time.sleep(0.5)
            publish(connect(), b"wx calm")
            assert subscriber.stdout.readline() == b"wx calm\n"
            assert [line["bulletins"] for line in report()] == [1, 1]

            subscriber.terminate()
            assert subscriber.wait(20) == 0 and b"subscrib" not in subscriber.stderr.read()
        server.terminate()
        assert server.wait(20) == 0


both_carry_on_under_nohup()
a_subscriber_whose_terminal_closes_stops_paying()
both_say_goodbye_at_sighup()
a_broker_whose_terminal_closes_tells_its_crews()
for stop in [signal.SIGTERM, signal.SIGHUP]:
    for is_stalled in [False, True]:
        a_broker_stops_alike_when_it_cannot_print(stop, is_stalled)
