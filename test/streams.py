#!/usr/bin/env python3
# Has the real subscriber write a missed line to a pipe whose reader is reading, stalled or gone.
import contextlib, os, select, subprocess, sys, time

sys.dont_write_bytecode = True
from protocol import PROGRAM, StandIn


# Yields a subscriber, its broker, and both ends of the pipe that has its output and its errors.
@contextlib.contextmanager
def subscribed():
    stand_in, (reader, writer) = StandIn(), os.pipe()
    command = [PROGRAM, "subscribe", "--broker", stand_in.address, "--catch-up", "0", "météo"]
    with subprocess.Popen(command, stdout=writer, stderr=writer) as subscriber, open(reader, "rb") as output:
        try:
            stand_in.accept()
            assert b"subscribed" in output.readline()
            yield subscriber, stand_in, output, writer
        finally:
            subscriber.kill()


# Sends the third bulletin, and word that none is kept.
def lose_two(stand_in):
    stand_in.send_copy(2, "météo calme".encode())
    stand_in.send(b"s", bytes(8) + (3).to_bytes(8, "big") + bytes(2))
    assert stand_in.receive() == b"F" + stand_in.id + bytes(9) + b"\2"


def expect_goodbye(subscriber, stand_in, exit_code):
    assert stand_in.receive() == b"L" + stand_in.id
    assert subscriber.wait(20) == exit_code


def stop(subscriber, stand_in):
    time.sleep(0.2)
    subscriber.terminate()
    expect_goodbye(subscriber, stand_in, exit_code=0)


def a_missed_line_comes_at_its_place_in_the_output():
    with subscribed() as (subscriber, stand_in, output, _):
        lose_two(stand_in)
        assert output.readline() + output.readline() == "missed 2 on météo\nmétéo calme\n".encode()
        stop(subscriber, stand_in)


def a_stalled_reader_does_not_keep_a_subscriber_from_stopping():
    with subscribed() as (subscriber, stand_in, _, writer):
        while select.select([], [writer], [], 0)[1]:
            os.write(writer, bytes(select.PIPE_BUF))
        lose_two(stand_in)
        stop(subscriber, stand_in)


def a_subscriber_whose_reader_is_gone_says_goodbye_and_fails():
    with subscribed() as (subscriber, stand_in, output, _):
        output.close()
        lose_two(stand_in)
        expect_goodbye(subscriber, stand_in, exit_code=1)


a_missed_line_comes_at_its_place_in_the_output()
a_stalled_reader_does_not_keep_a_subscriber_from_stopping()
a_subscriber_whose_reader_is_gone_says_goodbye_and_fails()
