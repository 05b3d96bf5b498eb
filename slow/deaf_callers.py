#!/usr/bin/env python3
"""Checks the one-minute limits over real sockets. Run it with PROGRAM=tmp/main PORT=7000."""
import pathlib
import sys
import time

sys.path.insert(0, str(pathlib.Path(__file__).parent.parent / "test"))
from run import TWO_ROUTES, is_connected, main, pair, reset


def a_caller_who_reads_nothing_is_reset_after_a_minute(operator):
    """A write waits for the first of these callers, and a reset for the second."""
    operator.load(TWO_ROUTES)
    (sender, first), (broken_sender, second) = pair("member0"), pair("member0")
    sender.sendall(bytes(900_000))
    broken_sender.sendall(bytes(250_000))
    time.sleep(1)
    reset(broken_sender)

    time.sleep(50)
    assert is_connected(first) and is_connected(second)
    assert sum(line.startswith("pair") for line in operator.command("status")) == 1
    time.sleep(15)
    assert not any(is_connected(caller) for caller in [sender, first, second])


main([a_caller_who_reads_nothing_is_reset_after_a_minute])
