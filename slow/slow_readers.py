#!/usr/bin/env python3
"""Checks callers who read slowly or not at all, over real sockets and in real time.

Run it with PROGRAM=tmp/main PORT=7000. It takes 17 minutes, and uses the next 30 ports or so.
"""
import binascii
import multiprocessing
import pathlib
import random
import socket
import sys
import time
from concurrent.futures import ThreadPoolExecutor

sys.path.insert(0, str(pathlib.Path(__file__).parent.parent / "test"))
from harness import (
    FIRST_PORT, TWO_ROUTES, a_shutdown_tells_waiters_and_resets_pairs, is_connected, pacific_map,
    read_until_close_or_reset, reset, run_checks, send_and_close,
)

POOL = ThreadPoolExecutor(3)


def patient_pair(relay, call):
    callers = relay.pair("member0", "tokyo", "oregon", call)
    for caller in callers:
        caller.settimeout(20 * 60)
    return callers


def reply_in_hexadecimal(server):
    while request := server.recv(4096):
        server.sendall(binascii.hexlify(request))
    server.shutdown(socket.SHUT_WR)


class Job:
    """A blocking server at oregon answers tokyo's 100 MB, and has been at it for two seconds."""

    def __init__(self, relay):
        self.requests = random.randbytes(100_000_000)
        self.tokyo, self.oregon = patient_pair(relay, "job")
        self.server = POOL.submit(reply_in_hexadecimal, self.oregon)
        POOL.submit(send_and_close, self.tokyo, self.requests)
        self.replies = POOL.submit(read_until_close_or_reset, self.tokyo)
        time.sleep(2)

    def expect_finished(self):
        received, ending = self.replies.result()
        assert received == binascii.hexlify(self.requests) and ending == "close", (len(received), ending)


def strand_a_job(relay):
    relay.load(pacific_map())
    job = Job(relay)
    relay.command("cut northern")
    relay.command("cut central")
    return job


def a_job_outlasts_a_break(relay, seconds):
    job = strand_a_job(relay)
    time.sleep(seconds)
    relay.command("repair northern")
    job.expect_finished()


def a_job_is_reset_after_15_minutes_without_a_route(relay):
    job = strand_a_job(relay)
    time.sleep(15 * 60 - 5)
    assert relay.count_listed("pair") == 1
    time.sleep(10)
    assert relay.count_listed("pair") == 0 and not is_connected(job.tokyo)
    assert isinstance(job.server.exception(65), ConnectionError)


def a_job_outlasts_a_flow(relay):
    segment = "segment x tokyo oregon 8000km 100Mbps member0=1 member1=999"
    relay.load(["station tokyo", "station oregon", segment])
    job = Job(relay)
    assert " rate=100kbps " in relay.command("flow bulk member1 tokyo oregon 100Mbps")[0]
    time.sleep(90)
    relay.command("stop bulk")
    job.expect_finished()


def read_slowly(caller, bytes_a_second, seconds):
    received = b""
    for _ in range(seconds):
        received += caller.recv(bytes_a_second) if bytes_a_second else b""
        time.sleep(1)
    return received


def a_slow_reader_gets_everything(relay, bytes_a_second):
    relay.load(pacific_map())
    tokyo, oregon = patient_pair(relay, "slow")
    data = random.randbytes(30_000_000)
    POOL.submit(send_and_close, tokyo, data)
    first = read_slowly(oregon, bytes_a_second, 200)
    assert relay.count_listed("pair") == 1
    rest, ending = read_until_close_or_reset(oregon)
    assert first + rest == data and ending == "close", (len(first + rest), ending)


def a_slow_reader_gets_the_last_bytes(relay):
    """Both callers have closed, and about half of these bytes wait in the relay's socket."""
    relay.load(pacific_map())
    tokyo, oregon = patient_pair(relay, "slow")
    data = random.randbytes(250_000)
    send_and_close(oregon, b"")
    send_and_close(tokyo, data)
    time.sleep(600)
    received, ending = read_until_close_or_reset(oregon)
    assert received == data and ending == "close", (len(received), ending)


def a_slow_reader_can_be_dropped(relay):
    relay.load(pacific_map())
    tokyo, oregon = patient_pair(relay, "slow")
    POOL.submit(send_and_close, tokyo, bytes(30_000_000))
    read_slowly(oregon, 1000, 100)
    assert relay.command("drop member0 slow") == ["ok pairs=1 waiting=0"]
    time.sleep(1)
    assert not is_connected(tokyo) and not is_connected(oregon)
    assert read_until_close_or_reset(oregon)[1] == "reset"


def only_a_reset_gives_up_on_a_caller_who_reads_nothing(relay):
    """A write waits for the first of these callers, and a reset for the second."""
    relay.load(TWO_ROUTES)
    (sender, first), (broken_sender, second) = relay.pair("member0"), relay.pair("member0")
    sender.sendall(bytes(900_000))
    broken_sender.sendall(bytes(250_000))
    time.sleep(1)
    reset(broken_sender)

    time.sleep(50)
    assert is_connected(first) and is_connected(second)
    assert relay.count_listed("pair") == 1
    time.sleep(15)
    assert is_connected(sender) and is_connected(first) and not is_connected(second)


CASES = [
    (a_job_outlasts_a_break, 90),
    (a_job_outlasts_a_break, 600),
    (a_job_is_reset_after_15_minutes_without_a_route,),
    (a_job_outlasts_a_flow,),
    (a_slow_reader_gets_everything, 1000),
    (a_slow_reader_gets_everything, 0),
    (a_slow_reader_gets_the_last_bytes,),
    (a_slow_reader_can_be_dropped,),
    (only_a_reset_gives_up_on_a_caller_who_reads_nothing,),
]


def run_on_own_relay(number, check, *arguments):
    def case(relay):
        check(relay, *arguments)

    case.__name__ = " ".join([check.__name__, *map(str, arguments)])
    run_checks([case, a_shutdown_tells_waiters_and_resets_pairs], port=FIRST_PORT + 2 * number)


if __name__ == "__main__":
    workers = [multiprocessing.Process(target=run_on_own_relay, args=(n, *case)) for n, case in enumerate(CASES)]
    for worker in workers:
        worker.start()
    for worker in workers:
        worker.join()
    sys.exit(any(worker.exitcode for worker in workers))
