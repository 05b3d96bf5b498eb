#!/usr/bin/env python3
"""Checks the built relay over real sockets: half-closes, resets, real time and the largest sizes."""
import contextlib
import itertools
import random
import socket
import time
from concurrent.futures import ThreadPoolExecutor

from harness import (
    MEMBERS, MOST_PAIRS, TWO_ROUTES, a_shutdown_tells_waiters_and_resets_pairs, connect, expect_error,
    expect_reset, has_heard, largest_map, read_line, read_until_close, read_until_close_or_reset, reset,
    run_checks, send_and_close, token, wait_for,
)

LONG_ROUTE = [  # It takes 0.6 s from a to b.
    *(f"station {name}" for name in "axyb"),
    *(f"segment {one}{other} {one} {other} 40000km 10Gbps member0=1" for one, other in ["ax", "xy", "yb"]),
]


def a_reply_follows_a_half_close(relay):
    relay.load(TWO_ROUTES)
    relay.command("cut short")
    west, east = relay.pair("member0")
    start = time.monotonic()
    send_and_close(west, b"ping")
    assert read_until_close(east) == b"ping"
    send_and_close(east, b"pong")
    assert read_until_close(west) == b"pong"
    assert time.monotonic() - start >= 0.3


def a_caller_who_closes_while_it_waits_is_told_why(relay):
    relay.load(TWO_ROUTES)
    for request in [b"request", b"", bytes(100_000)]:
        first = relay.dial("member0", "a", "q")
        send_and_close(first, request)
        expect_error(first, "you closed before a partner came")
        assert not any("call=q" in line for line in relay.command("status"))

    second = relay.dial("member0", "b", "q")
    relay.wait_until_listed("waiting", 1)
    third = relay.dial("member0", "a", "q")
    send_and_close(third, b"request")
    assert read_until_close_or_reset(second) == (b"paired a\nrequest", "close")
    send_and_close(second, b"reply")
    assert read_until_close_or_reset(third) == (b"paired b\nreply", "close")


def a_caller_who_closes_as_its_partner_dials_gets_one_answer(relay):
    relay.load(TWO_ROUTES)
    for n in range(100):
        west = relay.dial("member0", "a", f"call{n}")
        relay.wait_until_listed("waiting", 1)
        east = connect(relay.caller_port)
        steps = [(west, b"request"), (east, f"dial {token('member0')} b call{n}\nreply".encode())]
        for caller, data in steps if n % 2 else reversed(steps):
            send_and_close(caller, data)

        too_soon = (b"error you closed before a partner came\n", "close")
        paired = [(b"paired b\nreply", "close"), (b"paired a\nrequest", "close")]
        answers = [read_until_close_or_reset(west), read_until_close_or_reset(east)]
        assert answers in (paired, [too_soon, too_soon]), answers


def a_reset_is_passed_on(relay):
    relay.load(TWO_ROUTES)
    west, east = relay.pair("member0")
    west.sendall(b"half a message")
    assert east.recv(4) == b"half"
    reset(west)
    expect_reset(east)


def a_reset_behind_a_backlog_is_passed_on(relay):
    relay.load(TWO_ROUTES)
    west, east = relay.pair("member1")
    relay.command("cut short")
    west.settimeout(0.5)
    with contextlib.suppress(TimeoutError):
        west.sendall(bytes(50_000_000))
    reset(west)
    time.sleep(0.2)
    relay.command("repair short")
    expect_reset(east)


def a_late_reader_gets_everything(relay):
    """Both callers have closed while most of the bytes are still in the relay's socket."""
    relay.load(TWO_ROUTES)
    west, east = relay.pair("member0")
    data = random.randbytes(1_000_000)
    send_and_close(east, b"")
    send_and_close(west, data)
    time.sleep(5)
    assert read_until_close(east) == data


def a_pair_lasts_until_a_late_reader_has_its_bytes(relay):
    """Tries each way for both to close, and each thing that can then happen to the one who's behind."""
    relay.load(TWO_ROUTES)
    cases = list(itertools.product([10, 250_000], ["half-close", "gone"], ["read", "reset", "drop"]))
    data = random.randbytes(250_000)
    pairs = [relay.pair("member0", call=f"call{n}") for n in range(len(cases))]
    for (size, _, _), (west, _) in zip(cases, pairs):
        send_and_close(west, data[:size])
    time.sleep(2)
    for (_, sender, _), (west, east) in zip(cases, pairs):
        if sender == "gone":
            west.close()
        east.sendall(b"more")
    time.sleep(0.5)
    for _, east in pairs:
        east.sendall(b"more")
        east.shutdown(socket.SHUT_WR)
    time.sleep(1)
    relay.wait_until_listed("pair", sum(size > 10 for size, _, _ in cases))

    for n, ((size, _, step), (_, east)) in enumerate(zip(cases, pairs)):
        if step == "read":
            assert read_until_close_or_reset(east) == (data[:size], "close"), cases[n]
        elif step == "reset":
            reset(east)
        elif size > 10:
            assert relay.command(f"drop member0 call{n}")[-1] == "ok pairs=1 waiting=0"
            time.sleep(0.5)
            expect_reset(east)
    relay.wait_until_listed("pair", 0)


def a_blocking_server_is_not_left_hanging_by_a_partner_who_has_gone(relay):
    """It reads nothing until its reply has been taken, and the relay has nowhere to send that."""
    relay.load(TWO_ROUTES)
    west, east = relay.pair("member0")
    west.settimeout(2)
    with contextlib.suppress(TimeoutError):
        west.sendall(bytes(50_000_000))
    reset(west)
    east.sendall(bytes(10_000_000))
    expect_reset(east)


def a_reset_that_a_write_sees_first_is_passed_on(relay):
    """The system reports a reset only once, and the relay's next read mustn't take it for a close."""
    relay.load(TWO_ROUTES)
    sizes = list(itertools.product([0, 30_000, 150_000], [10, 600_000]))
    for pause in [0, 0.02, 0.5]:
        pairs = [relay.pair("member0") for _ in sizes]
        for (west, east), (west_size, east_size) in zip(pairs, sizes):
            west.sendall(bytes(west_size))
            east.sendall(bytes(east_size))
        time.sleep(pause)
        for west, _ in pairs:
            reset(west)
        for _, east in pairs:
            expect_reset(east)


def a_reset_waits_for_a_late_reader(relay):
    """About half of these bytes fit in the reader's buffer, and the rest wait in the relay's."""
    relay.load(TWO_ROUTES)
    west, east = relay.pair("member0")
    data = random.randbytes(250_000)
    west.sendall(data)
    time.sleep(1)
    reset(west)
    time.sleep(0.5)
    received, ending = read_until_close_or_reset(east)
    assert (received, ending) == (data, "reset"), (len(received), ending)


def a_close_stays_clean_though_the_partner_was_writing(relay):
    """The partner's bytes find the caller gone while its close is still crossing."""
    relay.load(LONG_ROUTE)
    west, east = relay.pair("member0")
    for _ in range(2):
        east.sendall(b"more")
        time.sleep(0.1)
    time.sleep(0.1)
    west.sendall(b"goodbye")
    west.close()
    assert read_until_close_or_reset(east) == (b"goodbye", "close")


def every_ending_arrives_as_it_was_sent(relay):
    """Tries each way to end a stream against each kind of partner. All its bytes come first."""
    relay.load(LONG_ROUTE)
    endings = {
        "half-close": lambda caller: caller.shutdown(socket.SHUT_WR),
        "close": socket.socket.close,
        "reset": reset,
    }

    # In seconds, with the ending at 0.5. The partner's writes reach the sender after that, either
    # while the ending is crossing or once it has arrived.
    write_times = [(), (0.2, 0.3), (0.6, 0.7)]
    read_times = [0.8, 2.5]
    cases = list(itertools.product([10, 250_000], endings, write_times, read_times))

    def problem(case, callers):
        (size, ending, writes, read_time), (west, east) = case, callers
        data = random.randbytes(size)
        west.sendall(data)
        start = time.monotonic()
        for when in sorted([0.5, *writes, read_time]):
            time.sleep(max(start + when - time.monotonic(), 0))
            if when == 0.5:
                endings[ending](west)
            elif when in writes:
                east.sendall(b"more")
        received, seen = read_until_close_or_reset(east)
        if received != data or (seen == "reset") != (ending == "reset"):
            return f"{case}: {len(received)} bytes, then a {seen}"

    pairs = [relay.pair("member0") for _ in cases]
    with ThreadPoolExecutor(len(cases)) as pool:
        problems = list(filter(None, pool.map(problem, cases, pairs)))
    assert not problems, "\n".join(problems)


def rates_hold_in_real_time(relay):
    """Each pair sends two seconds' worth, both ways. The upper bound allows for a busy machine."""
    relay.load(TWO_ROUTES)
    streams = []
    for member, size in [("member0", 15_000_000), ("member1", 5_000_000)]:
        west, east = relay.pair(member)
        streams += [(west, east, random.randbytes(size)), (east, west, random.randbytes(size))]

    def receive(caller, data):
        assert caller.makefile("rb").read(len(data)) == data
        return time.monotonic() - start

    start = time.monotonic()
    with ThreadPoolExecutor(8) as pool:
        times = [pool.submit(receive, receiver, data) for _, receiver, data in streams]
        for sender, _, data in streams:
            pool.submit(sender.sendall, data)
    seconds = [each.result() for each in times]
    assert all(2.0 <= each < 6.0 for each in seconds), seconds
    print("  two seconds' worth took", [round(each, 3) for each in seconds])


def a_stream_survives_a_flapping_segment(relay):
    relay.load(TWO_ROUTES)
    west, east = relay.pair("member0")
    data = random.randbytes(20_000_000)
    with ThreadPoolExecutor(2) as pool:
        pool.submit(send_and_close, west, data)
        received = pool.submit(read_until_close, east)
        while not received.done():
            relay.command(f"{random.choice(['cut', 'repair'])} short")
            time.sleep(0.03)
    assert received.result() == data


def the_largest_map_carries_the_most_callers(relay):
    assert relay.load(largest_map()) == ["ok stations=1000 segments=2000"]

    pairs = [relay.pair(MEMBERS[n % 3], f"s{n}", f"s{999 - n}", f"call{n}") for n in range(MOST_PAIRS)]
    start = time.monotonic()
    relay.command(f"cut {1998:064}")
    report = relay.command(f"cut {1999:064}")
    print(f"  two cuts took {time.monotonic() - start:.2f} s")
    assert len(report) == MOST_PAIRS + 1 and all(" limit=" in line for line in report[:-1])

    for n, (west, east) in enumerate(pairs):
        send_and_close(west, f"east {n}".encode())
        send_and_close(east, f"west {n}".encode())
    for n, (west, east) in enumerate(pairs):
        assert (read_until_close(west), read_until_close(east)) == (b"west %d" % n, b"east %d" % n)


def expect_full(relay, member):
    expect_error(relay.dial(member, "a", "wait"), "the relay is full")


def a_member_has_at_most_500_callers(relay):
    relay.load(TWO_ROUTES)
    waiters = []
    relay.add_waiters(waiters, "member2", 500)
    expect_error(relay.dial("member2", "a", "call"), "a member has at most 500 callers")
    relay.pair("member0")


def two_busy_members_leave_the_third_its_places(relay):
    relay.load(TWO_ROUTES)
    waiters = []
    relay.add_waiters(waiters, "member2", 500)
    expect_error(relay.dial("member2", "a", "call"), "a member has at most 500 callers")
    relay.add_waiters(waiters, "member1", 480)
    expect_full(relay, "member1")

    pairs = [relay.pair("member0") for _ in range(10)]
    for west, east in pairs:
        west.sendall(b"hello\n")
        assert read_line(east) == "hello\n"
    expect_full(relay, "member0")


def a_freed_place_stays_kept_or_open(relay):
    relay.load(TWO_ROUTES)
    waiters = []
    for member, count in [("member2", 500), ("member1", 480), ("member0", 20)]:
        relay.add_waiters(waiters, member, count)

    waiters.pop().close()
    relay.wait_until_listed("waiting", 999)
    expect_full(relay, "member1")
    relay.add_waiters(waiters, "member0", 1)

    waiters.pop(0).close()
    relay.wait_until_listed("waiting", 999)
    relay.add_waiters(waiters, "member1", 1)


def connections_without_a_place_take_none(relay):
    """The load tests go on dialing, and send without waiting for an answer."""
    relay.load(TWO_ROUTES)
    waiters = []
    relay.add_waiters(waiters, "member2", 500)
    relay.add_waiters(waiters, "member1", 480)
    silent = [connect(relay.caller_port) for _ in range(100)]
    refused = [relay.dial("member1", "a", "wait") for _ in range(100)]
    for _ in range(20):
        for caller in refused:
            caller.sendall(bytes(1000))
        relay.add_waiters(waiters, "member0", 1)

    assert all(read_line(caller) == "error the relay is full\n" for caller in refused)
    assert not has_heard(silent + waiters)
    expect_error(relay.dial("member2", "a", "wait"), "a member has at most 500 callers")


def members_who_dial_at_once_each_get_their_kept_places(relay):
    relay.load(TWO_ROUTES)
    dials = ["member0", "member1"] * 60 + ["member2"] * 16
    with ThreadPoolExecutor(16) as pool:
        callers = list(pool.map(lambda member: relay.dial(member, "a", "wait"), dials))

    relay.wait_until_listed("waiting", 100)
    assert relay.count_listed("waiting member=member2 ") == 16
    wait_for(36, lambda: len(has_heard(callers)), "callers who were refused")
    assert [read_line(caller) for caller in has_heard(callers)] == ["error the relay is full\n"] * 36


def expect_places(relay, counts):
    """Has each member in turn take all the places that it can."""
    relay.load(TWO_ROUTES)
    waiters = []
    for member, count in zip(MEMBERS, counts):
        relay.add_waiters(waiters, member, count)
        expect_full(relay, member)


def of_100_places_16_are_kept_for_each_member(relay):
    expect_places(relay, [68, 16, 16])


def kept_places_are_there_when_files_are_short(relay):
    """160 files are enough for 100 connections, of which the operators' port takes 32."""
    expect_places(relay, [46, 11, 11])


run_checks([
    the_largest_map_carries_the_most_callers,
    a_member_has_at_most_500_callers,
    two_busy_members_leave_the_third_its_places,
    a_freed_place_stays_kept_or_open,
    connections_without_a_place_take_none,
    a_reply_follows_a_half_close,
    a_caller_who_closes_while_it_waits_is_told_why,
    a_caller_who_closes_as_its_partner_dials_gets_one_answer,
    a_reset_is_passed_on,
    a_late_reader_gets_everything,
    a_reset_behind_a_backlog_is_passed_on,
    a_pair_lasts_until_a_late_reader_has_its_bytes,
    a_blocking_server_is_not_left_hanging_by_a_partner_who_has_gone,
    a_reset_that_a_write_sees_first_is_passed_on,
    a_reset_waits_for_a_late_reader,
    a_close_stays_clean_though_the_partner_was_writing,
    every_ending_arrives_as_it_was_sent,
    rates_hold_in_real_time,
    a_stream_survives_a_flapping_segment,
    a_shutdown_tells_waiters_and_resets_pairs,
])
run_checks(
    [
        of_100_places_16_are_kept_for_each_member,
        members_who_dial_at_once_each_get_their_kept_places,
        a_shutdown_tells_waiters_and_resets_pairs,
    ],
    settings={"STET_MEMORY": "1000M"},
)
run_checks([kept_places_are_there_when_files_are_short, a_shutdown_tells_waiters_and_resets_pairs], files=160)
