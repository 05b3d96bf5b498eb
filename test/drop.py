#!/usr/bin/env python3
"""Checks dropping a call on the built relay: how connections end, their places, and the largest sizes."""
import contextlib
import socket
import time

from run import (
    CALLER_PORT, TWO_ROUTES, add_waiters, dial, expect_error, expect_reset, expect_waiting, has_heard,
    is_connected, largest_map, main, pair, read_line, read_to_ending, reset, send_and_close, token,
)

DROPPED = "an operator dropped this call"


def expect_disconnected(callers):
    """They don't read, so only the drop can end their connections."""
    deadline = time.monotonic() + 20
    while any(is_connected(caller) for caller in callers):
        assert time.monotonic() < deadline, "a dropped caller is still connected"
        time.sleep(0.05)


def a_waiting_caller_is_told_whatever_it_has_sent(operator):
    operator.load(TWO_ROUTES)
    waiters = []
    add_waiters(operator, waiters, "member0", 3)
    waiters[1].sendall(b"request")
    waiters[2].sendall(bytes(100_000))
    assert operator.command("drop member0 wait") == ["ok pairs=0 waiting=3"]
    for waiter in waiters:
        expect_error(waiter, DROPPED)


def a_paired_caller_is_reset_and_hears_no_words(operator):
    operator.load(TWO_ROUTES)
    idle, closed_one, closed_both = (pair("member1") for _ in range(3))
    operator.command("cut short")
    for caller in [closed_one[0], *closed_both]:
        send_and_close(caller, b"stranded")
    time.sleep(0.2)

    assert operator.command("drop member1 call\nrepair short") == ["ok pairs=3 waiting=0"]
    assert operator.lines.readline() == "ok\n"
    for caller in [*idle, *closed_one, *closed_both]:
        assert read_to_ending(caller) == (b"", "reset")


def a_caller_who_awaits_a_reply_is_reset(operator):
    operator.load(TWO_ROUTES)
    west, east = pair("member0")
    send_and_close(west, b"ping")
    assert read_to_ending(east) == (b"ping", "close")
    assert operator.command("drop member0 call") == ["ok pairs=1 waiting=0"]
    assert read_to_ending(west) == (b"", "reset")
    try:
        for _ in range(400):
            east.sendall(b"pong")
            time.sleep(0.05)
    except ConnectionError:
        return
    raise AssertionError("a dropped caller could go on sending")


def a_drop_does_not_wait_for_callers_who_read_nothing(operator):
    """The first pair's bytes wait in the relay's socket, and the second's hold up its writes too."""
    operator.load(TWO_ROUTES)
    behind, blocked = pair("member0"), pair("member0")
    for callers, size in [(behind, 250_000), (blocked, 50_000_000)]:
        for caller in callers:
            caller.settimeout(1)
            with contextlib.suppress(TimeoutError):
                caller.sendall(bytes(size))

    assert operator.command("drop member0 call") == ["ok pairs=2 waiting=0"]
    expect_disconnected([*behind, *blocked])
    for caller in [*behind, *blocked]:
        received, ending = read_to_ending(caller)
        assert not any(received) and ending == "reset", ending


def a_caller_who_is_not_listed_goes_only_with_one_who_is(operator):
    """Its partner has broken off, and its reset is waiting for it to read."""
    operator.load(TWO_ROUTES)
    west, east = pair("member0", call="wait")
    west.sendall(bytes(250_000))
    time.sleep(1)
    reset(west)
    while any(line.startswith("pair") for line in operator.command("status")):
        time.sleep(0.05)

    operator.socket.sendall(b"drop member0 wait\n")
    assert operator.lines.readline() == "error there's no call wait for member0\n"
    time.sleep(0.3)
    assert is_connected(east)

    waiters = []
    add_waiters(operator, waiters, "member0", 1)
    assert operator.command("drop member0 wait") == ["ok pairs=0 waiting=1"]
    expect_disconnected([east])


def the_places_of_500_waiting_callers_come_free(operator):
    operator.load(TWO_ROUTES)
    old = []
    add_waiters(operator, old, "member1", 500)
    expect_error(dial("member1", "a", "wait"), "a member has at most 500 callers")
    assert operator.command("drop member1 wait") == ["ok pairs=0 waiting=500"]
    for caller in old:
        expect_error(caller, DROPPED)

    new = []
    add_waiters(operator, new, "member1", 500)
    assert not has_heard(new)


def the_places_of_500_paired_callers_are_free_by_the_reply(operator):
    operator.load(TWO_ROUTES)
    old = [caller for _ in range(250) for caller in pair("member1")]
    new = [socket.create_connection(("127.0.0.1", CALLER_PORT), timeout=60) for _ in range(500)]
    assert operator.command("drop member1 call") == ["ok pairs=250 waiting=0"]
    for caller in new:
        caller.sendall(f"dial {token('member1')} a call\n".encode())

    expect_waiting(operator, 500)
    assert not has_heard(new)
    for caller in old:
        expect_reset(caller)


def the_largest_call_is_dropped_from_the_largest_map(operator):
    """There are the most callers and flows, and every route has about 1,000 segments."""
    operator.load(largest_map())
    for n in range(500):
        operator.command(f"flow f{n} member{n % 64} s{n % 5} s{999 - n % 5} {100 + 13 * n}kbps")
    dropped = [pair("member0", "s0", "s999") for _ in range(250)]
    kept = [pair(f"member{1 + n % 2}", "s0", "s999") for n in range(230)]
    kept += [pair("member2", "s0", "s999", "other") for _ in range(20)]
    operator.command(f"cut {1998:064}")
    operator.command(f"cut {1999:064}")

    start = time.monotonic()
    reply = operator.command("drop member0 call")
    assert reply[-1] == "ok pairs=250 waiting=0"
    assert [line.split()[0] for line in reply[:-1]] == ["pair"] * 250 + ["flow"] * 500
    for west, east in dropped:
        assert read_to_ending(west) == read_to_ending(east) == (b"", "reset")
    for west, east in kept:
        west.sendall(b"hello\n")
    assert all(read_line(east) == "hello\n" for _, east in kept)
    print(f"  the drop, its resets and a line over each other pair took {time.monotonic() - start:.2f} s")
    assert operator.load([]) == ["ok stations=0 segments=0"]


main([
    a_waiting_caller_is_told_whatever_it_has_sent,
    a_paired_caller_is_reset_and_hears_no_words,
    a_caller_who_awaits_a_reply_is_reset,
    a_drop_does_not_wait_for_callers_who_read_nothing,
    a_caller_who_is_not_listed_goes_only_with_one_who_is,
    the_places_of_500_waiting_callers_come_free,
    the_places_of_500_paired_callers_are_free_by_the_reply,
    the_largest_call_is_dropped_from_the_largest_map,
])
