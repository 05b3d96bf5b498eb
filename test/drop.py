#!/usr/bin/env python3
"""Checks dropping a call on the built relay: how connections end, their places, and the largest sizes."""
import contextlib
import time

from harness import (
    TWO_ROUTES, a_shutdown_tells_waiters_and_resets_pairs, connect, expect_error, expect_reset,
    has_heard, is_connected, largest_map, read_line, read_until_close_or_reset, reset, run_checks,
    send_and_close, token, wait_for,
)

DROPPED = "an operator dropped this call"


def expect_disconnected(callers):
    """They don't read, so only the drop can end their connections."""
    wait_for(0, lambda: sum(map(is_connected, callers)), "dropped callers who are connected", seconds=20)


def a_waiting_caller_is_told_whatever_it_has_sent(relay):
    relay.load(TWO_ROUTES)
    waiters = []
    relay.add_waiters(waiters, "member0", 3)
    waiters[1].sendall(b"request")
    waiters[2].sendall(bytes(100_000))
    assert relay.command("drop member0 wait") == ["ok pairs=0 waiting=3"]
    for waiter in waiters:
        expect_error(waiter, DROPPED)


def a_paired_caller_is_reset_and_hears_no_words(relay):
    relay.load(TWO_ROUTES)
    idle, closed_one, closed_both = (relay.pair("member1") for _ in range(3))
    relay.command("cut short")
    for caller in [closed_one[0], *closed_both]:
        send_and_close(caller, b"stranded")
    time.sleep(0.2)

    assert relay.command("drop member1 call\nrepair short") == ["ok pairs=3 waiting=0"]
    assert relay.next_reply() == ["ok"]
    for caller in [*idle, *closed_one, *closed_both]:
        assert read_until_close_or_reset(caller) == (b"", "reset")


def a_caller_who_awaits_a_reply_is_reset(relay):
    relay.load(TWO_ROUTES)
    west, east = relay.pair("member0")
    send_and_close(west, b"ping")
    assert read_until_close_or_reset(east) == (b"ping", "close")
    assert relay.command("drop member0 call") == ["ok pairs=1 waiting=0"]
    assert read_until_close_or_reset(west) == (b"", "reset")
    try:
        for _ in range(400):
            east.sendall(b"pong")
            time.sleep(0.05)
    except ConnectionError:
        return
    raise AssertionError("a dropped caller could go on sending")


def a_drop_does_not_wait_for_callers_who_read_nothing(relay):
    """The first pair's bytes wait in the relay's socket, and the second's hold up its writes too."""
    relay.load(TWO_ROUTES)
    behind, blocked = relay.pair("member0"), relay.pair("member0")
    for callers, size in [(behind, 250_000), (blocked, 50_000_000)]:
        for caller in callers:
            caller.settimeout(1)
            with contextlib.suppress(TimeoutError):
                caller.sendall(bytes(size))

    assert relay.command("drop member0 call") == ["ok pairs=2 waiting=0"]
    expect_disconnected([*behind, *blocked])
    for caller in [*behind, *blocked]:
        received, ending = read_until_close_or_reset(caller)
        assert not any(received) and ending == "reset", ending


def a_caller_who_is_not_listed_goes_only_with_one_who_is(relay):
    """Its partner has broken off, and its reset is waiting for it to read."""
    relay.load(TWO_ROUTES)
    west, east = relay.pair("member0", call="wait")
    west.sendall(bytes(250_000))
    time.sleep(1)
    reset(west)
    relay.wait_until_listed("pair", 0)

    assert relay.reply_to("drop member0 wait") == ["error there's no call wait for member0"]
    time.sleep(0.3)
    assert is_connected(east)

    waiters = []
    relay.add_waiters(waiters, "member0", 1)
    assert relay.command("drop member0 wait") == ["ok pairs=0 waiting=1"]
    expect_disconnected([east])


def the_places_of_500_waiting_callers_come_free(relay):
    relay.load(TWO_ROUTES)
    old = []
    relay.add_waiters(old, "member1", 500)
    expect_error(relay.dial("member1", "a", "wait"), "a member has at most 500 callers")
    assert relay.command("drop member1 wait") == ["ok pairs=0 waiting=500"]
    for caller in old:
        expect_error(caller, DROPPED)

    new = []
    relay.add_waiters(new, "member1", 500)
    assert not has_heard(new)


def the_places_of_500_paired_callers_are_free_by_the_reply(relay):
    relay.load(TWO_ROUTES)
    old = [caller for _ in range(250) for caller in relay.pair("member1")]
    new = [connect(relay.caller_port) for _ in range(500)]
    assert relay.command("drop member1 call") == ["ok pairs=250 waiting=0"]
    for caller in new:
        caller.sendall(f"dial {token('member1')} a call\n".encode())

    relay.wait_until_listed("waiting", 500)
    assert not has_heard(new)
    for caller in old:
        expect_reset(caller)


def the_largest_call_is_dropped_from_the_largest_map(relay):
    """There are the most callers and flows, and every route has about 1,000 segments."""
    relay.load(largest_map())
    for n in range(500):
        relay.command(f"flow f{n} member{n % 64} s{n % 5} s{999 - n % 5} {100 + 13 * n}kbps")
    dropped = [relay.pair("member0", "s0", "s999") for _ in range(250)]
    kept = [relay.pair(f"member{1 + n % 2}", "s0", "s999") for n in range(230)]
    kept += [relay.pair("member2", "s0", "s999", "other") for _ in range(20)]
    relay.command(f"cut {1998:064}")
    relay.command(f"cut {1999:064}")

    start = time.monotonic()
    reply = relay.command("drop member0 call")
    assert reply[-1] == "ok pairs=250 waiting=0"
    assert [line.split()[0] for line in reply[:-1]] == ["pair"] * 250 + ["flow"] * 500
    for west, east in dropped:
        assert read_until_close_or_reset(west) == read_until_close_or_reset(east) == (b"", "reset")
    for west, east in kept:
        west.sendall(b"hello\n")
    assert all(read_line(east) == "hello\n" for _, east in kept)
    print(f"  the drop, its resets and a line over each other pair took {time.monotonic() - start:.2f} s")
    assert relay.load([]) == ["ok stations=0 segments=0"]


run_checks([
    a_waiting_caller_is_told_whatever_it_has_sent,
    a_paired_caller_is_reset_and_hears_no_words,
    a_caller_who_awaits_a_reply_is_reset,
    a_drop_does_not_wait_for_callers_who_read_nothing,
    a_caller_who_is_not_listed_goes_only_with_one_who_is,
    the_places_of_500_waiting_callers_come_free,
    the_places_of_500_paired_callers_are_free_by_the_reply,
    the_largest_call_is_dropped_from_the_largest_map,
    a_shutdown_tells_waiters_and_resets_pairs,
])
