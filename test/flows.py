#!/usr/bin/env python3
"""Checks wants and flows on the built relay, in real time and at the largest sizes."""
import random
import time
from concurrent.futures import ThreadPoolExecutor

from harness import (
    MEMBERS, MOST_PAIRS, a_shutdown_tells_waiters_and_resets_pairs, has_heard, largest_map, pacific_map,
    read_line, run_checks,
)


def crossing_time(sender, receiver, size):
    data = random.randbytes(size)
    start = time.monotonic()
    with ThreadPoolExecutor(1) as pool:
        pool.submit(sender.sendall, data)
        assert receiver.makefile("rb").read(size) == data
    return time.monotonic() - start


def a_want_holds_in_real_time(relay):
    relay.load(pacific_map())
    guam, hawaii = relay.dial("member1", "guam", "feed 5Mbps"), relay.dial("member1", "hawaii", "feed 2Mbps")
    assert (read_line(guam), read_line(hawaii)) == ("paired hawaii\n", "paired guam\n")
    for sender, receiver in [(guam, hawaii), (hawaii, guam)]:
        assert 2.0 <= crossing_time(sender, receiver, 500_000) < 6.0


def a_stream_follows_the_flows_in_real_time(relay):
    relay.load(pacific_map())
    tokyo, oregon = relay.pair("member0", "tokyo", "oregon")
    add_bulk = "flow bulk member1 guam hawaii 50Mbps"
    commands = [add_bulk, "cut northern", "flow bulk member1 guam hawaii 12Mbps", "stop bulk"]
    with ThreadPoolExecutor(1) as pool:
        crossing = pool.submit(crossing_time, tokyo, oregon, 8_000_000)
        for command in commands:
            time.sleep(0.1)
            relay.command(command)
        crossing.result()

    relay.command(add_bulk)
    assert 2.0 <= crossing_time(tokyo, oregon, 2_500_000) < 6.0


def there_are_at_most_500_flows_and_they_take_no_places(relay):
    relay.load(pacific_map())
    for n in range(500):
        relay.command(f"flow f{n} member1 guam hawaii 1Mbps")
    before = relay.command("status")
    assert relay.reply_to("flow more member1 guam hawaii 1Mbps") == ["error there are at most 500 flows"]
    relay.command("flow f7 member1 guam hawaii 1Mbps")
    assert relay.command("status") == before

    video = relay.pair("member0", "tokyo", "oregon")
    rates = [line.split(" rate=")[1] for line in relay.command("cut northern")[:-1]]
    assert rates == ["10Mbps limit=central"] + ["60kbps limit=central"] * 500
    waiters = [relay.dial("member1", "guam", "wait") for _ in range(500)]
    relay.wait_until_listed("waiting", 500)
    assert not has_heard([*video, *waiters])


def the_largest_map_carries_the_most_flows_beside_the_most_callers(relay):
    """Every route has about 1,000 segments, so each reply is 65 MB."""
    relay.load(largest_map())
    for n in range(500):
        relay.command(f"flow f{n} member{n % 64} s{n % 5} s{999 - n % 5} {100 + 13 * n}kbps")
    pairs = [relay.pair(MEMBERS[n % 3], "s0", "s999", f"call{n}") for n in range(MOST_PAIRS)]

    relay.command(f"cut {1998:064}")
    for command, flows in [
        (f"cut {1999:064}", 500),
        ("flow f0 member1 s0 s999 1000Tbps", 500),
        ("stop f1", 499),
        ("flow f1 member1 s0 s999 1kbps", 500),
        ("status", 500),
    ]:
        start = time.monotonic()
        lines = [line for line in relay.command(command) if " route=" in line]
        print(f"  {command.split()[0]} took {time.monotonic() - start:.2f} s")
        assert [line.split()[0] for line in lines] == ["pair"] * MOST_PAIRS + ["flow"] * flows
        for line in lines:
            fields = dict(word.split("=") for word in line.split()[2:])
            assert ("limit" in fields) == (fields["rate"] != fields.get("want")), fields

    for west, east in pairs:
        west.sendall(b"hello\n")
    assert all(read_line(east) == "hello\n" for _, east in pairs)
    assert relay.load([]) == ["ok stations=0 segments=0"]


run_checks([
    a_want_holds_in_real_time,
    a_stream_follows_the_flows_in_real_time,
    there_are_at_most_500_flows_and_they_take_no_places,
    the_largest_map_carries_the_most_flows_beside_the_most_callers,
    a_shutdown_tells_waiters_and_resets_pairs,
])
