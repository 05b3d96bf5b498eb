#!/usr/bin/env python3
"""Checks wants and flows on the built relay, in real time and at the largest sizes."""
import random
import time
from concurrent.futures import ThreadPoolExecutor

from run import (
    MEMBERS, PAIRS, dial, expect_waiting, has_heard, largest_map, main, pacific_map, pair, read_line,
)


def crossing_time(sender, receiver, size):
    data = random.randbytes(size)
    start = time.monotonic()
    with ThreadPoolExecutor(1) as pool:
        pool.submit(sender.sendall, data)
        assert receiver.makefile("rb").read(size) == data
    return time.monotonic() - start


def a_want_holds_in_real_time(operator):
    operator.load(pacific_map())
    guam, hawaii = dial("member1", "guam", "feed 5Mbps"), dial("member1", "hawaii", "feed 2Mbps")
    assert (read_line(guam), read_line(hawaii)) == ("paired hawaii\n", "paired guam\n")
    for sender, receiver in [(guam, hawaii), (hawaii, guam)]:
        assert 2.0 <= crossing_time(sender, receiver, 500_000) < 6.0


def a_stream_follows_the_flows_in_real_time(operator):
    operator.load(pacific_map())
    tokyo, oregon = pair("member0", "tokyo", "oregon")
    add_bulk = "flow bulk member1 guam hawaii 50Mbps"
    commands = [add_bulk, "cut northern", "flow bulk member1 guam hawaii 12Mbps", "stop bulk"]
    with ThreadPoolExecutor(1) as pool:
        crossing = pool.submit(crossing_time, tokyo, oregon, 8_000_000)
        for command in commands:
            time.sleep(0.1)
            operator.command(command)
        crossing.result()

    operator.command(add_bulk)
    assert 2.0 <= crossing_time(tokyo, oregon, 2_500_000) < 6.0


def there_are_at_most_500_flows_and_they_take_no_places(operator):
    operator.load(pacific_map())
    for n in range(500):
        operator.command(f"flow f{n} member1 guam hawaii 1Mbps")
    before = operator.command("status")
    operator.socket.sendall(b"flow more member1 guam hawaii 1Mbps\n")
    assert operator.lines.readline() == "error there are at most 500 flows\n"
    operator.command("flow f7 member1 guam hawaii 1Mbps")
    assert operator.command("status") == before

    video = pair("member0", "tokyo", "oregon")
    rates = [line.split(" rate=")[1] for line in operator.command("cut northern")[:-1]]
    assert rates == ["10Mbps limit=central"] + ["60kbps limit=central"] * 500
    waiters = [dial("member1", "guam", "wait") for _ in range(500)]
    expect_waiting(operator, 500)
    assert not has_heard([*video, *waiters])


def the_largest_map_carries_the_most_flows_beside_the_most_callers(operator):
    """Every route has about 1,000 segments, so each reply is 65 MB."""
    operator.load(largest_map())
    for n in range(500):
        operator.command(f"flow f{n} member{n % 64} s{n % 5} s{999 - n % 5} {100 + 13 * n}kbps")
    pairs = [pair(MEMBERS[n % 3], "s0", "s999", f"call{n}") for n in range(PAIRS)]

    operator.command(f"cut {1998:064}")
    for command, flows in [
        (f"cut {1999:064}", 500),
        ("flow f0 member1 s0 s999 1000Tbps", 500),
        ("stop f1", 499),
        ("flow f1 member1 s0 s999 1kbps", 500),
        ("status", 500),
    ]:
        start = time.monotonic()
        lines = [line for line in operator.command(command) if " route=" in line]
        print(f"  {command.split()[0]} took {time.monotonic() - start:.2f} s")
        assert [line.split()[0] for line in lines] == ["pair"] * PAIRS + ["flow"] * flows
        for line in lines:
            fields = dict(word.split("=") for word in line.split()[2:])
            assert ("limit" in fields) == (fields["rate"] != fields.get("want")), fields

    for west, east in pairs:
        west.sendall(b"hello\n")
    assert all(read_line(east) == "hello\n" for _, east in pairs)
    assert operator.load([]) == ["ok stations=0 segments=0"]


main([
    a_want_holds_in_real_time,
    a_stream_follows_the_flows_in_real_time,
    there_are_at_most_500_flows_and_they_take_no_places,
    the_largest_map_carries_the_most_flows_beside_the_most_callers,
])
