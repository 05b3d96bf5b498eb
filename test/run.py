#!/usr/bin/env python3
"""Checks the built relay over real sockets: half-closes, resets, real time and the largest sizes."""
import contextlib
import itertools
import os
import pathlib
import random
import resource
import selectors
import socket
import struct
import subprocess
import time
from concurrent.futures import ThreadPoolExecutor

CALLER_PORT = int(os.environ["PORT"])
CONTROL_PORT = CALLER_PORT + 1
MEMBERS = ["member0", "member1", "member2"]
PAIRS = 500
ESTABLISHED = 1
TWO_ROUTES = [
    "station a",
    "station b",
    "segment short a b 2000km 80Mbps member0=3 member1=1",
    "segment long a b 30000km 40Mbps member0=1",
]

LONG_ROUTE = [  # It takes 0.6 s from a to b.
    *(f"station {name}" for name in "axyb"),
    *(f"segment {one}{other} {one} {other} 40000km 10Gbps member0=1" for one, other in ["ax", "xy", "yb"]),
]


def pacific_map():
    """Here member0 stands for kaiyo, and member1 for moana."""
    text = (pathlib.Path(__file__).parent.parent / "maps/pacific.map").read_text()
    return text.replace("kaiyo", "member0").replace("moana", "member1").splitlines()


def token(owner):
    return f"{owner}-token-0123456789"


class Operator:
    def __init__(self):
        self.socket = socket.create_connection(("127.0.0.1", CONTROL_PORT), timeout=60)
        self.lines = self.socket.makefile()
        self.command(f"login {token('operator')}")

    def command(self, text):
        """Returns the lines of the reply, which has to end with ok."""
        self.socket.sendall(f"{text}\n".encode())
        reply = []
        for line in self.lines:
            reply.append(line.strip())
            assert not line.startswith("error"), line
            if line.startswith("ok"):
                return reply
        raise AssertionError("the relay hung up")

    def load(self, lines):
        """Drops every caller, and loads this map."""
        self.command("load\nend")
        return self.command("\n".join(["load", *lines, "end"]))


def dial(member, station, call):
    caller = socket.create_connection(("127.0.0.1", CALLER_PORT), timeout=60)
    caller.sendall(f"dial {token(member)} {station} {call}\n".encode())
    return caller


def read_line(caller):
    line = b""
    while not line.endswith(b"\n") and (byte := caller.recv(1)):
        line += byte
    return line.decode()


def pair(member, west="a", east="b", call="call"):
    callers = dial(member, west, call), dial(member, east, call)
    greetings = [read_line(caller) for caller in callers]
    assert greetings == [f"paired {east}\n", f"paired {west}\n"], greetings
    return callers


def send_and_close(caller, data):
    caller.sendall(data)
    caller.shutdown(socket.SHUT_WR)


def read_to_end(caller):
    return b"".join(iter(lambda: caller.recv(1 << 20), b""))


def reset(caller):
    caller.setsockopt(socket.SOL_SOCKET, socket.SO_LINGER, struct.pack("ii", 1, 0))
    caller.close()


def is_connected(caller):
    """Tells without reading, which would count as progress."""
    return caller.getsockopt(socket.IPPROTO_TCP, socket.TCP_INFO, 1)[0] == ESTABLISHED


def read_to_ending(caller):
    """Returns all that arrives, and whether a close or a reset ended it."""
    received = bytearray()
    try:
        while chunk := caller.recv(1 << 20):
            received += chunk
    except ConnectionResetError:
        return received, "reset"
    return received, "close"


def expect_reset(caller):
    assert read_to_ending(caller)[1] == "reset", "a broken stream looked complete"


def a_reply_follows_a_half_close(operator):
    operator.load(TWO_ROUTES)
    operator.command("cut short")
    west, east = pair("member0")
    start = time.monotonic()
    send_and_close(west, b"ping")
    assert read_to_end(east) == b"ping"
    send_and_close(east, b"pong")
    assert read_to_end(west) == b"pong"
    assert time.monotonic() - start >= 0.3


def a_caller_who_closes_while_it_waits_is_told_why(operator):
    operator.load(TWO_ROUTES)
    for request in [b"request", b"", bytes(100_000)]:
        first = dial("member0", "a", "q")
        send_and_close(first, request)
        expect_error(first, "you closed before a partner came")
        assert not any("call=q" in line for line in operator.command("status"))

    second = dial("member0", "b", "q")
    expect_waiting(operator, 1)
    third = dial("member0", "a", "q")
    send_and_close(third, b"request")
    assert read_to_ending(second) == (b"paired a\nrequest", "close")
    send_and_close(second, b"reply")
    assert read_to_ending(third) == (b"paired b\nreply", "close")


def a_caller_who_closes_as_its_partner_dials_gets_one_answer(operator):
    operator.load(TWO_ROUTES)
    for n in range(100):
        west = dial("member0", "a", f"call{n}")
        expect_waiting(operator, 1)
        east = socket.create_connection(("127.0.0.1", CALLER_PORT), timeout=60)
        steps = [(west, b"request"), (east, f"dial {token('member0')} b call{n}\nreply".encode())]
        for caller, data in steps if n % 2 else reversed(steps):
            send_and_close(caller, data)

        too_soon = (b"error you closed before a partner came\n", "close")
        paired = [(b"paired b\nreply", "close"), (b"paired a\nrequest", "close")]
        answers = [read_to_ending(west), read_to_ending(east)]
        assert answers in (paired, [too_soon, too_soon]), answers


def a_reset_is_passed_on(operator):
    operator.load(TWO_ROUTES)
    west, east = pair("member0")
    west.sendall(b"half a message")
    assert east.recv(4) == b"half"
    reset(west)
    expect_reset(east)


def a_reset_behind_a_backlog_is_passed_on(operator):
    operator.load(TWO_ROUTES)
    west, east = pair("member1")
    operator.command("cut short")
    west.settimeout(0.5)
    with contextlib.suppress(TimeoutError):
        west.sendall(bytes(50_000_000))
    reset(west)
    time.sleep(0.2)
    operator.command("repair short")
    expect_reset(east)


def a_late_reader_gets_everything(operator):
    """Both callers have closed while most of the bytes are still in the relay's socket."""
    operator.load(TWO_ROUTES)
    west, east = pair("member0")
    data = random.randbytes(1_000_000)
    send_and_close(east, b"")
    send_and_close(west, data)
    time.sleep(5)
    assert read_to_end(east) == data


def expect_pairs(operator, count):
    deadline = time.monotonic() + 30
    while (found := sum(line.startswith("pair") for line in operator.command("status"))) != count:
        assert time.monotonic() < deadline, f"{found} pairs are listed, and not {count}"
        time.sleep(0.05)


def a_pair_lasts_until_a_late_reader_has_its_bytes(operator):
    """Tries each way for both to close, and each thing that can then happen to the one who's behind."""
    operator.load(TWO_ROUTES)
    cases = list(itertools.product([10, 250_000], ["half-close", "gone"], ["read", "reset", "drop"]))
    data = random.randbytes(250_000)
    pairs = [pair("member0", call=f"call{n}") for n in range(len(cases))]
    for (size, _, _), (west, _) in zip(cases, pairs):
        send_and_close(west, data[:size])
    time.sleep(2)
    for (_, sender, _), (west, east) in zip(cases, pairs):
        if sender == "gone":
            west.close()
        east.sendall(b"more")
    time.sleep(0.5)
    for _, east in pairs:
        east.sendall(b"more")
        east.shutdown(socket.SHUT_WR)
    time.sleep(1)
    expect_pairs(operator, sum(size > 10 for size, _, _ in cases))

    for n, ((size, _, step), (_, east)) in enumerate(zip(cases, pairs)):
        if step == "read":
            assert read_to_ending(east) == (data[:size], "close"), cases[n]
        elif step == "reset":
            reset(east)
        elif size > 10:
            assert operator.command(f"drop member0 call{n}")[-1] == "ok pairs=1 waiting=0"
            time.sleep(0.5)
            expect_reset(east)
    expect_pairs(operator, 0)


def a_blocking_server_is_not_left_hanging_by_a_partner_who_has_gone(operator):
    """It reads nothing until its reply has been taken, and the relay has nowhere to send that."""
    operator.load(TWO_ROUTES)
    west, east = pair("member0")
    west.settimeout(2)
    with contextlib.suppress(TimeoutError):
        west.sendall(bytes(50_000_000))
    reset(west)
    east.sendall(bytes(10_000_000))
    expect_reset(east)


def a_reset_that_a_write_sees_first_is_passed_on(operator):
    """The system reports a reset only once, and the relay's next read mustn't take it for a close."""
    operator.load(TWO_ROUTES)
    sizes = list(itertools.product([0, 30_000, 150_000], [10, 600_000]))
    for pause in [0, 0.02, 0.5]:
        pairs = [pair("member0") for _ in sizes]
        for (west, east), (west_size, east_size) in zip(pairs, sizes):
            west.sendall(bytes(west_size))
            east.sendall(bytes(east_size))
        time.sleep(pause)
        for west, _ in pairs:
            reset(west)
        for _, east in pairs:
            expect_reset(east)


def a_reset_waits_for_a_late_reader(operator):
    """About half of these bytes fit in the reader's buffer, and the rest wait in the relay's."""
    operator.load(TWO_ROUTES)
    west, east = pair("member0")
    data = random.randbytes(250_000)
    west.sendall(data)
    time.sleep(1)
    reset(west)
    time.sleep(0.5)
    received, ending = read_to_ending(east)
    assert (received, ending) == (data, "reset"), (len(received), ending)


def a_close_stays_clean_though_the_partner_was_writing(operator):
    """The partner's bytes find the caller gone while its close is still crossing."""
    operator.load(LONG_ROUTE)
    west, east = pair("member0")
    for _ in range(2):
        east.sendall(b"more")
        time.sleep(0.1)
    time.sleep(0.1)
    west.sendall(b"goodbye")
    west.close()
    assert read_to_ending(east) == (b"goodbye", "close")


def every_ending_arrives_as_it_was_sent(operator):
    """Tries each way to end a stream against each kind of partner. All its bytes come first."""
    operator.load(LONG_ROUTE)
    endings = {
        "half-close": lambda caller: caller.shutdown(socket.SHUT_WR),
        "close": socket.socket.close,
        "reset": reset,
    }

    # In seconds, with the ending at 0.5. The partner's writes reach the sender after that, either
    # while the ending is crossing or once it has arrived.
    write_times = [(), (0.2, 0.3), (0.6, 0.7)]
    read_times = [0.8, 2.5]
    cases = list(itertools.product([10, 250_000], endings, write_times, read_times))

    def problem(case, callers):
        (size, ending, writes, read_time), (west, east) = case, callers
        data = random.randbytes(size)
        west.sendall(data)
        start = time.monotonic()
        for when in sorted([0.5, *writes, read_time]):
            time.sleep(max(start + when - time.monotonic(), 0))
            if when == 0.5:
                endings[ending](west)
            elif when in writes:
                east.sendall(b"more")
        received, seen = read_to_ending(east)
        if received != data or (seen == "reset") != (ending == "reset"):
            return f"{case}: {len(received)} bytes, then a {seen}"

    pairs = [pair("member0") for _ in cases]
    with ThreadPoolExecutor(len(cases)) as pool:
        problems = list(filter(None, pool.map(problem, cases, pairs)))
    assert not problems, "\n".join(problems)


def rates_hold_in_real_time(operator):
    """Each pair sends two seconds' worth, both ways. The upper bound allows for a busy machine."""
    operator.load(TWO_ROUTES)
    streams = []
    for member, size in [("member0", 15_000_000), ("member1", 5_000_000)]:
        west, east = pair(member)
        streams += [(west, east, random.randbytes(size)), (east, west, random.randbytes(size))]

    def receive(caller, data):
        assert caller.makefile("rb").read(len(data)) == data
        return time.monotonic() - start

    start = time.monotonic()
    with ThreadPoolExecutor(8) as pool:
        times = [pool.submit(receive, receiver, data) for _, receiver, data in streams]
        for sender, _, data in streams:
            pool.submit(sender.sendall, data)
    seconds = [each.result() for each in times]
    assert all(2.0 <= each < 6.0 for each in seconds), seconds
    print("  two seconds' worth took", [round(each, 3) for each in seconds])


def a_stream_survives_a_flapping_segment(operator):
    operator.load(TWO_ROUTES)
    west, east = pair("member0")
    data = random.randbytes(20_000_000)
    with ThreadPoolExecutor(2) as pool:
        pool.submit(send_and_close, west, data)
        received = pool.submit(read_to_end, east)
        while not received.done():
            operator.command(f"{random.choice(['cut', 'repair'])} short")
            time.sleep(0.03)
    assert received.result() == data


def largest_map():
    """A double ring of 1,000 stations, with 64 owners on each segment and routes of up to 999 hops."""
    owners = " ".join(f"member{n}={n + 1}" for n in range(64))
    stations = [f"station s{n}" for n in range(1000)]
    segments = [
        f"segment {n:064} s{n // 2} s{(n // 2 + 1) % 1000} {1 + n % 2}km {1000 + n}Mbps {owners}"
        for n in range(2000)
    ]
    return stations + segments


def the_largest_map_carries_the_most_callers(operator):
    assert operator.load(largest_map()) == ["ok stations=1000 segments=2000"]

    pairs = [pair(MEMBERS[n % 3], f"s{n}", f"s{999 - n}", f"call{n}") for n in range(PAIRS)]
    start = time.monotonic()
    operator.command(f"cut {1998:064}")
    report = operator.command(f"cut {1999:064}")
    print(f"  two cuts took {time.monotonic() - start:.2f} s")
    assert len(report) == PAIRS + 1 and all(" limit=" in line for line in report[:-1])

    for n, (west, east) in enumerate(pairs):
        send_and_close(west, f"east {n}".encode())
        send_and_close(east, f"west {n}".encode())
    for n, (west, east) in enumerate(pairs):
        assert (read_to_end(west), read_to_end(east)) == (b"west %d" % n, b"east %d" % n)


def expect_waiting(operator, count):
    deadline = time.monotonic() + 30
    while (found := sum(line.startswith("waiting") for line in operator.command("status"))) != count:
        assert time.monotonic() < deadline, f"{found} callers are waiting, and not {count}"
        time.sleep(0.05)


def add_waiters(operator, waiters, member, count):
    waiters += [dial(member, "a", "wait") for _ in range(count)]
    expect_waiting(operator, len(waiters))


def expect_error(caller, reason):
    answer = read_to_ending(caller)
    assert answer == (f"error {reason}\n".encode(), "close"), answer


def has_heard(callers):
    """Returns those who have something to read."""
    with selectors.DefaultSelector() as selector:
        for caller in callers:
            selector.register(caller, selectors.EVENT_READ)
        return [key.fileobj for key, _ in selector.select(0)]


def expect_full(member):
    expect_error(dial(member, "a", "wait"), "the relay is full")


def a_member_has_at_most_500_callers(operator):
    operator.load(TWO_ROUTES)
    waiters = []
    add_waiters(operator, waiters, "member2", 500)
    expect_error(dial("member2", "a", "call"), "a member has at most 500 callers")
    pair("member0")


def two_busy_members_leave_the_third_its_places(operator):
    operator.load(TWO_ROUTES)
    waiters = []
    add_waiters(operator, waiters, "member2", 500)
    expect_error(dial("member2", "a", "call"), "a member has at most 500 callers")
    add_waiters(operator, waiters, "member1", 480)
    expect_full("member1")

    pairs = [pair("member0") for _ in range(10)]
    for west, east in pairs:
        west.sendall(b"hello\n")
        assert read_line(east) == "hello\n"
    expect_full("member0")


def a_freed_place_stays_kept_or_open(operator):
    operator.load(TWO_ROUTES)
    waiters = []
    for member, count in [("member2", 500), ("member1", 480), ("member0", 20)]:
        add_waiters(operator, waiters, member, count)

    waiters.pop().close()
    expect_waiting(operator, 999)
    expect_full("member1")
    add_waiters(operator, waiters, "member0", 1)

    waiters.pop(0).close()
    expect_waiting(operator, 999)
    add_waiters(operator, waiters, "member1", 1)


def connections_without_a_place_take_none(operator):
    """The load tests go on dialing, and send without waiting for an answer."""
    operator.load(TWO_ROUTES)
    waiters = []
    add_waiters(operator, waiters, "member2", 500)
    add_waiters(operator, waiters, "member1", 480)
    silent = [socket.create_connection(("127.0.0.1", CALLER_PORT)) for _ in range(100)]
    refused = [dial("member1", "a", "wait") for _ in range(100)]
    for _ in range(20):
        for caller in refused:
            caller.sendall(bytes(1000))
        add_waiters(operator, waiters, "member0", 1)

    assert all(read_line(caller) == "error the relay is full\n" for caller in refused)
    assert not has_heard(silent + waiters)
    expect_error(dial("member2", "a", "wait"), "a member has at most 500 callers")


def members_who_dial_at_once_each_get_their_kept_places(operator):
    operator.load(TWO_ROUTES)
    dials = ["member0", "member1"] * 60 + ["member2"] * 16
    with ThreadPoolExecutor(16) as pool:
        callers = list(pool.map(lambda member: dial(member, "a", "wait"), dials))

    expect_waiting(operator, 100)
    assert sum("member=member2" in line for line in operator.command("status")) == 16
    deadline = time.monotonic() + 30
    while len(refused := has_heard(callers)) < 36 and time.monotonic() < deadline:
        time.sleep(0.05)
    assert [read_line(caller) for caller in refused] == ["error the relay is full\n"] * 36


def expect_places(operator, counts):
    """Has each member in turn take all the places that it can."""
    operator.load(TWO_ROUTES)
    waiters = []
    for member, count in zip(MEMBERS, counts):
        add_waiters(operator, waiters, member, count)
        expect_full(member)


def of_100_places_16_are_kept_for_each_member(operator):
    expect_places(operator, [68, 16, 16])


def kept_places_are_there_when_files_are_short(operator):
    """160 files are enough for 100 connections, of which the operators' port takes 32."""
    expect_places(operator, [46, 11, 11])


def main(checks, settings=None, files=None):
    """Runs the checks on one relay, which may be given more settings or a limit on its files."""
    _, most_files = resource.getrlimit(resource.RLIMIT_NOFILE)
    resource.setrlimit(resource.RLIMIT_NOFILE, (most_files, most_files))
    addresses = [f"--listen=127.0.0.1:{CALLER_PORT}", f"--control=127.0.0.1:{CONTROL_PORT}"]
    members = ",".join(f"{member}:{token(member)}" for member in MEMBERS)
    tokens = {"MEMBERS": members, "OPERATORS": f"olga:{token('operator')}"}
    relay = subprocess.Popen(
        [os.environ["PROGRAM"], *addresses],
        env={**os.environ, **tokens, **(settings or {})},
        stdout=subprocess.PIPE,
        preexec_fn=lambda: files and resource.setrlimit(resource.RLIMIT_NOFILE, (files, files)),
    )
    try:
        for _ in addresses:
            assert relay.stdout.readline().startswith(b"listening")
        operator = Operator()
        for check in checks:
            start = time.monotonic()
            check(operator)
            print(f"{check.__name__}: {time.monotonic() - start:.1f} s")

        operator.load(TWO_ROUTES)
        callers = pair("member0")
        waiters = []
        add_waiters(operator, waiters, "member0", 3)
        waiters[1].sendall(b"request")
        waiters[2].sendall(bytes(100_000))
        relay.terminate()
        assert relay.wait(10) == 0
        for waiter in waiters:
            expect_error(waiter, "the relay is shutting down")
        for caller in callers:
            assert read_to_ending(caller) == (b"", "reset")
    finally:
        relay.kill()


if __name__ == "__main__":
    main([
        the_largest_map_carries_the_most_callers,
        a_member_has_at_most_500_callers,
        two_busy_members_leave_the_third_its_places,
        a_freed_place_stays_kept_or_open,
        connections_without_a_place_take_none,
        a_reply_follows_a_half_close,
        a_caller_who_closes_while_it_waits_is_told_why,
        a_caller_who_closes_as_its_partner_dials_gets_one_answer,
        a_reset_is_passed_on,
        a_late_reader_gets_everything,
        a_reset_behind_a_backlog_is_passed_on,
        a_pair_lasts_until_a_late_reader_has_its_bytes,
        a_blocking_server_is_not_left_hanging_by_a_partner_who_has_gone,
        a_reset_that_a_write_sees_first_is_passed_on,
        a_reset_waits_for_a_late_reader,
        a_close_stays_clean_though_the_partner_was_writing,
        every_ending_arrives_as_it_was_sent,
        rates_hold_in_real_time,
        a_stream_survives_a_flapping_segment,
    ])
    main(
        [of_100_places_16_are_kept_for_each_member, members_who_dial_at_once_each_get_their_kept_places],
        settings={"STET_MEMORY": "1000M"},
    )
    main([kept_places_are_there_when_files_are_short], files=160)
