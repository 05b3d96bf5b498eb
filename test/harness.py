"""What the scripts in test/ and slow/ share: the built relay, its callers' sockets and some maps.

A check is a function that takes a Relay. This file has no #! line, so it isn't run as a script.
"""
import os
import pathlib
import resource
import selectors
import socket
import struct
import subprocess
import time

FIRST_PORT = int(os.environ["PORT"])
MEMBERS = ["member0", "member1", "member2"]
MOST_PAIRS = 500
ESTABLISHED = 1
TWO_ROUTES = [
    "station a",
    "station b",
    "segment short a b 2000km 80Mbps member0=3 member1=1",
    "segment long a b 30000km 40Mbps member0=1",
]


def pacific_map():
    """Here member0 stands for kaiyo, and member1 for moana."""
    text = (pathlib.Path(__file__).parent.parent / "maps/pacific.map").read_text()
    return text.replace("kaiyo", "member0").replace("moana", "member1").splitlines()


def largest_map():
    """A double ring of 1,000 stations, with 64 owners on each segment and routes of up to 999 hops."""
    owners = " ".join(f"member{n}={n + 1}" for n in range(64))
    stations = [f"station s{n}" for n in range(1000)]
    segments = [
        f"segment {n:064} s{n // 2} s{(n // 2 + 1) % 1000} {1 + n % 2}km {1000 + n}Mbps {owners}"
        for n in range(2000)
    ]
    return stations + segments


def token(owner):
    return f"{owner}-token-0123456789"


def wait_for(expected, find, what, seconds=30):
    """Calls `find` until it returns what's expected."""
    deadline = time.monotonic() + seconds
    while (found := find()) != expected:
        assert time.monotonic() < deadline, f"{what}: {found}, and not {expected}"
        time.sleep(0.05)


def connect(port):
    return socket.create_connection(("127.0.0.1", port), timeout=60)


def send_and_close(caller, data):
    caller.sendall(data)
    caller.shutdown(socket.SHUT_WR)


def reset(caller):
    caller.setsockopt(socket.SOL_SOCKET, socket.SO_LINGER, struct.pack("ii", 1, 0))
    caller.close()


def read_line(caller):
    line = b""
    while not line.endswith(b"\n") and (byte := caller.recv(1)):
        line += byte
    return line.decode()


def read_until_close_or_reset(caller):
    """Returns all that arrives, and whether a close or a reset ended it."""
    received = bytearray()
    try:
        while chunk := caller.recv(1 << 20):
            received += chunk
    except ConnectionResetError:
        return received, "reset"
    return received, "close"


def read_until_close(caller):
    """Returns all that arrives, and fails if a reset ended it."""
    received, ending = read_until_close_or_reset(caller)
    assert ending == "close", f"{len(received)} bytes, and then a reset"
    return received


def expect_reset(caller):
    assert read_until_close_or_reset(caller)[1] == "reset", "a broken stream looked complete"


def expect_error(caller, reason):
    answer = read_until_close_or_reset(caller)
    assert answer == (f"error {reason}\n".encode(), "close"), answer


def is_connected(caller):
    """Tells without reading, which would count as progress."""
    return caller.getsockopt(socket.IPPROTO_TCP, socket.TCP_INFO, 1)[0] == ESTABLISHED


def has_heard(callers):
    """Returns those who have something to read."""
    with selectors.DefaultSelector() as selector:
        for caller in callers:
            selector.register(caller, selectors.EVENT_READ)
        return [key.fileobj for key, _ in selector.select(0)]


class Relay:
    """A running relay, with one operator signed in."""

    def __init__(self, process, caller_port, control_port):
        self.process, self.caller_port, self.control_port = process, caller_port, control_port
        self._operator = connect(control_port)
        self._replies = self._operator.makefile()
        self.command(f"login {token('operator')}")

    def next_reply(self):
        """Returns the lines of a reply, up to its ok or its error."""
        reply = []
        for line in self._replies:
            assert line.endswith("\n"), line
            reply.append(line[:-1])
            if line.startswith(("ok", "error")):
                return reply
        raise AssertionError("the relay hung up")

    def reply_to(self, text):
        self._operator.sendall(f"{text}\n".encode())
        return self.next_reply()

    def command(self, text):
        """Like reply_to, but the reply has to end with ok."""
        reply = self.reply_to(text)
        assert reply[-1].startswith("ok"), reply[-1]
        return reply

    def load(self, lines):
        """Drops every caller, and loads this map."""
        self.command("load\nend")
        return self.command("\n".join(["load", *lines, "end"]))

    def count_listed(self, start):
        """Counts the lines of `status` that start this way, as with "pair" or "waiting"."""
        return sum(line.startswith(start) for line in self.command("status"))

    def wait_until_listed(self, start, count):
        wait_for(count, lambda: self.count_listed(start), f"lines that start with {start}")

    def dial(self, member, station, call):
        caller = connect(self.caller_port)
        caller.sendall(f"dial {token(member)} {station} {call}\n".encode())
        return caller

    def pair(self, member, west="a", east="b", call="call"):
        callers = self.dial(member, west, call), self.dial(member, east, call)
        greetings = [read_line(caller) for caller in callers]
        assert greetings == [f"paired {east}\n", f"paired {west}\n"], greetings
        return callers

    def add_waiters(self, waiters, member, count):
        waiters += [self.dial(member, "a", "wait") for _ in range(count)]
        self.wait_until_listed("waiting", len(waiters))


def run_checks(checks, port=FIRST_PORT, settings=None, files=None):
    """Runs the checks in turn on one relay, which listens on this port and the next.

    It may be given more settings, or a limit on its files.
    """
    _, most_files = resource.getrlimit(resource.RLIMIT_NOFILE)
    resource.setrlimit(resource.RLIMIT_NOFILE, (most_files, most_files))
    addresses = [f"--listen=127.0.0.1:{port}", f"--control=127.0.0.1:{port + 1}"]
    members = ",".join(f"{member}:{token(member)}" for member in MEMBERS)
    tokens = {"MEMBERS": members, "OPERATORS": f"olga:{token('operator')}"}
    process = subprocess.Popen(
        [os.environ["PROGRAM"], *addresses],
        env={**os.environ, **tokens, **(settings or {})},
        stdout=subprocess.PIPE,
        preexec_fn=lambda: files and resource.setrlimit(resource.RLIMIT_NOFILE, (files, files)),
    )
    try:
        for _ in addresses:
            assert process.stdout.readline().startswith(b"listening")
        relay = Relay(process, port, port + 1)
        for check in checks:
            start = time.monotonic()
            check(relay)
            print(f"{check.__name__}: {time.monotonic() - start:.1f} s")
    finally:
        process.kill()


def a_shutdown_tells_waiters_and_resets_pairs(relay):
    """Each list of checks ends with this one, since the relay has to stop cleanly whatever came before."""
    relay.load(TWO_ROUTES)
    callers = relay.pair("member0")
    waiters = []
    relay.add_waiters(waiters, "member0", 3)
    waiters[1].sendall(b"request")
    waiters[2].sendall(bytes(100_000))
    relay.process.terminate()
    assert relay.process.wait(10) == 0
    for waiter in waiters:
        expect_error(waiter, "the relay is shutting down")
    for caller in callers:
        assert read_until_close_or_reset(caller) == (b"", "reset")
