#!/usr/bin/env python3
"""Checks the built relay over real sockets."""
import os
import socket
import subprocess

CALLER_PORT = int(os.environ["PORT"])
CONTROL_PORT = CALLER_PORT + 1
MEMBERS = ["member0", "member1", "member2"]


def token(owner):
    return f"{owner}-token-0123456789"


class Operator:
    def __init__(self):
        self.socket = socket.create_connection(("127.0.0.1", CONTROL_PORT), timeout=60)
        self.lines = self.socket.makefile()
        self.command(f"login {token('operator')}")

    def command(self, text):
        """Returns the lines of the reply, which has to end with ok."""
        self.socket.sendall(f"{text}\n".encode())
        reply = []
        for line in self.lines:
            reply.append(line.strip())
            assert not line.startswith("error"), line
            if line.startswith("ok"):
                return reply
        raise AssertionError("the relay hung up")

    def load(self, lines):
        return self.command("\n".join(["load", *lines, "end"]))


def largest_map(operator):
    """Loads two chains through 1,000 stations, with 64 owners on each segment."""
    owners = " ".join(f"member{n}={n + 1}" for n in range(64))
    stations = [f"station s{n}" for n in range(1000)]
    segments = [
        f"segment c{n} s{n // 2} s{(n // 2 + 1) % 1000} {1 + n % 2}km {1000 + n}Mbps {owners}"
        for n in range(2000)
    ]
    assert operator.load(stations + segments) == ["ok stations=1000 segments=2000"]


def main():
    addresses = [f"--listen=127.0.0.1:{CALLER_PORT}", f"--control=127.0.0.1:{CONTROL_PORT}"]
    members = ",".join(f"{member}:{token(member)}" for member in MEMBERS)
    relay = subprocess.Popen(
        [os.environ["PROGRAM"], *addresses],
        env={**os.environ, "MEMBERS": members, "OPERATORS": f"olga:{token('operator')}"},
        stdout=subprocess.PIPE,
    )
    try:
        for _ in addresses:
            assert relay.stdout.readline().startswith(b"listening")
        largest_map(Operator())
        relay.terminate()
        assert relay.wait(10) == 0
    finally:
        relay.kill()


main()
