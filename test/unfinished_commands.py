#!/usr/bin/env python3
"""Checks clients who close their sending side partway through, which a scene can't do."""
import socket

from run import CALLER_PORT, CONTROL_PORT, main, pacific_map, read_to_ending, send_and_close, token

LOGIN = f"login {token('operator')}\n"
UNFINISHED = "error you closed before the command ended\n"


def reply_to(script, port=CONTROL_PORT):
    with socket.create_connection(("127.0.0.1", port), timeout=60) as client:
        send_and_close(client, script.encode())
        received, ending = read_to_ending(client)
    assert ending == "close", script
    return received.decode()


def an_unfinished_command_is_refused(operator):
    operator.load(pacific_map())
    before = operator.command("status")
    for script in ["cut northern", "load\nstation a\n", "load\nstation a\nend"]:
        assert reply_to(LOGIN + script) == "ok\n" + UNFINISHED, script
        assert operator.command("status") == before


def closing_between_commands_is_no_error(operator):
    operator.load(pacific_map())
    assert reply_to(LOGIN + "cut northern\n") == "ok\nok\n"
    assert operator.command("status")[0] == "segment northern capacity=100Mbps cut"


def an_unfinished_login_or_dial_gets_no_reply(operator):
    assert reply_to(LOGIN.strip()) == ""
    assert reply_to(f"dial {token('member0')} tokyo call", CALLER_PORT) == ""


main([
    an_unfinished_command_is_refused,
    closing_between_commands_is_no_error,
    an_unfinished_login_or_dial_gets_no_reply,
])
