#!/usr/bin/env python3
"""Checks clients who close their sending side partway through, which a scene can't do."""
import socket

from run import CALLER_PORT, CONTROL_PORT, main, pacific_map, read_to_ending, send_and_close, token

LOGIN = f"login {token('operator')}\n"
UNFINISHED = "error you closed before the command ended\n"


def reply_to(script, port=CONTROL_PORT):
    with socket.create_connection(("127.0.0.1", port), timeout=60) as client:
        send_and_close(client, script.encode())
        received, ending = read_to_ending(client)
    assert ending == "close", script
    return received.decode()


def an_unfinished_command_is_refused(operator):
    operator.load(pacific_map())
    before = operator.command("status")
    for script in ["cut northern", "load\nstation a\n", "load\nstation a\nend"]:
        assert reply_to(LOGIN + script) == "ok\n" + UNFINISHED, script
        assert operator.command("status") == before


def closing_between_commands_is_no_error(operator):
    operator.load(pacific_map())
    assert reply_to(LOGIN + "cut northern\n") == "ok\nok\n"
    assert operator.command("status")[0] == "segment northern capacity=100Mbps cut"


def a_script_that_is_cut_off_anywhere_does_just_its_whole_commands(operator):
    """The relay ends up as those commands alone leave it, and any bytes after them get the error."""
    commands = [
        "cut northern\n",
        "\n",
        "  # a comment\n",
        "flow f member1 guam hawaii 1Mbps\r\n",
        "nonsense\n",
        "load\nstation guam\nmistake\n\nend\n",
        "load\nstation guam\nstation hawaii\nsegment x guam hawaii 1km 1kbps member1=1\nend\n",
        "status\n",
        "drop member0 call\n",
        "stop f\n",
        "repair x\n",
    ]

    def outcome(script):
        operator.load(pacific_map())
        return reply_to(LOGIN + script), operator.command("status")

    for count, command in enumerate(commands):
        whole = "".join(commands[:count])
        replies, status = outcome(whole)
        assert UNFINISHED not in replies, whole
        for size in range(1, len(command)):
            assert outcome(whole + command[:size]) == (replies + UNFINISHED, status), command[:size]


def an_unfinished_login_or_dial_gets_no_reply(operator):
    assert reply_to(LOGIN.strip()) == ""
    assert reply_to(f"dial {token('member0')} tokyo call", CALLER_PORT) == ""


main([
    an_unfinished_command_is_refused,
    closing_between_commands_is_no_error,
    a_script_that_is_cut_off_anywhere_does_just_its_whole_commands,
    an_unfinished_login_or_dial_gets_no_reply,
])
