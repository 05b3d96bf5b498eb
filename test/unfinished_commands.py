#!/usr/bin/env python3
"""Checks clients who close their sending side partway through, which a scene can't do."""
from harness import (
    a_shutdown_tells_waiters_and_resets_pairs, connect, pacific_map, read_until_close_or_reset,
    run_checks, send_and_close, token,
)

LOGIN = f"login {token('operator')}\n"
UNFINISHED = "error you closed before the command ended\n"


def run_script(port, script):
    """Sends it on a new connection, closes the sending side, and returns all that comes back."""
    with connect(port) as client:
        send_and_close(client, script.encode())
        received, ending = read_until_close_or_reset(client)
    assert ending == "close", script
    return received.decode()


def an_unfinished_command_is_refused(relay):
    relay.load(pacific_map())
    before = relay.command("status")
    for script in ["cut northern", "load\nstation a\n", "load\nstation a\nend"]:
        assert run_script(relay.control_port, LOGIN + script) == "ok\n" + UNFINISHED, script
        assert relay.command("status") == before


def closing_between_commands_is_no_error(relay):
    relay.load(pacific_map())
    assert run_script(relay.control_port, LOGIN + "cut northern\n") == "ok\nok\n"
    assert relay.command("status")[0] == "segment northern capacity=100Mbps cut"


def a_script_that_is_cut_off_anywhere_does_just_its_whole_commands(relay):
    """The relay ends up as those commands alone leave it, and any bytes after them get the error."""
    commands = [
        "cut northern\n",
        "\n",
        "  # a comment\n",
        "flow f member1 guam hawaii 1Mbps\r\n",
        "nonsense\n",
        "load\nstation guam\nmistake\n\nend\n",
        "load\nstation guam\nstation hawaii\nsegment x guam hawaii 1km 1kbps member1=1\nend\n",
        "status\n",
        "drop member0 call\n",
        "stop f\n",
        "repair x\n",
    ]

    def outcome(script):
        relay.load(pacific_map())
        return run_script(relay.control_port, LOGIN + script), relay.command("status")

    for count, command in enumerate(commands):
        whole = "".join(commands[:count])
        replies, status = outcome(whole)
        assert UNFINISHED not in replies, whole
        for size in range(1, len(command)):
            assert outcome(whole + command[:size]) == (replies + UNFINISHED, status), command[:size]


def an_unfinished_login_or_dial_gets_no_reply(relay):
    assert run_script(relay.control_port, LOGIN.strip()) == ""
    assert run_script(relay.caller_port, f"dial {token('member0')} tokyo call") == ""


run_checks([
    an_unfinished_command_is_refused,
    closing_between_commands_is_no_error,
    a_script_that_is_cut_off_anywhere_does_just_its_whole_commands,
    an_unfinished_login_or_dial_gets_no_reply,
    a_shutdown_tells_waiters_and_resets_pairs,
])
