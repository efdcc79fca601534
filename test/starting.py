#!/usr/bin/env python3
"""What keeps the server from starting, and who can read the folder that it makes."""
import os
import socket

from harness import *


def check_empty_token():
    """An empty token would let anyone sign in."""
    assert failed_start(settings={"CHECKERS": "ann:"}) == 2


def check_held_port():
    """If either port is taken, the server exits with 1, and never says that it's ready."""
    for port in [PORT, CHECKERS_PORT]:
        with socket.create_server(("127.0.0.1", port)):
            assert failed_start(data="held", flags=BOTH_ADDRESSES) == 1, port


def check_data_is_exclusive():
    """A second server can't fork the history, and nor can another user read or write it."""
    with running(data="exclusive"):
        assert editor().ask(publish("crime"))["type"] == "accepted"
        assert failed_start(data="exclusive", port=PORT + 1) == 3
        for folder, _, names in os.walk("exclusive"):
            for path in [folder] + [os.path.join(folder, name) for name in names]:
                assert os.stat(path).st_mode & 0o077 == 0, path


def check_data_there():
    """With DATA_THERE, the server starts on its folder, but won't begin a new one."""
    with running(data="there") as server:
        id = editor().ask(publish("flu"))["id"]
        server.terminate()
        assert server.wait(10) == 0

    with running(data="there", settings={"DATA_THERE": "1"}):
        assert subscriber().receive()["id"] == id

    assert failed_start(data="typo", settings={"DATA_THERE": "1"}) == 2
    assert not os.path.exists("typo")


check_empty_token()
check_held_port()
check_data_is_exclusive()
check_data_there()
