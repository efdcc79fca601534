#!/usr/bin/env python3
"""Who gets in when an address is full. open_files.py tests how a long history changes that."""
import math
import socket
import time

from harness import *

MAX_OPEN_FILES = 256  # low enough to fill the server


def check_full_server():
    """A server that's full of subscribers turns more away, but still lets a fact-checker in. It
    serves those it has, recovers when one leaves, and shuts down cleanly."""
    with running(data="full", open_files=MAX_OPEN_FILES) as server:
        ann = editor()
        cursor = ann.ask(publish("before-the-crowd"))["id"]
        audience = fill_address(lambda: subscriber(cursor))
        assert len(audience) > MAX_OPEN_FILES / 2

        latecomer = editor()
        newest = latecomer.ask(publish("during-the-crowd"))["id"]
        assert all(client.events(1)[0]["id"] == newest for client in audience)

        # The room that's kept back is a 32nd, and fact-checkers can fill that too.
        editors = [ann, latecomer] + fill_address(lambda: Client(SIGN_IN), ["signed_in"])
        assert len(editors) == math.ceil((len(editors) + len(audience)) / 32)

        audience.pop().socket.shutdown(socket.SHUT_RDWR)
        deadline = time.monotonic() + 20
        while (first := subscriber(cursor).receive()).get("code") == "full":
            assert time.monotonic() < deadline
            time.sleep(0.1)
        assert first["id"] == newest

        server.terminate()
        assert server.wait(10) == 0


def check_separate_rooms():
    """With 1,024 files, 16 fact-checkers fit on their own address beside 600 subscribers, and
    another can still sign in on the public one."""
    with running_on_both_addresses("rooms"):
        audience = fill_address(subscriber)
        assert len(audience) >= 600

        editors = [editor(CHECKERS_PORT) for _ in range(16)] + [editor()]
        for i, client in enumerate(editors):
            assert client.ask(padded(publish(f"{i}"), MAX_REQUEST_SIZE))["type"] == "accepted"


check_full_server()
check_separate_rooms()
