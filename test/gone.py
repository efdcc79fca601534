#!/usr/bin/env python3
"""660 subscribers fill the server, begin to search 50,000 verdicts, and are reset or closed. Within
15 seconds a newsroom gets in, and the server does no more work for them."""
import struct
import time

from harness import *


def check_abandoned_searches(server, newest, are_reset):
    crowd = [subscriber(topics=["rare"]) for _ in range(660)]
    time.sleep(1)
    for client in crowd:
        if are_reset:
            client.socket.setsockopt(socket.SOL_SOCKET, socket.SO_LINGER, struct.pack("ii", 1, 0))
        client.close()

    deadline = time.monotonic() + 15
    while (first := (newsroom := subscriber(newest)).receive()).get("code") == "full":
        assert time.monotonic() < deadline
        time.sleep(1)
    assert first == {"type": "caught_up"} and time.monotonic() < deadline
    newsroom.close()

    while core_share(server) > 0.1:
        assert time.monotonic() < deadline


def core_share(server):
    """How much of a core the server uses in the next second."""

    def ticks():
        with open(f"/proc/{server.pid}/stat") as stat:
            return sum(map(int, stat.read().rpartition(")")[2].split()[11:13]))

    before = ticks()
    time.sleep(1)
    return (ticks() - before) / os.sysconf("SC_CLK_TCK")


with running_on_both_addresses("data") as server:
    publish_all([padded(publish(f"{i}"), 600) for i in range(49_999)])
    newest = editor(CHECKERS_PORT).ask(padded(publish("newest"), 600))["id"]
    for are_reset in [True, False]:
        check_abandoned_searches(server, newest, are_reset)
