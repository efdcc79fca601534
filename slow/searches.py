#!/usr/bin/env python3
"""300 subscribers search 50,000 verdicts at once, which takes about a minute. None waits 7 seconds
for a line, and each gets just the one verdict that it follows."""
import sys
import time
from pathlib import Path

sys.path.append(str(Path(__file__).resolve().parent.parent / "test"))
from harness import *


def timed_receive(client):
    began = time.monotonic()
    message = client.receive()
    assert time.monotonic() - began < 7
    return message


def search(way, rare):
    client, reached = subscriber(topics=["rare"]), 0
    if way == "half-closes":
        client.socket.shutdown(socket.SHUT_WR)
    if way == "resumes":
        assert (first := timed_receive(client))["type"] == "searching"
        client.close()
        client, reached = subscriber(first["cursor"], topics=["rare"]), position(first["cursor"])

    while (message := timed_receive(client))["type"] == "searching":
        assert position(message["cursor"]) >= reached
        reached = position(message["cursor"])

    assert message["id"] == rare
    assert timed_receive(client) == {"type": "caught_up", "cursor": rare}
    if way == "half-closes":
        assert client.lines.read() == b""


with running_on_both_addresses("searches"):
    publish_all([padded(publish(f"{i}"), 600) for i in range(50_000)])
    rare = editor().ask({**publish("last"), "topics": ["rare"]})["id"]
    ways = ["stays"] * 300 + ["resumes", "half-closes"]
    with ThreadPoolExecutor(len(ways)) as pool:
        list(pool.map(lambda way: search(way, rare), ways))
