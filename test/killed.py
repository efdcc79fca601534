#!/usr/bin/env python3
"""The server is killed while 8 editors publish. After a restart, a subscriber's cursor still works,
and nothing that was sent or confirmed is missing."""
import json
from concurrent.futures import ThreadPoolExecutor

from harness import *


def publish_until_cut_off(name):
    client, confirmed = editor(), []
    try:
        while True:
            confirmed.append(client.ask(publish(f"{name}-{len(confirmed)}"))["id"])
    except (ConnectionError, json.JSONDecodeError):
        return confirmed


def check_resumed(cursor, seen, confirmed):
    """What was sent or confirmed before the kill is still there, with no gap."""
    client, history = subscriber(cursor), []
    while (message := client.receive())["type"] != "caught_up":
        history.append(message)

    assert history[: len(seen)] == seen
    assert set(confirmed) <= {event["id"] for event in history}
    first = position(cursor) + 1
    positions = [position(event["id"]) for event in history]
    assert positions == list(range(first, first + len(history)))


with running() as server:
    cursor = save_large_history()
    with ThreadPoolExecutor(8) as pool:
        writers = [pool.submit(publish_until_cut_off, f"writer-{i}") for i in range(8)]
        try:
            seen = subscriber(cursor).events(2000)
        finally:
            server.kill()

with running(open_files=256):  # Recovery mustn't need many files.
    check_resumed(cursor, seen, [id for writer in writers for id in writer.result()])
