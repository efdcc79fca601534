#!/usr/bin/env python3
"""README.md's limit: with 64 MB, 64 stalled subscribers may have the largest selections, while
others take every public place that's left. Nobody loses a connection over it, and each gets
everything once it does read."""
import time

from harness import *

PUBLIC_PLACES, SELECTIONS = 120, 64


def check_full_of_stalled(name, explanations, selection, pause):
    with running(data=name):
        ann, ids = editor(), []
        for i, explanation in enumerate(explanations):
            fields = {"verdict": {**verdict(), "explanation": explanation}, "topics": ["t"]}
            ids.append(ann.ask({**publish(f"{i}"), **fields})["id"])

    selection = {**selection, "topics": ["t", *selection["topics"][1:]]}
    with running(data=name, flags=BOTH_ADDRESSES, settings={"STET_MEMORY": "64M"}):
        crowd = [Client() for _ in range(SELECTIONS)]
        for client in crowd:
            client.socket.sendall(json.dumps(selection, separators=",:").encode() + b"\n")
        crowd += [subscriber() for _ in range(PUBLIC_PLACES - SELECTIONS)]
        time.sleep(pause)
        assert subscriber().receive().get("code") == "full", name

        for client in crowd:
            assert all(id.encode() in client.lines.readline() for id in ids), name
            assert client.receive()["type"] == "caught_up", name


long_claims = {
    "type": "subscribe",
    "topics": [f"{i}" for i in range(64)],
    "claims": [f"{i:060}" for i in range(1000)],
}
check_full_of_stalled("controls", ["\x01" * 10_600] * 200, long_claims, pause=15)

# These make the longest batch, since the first of each pair just fails to fill one.
pairs = ["\x01" * 5_300, "\x01" * 10_800] * 60
check_full_of_stalled("pairs", pairs, largest_selection([], skip_withdrawn=True), pause=10)
