#!/usr/bin/env python3
"""A server with 64 MB is filled by subscribers that don't read. Nobody loses a connection over it,
and each gets everything once it does read."""
import time

from harness import *

PUBLIC_PLACES = 120


def check_full_of_stalled(name, verdicts, selections, pause):
    """That many have the largest selection, and the rest follow the whole feed."""
    with running(data=name):
        ann = editor()
        requests = [{**publish(f"{i}"), "verdict": it, "topics": ["t"]} for i, it in enumerate(verdicts)]
        ids = [ann.ask(request)["id"] for request in requests]

    topics = ["t"] + [f"{i:032}" for i in range(63)]
    claims = [f"{i:060}" for i in range(1000)]
    request = json.dumps({"type": "subscribe", "topics": topics, "claims": claims}, separators=",:")
    with running(data=name, flags=BOTH_ADDRESSES, settings={"STET_MEMORY": "64M"}):
        crowd = [Client() for _ in range(selections)]
        for client in crowd:
            client.socket.sendall(request.encode() + b"\n")
        crowd += [subscriber() for _ in range(PUBLIC_PLACES - selections)]
        time.sleep(pause)
        assert subscriber().receive()["code"] == "full"

        for client in crowd:
            assert [event["id"] for event in client.events(len(ids))] == ids, name
            assert client.receive()["type"] == "caught_up", name


def explained(text):
    return {**verdict(), "explanation": text}


check_full_of_stalled("controls", [explained("\x01" * 10_600)] * 200, selections=64, pause=15)
