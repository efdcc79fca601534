#!/usr/bin/env python3
"""Clients that ask for everything and don't read fill a server that has little memory. Nobody loses
a connection over it, and each gets everything once it does read."""
import time

from harness import *

# Verdicts that take far more room in memory than on the wire, far less, and about the same.
LARGE_VERDICTS = {
    "sources": verdict(sources=["s"] * 13_000),
    "escapes": {**verdict(), "explanation": "\x01" * 10_800},
    "text": {**verdict(), "explanation": "x" * 65_000},
}


def check_stalled_crowd(shape):
    """With 32 MB, they nearly fill it, in each of the ways that a stranger can read."""
    with running(data=shape):
        ann = editor()
        requests = [{**publish(f"{i}"), "verdict": LARGE_VERDICTS[shape]} for i in range(20)]
        ids = [ann.ask(request)["id"] for request in requests]

    for way, requests in ways_to_read(ids).items():
        with running(data=shape, settings={"STET_MEMORY": "32M"}):  # room for 64 connections
            # At their largest, a selection and a batch are more than one connection's share.
            crowd = [Client(*requests) for _ in range(40 if way == "select" else 60)]

            # Readers take turns, so by the time that this one is done, the others have stalled.
            assert [event["id"] for event in subscriber().events(len(ids))] == ids, way
            assert editor().ask(publish(way))["type"] == "accepted", way
            for client in crowd:
                for id in ids[1:] if way == "resume" else ids:
                    assert id.encode() in client.lines.readline(), way


PUBLIC_PLACES, SELECTIONS = 120, 64


def check_stalled_selections(name, explanations, selection, pause, topics=None):
    """README.md's limit: with 64 MB, 64 of them may have the largest selections, while others take
    every public place that's left. They hold up no other subscriber. The verdicts have these
    explanations and topics, and are on claims "0", "1"…"""
    with running(data=name):
        ann, ids = editor(), []
        for i, explanation in enumerate(explanations):
            fields = {"verdict": {**verdict(), "explanation": explanation}, "topics": topics}
            ids.append(ann.ask({**publish(f"{i}"), **fields})["id"])

    with running(data=name, flags=BOTH_ADDRESSES, settings={"STET_MEMORY": "64M"}):
        crowd = [Client(selection) for _ in range(SELECTIONS)]
        crowd += [subscriber() for _ in range(PUBLIC_PLACES - SELECTIONS)]
        time.sleep(pause)

        # Readers take turns, so by the time that this one is done, the others have stalled.
        reader = editor(CHECKERS_PORT)
        reader.send({"type": "subscribe"})
        assert [event["id"] for event in reader.events(len(ids))] == ids, name
        assert subscriber().receive().get("code") == "full", name

        for client in crowd:
            assert all(id.encode() in client.lines.readline() for id in ids), name
            assert client.receive()["type"] == "caught_up", name


for shape in LARGE_VERDICTS:
    check_stalled_crowd(shape)

controls = "\x01" * 10_600
by_claim = largest_selection([f"{i}" for i in range(100)], skip_withdrawn=True)
check_stalled_selections("claims", [controls] * 100, by_claim, pause=0)

long_claims = {
    "type": "subscribe",
    "topics": [f"{i}" for i in range(64)],
    "claims": [f"{i:060}" for i in range(1000)],
}
check_stalled_selections("controls", [controls] * 200, long_claims, pause=15, topics=["0"])

# These make the longest batch, since the first of each pair just fails to fill one.
pairs = ["\x01" * 5_300, "\x01" * 10_800] * 60
by_topic = largest_selection([], skip_withdrawn=True)
check_stalled_selections("pairs", pairs, by_topic, pause=10, topics=by_topic["topics"][:1])
