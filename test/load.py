#!/usr/bin/env python3
"""The built server with many clients, long histories and the largest requests. Each check starts a
server on a folder of its own."""
import contextlib
import json
import selectors
import socket
import time
from concurrent.futures import ThreadPoolExecutor

from harness import *


def check_racing_editors():
    """Of 20 editors who correct one verdict, one wins each round, and 200 subscribers agree."""
    with running(data="racing"):
        audience = [subscriber() for _ in range(200)]
        editors = [editor() for _ in range(20)]
        current = editors[0].ask(publish("crime"))["id"]
        for _ in range(50):
            for client in editors:
                client.send({"type": "correct", "replaces": current, "verdict": verdict()})
            replies = [client.receive() for client in editors]
            assert sum(reply.get("code") == "not_current" for reply in replies) == 19
            [current] = [reply["id"] for reply in replies if reply["type"] == "accepted"]

        history = audience[0].events(101)
        assert [event["type"] for event in history] == ["verdict"] + ["tombstone", "verdict"] * 50
        assert all(client.events(101) == history for client in audience[1:])


def check_largest_requests():
    """13 MB of the largest verdicts reach one subscriber, while 100 others read nothing."""
    with running(data="largest"):
        ann, ids = editor(), []
        cursor = ann.ask(publish("crime"))["id"]
        stalled = [subscriber(cursor) for _ in range(100)]
        reader = subscriber(cursor)
        for request in large_publishes():
            ids.append(ann.ask(request)["id"])
            [event] = reader.events(1)
            assert (event["id"], event["verdict"]) == (ids[-1], request["verdict"])
            assert event.get("topics") == request["topics"]

        assert [event["id"] for event in stalled[0].events(200)] == ids
        assert ann.ask(padded(publish("large"), MAX_REQUEST_SIZE + 1))["code"] == "too_long"


def check_half_closed_subscriber():
    """One that closes its sending side at once still gets all 13 MB, and is then closed."""
    with running(data="half-closed"):
        newest = save_large_history()
        client = subscriber()
        client.socket.shutdown(socket.SHUT_WR)
        *events, last = [json.loads(line) for line in client.lines]
        assert last == {"type": "caught_up"}
        assert [position(event["id"]) for event in events] == list(range(1, position(newest) + 1))


def check_retrying_crowd(kind):
    """While more strangers than fit keep retrying, 20 fact-checkers in turn each get in and correct
    a verdict, and a subscriber that came first gets all their events."""
    with running_on_both_addresses(f"retrying-{kind}"):
        ids = [editor().ask(publish("crime"))["id"]]
        early = subscriber(ids[0])
        assert early.receive()["type"] == "caught_up"
        with retrying_crowd(1100, OPENINGS[kind]):
            for _ in range(20):
                time.sleep(0.07)  # so that they arrive at every stage of the crowd's round
                with contextlib.closing(editor(CHECKERS_PORT)) as ann:
                    reply = ann.ask({"type": "correct", "replaces": ids[-1], "verdict": verdict()})
                assert reply["type"] == "accepted", reply
                ids.append(reply["id"])
            events = early.events(40)

    assert [event["withdraws"] for event in events[::2]] == ids[:-1]
    assert [event["id"] for event in events[1::2]] == ids[1:]


def read_until_answered(crowd, client):
    """Reads all that the crowd is sent until the client has a reply, and returns how many bytes."""
    with selectors.DefaultSelector() as selector:
        for each in crowd + [client]:
            selector.register(each.socket, selectors.EVENT_READ)
        total = 0
        while client.socket not in (ready := [key.fileobj for key, _ in selector.select(60)]):
            assert ready
            total += sum(len(each.recv(1 << 20)) for each in ready)
        return total


def check_busy_server():
    """While 200 clients read the whole history, a fact-checker who connects doesn't wait for them.
    The wait is measured in what they're sent meanwhile, so the machine's speed doesn't matter."""
    sources = ["s"] * 13_000
    with running(data="busy"):
        ann = editor()
        ids = [ann.ask(publish(f"{i}", sources=sources))["id"] for i in range(100)]

    history_size = len(ids) * len(json.dumps(sources, separators=",:"))
    for way, requests in ways_to_read(ids).items():
        with running(data="busy"):
            crowd = [Client(*requests) for _ in range(200)]
            ann = Client(SIGN_IN)
            share_sent = read_until_answered(crowd, ann) / (len(crowd) * history_size)
            assert ann.receive()["type"] == "signed_in", way
            assert share_sent < 1 / 4, (way, share_sent)


def check_rare_topic():
    """While 20 subscribers search 50,000 verdicts, a correction is saved and sent in a second,
    and so is the reply to a request that came right before one of the searches."""
    with running(data="rare"):
        ann = editor()
        first = ann.ask(padded(publish("first"), 1000))["id"]
        publish_all([padded(publish(f"{i}"), 1000) for i in range(49_998)])
        last = ann.ask(padded({**publish("last"), "topics": ["rare"]}, 1000))["id"]
        live = [subscriber(last), subscriber(last, claims=["first"])]
        assert all(client.receive()["type"] == "caught_up" for client in live)

        searchers = [subscriber(topics=["rare"]) for _ in range(19)]
        searchers.append(Client(SIGN_IN, {"type": "subscribe", "topics": ["rare"]}))
        began = time.monotonic()
        assert searchers[-1].receive()["type"] == "signed_in"
        newest = ann.ask({"type": "correct", "replaces": first, "verdict": verdict()})["id"]
        for client in live:
            tombstone, replacement = client.events(2)
            assert (tombstone["withdraws"], replacement["id"]) == (first, newest)
        assert time.monotonic() - began < 1

        for client in searchers:
            assert client.after_search()["id"] == last
            assert client.receive() == {"type": "caught_up", "cursor": newest}

        # Nor do ten times as many keep a fact-checker waiting who connects right behind them.
        searchers = [subscriber(topics=["rare"]) for _ in range(200)]
        began = time.monotonic()
        assert editor().ask({"type": "retract", "withdraws": newest})["type"] == "accepted"
        assert time.monotonic() - began < 1


def check_skipping_replay():
    """8,000 of 48,000 verdicts are withdrawn. While 20 subscribers catch up without them, a
    correction is saved and sent in a second, and each is sent just what it should be."""
    with running(data="skipping"):
        publish_all([publish(f"{i}") for i in range(44_000)])
        ids = [event["id"] for event in subscriber().events(44_000)]
        publish_all([{"type": "retract", "withdraws": id} for id in ids[1::11]])
        correction = {"type": "correct", "verdict": verdict()}
        publish_all([{**correction, "replaces": id} for id in ids[2::11]])
        whole = subscriber()
        lines = [whole.lines.readline() for _ in range(56_000)]
        standing = [line for i, line in enumerate(lines[:44_000]) if i % 11 not in (1, 2)]
        expected = b"".join(standing + lines[48_000:])

        ann, crowd = editor(), [subscriber(skip_withdrawn=True) for _ in range(20)]
        assert all(client.lines.peek(1) for client in crowd)
        with ThreadPoolExecutor(len(crowd)) as pool:
            replays = pool.map(lambda client: client.lines.read(len(expected)), crowd)
            began = time.monotonic()
            ann.ask({"type": "correct", "replaces": ids[0], "verdict": verdict()})
            tombstone, replacement = whole.events(2)
            assert time.monotonic() - began < 1
            assert all(replay == expected for replay in replays)

        assert all(client.events(2) == [tombstone, replacement] for client in crowd)


def check_largest_corrections():
    """Of 100 claims that were each corrected twice by the largest requests, a subscriber with the
    largest selection that skips withdrawn verdicts gets just the second corrections."""
    with running(data="corrections"):
        ann, claims = editor(), [f"{i:0256}" for i in range(100)]
        for i, claim in enumerate(claims):
            id = ann.ask(padded(publish(claim), MAX_REQUEST_SIZE))["id"]
            for reason in ["", "r" * (650 * i)]:
                request = {"type": "correct", "replaces": id, "reason": reason}
                id = ann.ask(padded({**request, "verdict": verdict()}, MAX_REQUEST_SIZE))["id"]

        expected = [event for i, event in enumerate(subscriber().events(500)) if i % 5 >= 3]
        client = Client(largest_selection(claims, skip_withdrawn=True))
        assert [client.receive() for _ in expected] == expected
        assert client.receive() == {"type": "caught_up", "cursor": id}


check_racing_editors()
check_largest_requests()
check_half_closed_subscriber()
for kind in OPENINGS:
    check_retrying_crowd(kind)
check_busy_server()
check_rare_topic()
check_skipping_replay()
check_largest_corrections()
