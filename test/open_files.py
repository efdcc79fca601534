#!/usr/bin/env python3
"""The store keeps its files open, and with 32 MB of memory it soon has many. slow/long_history.py
runs the same checks with 1,024 open files."""
import time

from harness import *

ADVICE = "raise the limit on open files"


def limited(data, limit, memory):
    """The options for a server on both addresses, with these limits on open files and memory."""
    settings = {"STET_MEMORY": memory}
    return dict(data=data, flags=BOTH_ADDRESSES, settings=settings, open_files=limit, log="log")


def has_advised():
    with open("log") as log:
        return ADVICE in log.read()


def grow_history(data, limit, count):
    """Publishes large verdicts until one is refused, and returns their ids. The advice is logged
    before that, or before the last of them, but not at once."""
    ids = []
    with running(**limited(data, limit, "32M")):
        ann = editor(CHECKERS_PORT)
        while len(ids) < count:
            request = publish(f"{len(ids)}")
            request["verdict"]["explanation"] = os.urandom(32_000).hex()
            was_advised = has_advised()
            assert not was_advised or len(ids) > 1000
            if (reply := ann.ask(request))["type"] != "accepted":
                assert was_advised, reply
                break
            ids.append(reply["id"])
        assert has_advised()
    return ids


def check_start(data, ids, limit, memory):
    """The server either won't start and says why, or lets a fact-checker in to retract a verdict,
    while its public address is full and flooded. Returns how many subscribers fit."""
    with launched(**limited(data, limit, memory)) as server:
        if not starts_listening(server):
            assert server.wait(20) == 2 and has_advised(), (limit, memory)
            return 0

        # After the first start, there's a retraction past this cursor.
        audience = fill_address(lambda: subscriber(ids[-1]), ["caught_up", "tombstone"])
        with retrying_crowd(300, OPENINGS["subscribe"]):
            began = time.monotonic()
            reply = editor(CHECKERS_PORT).ask({"type": "retract", "withdraws": ids.pop(0)})
            assert reply["type"] == "accepted" and time.monotonic() - began < 5, (limit, memory)
        return len(audience)


def check_long_history(data, limit, count):
    """Grows a history with this limit, and then starts on it with too few files, just enough, and
    as many as README.md asks for."""
    ids = grow_history(data, limit, count)
    files = len(os.listdir(f"{data}/store"))
    for memory in ["32M", "0"]:
        for other_limit in [limit, *(files + spare for spare in [-20, 20, 100, 300, 400, 600])]:
            check_start(data, ids, other_limit, memory)

    # README.md's rule gives as much room as an empty folder has.
    enough = 1024 + 5 * len(os.listdir(f"{data}/store"))
    room = check_start(data, ids, enough, "0")
    assert not has_advised()
    with running(data="empty", flags=BOTH_ADDRESSES, open_files=enough):
        assert len(fill_address(subscriber)) == room


def check_short_history():
    """With 1,024 files, 660 subscribers fit beside 22 fact-checkers, and no advice is logged."""
    with running(**limited("short", 1024, "0")):
        editors = [editor(CHECKERS_PORT) for _ in range(22)]
        assert len(fill_address(subscriber)) == 660
        assert editors[0].ask(publish("crime"))["type"] == "accepted" and not has_advised()


if __name__ == "__main__":
    check_short_history()
    check_long_history("data", limit=400, count=6000)
