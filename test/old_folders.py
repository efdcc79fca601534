#!/usr/bin/env python3
"""Folders that earlier builds wrote still open, and are served as they were."""
import shutil
from pathlib import Path

from harness import *

FIXTURES = Path(__file__).parent / "fixtures"


def unpack_fixture(name):
    shutil.unpack_archive(FIXTURES / f"{name}.tar.gz")


def check_old_blank_verdicts():
    """Verdicts that were saved before invisible text counted as blank are served as they were, and
    can be corrected. The build of commit 170412d wrote this folder, less its two `room` files."""
    unpack_fixture("blank-verdicts")
    crime = verdict(sources=["\u200b"])
    taxes = {**verdict(), "statement": "\u3164", "rating": "\0\ufeff"}
    saved = [
        {"type": "verdict", "id": id, "claim": claim, "by": "ann", "at": at, "verdict": fields}
        for id, claim, at, fields in [
            ("1-8ab073df", "crime", "2027-01-06T11:26:07.072Z", crime),
            ("2-d00bb247", "taxes", "2027-01-06T11:26:07.074Z", taxes),
        ]
    ]

    with running(data="blank-verdicts"):
        ann = editor()
        assert subscriber().events(2) == saved
        assert ann.ask({"type": "look_up", "claim": "crime"}) == saved[0]
        correction = {"type": "correct", "replaces": saved[0]["id"], "verdict": verdict()}
        assert ann.ask(correction)["type"] == "accepted"

    with running(data="blank-verdicts"):
        assert subscriber().events(4)[:2] == saved


def check_folder_from_before_topics():
    """The build of commit d33c892 wrote this folder, less its two `room` files, and replayed it as
    just these bytes. A correction can give its verdict a topic."""
    unpack_fixture("before-topics")
    replay = (
        b'{"type":"verdict","id":"1-69953c3e","claim":"flu","by":"ann",'
        b'"at":"2027-01-06T14:34:16.379Z","verdict":{"statement":"Flu doubled","rating":"false",'
        b'"explanation":"","sources":["https://a.test/1"]}}\n{"type":"caught_up"}\n'
    )

    with running(data="before-topics"):
        assert subscriber().lines.read(len(replay)) == replay
        correction = {"type": "correct", "replaces": "1-69953c3e", "verdict": verdict()}
        assert editor().ask({**correction, "topics": ["health"]})["type"] == "accepted"
        assert subscriber(topics=["health"]).events(2) == subscriber("1-69953c3e").events(2)


def check_folder_from_before_skipping():
    """The build of commit 2530162 wrote this folder, less its two `room` files, and the replay
    beside it. It published two claims, corrected the first and retracted the second."""
    unpack_fixture("before-skipping")
    replay = (FIXTURES / "before-skipping.replay").read_bytes()
    with running(data="before-skipping"):
        assert subscriber().lines.read(len(replay)) == replay
        client = subscriber(skip_withdrawn=True)
        assert [client.lines.readline() for _ in range(2)] == replay.splitlines(True)[2:4]
        assert client.receive() == {"type": "caught_up", "cursor": "5-f5e0598e"}


check_old_blank_verdicts()
check_folder_from_before_topics()
check_folder_from_before_skipping()
