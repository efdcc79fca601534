#!/usr/bin/env python3
"""README.md's rates of importing. After each import, a retraction reaches the newsroom that follows
its claim within 2 seconds. An argument multiplies the rates, to find where that stops."""
import math
import multiprocessing
import selectors
import sys
import tempfile
import time
from pathlib import Path

sys.path.append(str(Path(__file__).resolve().parent.parent / "test"))
from harness import *

RATES = {60: 1000, 600: 100, 3000: 20, 10_000: 5}  # verdicts of 1 KB a second, by subscribers
EDITORS, SECONDS = 16, 10


def keep_reading(size, fields, is_ready):
    with selectors.DefaultSelector() as selector:
        for _ in range(size):
            client = subscriber(**fields)
            while client.receive()["type"] != "caught_up":
                pass
            selector.register(client.socket, selectors.EVENT_READ)
        is_ready.set()
        while True:
            for key, _ in selector.select():
                key.fileobj.recv(1 << 20)


def import_verdicts(rate, size):
    """Returns the rate that it reached."""
    count, began = math.ceil(rate * SECONDS), time.monotonic()

    def publish_share(first):
        client = editor(CHECKERS_PORT)
        for i in range(first, count, EDITORS):
            time.sleep(max(0, began + (i + 1) / rate - time.monotonic()))
            request = publish(f"{i}")
            request["verdict"]["explanation"] = os.urandom(size).hex()[: size - len(json.dumps(request))]
            assert client.ask(request)["type"] == "accepted"

    with ThreadPoolExecutor(EDITORS) as pool:
        list(pool.map(publish_share, range(EDITORS)))
    return count / (time.monotonic() - began)


def time_retraction(subscribers, fields, rate, size):
    with tempfile.TemporaryDirectory(dir=".") as data:
        with running(data=data, flags=BOTH_ADDRESSES, log=os.devnull):
            ann = editor(CHECKERS_PORT)
            mine = ann.ask(publish("mine"))["id"]
            is_ready = multiprocessing.Event()
            crowd = multiprocessing.Process(target=keep_reading, args=(subscribers, fields, is_ready))
            crowd.start()
            try:
                assert is_ready.wait(60)
                newsroom = subscriber(mine, claims=["mine"])
                reached = import_verdicts(rate, size)
                began = time.monotonic()
                assert ann.ask({"type": "retract", "withdraws": mine})["type"] == "accepted"
                assert newsroom.events(1)[0]["withdraws"] == mine
                return reached, time.monotonic() - began
            finally:
                crowd.kill()
                crowd.join()


factor, delays = float(sys.argv[1]) if sys.argv[1:] else 1, []
for subscribers, rate in RATES.items():
    for name, fields, kb in [
        ("an unused topic", {"topics": ["unused"]}, 1),
        ("the whole feed", {}, 1),
        ("the whole feed", {}, 64),
    ]:
        reached, delay = time_retraction(subscribers, fields, factor * rate / kb, kb * 1024)
        print(f"{subscribers} on {name}, {reached:.1f} of {kb} KB a second: {delay:.2f} s", flush=True)
        delays.append(delay)
assert max(delays) < 2
