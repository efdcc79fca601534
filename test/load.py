#!/usr/bin/env python3
"""Runs the built server, for what a simulation can't show: real sockets, a real kill, the largest
requests and many clients. The test runner sets PROGRAM and PORT."""
import json
import os
import socket
import subprocess
from concurrent.futures import ThreadPoolExecutor

PORT = int(os.environ["PORT"])
TOKEN = "0123456789abcdef0123456789abcdef"
MAX_REQUEST_SIZE = 65536


def start_server():
    server = subprocess.Popen(
        [os.environ["PROGRAM"], "--listen", f"127.0.0.1:{PORT}", "--data", "data"],
        env={**os.environ, "CHECKERS": f"ann:{TOKEN}"},
        stdout=subprocess.PIPE,
    )
    assert server.stdout.readline().startswith(b"listening")
    return server


class Client:
    def __init__(self, opening):
        self.socket = socket.create_connection(("127.0.0.1", PORT), timeout=60)
        self.lines = self.socket.makefile("rb")
        self.send(opening)

    def send(self, request):
        self.socket.sendall(json.dumps(request).encode() + b"\n")

    def receive(self):
        return json.loads(self.lines.readline())

    def ask(self, request):
        self.send(request)
        return self.receive()

    def events(self, count):
        messages = []
        while len(messages) < count:
            message = self.receive()
            if message["type"] != "caught_up":
                messages.append(message)
        return messages


def editor():
    client = Client({"type": "sign_in", "token": TOKEN})
    assert client.receive()["type"] == "signed_in"
    return client


def subscriber(cursor=None):
    return Client({"type": "subscribe", "cursor": cursor})


def verdict(sources=("https://a.test/1",)):
    return {"statement": "Crime doubled", "rating": "false", "explanation": "", "sources": [*sources]}


def publish(claim, **details):
    return {"type": "publish", "claim": claim, "verdict": verdict(**details)}


def padded(request, size):
    request["verdict"]["explanation"] = "x" * (size - len(json.dumps(request)))
    return request


def check_racing_editors():
    """Of 20 editors who correct one verdict, one wins each round, and 200 subscribers agree."""
    audience = [subscriber() for _ in range(200)]
    editors = [editor() for _ in range(20)]
    current = editors[0].ask(publish("crime"))["id"]
    for _ in range(50):
        for client in editors:
            client.send({"type": "correct", "replaces": current, "verdict": verdict()})
        replies = [client.receive() for client in editors]
        assert sum(reply.get("code") == "not_current" for reply in replies) == 19
        [current] = [reply["id"] for reply in replies if reply["type"] == "accepted"]

    history = audience[0].events(101)
    assert [event["type"] for event in history] == ["verdict"] + ["tombstone", "verdict"] * 50
    assert all(client.events(101) == history for client in audience[1:])
    return current


def check_largest_requests(cursor):
    """13 MB of the largest verdicts reach one subscriber, while 100 others read nothing."""
    stalled = [subscriber(cursor) for _ in range(100)]
    reader, ann = subscriber(cursor), editor()
    ids = []
    for i in range(200):
        sources = ["s"] * (13_000 if i % 10 == 0 else 1)
        request = padded(publish(f"{i:0256}", sources=sources), MAX_REQUEST_SIZE)
        ids.append(ann.ask(request)["id"])
        [event] = reader.events(1)
        assert (event["id"], event["verdict"]) == (ids[-1], request["verdict"])

    assert [event["id"] for event in stalled[0].events(200)] == ids
    assert ann.ask(padded(publish("large"), MAX_REQUEST_SIZE + 1))["code"] == "too_long"
    return ids[-1]


def publish_until_cut_off(name):
    client, confirmed = editor(), []
    try:
        while True:
            confirmed.append(client.ask(publish(f"{name}-{len(confirmed)}"))["id"])
    except (ConnectionError, json.JSONDecodeError):
        return confirmed


def check_resumed(cursor, seen, confirmed):
    """What was sent or confirmed before the kill is still there, with no gap."""
    client, history = subscriber(cursor), []
    while (message := client.receive())["type"] != "caught_up":
        history.append(message)

    assert history[: len(seen)] == seen
    assert set(confirmed) <= {event["id"] for event in history}
    first = int(cursor.split("-")[0]) + 1
    positions = [int(event["id"].split("-")[0]) for event in history]
    assert positions == list(range(first, first + len(history)))


def main():
    server = start_server()
    try:
        cursor = check_largest_requests(check_racing_editors())

        with ThreadPoolExecutor(8) as pool:
            writers = [pool.submit(publish_until_cut_off, f"writer-{i}") for i in range(8)]
            try:
                seen = subscriber(cursor).events(2000)
            finally:
                server.kill()
                server.wait()
        server = start_server()
        check_resumed(cursor, seen, [id for writer in writers for id in writer.result()])

        server.terminate()
        assert server.wait(10) == 0
    finally:
        server.kill()


main()
