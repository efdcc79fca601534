"""Starts the built server and talks to it, for the scripts here and in slow/. They're given the
program in PROGRAM, and a free port in PORT."""
import contextlib
import json
import os
import resource
import socket
import subprocess
import threading
from concurrent.futures import ThreadPoolExecutor

PORT = int(os.environ["PORT"])
CHECKERS_PORT = PORT + 2
TOKEN = "0123456789abcdef0123456789abcdef"
SIGN_IN = {"type": "sign_in", "token": TOKEN}
BOTH_ADDRESSES = ["--checkers-listen", f"127.0.0.1:{CHECKERS_PORT}"]
MAX_REQUEST_SIZE = 65536


@contextlib.contextmanager
def launched(data="data", port=PORT, flags=[], settings={}, open_files=None, log=None):
    """Starts the server, which may then refuse to run, and kills it afterward. `settings` are
    environment variables, and `log` names a file for what it logs."""
    with open(log, "w") if log else contextlib.nullcontext() as stderr:
        server = subprocess.Popen(
            [os.environ["PROGRAM"], "--listen", f"127.0.0.1:{port}", "--data", data, *flags],
            env={**os.environ, "CHECKERS": f"ann:{TOKEN}", **settings},
            stdout=subprocess.PIPE,
            stderr=stderr,
            preexec_fn=(lambda: limit_open_files(open_files)) if open_files else None,
        )
    try:
        yield server
    finally:
        server.kill()
        server.wait()


def starts_listening(server):
    return server.stdout.readline().startswith(b"listening")


@contextlib.contextmanager
def running(**options):
    with launched(**options) as server:
        assert starts_listening(server)
        yield server


def failed_start(**options):
    """Returns the exit code of a server that has to stop without saying that it's ready."""
    with launched(**options) as server:
        code = server.wait(20)
        assert server.stdout.read() == b""
        return code


class Client:
    def __init__(self, *opening, port=PORT):
        self.socket = socket.create_connection(("127.0.0.1", port), timeout=60)
        self.lines = self.socket.makefile("rb")
        self.send(*opening)

    def send(self, *requests):
        self.socket.sendall(b"".join(json.dumps(each).encode() + b"\n" for each in requests))

    def receive(self):
        return json.loads(self.lines.readline())

    def ask(self, request):
        self.send(request)
        return self.receive()

    def after_search(self):
        """The next message that isn't `searching`."""
        while (message := self.receive())["type"] == "searching":
            pass
        return message

    def events(self, count):
        messages = []
        while len(messages) < count:
            message = self.after_search()
            if message["type"] != "caught_up":
                messages.append(message)
        return messages

    def close(self):
        self.lines.close()
        self.socket.close()


def editor(port=PORT):
    client = Client(SIGN_IN, port=port)
    assert (reply := client.receive())["type"] == "signed_in", reply
    return client


def subscriber(cursor=None, **fields):
    return Client({"type": "subscribe", "cursor": cursor, **fields})


def fill_address(connect, welcomes=("caught_up",)):
    """Calls `connect` until a client is told that the address is full, and is closed. Returns the
    others, each of which has read a first message of a type in `welcomes`."""
    admitted = []
    while True:
        client = connect()
        client.socket.settimeout(5)
        if (first := client.receive())["type"] not in welcomes:
            assert first.get("code") == "full" and client.lines.read() == b"", first
            return admitted
        client.socket.settimeout(60)
        admitted.append(client)


def position(id):
    return int(id.split("-")[0])


def verdict(sources=("https://a.test/1",)):
    return {"statement": "Crime doubled", "rating": "false", "explanation": "", "sources": [*sources]}


def publish(claim, **details):
    return {"type": "publish", "claim": claim, "verdict": verdict(**details)}


def padded(request, size):
    request["verdict"]["explanation"] = "x" * (size - len(json.dumps(request)))
    return request


def limit_open_files(count):
    resource.setrlimit(resource.RLIMIT_NOFILE, (count, count))


def running_on_both_addresses(data):
    return running(data=data, flags=BOTH_ADDRESSES, open_files=1024)


@contextlib.contextmanager
def retrying_crowd(size, opening):
    """Every 0.1 s, each of these clients reads once from the public address. If it finds itself
    closed, it connects and sends `opening` again."""

    def connect():
        client = socket.create_connection(("127.0.0.1", PORT), timeout=60)
        client.setblocking(False)
        with contextlib.suppress(ConnectionError):
            client.send(opening)
        return client

    def is_closed(client):
        try:
            return client.recv(1 << 16) == b""
        except BlockingIOError:
            return False
        except ConnectionError:
            return True

    def keep_retrying():
        while not is_over.wait(0.1):
            for i, client in enumerate(crowd):
                if is_closed(client):
                    client.close()
                    crowd[i] = connect()
                    has_retried.set()

    has_retried, is_over = threading.Event(), threading.Event()
    crowd = [connect() for _ in range(size)]
    with ThreadPoolExecutor(1) as pool:
        retries = pool.submit(keep_retrying)
        try:
            assert has_retried.wait(60)
            yield
        finally:
            is_over.set()
        retries.result()
    for client in crowd:
        client.close()


# What each of a crowd sends. The last takes the server long to parse, and is then refused.
OPENINGS = {
    "subscribe": b'{"type":"subscribe"}\n',
    "silence": b"",
    "heavy": json.dumps(publish("heavy", sources=["s"] * 13_000)).encode() + b"\n",
}


def largest_selection(claims, **fields):
    """Selects just these claims, and fills the rest of a request with names that nobody uses."""
    request = {"type": "subscribe", "topics": [f"{i:032}" for i in range(64)], "claims": claims}
    request.update(fields)
    count = 1000 - len(claims)
    size = (MAX_REQUEST_SIZE - len(json.dumps(request))) // count - len(', ""')
    return {**request, "claims": claims + [f"{i:0{size}}" for i in range(count)]}


def ways_to_read(ids):
    """The requests for each way that a stranger can read these events, on claims "0", "1"…"""
    return {
        "subscribe": [{"type": "subscribe"}],
        "resume": [{"type": "subscribe", "cursor": ids[0]}],
        "select": [largest_selection([f"{i}" for i in range(len(ids))])],
        "skip": [{"type": "subscribe", "skip_withdrawn": True}],
        "look_up": [{"type": "look_up", "claim": f"{i}"} for i in range(len(ids))],
    }


def large_publishes():
    """200 of the largest requests, which make 13 MB. Some have 13,000 sources, and the rest have
    the most topics."""
    for i in range(200):
        sources = ["s"] * (13_000 if i % 10 == 0 else 1)
        topics = [f"{i + n:032}" for n in range(8)] if len(sources) == 1 else None
        yield padded({**publish(f"{i:0256}", sources=sources), "topics": topics}, MAX_REQUEST_SIZE)


def save_large_history():
    """Saves a verdict that's corrected 50 times, and then those 13 MB. Returns the newest id."""
    with contextlib.closing(editor()) as ann:
        id = ann.ask(publish("crime"))["id"]
        for _ in range(50):
            id = ann.ask({"type": "correct", "replaces": id, "verdict": verdict()})["id"]
        return [ann.ask(request)["id"] for request in large_publishes()][-1]


def publish_all(requests):
    """Shares these among many editors, whose changes are saved together."""

    def publish_share(share):
        with contextlib.closing(editor()) as client:
            for start in range(0, len(share), 100):
                client.send(*(some := share[start : start + 100]))
                assert all(client.receive()["type"] == "accepted" for _ in some)

    with ThreadPoolExecutor(50) as pool:
        list(pool.map(publish_share, [requests[i::50] for i in range(50)]))


# The usual 1,024 files are too few for the crowds that the scripts open.
limit_open_files(resource.getrlimit(resource.RLIMIT_NOFILE)[1])
