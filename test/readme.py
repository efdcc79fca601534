#!/usr/bin/env python3
"""README.md's example runs as it's shown, apart from its port, and prints what's shown, apart from
the times and the random part of each id."""
import re
import subprocess
from pathlib import Path

from harness import *

README = (Path(__file__).resolve().parent.parent / "README.md").read_text()


def blocks(language):
    found = re.findall(f"```{language}\n(.*?)```", README, re.DOTALL)
    return [text.replace("9000", f"{PORT}") for text in found]


def without_chance(text):
    return re.sub(r'"at":"[^"]*"', '"at":""', re.sub(r'-[0-9a-f]{8}"', '"', text))


startup, *steps = blocks("bash")
command = startup.removeprefix("stet build\n").replace("tmp/main", 'exec "$PROGRAM"')
with subprocess.Popen(["bash", "-c", command], stdout=subprocess.PIPE) as server:
    try:
        assert starts_listening(server)
        printed = subprocess.check_output(["bash", "-ec", "".join(steps)], text=True, timeout=60)
    finally:
        server.kill()

assert without_chance(printed) == without_chance("".join(blocks("json"))), printed
