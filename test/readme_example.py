#!/usr/bin/env python3
# Plays README.md's examples against the built server, in order, and expects the answers that it
# shows. The test runner sets PROGRAM and PORT, and starts this in an empty folder.
import os
import pathlib
import re
import socket
import subprocess

PORT = int(os.environ["PORT"])
README = (pathlib.Path(__file__).resolve().parent.parent / "README.md").read_text()
TOKENS = dict(re.findall(r"^    export (\w+)=(.*)", README, re.MULTILINE))

# Each has a connection's name, the line that's sent on it, and the lines of the answer.
EXCHANGES = re.findall(r"^    (\w+)> (.*)\n((?:    (?!\w+> ).*\n)+)", README, re.MULTILINE)
assert EXCHANGES, "README.md has no example"

command = [os.environ["PROGRAM"], "--listen", f"127.0.0.1:{PORT}", "--data", "data"]
server = subprocess.Popen(command, env={**os.environ, **TOKENS}, stdout=subprocess.PIPE)
try:
    assert server.stdout.readline().startswith(b"listening on"), "the server didn't start"
    streams = {
        name: socket.create_connection(("127.0.0.1", PORT), timeout=20).makefile("rw")
        for name in ("coordinator", "gateway")
    }

    for name, line, answer in EXCHANGES:
        print(line, file=streams[name], flush=True)
        for shown in answer.splitlines():
            reply = streams[name].readline().rstrip("\n")
            assert reply == shown.strip(), f"{line} gave {reply}"
finally:
    server.kill()
