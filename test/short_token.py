#!/usr/bin/env python3
# Starts the built server with tokens of 15 and 16 bytes. The test runner sets PROGRAM and PORT.
import os
import socket
import subprocess

PORT = int(os.environ["PORT"])
COMMAND = [os.environ["PROGRAM"], "--listen", f"127.0.0.1:{PORT}", "--data", "reports"]
LONG, SHORT, GATEWAY = "0123456789abcdef", "0123456789abcde", "gateway-token-for-tests"
ENV = {**os.environ, "GATEWAY_TOKENS": f"sms:{GATEWAY}", "COORDINATOR_TOKENS": f"amina:{LONG}"}

for variable, pairs in [("COORDINATOR_TOKENS", f"amina:{LONG},juma:{SHORT}"), ("GATEWAY_TOKENS", f"sms:{SHORT}")]:
    try:
        ended = subprocess.run(COMMAND, env={**ENV, variable: pairs}, capture_output=True, text=True, timeout=20)
    except subprocess.TimeoutExpired:
        raise SystemExit(f"the server ran with a short token in {variable}")

    assert (ended.returncode, ended.stdout) == (2, ""), ended
    assert variable in ended.stderr and "at least 16 bytes" in ended.stderr, ended.stderr
    assert not any(token in ended.stderr for token in (LONG, SHORT, GATEWAY)), "a token was shown"
    assert not os.path.exists("reports"), "the data folder was made"

server = subprocess.Popen(COMMAND, env=ENV, stdout=subprocess.PIPE)
try:
    assert server.stdout.readline().startswith(b"listening on"), "the server didn't start"
    stream = socket.create_connection(("127.0.0.1", PORT), timeout=20).makefile("rw")
    print(f"LOGIN coordinator {LONG}", file=stream, flush=True)
    assert stream.readline() == "OK\n"
finally:
    server.kill()
