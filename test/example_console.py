#!/usr/bin/env python3
"""Runs the example console against the built server, and with replies that are late or lost."""
import json
import os
import socket
import subprocess
import sys
import threading
from concurrent.futures import ThreadPoolExecutor
from contextlib import contextmanager
from datetime import datetime, timedelta, timezone
from pathlib import Path

EXAMPLES = Path(__file__).resolve().parent.parent / "examples"
KEY = "0123456789abcdef" * 2
SERVER = ("127.0.0.1", int(os.environ["PORT"]))
RECORDED = {"result": "recorded"}
CALL = {"number": "+12125550100", "purpose": "survey"}


def launch_server():
    policies = json.loads((EXAMPLES / "policies.json").read_text())
    purposes = policies["acme"]["purposes"]
    purposes["survey"] = {**purposes["fraud"], "attempt_limits": [{"attempts": 1, "minutes": 120}]}
    Path("policies.json").write_text(json.dumps(policies))
    command = [os.environ["PROGRAM"], "--listen", "%s:%d" % SERVER, "--policies", "policies.json"]
    env = {**os.environ, "CLIENT_KEYS": f"acme={KEY}"}
    return subprocess.Popen(command, env=env, stdout=subprocess.PIPE)


def run_console(address, customer, action, *more):
    arguments = ["%s:%d" % address, "acme", customer, json.dumps(action), *more]
    command = [sys.executable, EXAMPLES / "console.py", *arguments]
    env = {**os.environ, "KEY": KEY}
    return subprocess.run(command, env=env, capture_output=True, text=True, timeout=60)


def ask(customer, address=SERVER, **action):
    result = run_console(address, customer, action)
    assert result.returncode == 0, result
    return json.loads(result.stdout)


def from_now(**span):
    return (datetime.now(timezone.utc) + timedelta(**span)).isoformat()


@contextmanager
def listening(handle):
    """Yields an address, and calls handle(udp, datagram, sender) for all that's sent there."""
    with socket.socket(socket.AF_INET, socket.SOCK_DGRAM) as udp, ThreadPoolExecutor(1) as thread:

        def serve():
            while (received := udp.recvfrom(8192))[0]:
                handle(udp, *received)

        udp.bind(("127.0.0.1", 0))
        served = thread.submit(serve)
        try:
            yield udp.getsockname()
        finally:
            udp.sendto(b"", udp.getsockname())
            served.result()


def relay_that_holds_first_reply(seconds):
    delays = iter([seconds])

    def forward(udp, datagram, sender):
        with socket.socket(socket.AF_INET, socket.SOCK_DGRAM) as upstream:
            upstream.settimeout(20)
            upstream.sendto(datagram, SERVER)
            threading.Timer(next(delays, 0), udp.sendto, [upstream.recv(8192), sender]).start()

    return listening(forward)


def cancel_with_late_reply(customer, **clock_lead):
    times = {"from": from_now(hours=1), "at": from_now(minutes=-1)}
    assert ask(customer, type="callback", **times) == RECORDED
    with relay_that_holds_first_reply(0.8) as relay:
        return ask(customer, relay, type="cancel_callback", at=from_now(**clock_lead))


def check_saved_after_late_refusal():
    reply = cancel_with_late_reply("ann", seconds=5)
    assert reply == RECORDED, reply
    assert ask("ann", type="check", **CALL)["result"] == "clear"


def check_refused_every_time():
    assert cancel_with_late_reply("bo", hours=1)["error"] == "future_time"
    assert ask("bo", type="check", **CALL)["reasons"] == ["before_requested_time"]


CHECKS = [
    check_saved_after_late_refusal,
    check_refused_every_time,
]

server = launch_server()
try:
    assert server.stdout.readline().startswith(b"listening"), "the server didn't start"
    with ThreadPoolExecutor(len(CHECKS)) as threads:  # They spend most of their time waiting.
        list(threads.map(lambda check: check(), CHECKS))
finally:
    server.kill()
