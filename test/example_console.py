#!/usr/bin/env python3
"""Runs the example console against the built server, and with replies that are late or lost."""
import itertools
import json
import os
import re
import socket
import subprocess
import sys
import threading
from concurrent.futures import ThreadPoolExecutor
from contextlib import contextmanager
from datetime import datetime, timedelta, timezone

from harness import EXAMPLES, KEY, OPEN_TERMS, RECORDED, SERVER, SPARE_ADDRESS, console, start, write_policies

CALL = {"number": "+12125550100", "purpose": "survey"}


def run_console(address, customer, action, *more):
    arguments = ["%s:%d" % address, "acme", customer, json.dumps(action), *more]
    command = [sys.executable, EXAMPLES / "console.py", *arguments]
    env = {**os.environ, "KEY": KEY}
    return subprocess.run(command, env=env, capture_output=True, text=True, timeout=60)


def ask(customer, address=SERVER, **action):
    result = run_console(address, customer, action)
    assert result.returncode == 0, result
    return json.loads(result.stdout)


def from_now(**span):
    return (datetime.now(timezone.utc) + timedelta(**span)).isoformat()


@contextmanager
def listening(handle):
    """Yields an address, and calls handle(udp, datagram, sender) for all that's sent there."""
    with socket.socket(socket.AF_INET, socket.SOCK_DGRAM) as udp, ThreadPoolExecutor(1) as thread:

        def serve():
            while (received := udp.recvfrom(8192))[0]:
                handle(udp, *received)

        udp.bind(("127.0.0.1", 0))
        served = thread.submit(serve)
        try:
            yield udp.getsockname()
        finally:
            udp.sendto(b"", udp.getsockname())
            served.result()


def relay_that_holds_first_reply(seconds):
    delays = iter([seconds])

    def forward(udp, datagram, sender):
        with socket.socket(socket.AF_INET, socket.SOCK_DGRAM) as upstream:
            upstream.settimeout(20)
            upstream.sendto(datagram, SERVER)
            threading.Timer(next(delays, 0), udp.sendto, [upstream.recv(8192), sender]).start()

    return listening(forward)


def cancel_with_late_reply(customer, **clock_lead):
    times = {"from": from_now(hours=1), "at": from_now(minutes=-1)}
    assert ask(customer, type="callback", **times) == RECORDED
    with relay_that_holds_first_reply(0.8) as relay:
        return ask(customer, relay, type="cancel_callback", at=from_now(**clock_lead))


def check_saved_after_late_refusal():
    reply = cancel_with_late_reply("ann", seconds=5)
    assert reply == RECORDED, reply
    assert ask("ann", type="check", **CALL)["result"] == "clear"


def check_refused_every_time():
    assert cancel_with_late_reply("bo", hours=1)["error"] == "future_time"
    assert ask("bo", type="check", **CALL)["reasons"] == ["before_requested_time"]


def id_shown_by(result):
    line = re.match(r"id: (\S+)\n", result.stderr)
    assert line, result
    return line[1]


def dial_and_give_back(*given_id):
    result = run_console(SERVER, "di", {"type": "dial", **CALL}, *given_id)
    call = id_shown_by(result)
    assert json.loads(result.stdout)["result"] == "allowed", result
    assert ask("di", type="outcome", call=call, outcome="not_dialed") == RECORDED
    return call


def check_ids():
    assert dial_and_give_back("call-1") == "call-1"
    assert dial_and_give_back() != dial_and_give_back()


def check_silence():
    result = run_console(SPARE_ADDRESS, "cy", {"type": "dial", **CALL})
    assert result.returncode == 1 and not result.stdout, result
    assert id_shown_by(result) and "may have been saved" in result.stderr, result


def ask_fake_server(plan):
    """The plan has an answer for each copy, and whether it's held until the next copy arrives.

    Returns the console's reply, which says which copy it's for, and the number of the last copy.
    """
    copies, held = [], []

    def answer(udp, datagram, sender):
        while held:
            udp.sendto(*held.pop())
        word, is_held = plan[len(copies)]
        reply = RECORDED if word == "recorded" else {"result": "error", "error": word}
        body = json.dumps({**reply, "copy": len(copies)}).encode()
        signature = console.sign(KEY, b"reply %s %s" % (datagram.split()[1], body))
        copies.append(datagram)
        if is_held:
            held.append((signature + b" " + body, sender))
        elif word != "lost":
            udp.sendto(signature + b" " + body, sender)

    with listening(answer) as address:
        try:
            reply = console.ask(address, "acme", KEY, "ann", {})
        except TimeoutError:
            reply = None
    assert len(set(copies)) == 1, copies
    return reply, len(copies) - 1


def check_every_order_of_replies():
    console.WAITS = (0.1, 0.1, 4)
    words = ["recorded", "future_time", "unknown_call", "unavailable"]
    fates = [*itertools.product(words, [False, True]), ("lost", False)]
    plans = list(itertools.product(fates, repeat=3))
    with ThreadPoolExecutor(100) as threads:
        for plan, (reply, last) in zip(plans, threads.map(ask_fake_server, plans)):
            if reply is None:
                # It sent every copy, and passed over no success and no answer to the last.
                word, is_held = plan[2]
                assert last == 2 and (is_held or word in ["lost", "unavailable"]), plan
                assert "recorded" not in [plan[0][0], plan[1][0]], plan
            elif reply["result"] == "error":
                assert reply["copy"] == last, (plan, reply)
                assert reply["error"] != "unavailable", plan
                assert reply["error"] != "future_time" or last == 2, plan


CHECKS = [
    check_saved_after_late_refusal,
    check_refused_every_time,
    check_ids,
    check_silence,
    check_every_order_of_replies,
]

write_policies({"survey": {**OPEN_TERMS, "attempt_limits": [{"attempts": 1, "minutes": 120}]}})
start()
with ThreadPoolExecutor(len(CHECKS)) as threads:  # They spend most of their time waiting.
    list(threads.map(lambda check: check(), CHECKS))
