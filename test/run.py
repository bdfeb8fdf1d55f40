#!/usr/bin/env python3
"""Runs the built server on real sockets, through the example console and the example policies."""
import json
import socket
import subprocess
import time
from concurrent.futures import ThreadPoolExecutor
from datetime import datetime, timedelta, timezone

from harness import KEY, OPEN_TERMS, RECORDED, SERVER, ask, console, launch, start, stop, write_policies

AT = "2020-01-01T00:00:00Z"
EUROPE = """Amsterdam Andorra Athens Belgrade Berlin Bratislava Brussels Bucharest Budapest Copenhagen
    Dublin Gibraltar Helsinki Istanbul Lisbon Ljubljana London Luxembourg Madrid Malta Minsk Monaco
    Moscow Oslo Paris Prague Riga Rome Sarajevo Skopje Sofia Stockholm Tallinn Tirane Vienna Warsaw"""
AMERICA = """Adak Anchorage Asuncion Barbados Belize Bogota Boise Cancun Caracas Cayenne Chicago Denver
    Detroit Edmonton Guatemala Halifax Havana Jamaica Juneau Lima Managua Manaus Montevideo Nassau
    Nome Nuuk Panama Phoenix Regina Santiago Sitka Tijuana Toronto Vancouver Winnipeg Yakutat"""


def dial(customer, request_id=None, number="+12125550100", purpose="fraud"):
    return ask(customer, request_id, type="dial", number=number, purpose=purpose)


def slow_purposes():
    """One has all the windows allowed, and one reads every attempt."""
    days = OPEN_TERMS["hours"][0]["days"]
    hours = [{"days": days, "from": f"{h:02}:00", "until": f"{h:02}:01"} for h in range(24)]
    rest = {"rest_minutes": 52_560_000, "may_call_back_during_rest": True}
    limits = [{"attempts": 999_999, "minutes": 60}]
    return {
        "fragments": {**OPEN_TERMS, **rest, "hours": hours},
        "unlimited": {**OPEN_TERMS, **rest, "attempt_limits": limits},
    }


def check_bad_settings():
    for keys in ["", "acme=short", f"stranger={KEY}"]:
        server = launch(stderr=subprocess.PIPE, CLIENT_KEYS=keys)
        _, error = server.communicate(timeout=20)
        assert server.returncode == 2 and KEY.encode() not in error, error


def check_many_agents():
    """Five agents dial each of 400 customers at once, on different numbers. Two may get through."""
    calls = [(f"customer-{c}", f"+1212555010{n}") for c in range(400) for n in range(5)]
    began = time.monotonic()
    with ThreadPoolExecutor(50) as agents:
        replies = list(agents.map(lambda call: dial(call[0], number=call[1]), calls))
    print(f"{len(calls)} dials took {time.monotonic() - began:.2f} s")
    for first in range(0, len(calls), 5):
        results = sorted(reply["result"] for reply in replies[first : first + 5])
        assert results == ["allowed"] * 2 + ["blocked"] * 3, results


def check_largest_search():
    """There are 100 zones. All but the last are open at the top of every hour, and it never is."""
    zones = [f"Etc/GMT{hours:+}" for hours in range(-14, 13)]
    zones += [f"Europe/{city}" for city in EUROPE.split()]
    zones += [f"America/{city}" for city in AMERICA.split()]
    zones += ["Asia/Kathmandu"]
    assert len(set(zones)) == 100, len(set(zones))
    assert ask("roamer", type="zones", zones=zones, confirmed=True, at=AT) == RECORDED
    began = time.monotonic()
    reply = dial("roamer", purpose="fragments")
    print(f"the longest search took {time.monotonic() - began:.2f} s")
    assert reply == {"result": "blocked", "reasons": ["outside_hours"], "next": None}, reply


def record_all(requests):
    """Sends reports 50 at a time, which is much quicker than the console's one at a time."""
    with socket.socket(socket.AF_INET, socket.SOCK_DGRAM) as udp:
        udp.settimeout(20)
        for first in range(0, len(requests), 50):
            batch = requests[first : first + 50]
            for request in batch:
                body = json.dumps(request).encode()
                signature = console.sign(KEY, b"request acme " + body)
                udp.sendto(b"acme %s %s" % (signature, body), SERVER)
            for _ in batch:
                assert json.loads(udp.recv(8192).partition(b" ")[2]) == RECORDED


def check_long_history():
    """Every client's writes wait while a dial reads this customer's 150,000 attempts."""
    action = {"type": "attempt", "number": "+12125550100", "at": AT}
    report = {"customer": "switchboard", "action": action}
    record_all([{"id": f"switchboard-{n}", **report} for n in range(150_000)])
    began = time.monotonic()
    reply = dial("switchboard", "longest", purpose="unlimited")
    seconds = time.monotonic() - began
    print(f"the longest history took {seconds:.2f} s")
    assert reply["result"] == "allowed" and seconds < 3, (reply, seconds)

    began = time.monotonic()
    again = dial("switchboard", "longest", purpose="unlimited")
    seconds = time.monotonic() - began
    print(f"its repeat took {seconds:.2f} s")
    assert again == reply and seconds < 3, (again, seconds)


def check_outcomes_in_long_history():
    began = time.monotonic()
    assert ask("switchboard", type="outcome", call="switchboard-0", outcome="wrong_number") == RECORDED
    assert ask("switchboard", type="outcome", call="longest", outcome="not_dialed") == RECORDED
    seconds = time.monotonic() - began
    print(f"outcomes for its first and last calls took {seconds:.2f} s")
    assert seconds < 3, seconds
    assert dial("switchboard", "longest", purpose="unlimited")["error"] == "expired"
    assert dial("switchboard", purpose="unlimited")["reasons"] == ["wrong_number"]

    later = "2020-01-02T00:00:00Z"
    assert ask("switchboard", type="confirm_number", number="+12125550100", at=later) == RECORDED
    assert dial("switchboard", purpose="unlimited")["result"] == "allowed"


def check_calling_back_in_longest_rest():
    """The customers with the most zones and the longest history ask to be called at any time."""
    for customer in ["roamer", "switchboard"]:
        call = f"{customer}-reached"
        assert ask(customer, call, type="attempt", number="+12125550100", at=AT) == RECORDED
        assert ask(customer, type="outcome", call=call, outcome="reached") == RECORDED
        assert dial(customer, purpose="unlimited")["reasons"] == ["recently_reached"]
        assert ask(customer, type="callback", **{"at": AT, "from": AT}) == RECORDED

    began = time.monotonic()
    permission = dial("switchboard", "promised", purpose="unlimited")
    assert permission["result"] == "allowed", permission
    assert dial("switchboard", "promised", purpose="unlimited") == permission
    reply = dial("roamer", purpose="fragments")
    assert reply == {"result": "blocked", "reasons": ["outside_hours"], "next": None}, reply
    print(f"three dials during the longest rest took {time.monotonic() - began:.2f} s")


def check_fast_clock():
    """A requested time counts at once, and the console sends a grant again until it's recorded."""
    at = datetime.now(timezone.utc) + timedelta(minutes=4)
    times = {"at": at.isoformat(), "from": (at + timedelta(days=1)).isoformat()}
    assert ask("cy", type="callback", **times) == RECORDED
    assert dial("cy")["reasons"] == ["before_requested_time"]

    at = datetime.now(timezone.utc) + timedelta(seconds=1)
    assert ask("cy", type="grant", purpose="support", at=at.isoformat()) == RECORDED


def check_kill(server):
    permission = dial("ann", "first")
    assert permission["result"] == "allowed", permission
    assert ask("bo", type="withdraw", at=AT) == RECORDED
    server.kill()
    server.wait()

    server = start()
    assert dial("ann", "first") == permission
    assert dial("ann")["result"] == "allowed"
    assert dial("ann")["reasons"] == ["attempt_limit"]
    assert dial("bo")["reasons"] == ["consent_withdrawn"]
    return server


def check_many_missing_names():
    """All 20,000 are named, though that's more than a server's log holds for a slow reader."""
    purposes = [f"{n:063}" for n in range(20_000)]
    retired = dict.fromkeys(purposes, {**OPEN_TERMS, "hours": []})
    write_policies({**slow_purposes(), **retired})
    server = start()
    actions = [{"type": "withdraw", "purpose": purpose, "at": AT} for purpose in purposes]
    record_all([{"id": f"w-{n}", "customer": f"leaver-{n}", "action": a} for n, a in enumerate(actions)])
    server.kill()
    server.wait()

    write_policies(slow_purposes())
    server = launch(stderr=subprocess.PIPE)
    time.sleep(2)
    output, error = server.communicate(timeout=60)
    assert server.returncode == 2 and not output and b"leaver" not in error, error[-500:]
    named = sorted(line for line in error.decode().splitlines() if line.startswith("missing "))
    assert named == [f"missing purpose {p} of client acme" for p in purposes], len(named)


write_policies(slow_purposes())
check_bad_settings()
server = start()
check_fast_clock()
check_many_agents()
check_largest_search()
check_long_history()
check_outcomes_in_long_history()
check_calling_back_in_longest_rest()
server = check_kill(server)
stop(server)
check_many_missing_names()
