"""Launches the built server for the scripts here, and stops it when they end."""
import atexit
import json
import os
import subprocess
import sys
from pathlib import Path

EXAMPLES = Path(__file__).resolve().parent.parent / "examples"
sys.dont_write_bytecode = True
sys.path.insert(0, str(EXAMPLES))
import console

KEY = "0123456789abcdef" * 2
SERVER = ("127.0.0.1", int(os.environ["PORT"]))
SPARE_ADDRESS = ("127.0.0.1", SERVER[1] + 1)
RECORDED = {"result": "recorded"}
EXAMPLE = json.loads((EXAMPLES / "policies.json").read_text())["acme"]
OPEN_TERMS = EXAMPLE["purposes"]["fraud"]  # Two calls an hour, at any hour and without consent.


def write_policies(more_purposes):
    """Writes the example's policy, with these purposes added."""
    policy = {**EXAMPLE, "purposes": {**EXAMPLE["purposes"], **more_purposes}}
    Path("policies.json").write_text(json.dumps({"acme": policy}))


def launch(*flags, address=SERVER, stderr=None, **settings):
    command = [os.environ["PROGRAM"], "--listen", "%s:%d" % address, "--policies", "policies.json"]
    env = {**os.environ, "CLIENT_KEYS": f"acme={KEY}", **settings}
    server = subprocess.Popen([*command, *flags], env=env, stdout=subprocess.PIPE, stderr=stderr)
    atexit.register(server.kill)
    return server


def start(*flags, **options):
    server = launch(*flags, **options)
    assert server.stdout.readline().startswith(b"listening"), "the server didn't start"
    return server


def stop(server):
    server.terminate()
    assert server.wait(20) == 0, "the server didn't stop cleanly"


def ask(customer, request_id=None, **action):
    return console.ask(SERVER, "acme", KEY, customer, action, request_id)
