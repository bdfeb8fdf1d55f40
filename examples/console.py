#!/usr/bin/env python3
"""KEY=... console.py HOST:PORT CLIENT CUSTOMER ACTION [ID]

Writes one request's id to standard error, sends the request, and prints the reply."""
import hmac
import json
import os
import selectors
import socket
import sys
import time
import uuid
from contextlib import ExitStack

WAITS = (0.5, 1, 2, 4, 8)  # seconds, after each time that a request is sent


def sign(key, message):
    return hmac.new(key.encode(), message, "sha256").hexdigest().encode()


def ask(address, client, key, customer, action, request_id=None):
    """Returns the reply. Raises TimeoutError if there's none, and then the agent mustn't dial."""
    request = {"id": request_id or str(uuid.uuid4()), "customer": customer, "action": action}
    body = json.dumps(request, separators=(",", ":")).encode()
    signature = sign(key, b"request %s %s" % (client.encode(), body))
    family, kind, _, _, endpoint = socket.getaddrinfo(*address, type=socket.SOCK_DGRAM)[0]
    with ExitStack() as sockets, selectors.DefaultSelector() as copies:
        for seconds in WAITS:
            # Each copy has its own socket, since nothing in a reply says which copy it answers.
            udp = sockets.enter_context(socket.socket(family, kind))
            copies.register(udp, selectors.EVENT_READ)
            udp.sendto(b"%s %s %s" % (client.encode(), signature, body), endpoint)
            reply = wait_for_reply(copies, udp, key, signature, time.monotonic() + seconds)
            if reply is None:
                continue
            if reply.get("error") != "future_time" or seconds == WAITS[-1]:
                return reply
            time.sleep(seconds)  # This clock may be a little ahead of the server's.
    raise TimeoutError(
        "no answer: check the address, the client, its key and the server's log."
        " The request may have been saved."
    )


def wait_for_reply(copies, last_copy, key, request_signature, deadline):
    """Ignores forgeries, and `unavailable`, which calls for a retransmission as silence does.

    It also ignores an error for any copy but the last, since a later one may have been saved.
    """
    while (seconds_left := deadline - time.monotonic()) > 0:
        for ready, _ in copies.select(seconds_left):
            signature, _, body = ready.fileobj.recv(65536).partition(b" ")
            if hmac.compare_digest(signature, sign(key, b"reply %s %s" % (request_signature, body))):
                reply = json.loads(body)
                error = reply.get("error")
                if error is None or (ready.fileobj is last_copy and error != "unavailable"):
                    return reply
    return None


if __name__ == "__main__":
    if len(sys.argv) not in (5, 6) or "KEY" not in os.environ:
        sys.exit(__doc__)
    host, _, port = sys.argv[1].rpartition(":")
    client, customer, action = sys.argv[2:5]
    address = (host.strip("[]"), int(port))
    given_id = sys.argv[5] if len(sys.argv) == 6 else None
    request_id = given_id or str(uuid.uuid4())
    print(f"id: {request_id}", file=sys.stderr, flush=True)
    try:
        reply = ask(address, client, os.environ["KEY"], customer, json.loads(action), request_id)
    except TimeoutError as error:
        sys.exit(str(error))
    print(json.dumps(reply))
