#!/usr/bin/env python3
# Holds up orders, targets and a reading between two copies of the built server and a real database.
import concurrent.futures
import json
import queue
import socket
import threading
import time
import urllib.parse
from datetime import datetime

from harness import DATABASE_URL, PORT, send, server, sign_in

DATABASE = urllib.parse.urlsplit(DATABASE_URL)
PORTS = [PORT, PORT + 1]

# For each of these, the proxy sets the first event as it holds a message, and waits for the second.
holds = queue.SimpleQueue()


def forward(source, to, may_hold):
    try:
        while message := source.recv(65536):
            if may_hold and not holds.empty():
                is_held, is_released = holds.get()
                is_held.set()
                is_released.wait(20)
            to.sendall(message)
        to.shutdown(socket.SHUT_WR)
    except OSError:
        pass  # A server was killed.


def run_proxy(listener):
    while True:
        copy, _ = listener.accept()
        database = socket.create_connection((DATABASE.hostname, DATABASE.port))
        for ends in [(copy, database, True), (database, copy, False)]:
            threading.Thread(target=forward, args=ends, daemon=True).start()


def start_proxy():
    """Returns the database's URL by way of the proxy."""
    listener = socket.create_server(("127.0.0.1", 0))
    threading.Thread(target=run_proxy, args=(listener,), daemon=True).start()
    user, at, _ = DATABASE.netloc.rpartition("@")
    return DATABASE._replace(netloc=f"{user}{at}127.0.0.1:{listener.getsockname()[1]}").geturl()


def post(path, token, body, port=PORT):
    """Returns the status and the reply. The body is sent a little after the headers, as a tablet's may be."""
    status, text = send("POST", path, token, body, port, body_delay=0.05)
    return status, json.loads(text)


def while_held(held, other):
    """Holds the first message that `held` sends to the database until `other` is done. Returns both results."""
    is_held, is_released = threading.Event(), threading.Event()
    holds.put((is_held, is_released))
    with concurrent.futures.ThreadPoolExecutor(1) as terminal:
        first = terminal.submit(held)
        assert is_held.wait(20)
        time.sleep(0.5)
        second = other()
        is_released.set()
        return first.result(), second


def check_correction_stands(token, path, field):
    for port in PORTS:
        mistake, correction = while_held(
            lambda: post(path, token, {field: 1}), lambda: post(path, token, {field: 10}, port)
        )
        assert (mistake[0], mistake[1].get("error"), correction[0]) == (409, "held_up", 201), (mistake, correction)

    alone, _ = while_held(lambda: post(path, token, {field: 12}), lambda: None)
    assert alone[0] == 201, alone


def check_reading_dates_from_its_arrival(token):
    (_, reading), released_at = while_held(
        lambda: post("/readings", token, {"measure": "waste_flow", "value": 100}), time.time
    )
    assert datetime.fromisoformat(reading["recorded_at"].replace("Z", "+00:00")).timestamp() < released_at, reading


def main():
    proxied = start_proxy()
    with server(PORTS[0], proxied), server(PORTS[1], proxied):
        manager = sign_in("meg")
        check_correction_stands(manager, "/wasting-orders", "rate")
        check_correction_stands(manager, "/target-age", "days")
        check_reading_dates_from_its_arrival(manager)


main()
