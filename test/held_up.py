#!/usr/bin/env python3
# Holds up requests between two copies of the built server and a real database. PROGRAM is the
# server, PORT and the next are free ports, and DATABASE_URL is an empty database.
import concurrent.futures
import http.client
import json
import os
import queue
import socket
import subprocess
import threading
import time
import urllib.parse
from datetime import datetime

DATABASE = urllib.parse.urlsplit(os.environ["DATABASE_URL"])
PASSWORD = "floc and foam"

# For each of these, the proxy sets the first event as it holds a message, and waits for the second.
holds = queue.SimpleQueue()


def forward(source, to, may_hold):
    try:
        while message := source.recv(65536):
            if may_hold and not holds.empty():
                is_held, is_released = holds.get()
                is_held.set()
                is_released.wait(20)
            to.sendall(message)
        to.shutdown(socket.SHUT_WR)
    except OSError:
        pass  # A server was killed.


def run_proxy(listener):
    while True:
        server, _ = listener.accept()
        database = socket.create_connection((DATABASE.hostname, DATABASE.port))
        for ends in [(server, database, True), (database, server, False)]:
            threading.Thread(target=forward, args=ends, daemon=True).start()


def start(port, database_url):
    settings = {
        "PORT": str(port),
        "DATABASE_URL": database_url,
        "MANAGER_NAME": "meg",
        "MANAGER_PASSWORD": PASSWORD,
        "PLANT_TIME_ZONE": "UTC",
        "SHIFTS": f"day={(time.gmtime().tm_hour + 12) % 24:02}:00",  # No order meets a shift change.
    }
    server = subprocess.Popen([os.environ["PROGRAM"]], env={**os.environ, **settings}, stdout=subprocess.PIPE)
    assert server.stdout.readline().startswith(b"ready"), "the server didn't start"
    return server


def post(port, path, body, token=None):
    """Returns the status and the reply. The body is sent a little after the headers, as a tablet's may be."""
    text = json.dumps(body).encode()
    connection = http.client.HTTPConnection("127.0.0.1", port, timeout=60)
    connection.putrequest("POST", path)
    connection.putheader("Content-Type", "application/json")
    connection.putheader("Content-Length", len(text))
    if token:
        connection.putheader("Authorization", f"Bearer {token}")
    connection.endheaders()
    time.sleep(0.05)
    connection.send(text)
    response = connection.getresponse()
    reply = json.load(response)
    connection.close()
    return response.status, reply


def while_held(held, other):
    """Holds the first message that `held` sends to the database until `other` is done. Returns both results."""
    is_held, is_released = threading.Event(), threading.Event()
    holds.put((is_held, is_released))
    with concurrent.futures.ThreadPoolExecutor(1) as terminal:
        first = terminal.submit(held)
        assert is_held.wait(20)
        time.sleep(0.5)
        second = other()
        is_released.set()
        return first.result(), second


listener = socket.create_server(("127.0.0.1", 0))
threading.Thread(target=run_proxy, args=(listener,), daemon=True).start()
user, at, _ = DATABASE.netloc.rpartition("@")
proxied = DATABASE._replace(netloc=f"{user}{at}127.0.0.1:{listener.getsockname()[1]}").geturl()
ports = [int(os.environ["PORT"]) + n for n in range(2)]
copies = []
try:
    for port in ports:
        copies.append(start(port, proxied))
    token = post(ports[0], "/login", {"name": "meg", "password": PASSWORD})[1]["token"]

    for path, field in [("/wasting-orders", "rate"), ("/target-age", "days")]:
        for port in ports:
            mistake, correction = while_held(
                lambda: post(ports[0], path, {field: 1}, token), lambda: post(port, path, {field: 10}, token)
            )
            assert (mistake[0], mistake[1].get("error"), correction[0]) == (409, "held_up", 201), (mistake, correction)

        alone, _ = while_held(lambda: post(ports[0], path, {field: 12}, token), lambda: None)
        assert alone[0] == 201, alone

    (_, reading), released_at = while_held(
        lambda: post(ports[0], "/readings", {"measure": "waste_flow", "value": 100}, token), time.time
    )
    assert datetime.fromisoformat(reading["recorded_at"].replace("Z", "+00:00")).timestamp() < released_at, reading
finally:
    for server in copies:
        server.kill()
        server.wait()
